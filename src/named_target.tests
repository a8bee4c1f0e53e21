import server/scenarios { read_file_bytes, run_command, write_file }
import ./keys { right }
import ./model { bits, picture }
import ./rows { all_on }
import ./running { Run, in_empty_folder, make_folder, names_at_home }

test "a row is written from the left" {
  expect parse("1:100110") == NamedTarget { level: 1, row: bits("#..##.") }
  expect parse("12:0000000000000001") == NamedTarget { level: 12, row: bits("...............#") }
}

test "any row of a level's width is read as it was written" (level: Level, number: Row) {
  width = difficulty_of(level).automaton.width
  cells = picture(number, width).replace("#", "1").replace(".", "0")
  expect parse("{level}:{cells}") == NamedTarget { level, row: number & all_on(width) }
}

test "each mistake is told from the others" {
  expect parse(each("", "101101", "1 101101")) fails :no_colon
  expect parse(
    "{each("", "0", "13", "-1", "+1", " 1", "x", "9".repeat(30))}:101101"
  ) fails :bad_level
  expect parse(
    "1:{each("10110x", "101102", "101:01", "101101 ", "101101\n", "1011é")}"
  ) fails :bad_cell
  expect parse("3:{each("", "101101", "101101101", "1".repeat(17))}") fails :wrong_length(3)
}

// The rest run the real main.
fn with_empty_home(scene: fn()) {
  in_empty_folder(() => {
    make_folder("home")
    scene()
  })
}

test "the game opens on the target, with nothing counted" with scenarios {
  with_empty_home(() => {
    run = Run("HOME=home --seed 7 --target 1:100110")
    expect run.shows("Puzzle 1 of 12, 0 solved") and run.shows("3 cells miss the target.")
    expect run.board().starting_row() == "......" and run.board().target() == "#..##."
    run.press("{right} {right} {right}{right}{right} ")
    expect run.shows("Solved in 3 flips with 0 hints. Press n for the next puzzle.")
  })
}

test "hints solve a named target, and the other puzzles are the seed's" with scenarios {
  with_empty_home(() => {
    run = Run("HOME=home --seed 7 --target 3:11111101")
    expect run.shows("Puzzle 3 of 12, 0 solved") and run.shows("Rule 110")
    run.press("h")
    expect run.shows("Hint: flip cell 3. Your nearest solution is 3 flips away.")
    run.press(" h h ")
    expect run.board().starting_row() == "..##...#"
    expect run.shows("Solved in 3 flips with 3 hints. Press n for the next puzzle.")
    run.press("n")
    expect run.shows("Puzzle 4 of 12") and run.board().target() == "...##...#"
    run.press("pp")
    expect run.shows("Puzzle 2 of 12") and run.board().target() == "###.###"
  })
}

test "a hint goes by flips, so following it can turn more cells red" with scenarios {
  in_empty_folder(() => {
    run = Run("--target 1:100101")
    expect run.status().starts_with("3 cells miss the target.")
    run.press("h")
    expect run.status() == "Hint: flip cell 2. Your nearest solution is 2 flips away."
    run.press(" ")
    expect run.status().starts_with("4 cells miss the target.")
    run.press("h")
    expect run.status() == "Hint: flip cell 3. Your nearest solution is 1 flip away."
    run.press(" ")
    expect run.status().starts_with("Solved in 2 flips with 2 hints.")
  })
}

test "the last --target counts, and its number may begin with 0" with scenarios {
  in_empty_folder(() => {
    run = Run("--target 3:11111101 --target 01:101101")
    expect run.shows("Puzzle 1 of 12, 0 solved") and run.board().target() == "#.##.#"
    expect run.status().starts_with("4 cells miss the target.")
  })
}

test "r keeps a named target, and d deals another" with scenarios {
  with_empty_home(() => {
    run = Run("HOME=home --target 3:11111101")
    run.press(" ry")
    expect run.board().starting_row() == "........" and run.board().target() == "######.#"
    run.press("d")
    expect run.shows("Puzzle 3 of 12") and run.board().target() != "######.#"
  })
}

test "a seed chooses the same locks each time" with scenarios {
  with_empty_home(() => {
    arguments = "HOME=home --seed 8 --target 12:1010101001100100"
    first = Run(arguments)
    opened = first.board()
    expect first.shows("Puzzle 12 of 12") and first.shows("Rule 30")
    expect opened.rows.map(row => row.label).join(" ") == "start 1 2 3 4 5 6 7 target"
    expect opened.locks.count("#") == 4 and first.board().target() == "#.#.#.#..##..#.."
    first.press("h ".repeat(12))
    expect first.shows("Solved in")
    expect first.leave("q") == (0, "")

    second = Run(arguments)
    expect second.board() == opened
    second.press("n")
    expect second.shows("Puzzle 1 of 12") and second.board().target() == "#..##."
  })
}

fn play_a_little(home: Str) {
  run = Run("{home}--target 1:101101")
  expect run.shows("Puzzle 1 of 12, 0 solved") and run.board().target() == "#.##.#"
  run.press("h ")
  expect not run.shows("NOT SAVED")
  expect run.leave("q") == (0, "")
}

test "a named target is a throwaway game, even beside a saved one" with scenarios {
  with_empty_home(() => {
    play_a_little("HOME=home ")
    expect names_at_home().is_empty()

    saved = Run("HOME=home")
    before = read_file_bytes("home/.starting-row") else panic("it wasn't saved")
    play_a_little("HOME=home ")
    expect saved.leave("q") == (0, "")
    play_a_little("HOME=home ")
    expect read_file_bytes("home/.starting-row") == before

    write_file("home/.starting-row", "damaged")
    play_a_little("HOME=home ")
    play_a_little("")
    play_a_little("HOME= ")
  })
}

// Returns what's wrong, from the one line that the program gives when it has no terminal.
fn usage_error(arguments: Str) -> Text {
  ended = run_command("HOME=home {arguments}")
  expect ended.exit_code == 2 and ended.stdout == "" and names_at_home().is_empty()
  [line] = ended.stderr.lines() else panic("it gave {ended.stderr}")
  line.trim_prefix("starting-row: ").trim_suffix(" (see --help)")
}

test "a bad --target is a usage error that says what's wrong" with scenarios {
  with_empty_home(() => {
    expect usage_error("--target 101101")
      == "--target needs a colon between N and ROW, as in 3:11111101"
    for level in [0, 13, -1] {
      expect usage_error("--target {level}:101101")
        == "--target needs a puzzle's number from 1 to 12 before the colon"
    }

    expect usage_error("--target 1:10110x")
      == "--target needs a row of only 0s and 1s after the colon"
    expect usage_error("--target 1:") == "--target needs 6 cells for puzzle 1"
    expect usage_error("--target 3:101101") == "--target needs 8 cells for puzzle 3"
    expect usage_error("--target").starts_with("--target needs a value")
    expect usage_error("--target 1:101101 --save g")
      == "--target is a throwaway game, so it can't go with --save"
    expect read_file_bytes("g") is none
  })
}

test "a target is refused if it has no solution, is solved already or is too easy" with scenarios {
  with_empty_home(() => {
    expect usage_error("--target 1:111111")
      == "--target can't be reached from any starting row in puzzle 1"
    for row in ["000000", "101010"] {
      expect usage_error("--target 1:{row}")
        == "--target is too easy for puzzle 1, which must take at least 2 flips"
    }
  })
}

test "the help describes --target" with scenarios {
  in_empty_folder(() => {
    help = run_command("--help").stdout
    for words in ["--target N:ROW", "from 1 to 12", "--target 3:11111101", "too easy"] {
      expect help.contains(words)
    }
  })
}
