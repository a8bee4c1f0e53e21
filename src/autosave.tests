// Where a game is kept, and what comes back. Like the autosave_ tests beside them, these run copies
// of the real main on a simulated machine, each on a terminal of its own.
import server/scenarios { read_file_bytes, run_command }
import ./keys { ctrl_c, solved_in_two, win }
import ./running { Run, in_empty_folder, make_folder, names_at_home }
import ./saved_games { begin, come_back, refusal }

test "with no options the game is kept in HOME, and a seed alone is a throwaway" with scenarios {
  in_empty_folder(() => {
    make_folder("home")
    throwaway = Run("HOME=home --seed 7")
    throwaway.press("h ")
    expect throwaway.leave("q") == (0, "")
    expect names_at_home().is_empty()

    first = Run("HOME=home")
    first.press("nn")
    target = first.board().target()
    expect first.leave("q") == (0, "")
    expect names_at_home() == [".starting-row"]
    second = Run("HOME=home")
    expect second.shows("Puzzle 3 of 12") and second.board().target() == target
    expect second.leave("q") == (0, "")

    before = read_file_bytes("home/.starting-row")
    another = Run("HOME=home --seed 7")
    expect another.shows("Puzzle 1 of 12") and not another.warns()
    expect another.board().starting_row() == "......" and another.board().target() == ".#..#."
    expect another.leave("q") == (0, "")
    expect read_file_bytes("home/.starting-row") == before
  })
}

test "HOME is needed only with no options" with scenarios {
  in_empty_folder(() => {
    home = each("", "HOME= ")
    expect refusal(home) == "starting-row: HOME isn't set, so give --save FILE"
    expect Run("{home}--seed 7").leave("q") == (0, "")
    expect Run("{home}--save g").leave("q") == (0, "")
  })
}

test "the help says where the game is kept" with scenarios {
  in_empty_folder(() => {
    help = run_command("--help").stdout
    for words in [".starting-row", "HOME", "--save FILE", "start over", "throwaway", "refused"] {
      expect help.contains(words)
    }
  })
}

test "the row, the cursor, a hint and the counts come back" with scenarios {
  in_empty_folder(() => {
    first = begin()
    first.press("h h")
    expect first.leave("q") == (0, "")
    second = come_back()
    expect second.board().starting_row() == "..#..." and second.board().target() == ".#..#."
    expect second.board().cursor == "...#.."
    expect second.shows("Hint: flip cell 4. Your nearest solution is 1 flip away.")
    second.press("h ")
    expect second.shows(solved_in_two)
  })
}

test "kill -9 loses nothing that was on the screen, in any puzzle" with scenarios {
  in_empty_folder(() => {
    first = begin()
    first.press("{win}ph ")
    first.stop_by(:kill)
    second = come_back()
    expect second.shows("Puzzle 12 of 12, 1 solved")
    expect second.board().starting_row() == "#.##.....#...#.."
    expect second.board().locks == "#.#......#...#.."
    expect second.board().cursor == "...#............"
    expect second.board().target() == "#.#.#.#..##..#.."
    second.press("n")
    expect second.shows("Puzzle 1 of 12") and second.shows(solved_in_two)
    expect second.board().starting_row() == "..##.."
  })
}

test "a signal or a closed terminal loses nothing, and frees the file" with scenarios {
  in_empty_folder(() => {
    first = begin()
    first.press("h h")
    seen = first.frame().runs()
    if each(false, true) {
      first.process.close_input()
      expect first.process.wait_for_exit(10s) is not none
    } else {
      first.stop_by(each(:hup, :term, :int, :quit, :kill))
    }

    expect come_back().frame().runs() == seen
  })
}

test "the deals go on as in an unbroken run, and another seed is refused" with scenarios {
  in_empty_folder(() => {
    first = begin()
    first.press("d")
    expect first.board().target() == "#..#.#"
    expect first.leave("q") == (0, "")
    second = come_back()
    second.press("d")
    expect second.board().target() == ".#.##."
    expect second.leave(ctrl_c) == (130, "")
    third = begin()
    third.press("d")
    expect third.board().target() == "#.##.#"
    expect third.leave("q") == (0, "")
    expect refusal("--seed 8 --save g")
      == "starting-row: g holds a game that didn't begin from seed 8"
  })
}

test "leaving turns a question down, and a yes is saved" with scenarios {
  in_empty_folder(() => {
    first = begin()
    first.press("h d")
    expect first.shows("Deal a new puzzle?")
    expect first.leave("q") == (0, "")
    second = come_back()
    expect not second.shows("Press y")
    second.press("y")
    expect second.board().starting_row() == "..#..." and second.board().target() == ".#..#."
    second.press("r")
    expect second.shows("Restart this puzzle?")
    second.press("y")
    expect second.leave("q") == (0, "")
    third = come_back()
    expect third.board().starting_row() == "......" and third.board().target() == ".#..#."
    expect third.board().cursor == "#....."
  })
}
