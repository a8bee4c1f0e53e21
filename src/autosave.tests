// These tests run copies of the real main on a simulated machine, each on a terminal of its own.
import file_details
import sim
import server/scenarios {
  becomes_true, read_file_bytes, run_command, set_disk_fault, start_command, wait, write_file,
}
import ./keys { ctrl_c, right, solved_in_two, win }
import ./running { Run, in_empty_folder, make_folder, meanwhile, names_at_home }
import ./shell { Command, FolderCommand, Name, cp, follow, listing, ln, overwrite, saves_by_folder }

fn begin() -> Run { Run("--seed 7 --save g") }

fn come_back() -> Run { Run("--save g") }

// Returns the one line that the program gives, once it's sure that g is as it was.
fn refusal(arguments: Str) -> Text {
  before = read_file_bytes("g")
  ended = run_command(arguments, has_terminal: true)
  expect ended.exit_code == 1 and read_file_bytes("g") == before
  output = ended.stdout + ended.stderr
  [line] = output.lines() else panic("it gave {output}")
  line
}

test "the row, the cursor, a hint and the counts come back" with scenarios {
  in_empty_folder(() => {
    first = begin()
    first.press("h h")
    expect first.leave("q") == (0, "")
    second = come_back()
    expect second.starting_row() == "..#..." and second.target() == ".#..#."
    expect second.board().cursor == "...#.."
    expect second.shows("Hint: flip cell 4. Your nearest solution is 1 flip away.")
    second.press("h ")
    expect second.shows(solved_in_two)
  })
}

test "kill -9 loses nothing that was on the screen, in any puzzle" with scenarios {
  in_empty_folder(() => {
    first = begin()
    first.press("{win}ph ")
    first.stop_by(:kill)
    second = come_back()
    expect second.shows("Puzzle 12 of 12, 1 solved")
    expect second.starting_row() == "#.##.....#...#.."
    expect second.board().locks == "#.#......#...#.."
    expect second.board().cursor == "...#............"
    expect second.target() == "#.#.#.#..##..#.."
    second.press("n")
    expect second.shows("Puzzle 1 of 12") and second.shows(solved_in_two)
    expect second.starting_row() == "..##.."
  })
}

test "the deals go on as in an unbroken run, and another seed is refused" with scenarios {
  in_empty_folder(() => {
    first = begin()
    first.press("d")
    expect first.target() == "#..#.#"
    expect first.leave("q") == (0, "")
    second = come_back()
    second.press("d")
    expect second.target() == ".#.##."
    expect second.leave(ctrl_c) == (130, "")
    third = begin()
    third.press("d")
    expect third.target() == "#.##.#"
    expect third.leave("q") == (0, "")
    expect refusal("--seed 8 --save g")
      == "starting-row: g holds a game that didn't begin from seed 8"
  })
}

test "leaving turns a question down, and a yes is saved" with scenarios {
  in_empty_folder(() => {
    first = begin()
    first.press("h d")
    expect first.shows("Deal a new puzzle?")
    expect first.leave("q") == (0, "")
    second = come_back()
    expect not second.shows("Press y")
    second.press("y")
    expect second.starting_row() == "..#..." and second.target() == ".#..#."
    second.press("r")
    expect second.shows("Restart this puzzle?")
    second.press("y")
    expect second.leave("q") == (0, "")
    third = come_back()
    expect third.starting_row() == "......" and third.target() == ".#..#."
    expect third.board().cursor == "#....."
  })
}

test "a file is in use until its game ends, and doesn't block another" with scenarios {
  in_empty_folder(() => {
    first = begin()
    expect refusal("--save g") == "starting-row: g is in use by another game"
    expect refusal("--seed 8 --save g") == "starting-row: g is in use by another game"
    expect Run("--save other").leave("q") == (0, "")
    first.stop_by(:kill)
    second = come_back()
    expect second.shows("Puzzle 1 of 12") and second.target() == ".#..#."
  })
}

test "a damaged file is refused, whatever the seed" with scenarios {
  in_empty_folder(() => {
    expect begin().leave("q") == (0, "")
    whole = read_file_bytes("g") else panic("it wasn't saved")
    too_long = whole + List.filled(save_format.max_bytes, u8(0))
    damaged: List<List<u8>> = [whole[..whole.size / 2], [], "hello".bytes, too_long]
    for contents in damaged {
      write_file("g", contents)
      expect refusal("--save g") == "starting-row: g isn't a saved game, or is damaged"
      expect refusal("--seed 8 --save g") == "starting-row: g isn't a saved game, or is damaged"
    }
  })
}

test "a missing folder isn't made, and a file that can't be read isn't replaced" with scenarios {
  in_empty_folder(() => {
    expect refusal("--save missing/g")
      == "starting-row: can't use missing/g: no such file or folder"
    expect not meanwhile(() => io.exists("missing"))

    expect begin().leave("q") == (0, "")
    meanwhile(() => file_details.chmod("g", 0o200))
    expect refusal("--save g").starts_with("starting-row: can't use g: ")
  })
}

// Starts a game in a/g, moves that folder to b, and asks for a hint, which can't be saved.
fn begin_unsaved() -> Run {
  make_folder("a")
  run = Run("--seed 7 --save a/g")
  meanwhile(() => io.rename("a", "b"))
  expect not run.warns()
  run.press("h")
  expect run.warns()
  run
}

test "a failed save shows a warning until a later one works, and q reports it" with scenarios {
  in_empty_folder(() => {
    first = begin_unsaved()
    expect first.header().starts_with("Find the Starting Row  NOT SAVED  ")
    red = first.frame().runs()[0].filter(run => run.style.color is :red)
    expect red.map(run => run.text.trim()) == ["NOT SAVED"]
    expect first.shows("Hint: flip cell 3. Your nearest solution is 2 flips away.")
    meanwhile(() => io.rename("b", "a"))
    first.press(" ")
    expect not first.warns()
    expect first.leave("q") == (0, "")

    second = Run("--save a/g")
    expect second.starting_row() == "..#..."
    meanwhile(() => io.rename("a", "b"))
    expect second.leave("{right}q") == (1, "starting-row: can't use a/g: no such file or folder")
  })
}

test "q tries a failed save once more" with scenarios {
  in_empty_folder(() => {
    first = begin_unsaved()
    meanwhile(() => io.rename("b", "a"))
    expect refusal("--save a/g") == "starting-row: a/g is in use by another game"
    expect first.leave("q") == (0, "")
    expect Run("--save a/g").shows("Hint: flip cell 3.")
  })
}

test "a signal doesn't try a failed save again, and gives no message" with scenarios {
  in_empty_folder(() => {
    run = begin_unsaved()
    before = read_file_bytes("b/g")
    if each(false, true) { meanwhile(() => io.rename("b", "a")) }
    run.stop_by(each(:hup, :term, :int, :quit))
    expect run.last_words() == ""
    expect (read_file_bytes("a/g") else read_file_bytes("b/g")) == before
  })
}

test "a full or failing disk keeps the last game that was saved" with scenarios {
  in_empty_folder(() => {
    first = begin()
    first.press("h ")
    set_disk_fault(each(:full, :error))
    first.press("h ")
    expect first.warns() and first.shows(solved_in_two)
    first.stop_by(:kill)
    set_disk_fault(:ok)
    expect come_back().starting_row() == "..#..."
  })
}

test "a new game is refused only if it leaves no file" with scenarios {
  in_empty_folder(() => {
    set_disk_fault(each(:full, :error))
    expect refusal("--save g").starts_with("starting-row: can't use g: ")
    set_disk_fault(:error_after(1))
    run = begin()
    expect run.warns()
    set_disk_fault(:ok)
    expect run.leave("q") == (0, "")
  })
}

test "with no options the game is kept in HOME, and a seed alone is a throwaway" with scenarios {
  in_empty_folder(() => {
    make_folder("home")
    throwaway = Run("HOME=home --seed 7")
    throwaway.press("h ")
    expect throwaway.leave("q") == (0, "")
    expect names_at_home().is_empty()

    first = Run("HOME=home")
    first.press("nn")
    target = first.target()
    expect first.leave("q") == (0, "")
    expect names_at_home() == [".starting-row"]
    second = Run("HOME=home")
    expect second.shows("Puzzle 3 of 12") and second.target() == target
    expect second.leave("q") == (0, "")

    before = read_file_bytes("home/.starting-row")
    another = Run("HOME=home --seed 7")
    expect another.shows("Puzzle 1 of 12") and not another.warns()
    expect another.starting_row() == "......" and another.target() == ".#..#."
    expect another.leave("q") == (0, "")
    expect read_file_bytes("home/.starting-row") == before
  })
}

test "HOME is needed only with no options" with scenarios {
  in_empty_folder(() => {
    home = each("", "HOME= ")
    expect refusal(home) == "starting-row: HOME isn't set, so give --save FILE"
    expect Run("{home}--seed 7").leave("q") == (0, "")
    expect Run("{home}--save g").leave("q") == (0, "")
  })
}

test "the help says where the game is kept" with scenarios {
  in_empty_folder(() => {
    help = run_command("--help").stdout
    for words in [".starting-row", "HOME", "--save FILE", "start over", "throwaway", "refused"] {
      expect help.contains(words)
    }
  })
}

test "a signal or a closed terminal loses nothing, and frees the file" with scenarios {
  in_empty_folder(() => {
    first = begin()
    first.press("h h")
    seen = first.frame().runs()
    if each(false, true) {
      first.process.close_input()
      expect first.process.wait_for_exit(10s) is not none
    } else {
      first.stop_by(each(:hup, :term, :int, :quit, :kill))
    }

    expect come_back().frame().runs() == seen
  })
}

test "a change isn't shown until it's saved" with scenarios {
  in_empty_folder(() => {
    run = begin()
    set_disk_fault(:slow(2s))
    run.process.type_text("n")
    expect becomes_true(10s, () => run.shows("Puzzle 2 of 12"))
    run.stop_by(:kill)
    set_disk_fault(:ok)
    expect come_back().shows("Puzzle 2 of 12")
  })
}

test "whatever stops a save, the game is from just before it or just after" with scenarios {
  in_empty_folder(() => {
    first = begin()
    first.press("h")
    before = first.board()
    simulate(() => first.press(" "))
    was_shown_as_saved = first.board() != before and not first.warns()
    first.stop_by(:kill)

    second = come_back()
    if was_shown_as_saved or second.board() != before { expect second.starting_row() == "..#..." }
    second.press(win)
    expect second.shows(solved_in_two) and not second.warns()
  })
}

test "of two copies that start together, one plays and the other is refused" with scenarios {
  in_empty_folder(() => {
    if each(false, true) { expect begin().leave("q") == (0, "") }
    copies = simulate(only: [:slow], () => {
      started = tasks.map_index(2, _ => start_command("--seed 7 --save g", has_terminal: true))
      wait(1m)
      started
    })

    [refused] = copies.filter(process => process.exit_code() is not none) else panic("not just one")
    expect refused.exit_code() == 1
    expect refused.terminal_output().trim() == "starting-row: g is in use by another game"
  })
}

fn make_backup() {
  run = Run("--seed 8 --save backup")
  run.press("h h h nh h ")
  expect run.leave("q") == (0, "")
}

const g_has_changed = "starting-row: can't use g: it has changed since it was read"

test "a backup that's copied over the save stays, with a warning" with scenarios {
  in_empty_folder(() => {
    make_backup()
    run = begin()
    meanwhile(() => cp("backup", "g"))
    run.press(right)
    expect run.warns() and run.leave("q") == (1, g_has_changed)
    expect read_file_bytes("g") == read_file_bytes("backup")
    expect come_back().shows("Puzzle 2 of 12, 2 solved")
  })
}

test "a file that's no game, written over the save, stays, with a warning" with scenarios {
  in_empty_folder(() => {
    run = begin()
    meanwhile(() => overwrite("g", "hello\n"))
    run.press(right)
    expect run.warns() and run.leave("q") == (1, g_has_changed)
    expect read_file_bytes("g") == copy "hello\n".bytes
  })
}

test "a backup that's copied over the save in HOME stays, with a warning" with scenarios {
  in_empty_folder(() => {
    make_backup()
    run = Run("HOME=.")
    meanwhile(() => cp("backup", ".starting-row"))
    run.press(right)
    expect run.warns() and read_file_bytes(".starting-row") == read_file_bytes("backup")
  })
}

test "the game saves again once its save is put back, or the other file is removed" with scenarios {
  in_empty_folder(() => {
    make_backup()
    run = begin()
    meanwhile(() => cp("g", "mine"))
    meanwhile(() => cp("backup", "g"))
    run.press("h ")
    expect run.warns()
    meanwhile(() => cp("mine", "g"))
    run.press("h")
    expect not run.warns()
    meanwhile(() => overwrite("g", "hello\n"))
    run.press(" ")
    expect run.warns()
    meanwhile(() => io.remove("g"))
    expect run.leave("q") == (0, "")
    expect come_back().shows("Puzzle 1 of 12, 1 solved")
  })
}

fn begin_linked() -> Run {
  expect Run("--seed 7 --save k").leave("q") == (0, "")
  meanwhile(() => ln("k", "g"))
  begin()
}

fn is_link(path: Path) -> Bool {
  meanwhile(() => file_details.metadata(path, follow: false)?.kind is some(:link))
}

fn has_one_win(arguments: Str) -> Bool {
  run = Run(arguments)
  expect run.leave("q") == (0, "")
  run.shows("Puzzle 1 of 12, 1 solved")
}

test "a linked save that's moved is followed, and stays in use" with scenarios {
  in_empty_folder(() => {
    run = begin_linked()
    meanwhile(() => io.rename("k", "k2"))
    meanwhile(() => ln("k2", "g"))
    run.press(win)
    expect not run.warns()
    expect refusal("--save g") == "starting-row: g is in use by another game"
    expect refusal("--save k2") == "starting-row: k2 is in use by another game"
    expect run.leave("q") == (0, "")
    expect is_link("g") and read_file_bytes("k") is none and has_one_win("--save g")
  })
}

test "a linked save that takes its link's place is followed, and stays in use" with scenarios {
  in_empty_folder(() => {
    run = begin_linked()
    meanwhile(() => io.rename("k", "g"))
    run.press(win)
    expect not run.warns() and refusal("--save g") == "starting-row: g is in use by another game"
    expect run.leave("q") == (0, "")
    expect read_file_bytes("k") is none and has_one_win("--save g")
  })
}

test "nothing is saved while the link leads to another game" with scenarios {
  in_empty_folder(() => {
    make_backup()
    backup = read_file_bytes("backup")
    run = begin_linked()
    meanwhile(() => ln("backup", "g"))
    run.press("h ")
    expect run.warns()
    meanwhile(() => ln("k", "g"))
    run.press("h ")
    expect not run.warns() and run.leave("q") == (0, "")
    expect read_file_bytes("backup") == backup and has_one_win("--save g")
  })
}

test "a save that's moved, with a link left in its place, is followed" with scenarios {
  in_empty_folder(() => {
    is_at_home = each(false, true)
    name: Path = if is_at_home { ".starting-row" } else { "g" }
    expect Run("--seed 7 --save {name.display()}").leave("q") == (0, "")
    arguments = if is_at_home { "HOME=." } else { "--save g" }
    run = Run(arguments)
    meanwhile(() => io.rename(name, "k"))
    meanwhile(() => ln("k", name))
    run.press(win)
    expect not run.warns() and run.leave("q") == (0, "")
    expect is_link(name) and has_one_win(arguments) and has_one_win("--save k")
  })
}

// Goes to the next puzzle, and runs `commands` while the save of that is waiting for the disk.
fn Run.during_slow_save(self, commands: fn() fails io.Error) {
  set_disk_fault(:slow(2s))
  @press("n")
  meanwhile(commands)
  expect @shows("Puzzle 1 of 12") and becomes_true(10s, () => @shows("Puzzle 2 of 12"))
  set_disk_fault(:ok)
}

test "a backup that's copied over the save during a slow save stays" with scenarios {
  in_empty_folder(() => {
    make_backup()
    run = begin()
    run.during_slow_save(() => cp("backup", "g"))
    expect read_file_bytes("g") == read_file_bytes("backup") and run.warns()
  })
}

test "a slow save doesn't land in a folder that's been swapped for a copy" with scenarios {
  in_empty_folder(() => {
    make_folder("a")
    run = Run("--seed 7 --save a/g")
    run.during_slow_save(() => {
      io.rename("a", "b", durable: false)
      io.make_folders("a", durable: false)
      cp("b/g", "a/g")
      overwrite("b/g", "a backup")
    })

    expect read_file_bytes("b/g") == copy "a backup".bytes and run.warns()
    expect run.leave("q") == (0, "") and Run("--save a/g").shows("Puzzle 2 of 12")
  })
}

test "whatever is done during a slow save, only what was last saved is replaced" (
  begins_linked: Bool,
  commands: List<Command>,
) with scenarios {
  sim.set_max_delay(0ms)  // Otherwise hundreds of commands would outlast the save.
  in_empty_folder(() => {
    write_file("other", "a backup")
    run = if begins_linked { begin_linked() } else { begin() }
    last_saved = meanwhile(() => io.read("g"))
    var before = Map<Text, shell.Entry>()
    run.during_slow_save(() => {
      for command in commands { command.run() }
      before = listing()
    })

    after = meanwhile(() => listing())
    for file in Name.all {
      if not run.warns() and follow(before, "g") == file.name {
        expect not before.has(file.name) or before.get(file.name) == :file(last_saved)
        expect after.get(file.name) is some(:file(contents)) and contents != last_saved
      } else {
        expect after.get(file.name) == before.get(file.name)
      }
    }
  })
}

test "whatever is done to folders during a slow save, it goes where FILE leads, or warns" (
  begins_linked: Bool,
  begins_removed: Bool,
  commands: List<FolderCommand>,
) with scenarios {
  sim.set_max_delay(0ms)  // Otherwise hundreds of commands would outlast the save.
  in_empty_folder(() => {
    make_folder(if begins_linked { "k" } else { "g" })
    if begins_linked { meanwhile(() => ln("k", "g")) }
    run = Run("--seed 7 --save g/save")
    last_saved = meanwhile(() => io.read("g/save"))
    if begins_removed { meanwhile(() => io.remove("g/save")) }
    var expected = Map<Text, List<u8>>()
    run.during_slow_save(() => {
      for command in commands { command.run() }
      expected = saves_by_folder()
    })

    after = meanwhile(() => saves_by_folder())
    if not run.warns() {
      folder = follow(meanwhile(() => listing()), "g") else panic("g is a loop")
      expect not expected.has(folder) or expected.get(folder) == last_saved
      expect after.has(folder) and after.get(folder) != last_saved
      expected[folder] = after[folder]
    }

    expect after == expected
    if commands.is_empty() { expect not run.warns() }
  })
}

test "q and Ctrl-C report a save that's been cut short, and leave it" with scenarios {
  in_empty_folder(() => {
    (key, exit_code) = each(("q", 1), (ctrl_c, 130))
    run = begin()
    run.press(win)
    whole = read_file_bytes("g") else panic("it wasn't saved")
    meanwhile(() => overwrite("g", whole[..100]))
    expect run.leave(key) == (exit_code, g_has_changed)
    expect read_file_bytes("g") == copy whole[..100]
  })
}

test "a save that's removed after the last change stays removed" with scenarios {
  in_empty_folder(() => {
    (key, exit_code) = each(("q", 0), (ctrl_c, 130))
    run = begin()
    run.press(win)
    meanwhile(() => io.remove("g"))
    expect run.leave(key) == (exit_code, "") and read_file_bytes("g") is none
  })
}

test "Ctrl-C tries a failed save once more, and says so if that fails" with scenarios {
  in_empty_folder(() => {
    make_folder("a")
    first = Run("--seed 7 --save a/g")
    meanwhile(() => io.rename("a", "b"))
    first.press(win)
    expect first.warns()
    meanwhile(() => io.rename("b", "a"))
    expect first.leave(ctrl_c) == (130, "")

    second = Run("--save a/g")
    expect second.shows("Puzzle 1 of 12, 1 solved")
    meanwhile(() => io.rename("a", "b"))
    expect second.leave("n{ctrl_c}") == (130, "starting-row: can't use a/g: no such file or folder")
    expect has_one_win("--save b/g")
  })
}

test "leaving is silent just when the game comes back, or has been removed" (
  begins_linked: Bool,
  is_ctrl_c: Bool,
  before_change: List<Command>,
  after_change: List<Command>,
) with scenarios {
  in_empty_folder(() => {
    write_file("other", "a backup")
    run = if begins_linked { begin_linked() } else { begin() }
    var last_saved = meanwhile(() => io.read("g"))
    for command in before_change { meanwhile(() => command.run()) }
    run.press("n")
    was_saved = not run.warns()
    if was_saved { last_saved = meanwhile(() => io.read("g")) }
    for command in after_change { meanwhile(() => command.run()) }

    before = meanwhile(() => listing())
    is_missing = follow(before, "g") is some(free) and not before.has(free)
    is_ours = follow(before, "g") is some(name) and before.get(name) == :file(last_saved)
    (exit_code, words) = run.leave(if is_ctrl_c { ctrl_c } else { "q" })
    after = meanwhile(() => listing())
    if is_missing or is_ours {
      expect words == "" and exit_code == (if is_ctrl_c { 130 } else { 0 })
      if was_saved { expect after == before }
      if is_ours or not was_saved { expect come_back().shows("Puzzle 2 of 12") }
    } else {
      [line] = (words else "").lines() else panic("it didn't print one line")
      expect line.starts_with("starting-row: can't use g: ")
      expect exit_code == (if is_ctrl_c { 130 } else { 1 }) and after == before
    }
  })
}
