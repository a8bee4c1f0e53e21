// A save is copied over, moved or linked while its game runs.
import file_details
import io
import sim
import server/scenarios { becomes_true, read_file_bytes, set_disk_fault, write_file }
import ./keys { right, win }
import ./running { Run, in_empty_folder, make_folder, meanwhile }
import ./saved_games { begin, begin_linked, come_back, g_has_changed, has_one_win, refusal }
import ./shell { Command, FolderCommand, Name, cp, follow, listing, ln, overwrite, saves_by_folder }

fn make_backup() {
  run = Run("--seed 8 --save backup")
  run.press("h h h nh h ")
  expect run.leave("q") == (0, "")
}

fn is_link(path: Path) -> Bool {
  meanwhile(() => file_details.metadata(path, follow: false)?.kind is some(:link))
}

// Goes to the next puzzle, and runs `commands` while the save of that is waiting for the disk.
fn Run.during_slow_save(self, commands: fn() fails io.Error) {
  set_disk_fault(:slow(2s))
  @press("n")
  meanwhile(commands)
  expect @shows("Puzzle 1 of 12") and becomes_true(10s, () => @shows("Puzzle 2 of 12"))
  set_disk_fault(:ok)
}

test "a backup that's copied over the save stays, with a warning" with scenarios {
  in_empty_folder(() => {
    make_backup()
    run = begin()
    meanwhile(() => cp("backup", "g"))
    run.press(right)
    expect run.warns() and run.leave("q") == (1, g_has_changed)
    expect read_file_bytes("g") == read_file_bytes("backup")
    expect come_back().shows("Puzzle 2 of 12, 2 solved")
  })
}

test "a backup that's copied over the save in HOME stays, with a warning" with scenarios {
  in_empty_folder(() => {
    make_backup()
    run = Run("HOME=.")
    meanwhile(() => cp("backup", ".starting-row"))
    run.press(right)
    expect run.warns() and read_file_bytes(".starting-row") == read_file_bytes("backup")
  })
}

test "a file that's no game, written over the save, stays, with a warning" with scenarios {
  in_empty_folder(() => {
    run = begin()
    meanwhile(() => overwrite("g", "hello\n"))
    run.press(right)
    expect run.warns() and run.leave("q") == (1, g_has_changed)
    expect read_file_bytes("g") == copy "hello\n".bytes
  })
}

test "an older save of the same game, copied back, stays, with a warning" with scenarios {
  in_empty_folder(() => {
    run = begin()
    meanwhile(() => cp("g", "old"))
    run.press("h ")
    meanwhile(() => cp("old", "g"))
    run.press("h ")
    expect run.warns() and run.leave("q") == (1, g_has_changed)
    expect read_file_bytes("g") == read_file_bytes("old")
  })
}

test "a second game that opens an exact copy of the save has it from then on" with scenarios {
  in_empty_folder(() => {
    first = begin()
    meanwhile(() => cp("g", "t"))
    meanwhile(() => io.rename("t", "g"))
    second = come_back()
    first.press("n")
    expect first.warns()
    second.press(win)
    expect not second.warns() and second.leave("q") == (0, "")
    expect first.leave("q") == (1, g_has_changed) and has_one_win("--save g")
  })
}

test "the game saves again once its save is put back, or the other file is removed" with scenarios {
  in_empty_folder(() => {
    make_backup()
    run = begin()
    meanwhile(() => cp("g", "mine"))
    meanwhile(() => cp("backup", "g"))
    run.press("h ")
    expect run.warns()
    meanwhile(() => cp("mine", "g"))
    run.press("h")
    expect not run.warns()
    meanwhile(() => overwrite("g", "hello\n"))
    run.press(" ")
    expect run.warns()
    meanwhile(() => io.remove("g"))
    expect run.leave("q") == (0, "")
    expect come_back().shows("Puzzle 1 of 12, 1 solved")
  })
}

test "hard links part at the first save" with scenarios {
  in_empty_folder(() => {
    run = begin()
    meanwhile(() => file_details.make_hard_link("g", "k"))
    run.press(win)
    expect not run.warns() and run.leave("q") == (0, "")
    expect has_one_win("--save g") and Run("--save k").shows("Puzzle 1 of 12, 0 solved")
  })
}

test "a linked save that's moved is followed, and stays in use" with scenarios {
  in_empty_folder(() => {
    run = begin_linked()
    meanwhile(() => io.rename("k", "k2"))
    meanwhile(() => ln("k2", "g"))
    run.press(win)
    expect not run.warns()
    expect refusal("--save g") == "starting-row: g is in use by another game"
    expect refusal("--save k2") == "starting-row: k2 is in use by another game"
    expect run.leave("q") == (0, "")
    expect is_link("g") and read_file_bytes("k") is none and has_one_win("--save g")
  })
}

test "a linked save that takes its link's place is followed, and stays in use" with scenarios {
  in_empty_folder(() => {
    run = begin_linked()
    meanwhile(() => io.rename("k", "g"))
    run.press(win)
    expect not run.warns() and refusal("--save g") == "starting-row: g is in use by another game"
    expect run.leave("q") == (0, "")
    expect read_file_bytes("k") is none and has_one_win("--save g")
  })
}

test "nothing is saved while the link leads to another game" with scenarios {
  in_empty_folder(() => {
    make_backup()
    backup = read_file_bytes("backup")
    run = begin_linked()
    meanwhile(() => ln("backup", "g"))
    run.press("h ")
    expect run.warns()
    meanwhile(() => ln("k", "g"))
    run.press("h ")
    expect not run.warns() and run.leave("q") == (0, "")
    expect read_file_bytes("backup") == backup and has_one_win("--save g")
  })
}

test "a save that's moved, with a link left in its place, is followed" with scenarios {
  in_empty_folder(() => {
    is_at_home = each(false, true)
    name: Path = if is_at_home { ".starting-row" } else { "g" }
    expect Run("--seed 7 --save {name.display()}").leave("q") == (0, "")
    arguments = if is_at_home { "HOME=." } else { "--save g" }
    run = Run(arguments)
    meanwhile(() => io.rename(name, "k"))
    meanwhile(() => ln("k", name))
    run.press(win)
    expect not run.warns() and run.leave("q") == (0, "")
    expect is_link(name) and has_one_win(arguments) and has_one_win("--save k")
  })
}

test "a backup that's copied over the save during a slow save stays" with scenarios {
  in_empty_folder(() => {
    make_backup()
    run = begin()
    run.during_slow_save(() => cp("backup", "g"))
    expect read_file_bytes("g") == read_file_bytes("backup") and run.warns()
  })
}

test "a slow save doesn't land in a folder that's been swapped for a copy" with scenarios {
  in_empty_folder(() => {
    make_folder("a")
    run = Run("--seed 7 --save a/g")
    run.during_slow_save(() => {
      io.rename("a", "b", durable: false)
      io.make_folders("a", durable: false)
      cp("b/g", "a/g")
      overwrite("b/g", "a backup")
    })

    expect read_file_bytes("b/g") == copy "a backup".bytes and run.warns()
    expect run.leave("q") == (0, "") and Run("--save a/g").shows("Puzzle 2 of 12")
  })
}

test "whatever is done during a slow save, only what was last saved is replaced" (
  begins_linked: Bool,
  commands: List<Command>,
) with scenarios {
  sim.set_max_delay(0ms)  // Otherwise hundreds of commands would outlast the save.
  in_empty_folder(() => {
    write_file("other", "a backup")
    run = if begins_linked { begin_linked() } else { begin() }
    last_saved = meanwhile(() => io.read("g"))
    var before = Map<Text, shell.Entry>()
    run.during_slow_save(() => {
      for command in commands { command.run() }
      before = listing()
    })

    after = meanwhile(() => listing())
    for file in Name.all {
      if not run.warns() and follow(before, "g") == file.name {
        expect not before.has(file.name) or before.get(file.name) == :file(last_saved)
        expect after.get(file.name) is some(:file(contents)) and contents != last_saved
      } else {
        expect after.get(file.name) == before.get(file.name)
      }
    }
  })
}

test "whatever is done to folders during a slow save, it goes where FILE leads, or warns" (
  begins_linked: Bool,
  begins_removed: Bool,
  commands: List<FolderCommand>,
) with scenarios {
  sim.set_max_delay(0ms)  // Otherwise hundreds of commands would outlast the save.
  in_empty_folder(() => {
    make_folder(if begins_linked { "k" } else { "g" })
    if begins_linked { meanwhile(() => ln("k", "g")) }
    run = Run("--seed 7 --save g/save")
    last_saved = meanwhile(() => io.read("g/save"))
    if begins_removed { meanwhile(() => io.remove("g/save")) }
    var expected = Map<Text, List<u8>>()
    run.during_slow_save(() => {
      for command in commands { command.run() }
      expected = saves_by_folder()
    })

    after = meanwhile(() => saves_by_folder())
    if not run.warns() {
      folder = follow(meanwhile(() => listing()), "g") else panic("g is a loop")
      expect not expected.has(folder) or expected.get(folder) == last_saved
      expect after.has(folder) and after.get(folder) != last_saved
      expected[folder] = after[folder]
    }

    expect after == expected
    if commands.is_empty() { expect not run.warns() }
  })
}
