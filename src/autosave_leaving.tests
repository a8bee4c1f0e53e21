// q and Ctrl-C try a failed save once more, or else check the file. A signal does neither.
import io
import server/scenarios { read_file_bytes, set_disk_fault, write_file }
import ./keys { ctrl_c, win }
import ./running { Run, in_empty_folder, make_folder, meanwhile }
import ./saved_games {
  begin, begin_linked, begin_unsaved, come_back, g_has_changed, has_one_win, refusal,
}
import ./shell { Command, follow, listing, overwrite }

test "q tries a failed save once more" with scenarios {
  in_empty_folder(() => {
    first = begin_unsaved()
    meanwhile(() => io.rename("b", "a"))
    expect refusal("--save a/g") == "starting-row: a/g is in use by another game"
    expect first.leave("q") == (0, "")
    expect Run("--save a/g").shows("Hint: flip cell 3.")
  })
}

test "Ctrl-C tries a failed save once more, and says so if that fails" with scenarios {
  in_empty_folder(() => {
    make_folder("a")
    first = Run("--seed 7 --save a/g")
    meanwhile(() => io.rename("a", "b"))
    first.press(win)
    expect first.warns()
    meanwhile(() => io.rename("b", "a"))
    expect first.leave(ctrl_c) == (130, "")

    second = Run("--save a/g")
    expect second.shows("Puzzle 1 of 12, 1 solved")
    meanwhile(() => io.rename("a", "b"))
    expect second.leave("n{ctrl_c}") == (130, "starting-row: can't use a/g: no such file or folder")
    expect has_one_win("--save b/g")
  })
}

test "a signal doesn't try a failed save again, and gives no message" with scenarios {
  in_empty_folder(() => {
    run = begin_unsaved()
    before = read_file_bytes("b/g")
    if each(false, true) { meanwhile(() => io.rename("b", "a")) }
    run.stop_by(each(:hup, :term, :int, :quit))
    expect run.last_words() == ""
    expect (read_file_bytes("a/g") else read_file_bytes("b/g")) == before
  })
}

test "q and Ctrl-C report a save that's been cut short, and leave it" with scenarios {
  in_empty_folder(() => {
    (key, exit_code) = each(("q", 1), (ctrl_c, 130))
    run = begin()
    run.press(win)
    whole = read_file_bytes("g") else panic("it wasn't saved")
    meanwhile(() => overwrite("g", whole[..100]))
    expect run.leave(key) == (exit_code, g_has_changed)
    expect read_file_bytes("g") == copy whole[..100]
  })
}

test "a save that's removed after the last change stays removed" with scenarios {
  in_empty_folder(() => {
    (key, exit_code) = each(("q", 0), (ctrl_c, 130))
    run = begin()
    run.press(win)
    meanwhile(() => io.remove("g"))
    expect run.leave(key) == (exit_code, "") and read_file_bytes("g") is none
  })
}

test "a save that's moved away after the last change counts as removed" with scenarios {
  in_empty_folder(() => {
    run = begin()
    run.press(win)
    meanwhile(() => io.rename("g", "k"))
    expect run.leave("q") == (0, "") and read_file_bytes("g") is none
    expect has_one_win("--save k")
  })
}

test "q and Ctrl-C wait for a slow save" with scenarios {
  in_empty_folder(() => {
    (key, exit_code) = each(("q", 0), (ctrl_c, 130))
    run = begin()
    set_disk_fault(:slow(600ms))
    run.press("n")
    expect run.shows("Puzzle 1 of 12") and run.leave(key) == (exit_code, "")
    set_disk_fault(:ok)
    expect come_back().shows("Puzzle 2 of 12")
  })
}

test "leaving is silent just when the game comes back, or has been removed" (
  begins_linked: Bool,
  is_ctrl_c: Bool,
  before_change: List<Command>,
  after_change: List<Command>,
) with scenarios {
  in_empty_folder(() => {
    write_file("other", "a backup")
    run = if begins_linked { begin_linked() } else { begin() }
    var last_saved = meanwhile(() => io.read("g"))
    for command in before_change { meanwhile(() => command.run()) }
    run.press("n")
    was_saved = not run.warns()
    if was_saved { last_saved = meanwhile(() => io.read("g")) }
    for command in after_change { meanwhile(() => command.run()) }

    before = meanwhile(() => listing())
    is_missing = follow(before, "g") is some(free) and not before.has(free)
    is_ours = follow(before, "g") is some(name) and before.get(name) == :file(last_saved)
    (exit_code, words) = run.leave(if is_ctrl_c { ctrl_c } else { "q" })
    after = meanwhile(() => listing())
    if is_missing or is_ours {
      expect words == "" and exit_code == (if is_ctrl_c { 130 } else { 0 })
      if was_saved { expect after == before }
      if is_ours or not was_saved { expect come_back().shows("Puzzle 2 of 12") }
    } else {
      [line] = (words else "").lines() else panic("it didn't print one line")
      expect line.starts_with("starting-row: can't use g: ")
      expect exit_code == (if is_ctrl_c { 130 } else { 1 }) and after == before
    }
  })
}
