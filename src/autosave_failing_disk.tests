// What the player sees, and what comes back, when a save is slow or fails.
import io
import server/scenarios { becomes_true, set_disk_fault }
import ./keys { right, solved_in_two, win }
import ./running { Run, in_empty_folder, meanwhile }
import ./saved_games { begin, begin_unsaved, come_back }

test "a change isn't shown until it's saved" with scenarios {
  in_empty_folder(() => {
    run = begin()
    set_disk_fault(:slow(2s))
    run.process.type_text("n")
    expect becomes_true(10s, () => run.shows("Puzzle 2 of 12"))
    run.stop_by(:kill)
    set_disk_fault(:ok)
    expect come_back().shows("Puzzle 2 of 12")
  })
}

test "a failed save shows a warning until a later one works, and q reports it" with scenarios {
  in_empty_folder(() => {
    first = begin_unsaved()
    expect first.header().starts_with("Find the Starting Row  NOT SAVED  ")
    red = first.frame().runs()[0].filter(run => run.style.color is :red)
    expect red.map(run => run.text.trim()) == ["NOT SAVED"]
    expect first.shows("Hint: flip cell 3. Your nearest solution is 2 flips away.")
    meanwhile(() => io.rename("b", "a"))
    first.press(" ")
    expect not first.warns()
    expect first.leave("q") == (0, "")

    second = Run("--save a/g")
    expect second.board().starting_row() == "..#..."
    meanwhile(() => io.rename("a", "b"))
    expect second.leave("{right}q") == (1, "starting-row: can't use a/g: no such file or folder")
  })
}

test "a full or failing disk keeps the last game that was saved" with scenarios {
  in_empty_folder(() => {
    first = begin()
    first.press("h ")
    set_disk_fault(each(:full, :error))
    first.press("h ")
    expect first.warns() and first.shows(solved_in_two)
    first.stop_by(:kill)
    set_disk_fault(:ok)
    expect come_back().board().starting_row() == "..#..."
  })
}

test "whatever stops a save, the game is from just before it or just after" with scenarios {
  in_empty_folder(() => {
    first = begin()
    first.press("h")
    before = first.board()
    simulate(() => first.press(" "))
    was_shown_as_saved = first.board() != before and not first.warns()
    first.stop_by(:kill)

    second = come_back()
    if was_shown_as_saved or second.board() != before {
      expect second.board().starting_row() == "..#..."
    }

    second.press(win)
    expect second.shows(solved_in_two) and not second.warns()
  })
}
