// A game that can't use its file says why in one line, and leaves the file as it was.
import file_details
import io
import tasks
import server/scenarios { read_file_bytes, set_disk_fault, start_command, wait, write_file }
import ./running { Run, in_empty_folder, meanwhile }
import ./save_format
import ./saved_games { begin, come_back, refusal }

test "a file is in use until its game ends, and doesn't block another" with scenarios {
  in_empty_folder(() => {
    first = begin()
    expect refusal("--save g") == "starting-row: g is in use by another game"
    expect refusal("--seed 8 --save g") == "starting-row: g is in use by another game"
    expect Run("--save other").leave("q") == (0, "")
    first.stop_by(:kill)
    second = come_back()
    expect second.shows("Puzzle 1 of 12") and second.board().target() == ".#..#."
  })
}

test "of two copies that start together, one plays and the other is refused" with scenarios {
  in_empty_folder(() => {
    if each(false, true) { expect begin().leave("q") == (0, "") }
    copies = simulate(only: [:slow], () => {
      started = tasks.map_index(2, _ => start_command("--seed 7 --save g", has_terminal: true))
      wait(1m)
      started
    })

    [refused] = copies.filter(process => process.exit_code() is not none) else panic("not just one")
    expect refused.exit_code() == 1
    expect refused.terminal_output().trim() == "starting-row: g is in use by another game"
  })
}

test "a damaged file is refused, whatever the seed" with scenarios {
  in_empty_folder(() => {
    expect begin().leave("q") == (0, "")
    whole = read_file_bytes("g") else panic("it wasn't saved")
    too_long = whole + List.filled(save_format.max_bytes, u8(0))
    damaged: List<List<u8>> = [whole[..whole.size / 2], [], "hello".bytes, too_long]
    for contents in damaged {
      write_file("g", contents)
      expect refusal("--save g") == "starting-row: g isn't a saved game, or is damaged"
      expect refusal("--seed 8 --save g") == "starting-row: g isn't a saved game, or is damaged"
    }
  })
}

test "a missing folder isn't made, and a file that can't be read isn't replaced" with scenarios {
  in_empty_folder(() => {
    expect refusal("--save missing/g")
      == "starting-row: can't use missing/g: no such file or folder"
    expect not meanwhile(() => io.exists("missing"))

    expect begin().leave("q") == (0, "")
    meanwhile(() => file_details.chmod("g", 0o200))
    expect refusal("--save g").starts_with("starting-row: can't use g: ")
  })
}

test "a new game is refused only if it leaves no file" with scenarios {
  in_empty_folder(() => {
    set_disk_fault(each(:full, :error))
    expect refusal("--save g").starts_with("starting-row: can't use g: ")
    set_disk_fault(:error_after(1))
    run = begin()
    expect run.warns()
    set_disk_fault(:ok)
    expect run.leave("q") == (0, "")
  })
}
