// Whole runs of the real main, on a simulated machine.
import io
import server/scenarios { start_command }
import ./keys { right }
import ./running { Run, in_empty_folder, meanwhile }

const readme: [u8] = embed "../README.md"

test "the example in README.md plays as shown" with scenarios {
  in_empty_folder(() => {
    run = Run("--seed 7")
    run.press("{right}{right} ")
    expect run.status().starts_with("3 cells miss the target.")
    expect readme.contains(run.frame().text().lines().map(line => line.trim_end()).join("\n"))
    run.press("{right} ")
    expect run.status() == "Solved in 2 flips with 0 hints. Press n for the next puzzle."
    expect run.leave("q") == (0, "")
  })
}

test "a piped input and a piped output each have their own reason, and save no game"
    with scenarios {
  in_empty_folder(() => {
    before = meanwhile(() => io.list_names("."))
    arguments = each("", "HOME=.", "--save g", "--seed 7", "--target 1:100101")
    (process, reason) = if each(false, true) {
      (
        start_command(arguments, piped_input: "q", has_terminal: true),
        "the path or the operation is invalid",
      )
    } else {
      (
        start_command(arguments, has_piped_output: true, has_terminal: true),
        "there's no terminal to read keys from or to draw on",
      )
    }

    expect process.wait_for_exit(5s) == 1
    expect process.terminal_output().trim() == "starting-row: can't use the terminal: {reason}"
    expect meanwhile(() => io.list_names(".")) == before
  })
}
