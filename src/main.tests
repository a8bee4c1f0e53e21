// These tests run the real main on a fake terminal. Time is simulated, so waiting takes no time.
import sockets { FakeSignals }
import system { FakeDisk, FakeEnv, FakeLog, FakeStdin, FakeStdout }
import unix { FakeTerminal }
import ./keys { ctrl_c }

with Env = FakeEnv { vars: Map.of_pairs([("HOME", "/here")]) },
  Fs, Disk, FileInfo, FileControl = FakeDisk.new(),
  Log = FakeLog.new(),
  Signals = FakeSignals.new(),
  Stdin = FakeStdin { input: [], stays_open: true },
  Stdout, Console = FakeStdout.new(),
  Terminal = FakeTerminal.new()

test "q quits, and the terminal is put back" {
  // If the q were lost, the program would rightly keep running.
  run_as_written()
  Stdin.after(1s, " ")
  Stdin.after(2s, "q")
  expect main() == 0 and Terminal.mode is :normal
  expect Stdout.out.contains("Find the Starting Row")
}

test "Ctrl-C isn't a success" {
  run_as_written()
  Stdin.after(1s, ctrl_c)
  expect main() == 130
}

test "Ctrl-C still ends the program while a question shows" {
  run_as_written()
  Stdin.after(1s, " r")
  Stdin.after(2s, ctrl_c)
  expect main() == 130 and Stdout.out.contains("Restart this puzzle?")
}

test "the terminal is put back after SIGTERM" {
  run_as_written()  // If the signal were lost, the program would rightly keep running.
  Signals.after(1s, :term)
  _ = main()
  expect Terminal.mode is :normal and Signals.exit_signal == :term
}

test "it says so if there's no terminal, and saves no game" {
  Terminal.attached = false
  if each(false, true) { Env.arguments = ["--save", "g"] }
  if each(false, true) { Env.vars.clear() }
  expect main() == 1 and Log.lines.any(line => line.contains("can't use the terminal"))
  expect Fs.files.is_empty()
}

// Returns all that's drawn while the player looks at the largest puzzle.
fn output_with_seed(seed: Str) -> List<u8> {
  Env.arguments = ["--seed", seed]
  Stdout.out.clear()
  Stdin.after(1s, "p")
  Stdin.after(2s, "q")
  _ = main()
  Stdout.out
}

test "a seed deals the same puzzles each time" {
  run_as_written()
  first = output_with_seed("7")
  expect output_with_seed("7") == first
  expect output_with_seed("8") != first
}
