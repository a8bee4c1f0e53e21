// What the autosave tests share: ways to begin a saved game, and to see what became of it.
import io
import server/scenarios { read_file_bytes, run_command }
import ./running { Run, make_folder, meanwhile }
import ./shell { ln }

pub const g_has_changed = "starting-row: can't use g: it has changed since it was read"

pub fn begin() -> Run { Run("--seed 7 --save g") }

// Begins with g as a link to the save, k.
pub fn begin_linked() -> Run {
  expect Run("--seed 7 --save k").leave("q") == (0, "")
  meanwhile(() => ln("k", "g"))
  begin()
}

// Starts a game in a/g, moves that folder to b, and asks for a hint, which can't be saved.
pub fn begin_unsaved() -> Run {
  make_folder("a")
  run = Run("--seed 7 --save a/g")
  meanwhile(() => io.rename("a", "b"))
  expect not run.warns()
  run.press("h")
  expect run.warns()
  run
}

pub fn come_back() -> Run { Run("--save g") }

pub fn has_one_win(arguments: Str) -> Bool {
  run = Run(arguments)
  expect run.leave("q") == (0, "")
  run.shows("Puzzle 1 of 12, 1 solved")
}

// Returns the one line that the program gives, once it's sure that g is as it was.
pub fn refusal(arguments: Str) -> Text {
  before = read_file_bytes("g")
  ended = run_command(arguments, has_terminal: true)
  expect ended.exit_code == 1 and read_file_bytes("g") == before
  output = ended.stdout + ended.stderr
  [line] = output.lines() else panic("it gave {output}")
  line
}
