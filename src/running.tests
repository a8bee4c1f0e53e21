// Runs copies of the real main on a simulated machine, and reads their screens back.
import io
import unix { SignalKind }
import extra/tui
import server/scenarios { HostProcess, becomes_true, main_host, start_command, wait }
import ./main
import ./model
import ./screen { board_area, read_board, read_status }

const leave_full_screen = "\x1b[?1049l"

pub fn in_empty_folder(scene: fn()) { scenarios.run(main.main, autostart: false, scene) }

// Runs `commands` as if on another terminal, and returns their result.
pub fn meanwhile<R>(commands: fn() -> R fails io.Error) -> R {
  main_host().run_function(() => commands() catch e { panic("{e}") })
}

pub fn make_folder(path: Path) { meanwhile(() => io.make_folders(path)) }

pub fn names_at_home() -> List<Text> { meanwhile(() => io.list_names("home")) }

pub data Run { process: HostProcess }

pub fn Run.new(arguments: Str) -> Run {
  run = Run { process: start_command(arguments, has_terminal: true) }
  run.process.resize(72, 20)
  expect becomes_true(5s, () => run.shows("q quit"))
  run
}

// Returns the last screen that the game showed, even if it has ended.
pub fn Run.frame(self) -> tui.Frame {
  var pane = tui.Pane.new(72, 20, 0)
  _ = pane.push(@process.terminal_output().cut_text(leave_full_screen).0.bytes)
  pane.frame(0)
}

// Returns what was printed after the terminal was put back, or none if it wasn't put back.
pub fn Run.last_words(self) -> Text? {
  output = @process.terminal_output()
  (try output.cut_text(leave_full_screen).1).trim()
}

pub fn Run.shows(self, text: Str) -> Bool { @frame().text().contains(text) }

pub fn Run.header(self) -> Text { @frame().text().lines()[0] }

pub fn Run.status(self) -> Text { read_status(@frame()) }

pub fn Run.warns(self) -> Bool { @header().contains("NOT SAVED") }

pub fn Run.board(self) -> model.Board { read_board(board_area(@frame())) }

pub fn Run.press(self, keys: Str) {
  @process.type_text(keys)
  wait(1s)
}

// Presses keys that end the game, and returns the exit code and what was printed.
pub fn Run.leave(self, keys: Str) -> (Int?, Text?) {
  @press(keys)
  (@process.exit_code(), @last_words())
}

pub fn Run.stop_by(self, signal: SignalKind) {
  @process.signal(signal)
  expect @process.wait_for_exit(5s) is not none
}
