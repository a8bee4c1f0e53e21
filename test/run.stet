// Plays the built program, PROGRAM, on terminals of its own, with real signals, locks and files.
import exec
import file_details
import io
import settings
import system { Setting }
import tasks
import unix { SignalKind }
import extra/tui

// `screen` is a terminal emulator, on which the program's output is played.
type Run { child: exec.Child, screen: tui.Pane }

fn Run.new(command: exec.Command) -> Run {
  options = exec.Start {
    input: :terminal,
    output: :terminal,
    error: :terminal,
    rows: 24,
    columns: 80,
    // This keeps the tests away from the game of whoever runs them.
    settings: [exec.EnvVar { name: "HOME", value: "." }],
    input_permit: exec.any_input(),
  }

  :started(child) = exec.start(command, options) else panic("it didn't start")
  Run { child, screen: tui.Pane.new(80, 24, 0) }
}

fn Run.type_keys(self, keys: Str) {
  terminal = Exec.stream(@child, :input) else panic("it has no terminal")
  terminal.add(keys.bytes)
}

fn Run.next_output(self) -> List<u8>? {
  terminal = Exec.stream(@child, :input) else panic("it has no terminal")
  tasks.limit_waits(10s, () => terminal.next())
}

fn Run.wait_for(edit self, text: Str) {
  while not @screen.frame(0).text().contains(text) {
    output = @next_output() catch _ { none }
    _ = @screen.push(output else panic("it didn't show {text}, but {@screen.frame(0).text()}"))
  }
}

fn Run.press(edit self, keys: Str, until: Str) {
  @type_keys(keys)
  @wait_for(until)
}

fn Run.expect_exit(self, code: Int) {
  // Read to the end, since it can't end while the terminal's buffer is full.
  while @next_output() is not none {}
  if exec.wait_for_end(@child) != :exited(code) { panic("it didn't exit with {code}") }
}

fn Run.quit(self) {
  @type_keys("q")
  @expect_exit(0)
}

fn Run.signal(self, kind: SignalKind) {
  if Exec.signal(@child, kind, group: false) is not :done { panic("it couldn't be signaled") }
  _ = Exec.wait(@child)
}

fn start(command: exec.Command, until: Str) -> Run {
  var run = Run(command)
  run.wait_for(until)
  run
}

// Solves the largest puzzle by its hints. Then it turns down a restart, and says yes to a new deal
// with Caps Lock on.
fn play_largest_puzzle(program: Setting) {
  var run = start("{program}", until: "Puzzle 1 of 12")
  run.press("ph", until: "Hint: flip cell")

  // Twelve cells aren't locked, so no solution is further away than that.
  run.press("h ".repeat(12), until: "Solved in")
  run.wait_for("Puzzle 12 of 12, 1 solved")

  run.press("r", until: "Restart this puzzle?")
  run.press("\x1b", until: "Solved in")
  run.press("D", until: "Deal a new puzzle?")
  run.press("Y", until: "Puzzle 12 of 12, 0 solved")
  run.quit()
  start("{program} --save .starting-row", until: "Puzzle 12 of 12, 0 solved").quit()
}

fn suspend_kill_and_hang_up(program: Setting) {
  var first = start("{program} --seed 7 --save g", until: "Puzzle 1 of 12")
  first.press("h h p", until: "Puzzle 12 of 12, 1 solved")
  first.signal(:stop)
  start("{program} --save g", until: "starting-row: g is in use by another game").expect_exit(1)
  start("{program} --save other", until: "Puzzle 1 of 12").quit()
  first.signal(:kill)

  var second = start("{program} --save g", until: "Puzzle 12 of 12, 1 solved")
  second.press("n", until: "Solved in 2 flips with 2 hints.")
  second.signal(:hup)
  start("{program} --save g", until: "Solved in 2 flips with 2 hints.").quit()
}

fn move_the_folder(program: Setting) {
  io.make_folders("a")
  var first = start("{program} --seed 7 --save a/g", until: "Puzzle 1 of 12")
  io.rename("a", "b")
  first.press("h", until: "NOT SAVED")
  io.rename("b", "a")
  first.quit()

  var second = start("{program} --save a/g", until: "Hint: flip cell 3.")
  io.rename("a", "b")
  second.press(" q", until: "starting-row: can't use a/g: ")
  second.expect_exit(1)
}

// Only the built program is held to the limits in package.stet, which have to let it follow a link
// that's made while it runs.
fn move_the_save_behind_a_link(program: Setting) {
  io.make_folders("elsewhere")
  var run = start("{program} --seed 7 --save linked", until: "Puzzle 1 of 12")
  io.rename("linked", "elsewhere/k")
  file_details.make_symlink("elsewhere/k", "linked")
  run.press("h h ", until: "1 solved")
  start("{program} --save elsewhere/k", until: "is in use by another game").expect_exit(1)
  run.quit()
  start("{program} --save elsewhere/k", until: "Puzzle 1 of 12, 1 solved").quit()

  run = start("{program} --save linked", until: "Puzzle 1 of 12, 1 solved")
  io.remove_tree("elsewhere")
  run.press("nq", until: "starting-row: can't use linked: no such file or folder")
  run.expect_exit(1)
}

fn cut_the_save_short(program: Setting) {
  var run = start("{program} --seed 7 --save cut", until: "Puzzle 1 of 12")
  io.open_to_write("cut").resize(100)
  run.press("\x03", until: "starting-row: can't use cut: ")
  run.expect_exit(130)
  if io.read("cut").size != 100 { panic("it was overwritten") }
}

// No target has more solutions for the choice of locks to look through than puzzle 11's empty one.
fn play_named_targets(program: Setting) {
  var run = start("{program} --target 11:0000000000000000", until: "Puzzle 11 of 12, 0 solved")
  run.press("h ".repeat(12), until: "Solved in")
  run.quit()
  start("{program} --target 12:1111111111111111", until: "can't be reached").expect_exit(2)
}

fn main() {
  program = settings.text("PROGRAM") else panic("PROGRAM isn't set")
  play_largest_puzzle(program)
  suspend_kill_and_hang_up(program)
  move_the_folder(program)
  move_the_save_behind_a_link(program)
  cut_the_save_short(program)
  play_named_targets(program)
}
