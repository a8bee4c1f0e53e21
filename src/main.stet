// Runs Find the Starting Row on the terminal until the player quits.
import cli
import io
import screen_io { ScreenIo }
import settings
import system { FsError, unquoted_line }
import terminal { NoTerminal }
import unix { SignalKind }
import extra/term_ui as ui
import ./app { App, seed_or_random }
import ./autosave { Autosave, Refusal }
import ./named_target
import ./save_file { SaveFile }
import ./view

// A puzzle: flip cells in the starting row until a cellular rule turns it into the target.
//
// The game saves itself, and carries on where you left it. With no options,
// it's kept in .starting-row in your home folder, HOME. If the file doesn't
// exist, a new game begins and is saved at once. Remove it to start over.
//
// --seed alone is a throwaway game, which reads and writes no file. With --save
// too, a new game is dealt from that seed. An existing game carries on if it
// began from that seed, and is otherwise refused.
//
// --target N:ROW is a throwaway game too, so it can't go with --save. N is a
// puzzle's number, from 1 to 12. ROW is its target, from the left, with 1 for
// on and 0 for off, as in --target 3:11111101. A target is refused if no row
// reaches it, or if it's too easy for that puzzle.
data Options {
  seed: Int?,       // deal the same puzzles each time
  save: cli.File?,  // keep the game in FILE instead
  target: Text?,    // open on puzzle N, with ROW as its target
} where target is none or save is none, "--target is a throwaway game, so it can't go with --save"

Options is cli.Cli { save as "--save FILE", target as "--target N:ROW" }

// How long the program has to finish after a signal such as SIGTERM.
const time_to_stop = 5s

type Ending = quit | ctrl_c | signal(SignalKind)

// These are the codes that a shell reports.
table exit_code(ending: Ending) -> u8 {
  :quit         => 0
  :ctrl_c       => 130
  :signal(kind) => kind.exit_code()
}

// Takes over the terminal, runs the view until it ends, and then puts the terminal back.
fn play(take app: App, save: concurrent fn(App) -> Bool) -> Ending {
  (ending, received) = terminal.full_screen(time_to_stop, screen => with ScreenIo = screen.io() {
    options = ui.Options { uses_mouse: false }
    ui.run(edit app, options, (edit draft, edit provider) => with ui.View = edit provider {
      view.show(edit draft, save)
    })
  })

  // If a signal stopped the program, it exits by that signal once main has returned.
  if received is some(signal) { Signals.exit_with_signal(signal) }
  match ending {
    :quit => :quit
    :interrupted => if received is some(signal) { :signal(signal) } else { :ctrl_c }
  }
}

// Fails as `play` would, unless both the input and the output are a terminal.
fn check_terminal() {
  if Terminal.is_terminal(:input) and Terminal.is_terminal(:output) { return }

  // The library has more than one reason to refuse the screen, so ask it which applies.
  _ = terminal.full_screen(time_to_stop, _ => {})
}

fn play_saved(path: Path, seed: Int?) -> u8 {
  (app, lender) = autosave.open(path, seed)
  with Autosave = take lender {
    ending = play(app, autosave.keep)
    match ending {
      :quit => autosave.finish()
      :ctrl_c => autosave.finish() catch e { _ = report(path, e) }  // It keeps its own exit code.
      :signal(_) => {}
    }

    exit_code(ending)
  }
}

fn play_throwaway(take app: App) -> u8 { exit_code(play(app, save: _ => true)) }

fn play_target(text: Str, seed: Int?) -> u8 {
  app = named_target.open(text, seed_or_random(seed)) catch e {
    return cli.report(cli.invalid("starting-row", e.message()))
  }

  play_throwaway(app)
}

fn report(path: Path, refusal: Refusal) -> u8 {
  file = unquoted_line(path.display())
  io.report(1, match refusal {
    :in_use => "starting-row: {file} is in use by another game"
    :damaged => "starting-row: {file} isn't a saved game, or is damaged"
    :not_from_seed(seed) => "starting-row: {file} holds a game that didn't begin from seed {seed}"
    :unusable(reason) => "starting-row: can't use {file}: {reason}"
  })
}

// Returns none if it needs HOME, and that's unset or empty.
fn save_path(options: Options) -> Path? {
  options.save?.path() else settings.path("HOME/.starting-row")
}

fn play_chosen_game(options: Options) -> u8 {
  if options.target is some(target) { return play_target(target, options.seed) }
  if options.seed is some(seed) and options.save is none { return play_throwaway(App(seed)) }

  check_terminal()  // With no terminal, no file should be touched.
  path =
    save_path(options) else return io.report(1, "starting-row: HOME isn't set, so give --save FILE")
  play_saved(path, options.seed) catch Refusal(refusal) { report(path, refusal) }
}

fn main() -> u8 {
  // With --target, no saved game is ever opened.
  claim before SaveFile.open(_, _) {
    any cli.read<Options>(_) returned given { given.target is none }
  }

  options = cli.read<Options>("starting-row") catch e { return cli.report(e) }
  play_chosen_game(options) catch e {
    match e {
      NoTerminal(_) | FsError(_) => io.report(1, "starting-row: can't use the terminal: {e}")
      settings.Invalid(bad_home) => fail bad_home
    }
  }
}
