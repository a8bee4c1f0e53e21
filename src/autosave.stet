// Carries on the game that's in a file, and saves each change to it.
import io
import system { FsError }
import tasks
import ./app { App }
import ./save_file { SaveFile }
import ./save_format

// Why a game can't start from a file.
pub type Refusal = in_use | damaged | not_from_seed(Int) | unusable(FsError)

// The view runs in a task of its own, and so reaches the file through this port. A port's methods
// can't wait, so it lends the file out for each save.
pub shared port Autosave = Saver { lend_file_for, take_back }

// A throwaway game has no file. `latest` is the game at the latest save, even if that failed.
pub type Saver { file: SaveFile? = none, latest: List<u8> = [] }

pub fn Saver.throwaway() -> Saver { Saver {} }

// Returns none if there's nothing to save.
fn Saver.lend_file_for(edit self, contents: [u8]) -> SaveFile? {
  if contents == @latest { return none }
  @latest = copy contents
  @file.take()
}

fn Saver.take_back(edit self, take file: SaveFile) { @file = file }

// Returns the game that's in the file, or else a new one that's been saved there.
pub fn open(path: Path, seed: Int?) -> (App, Saver) {
  var file = SaveFile.open(path, save_format.max_bytes) catch e {
    fail if e.reason is :too_large { Refusal.damaged } else { refusal_for(e) }
  }

  app = if file.contents is some(contents) { carry_on(contents, seed) } else { new_game(seed) }
  latest = save_format.encode(app)
  if file.contents is none {
    file.save(latest) catch e { fail refusal_for(e) }
  }

  (app, Saver { file, latest })
}

pub fn new_game(seed: Int?) -> App { App(seed else Random.below(Int.max_value())) }

fn carry_on(contents: [u8], seed: Int?) -> App {
  claim if succeeds and seed is some(wanted) { result.seed == wanted }

  app = save_format.decode(contents) else fail Refusal.damaged
  if seed is some(wanted) and app.seed != wanted { fail Refusal.not_from_seed(wanted) }
  app
}

// A file that was missing a moment ago, and now exists, has been begun by another copy.
fn refusal_for(failure: io.Error) -> Refusal {
  if failure.reason is :busy | :exists { :in_use } else { :unusable(failure.reason) }
}

// Saves the game if it has changed since the last call.
pub fn keep(app: App) {
  contents = save_format.encode(app)
  var file = Autosave.lend_file_for(contents) else return

  // A signal cancels the view, but the change may still be drawn.
  tasks.uncanceled(forever, () => file.save(contents)) catch _ {}
  Autosave.take_back(file)
}
