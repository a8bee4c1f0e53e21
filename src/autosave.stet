// Carries on the game that's in a file, and saves each change to it.
import io
import system { FsError }
import tasks
import ./app { App, seed_or_random }
import ./save_file { SaveFile }
import ./save_format

// Why a game can't start from a file, or can't be saved to it.
pub type Refusal = in_use | damaged | not_from_seed(Int) | unusable(FsError)

// The view runs in a task of its own, and so reaches the file through this port. A port's methods
// can't wait, so it lends the file out for each save.
pub shared port Autosave = Saver { update, is_unsaved, lend_file, take_back }

pub type Saver {
  // There's none while it's lent out.
  file: SaveFile?,
  // The game after its latest change, and whether saving that has failed.
  latest: List<u8> = [],
  has_failed: Bool = false,
}

// Returns whether the game has changed.
fn Saver.update(edit self, take contents: List<u8>) -> Bool {
  if contents == @latest { return false }
  @latest = contents
  true
}

fn Saver.is_unsaved(self) -> Bool { @has_failed }

// Returns the file, and what it should hold.
fn Saver.lend_file(edit self) -> (SaveFile, List<u8>)? { (try @file.take(), @latest) }

fn Saver.take_back(edit self, take file: SaveFile, has_failed: Bool) {
  @file = file
  @has_failed = has_failed
}

// Returns the game that's in the file, or else a new one that's been saved there.
pub fn open(path: Path, seed: Int?) -> (App, Saver) {
  var file = SaveFile.open(path, save_format.max_bytes) catch e {
    fail if e.reason is :too_large { Refusal.damaged } else { refusal_for(e) }
  }

  app = if file.contents is some(contents) {
    carry_on(contents, seed)
  } else {
    App(seed_or_random(seed))
  }

  latest = save_format.encode(app)
  var has_failed = false
  if file.contents is none {
    file.save(latest) catch e {
      // If only the last sync failed, the file has been made, so it's too late to refuse it.
      if file.contents is none { fail refusal_for(e) }
      has_failed = true
    }
  }

  (app, Saver { file, latest, has_failed })
}

fn carry_on(contents: [u8], seed: Int?) -> App {
  claim if succeeds and seed is some(wanted) { result.seed == wanted }

  app = save_format.decode(contents) else fail Refusal.damaged
  if seed is some(wanted) and app.seed != wanted { fail Refusal.not_from_seed(wanted) }
  app
}

// A file that was missing a moment ago, and now exists, has been begun by another copy.
fn refusal_for(failure: io.Error) -> Refusal {
  if failure.reason is :busy | :exists { :in_use } else { :unusable(failure.reason) }
}

// Saves the game if it has changed since the last call. Returns false while a change is unsaved.
pub fn keep(app: App) -> Bool {
  if Autosave.update(save_format.encode(app)) {
    save_latest() catch _ {}  // The game goes on, with a warning.
  }

  not Autosave.is_unsaved()
}

// Tries a failed save once more, or else checks the file. Nothing can be saved after this.
pub fn finish() {
  {
    if Autosave.is_unsaved() {
      save_latest()
    } else if Autosave.lend_file() is some((file, _)) {
      file.check_not_replaced()
    }
  } catch e {
    fail Refusal.unusable(e.reason)
  }
}

fn save_latest() {
  var (file, contents) = Autosave.lend_file() else return

  // A signal cancels the view, but the change may still be drawn.
  tasks.uncanceled(forever, () => file.save(contents)) catch e {
    Autosave.take_back(file, has_failed: true)
    fail e
  }

  Autosave.take_back(file, has_failed: false)
}
