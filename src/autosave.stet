// Carries on the game that's in a file, and saves each change to it.
import io
import system { FsError }
import tasks
import ./app { App, seed_or_random }
import ./save_file { SaveFile }
import ./save_format

// Why a game can't start from a file, or can't be saved to it.
pub type Refusal = in_use | damaged | not_from_seed(Int) | unusable(FsError)

// `latest` is the game after its latest change, and `is_saved` is false if saving that has failed.
type Saver { file: SaveFile, latest: List<u8>, is_saved: Bool = true }

// The view runs in a task of its own, and so reaches the saver through this port. A port's methods
// can't wait, so it lends the saver out. Only `with_saver` borrows it.
pub shared port Autosave = Lender { lend, take_back }

pub type Lender { saver: Saver? }

fn Lender.lend(edit self) -> Saver? { @saver.take() }

fn Lender.take_back(edit self, take saver: Saver) { @saver = saver }

fn with_saver<R, E>(work: fn(edit Saver) -> R fails E) -> R {
  var saver = Autosave.lend() else panic("one save ends before the next begins")
  outcome = work(edit saver) catch e {
    Autosave.take_back(saver)
    fail e
  }

  Autosave.take_back(saver)
  outcome
}

// Returns the game that's in the file, or else a new one that's been saved there.
pub fn open(path: Path, seed: Int?) -> (App, Lender) {
  file = SaveFile.open(path, save_format.max_bytes) catch e {
    fail if e.reason is :too_large { Refusal.damaged } else { refusal_for(e) }
  }

  app = match file.contents {
    some(contents) => carry_on(contents, seed)
    none => App(seed_or_random(seed))
  }

  var saver = Saver { file, latest: save_format.encode(app) }
  if saver.file.contents is none {
    saver.save_latest() catch e {
      // If only the last sync failed, the file has been made, so it's too late to refuse it.
      if saver.file.contents is none { fail refusal_for(e) }
    }
  }

  (app, Lender { saver })
}

fn carry_on(contents: [u8], seed: Int?) -> App {
  claim if succeeds and seed is some(wanted) { result.seed == wanted }

  app = save_format.decode(contents) else fail Refusal.damaged
  if seed is some(wanted) and app.seed != wanted { fail Refusal.not_from_seed(wanted) }
  app
}

// A file that was missing a moment ago, and now exists, has been begun by another copy.
fn refusal_for(failure: io.Error) -> Refusal {
  if failure.reason is :busy | :exists { :in_use } else { :unusable(failure.reason) }
}

// Saves the game if it has changed since the last call, and returns whether it's saved.
pub fn keep(app: App) -> Bool {
  with_saver((edit saver) => {
    contents = save_format.encode(app)
    if contents != saver.latest {
      saver.latest = contents
      saver.save_latest() catch _ {}  // The game goes on, with a warning.
    }

    saver.is_saved
  })
}

// Tries a failed save once more, or else checks the file.
pub fn finish() {
  with_saver((edit saver) => {
    if saver.is_saved { saver.file.check_not_replaced() } else { saver.save_latest() }
  }) catch e {
    fail Refusal.unusable(e.reason)
  }
}

fn Saver.save_latest(edit self) {
  @is_saved = false

  // A signal cancels the view, but the change may still be drawn.
  tasks.uncanceled(forever, () => @file.save(@latest))
  @is_saved = true
}
