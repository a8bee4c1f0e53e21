// The place where one save is going, and the steps that put a new file there whole.
//
// The new file is locked before it's given the name, so the name is never free between two saves.
// `io.save` can't do that, which is why this calls Disk.
import io
import system { Disk, FileName, Overwrite }

// How things stood when the save began.
pub type Destination {
  pub readonly path: Path,
  pub readonly has_file: Bool,
  name: FileName,
  folder: io.File,
}

// Any link at `path` has to have been followed already.
pub fn Destination.open(path: Path, has_file: Bool) -> Destination {
  name = file_name(path)
  Destination { path, has_file, name, folder: open_folder_of(path) }
}

// The path alone isn't enough. A draft stays in its folder, even if another has taken that name.
pub fn Destination.is_named_by(self, path: Path) -> Bool {
  path.display() == @path.display() and open_folder_of(path).stat().is_same_file(@folder.stat())
}

// Writes a draft, renames it into place and returns it, locked. Writing waits for the disk, so
// `last_check` runs after that, as near to the rename as can be.
pub fn Destination.replace(self, contents: [u8], last_check: fn() fails io.Error) -> io.File {
  draft = @create_draft()
  {
    fill(draft, contents)
    last_check()
    publish(draft)
  } catch e {
    // A rename that's reported as failed may still have happened.
    if is_at(draft, @path) { return draft }
    _ = Disk.unlink(draft.handle)  // If this fails too, the next save removes it.
    fail e
  }

  draft
}

pub fn is_at(file: io.File, path: Path) -> Bool {
  io.stat(path) is some(named) and named.is_same_file(file.stat())
}

// Fails for a path that can only name a folder.
fn file_name(path: Path) -> FileName {
  name = path.name() else fail io.error(path, :is_folder)

  // The name leaves out a final slash, and "g/" could never open a file that was saved as g.
  if path.display().ends_with("/") { fail io.error(path, :missing) }
  name
}

fn open_folder_of(path: Path) -> io.File {
  match Disk.open_to_change(:path(path)) {
    :ok(handle) => io.File.of(handle, path.display())
    :failed(reason) => fail io.error(path, reason)
  }
}

fn Destination.create_draft(self) -> io.File {
  overwrite: Overwrite = if @has_file { :writable } else { :nothing }
  match Disk.draft(@folder.handle, @name.bytes, overwrite, none) {
    :ok(handle) => io.File.of(handle, @path.display())
    :failed(reason) => fail io.error(@path, reason)
  }
}

fn fill(draft: io.File, contents: [u8]) {
  draft.lock(wait: 0s)
  draft.add(contents)
  draft.sync()
}

fn publish(draft: io.File) {
  match Disk.publish(draft.handle, even_if_canceled: true, stays_open: true) {
    :done => {}
    :failed(reason) => fail draft.error(reason)
    else => fail draft.error(:other)
  }
}
