// A file that one running copy has to itself, and replaces whole at each save.
//
// The lock is on the file itself, so it holds under every name that the file has, and nothing is
// left beside it. Each new version is locked before it's given the name, so the file is never free
// between two saves. `io.save` can't do that, which is why this calls Disk.
import file_details
import io
import system { Disk, Overwrite }

pub type SaveFile {
  // If this is a link, it's followed afresh at each save.
  path: Path,
  // The version that this copy has locked, and what's in it. There's none until the file exists.
  held: io.File? = none,
  pub readonly contents: List<u8>? = none,
}

// Fails with :busy if another copy has the file. A missing file is made by the first save.
pub fn SaveFile.open(path: Path, max_bytes: Size) -> SaveFile {
  file = open_locked(file_details.resolve_link(path)) else return SaveFile { path }
  SaveFile { path, contents: file.read_all(max_bytes), held: file }
}

// Replaces only a file that holds what this copy last saved or opened, and that no other copy has.
// For any other file, this fails with :busy, :exists or :changed.
pub fn SaveFile.save(edit self, contents: [u8]) {
  target = @target()
  has_file = @reclaim(target)
  overwrite: Overwrite = if has_file { :writable } else { :nothing }
  name = target.name() else fail io.error(target, :is_folder)

  // The name leaves out a final slash, and "g/" could never open a file that was saved as g.
  if target.display().ends_with("/") { fail io.error(target, :missing) }
  folder = open_folder_of(target)
  draft = match Disk.draft(folder.handle, name.bytes, overwrite, none) {
    :ok(handle) => io.File.of(handle, target.display())
    :failed(reason) => fail io.error(target, reason)
  }

  {
    fill(draft, contents)

    // That waited for the disk, so look again, as near to the rename as can be. The draft stays in
    // its folder, even if another folder has taken that one's name.
    is_same_place = @target().display() == target.display()
      and open_folder_of(target).stat().is_same_file(folder.stat())
    if not is_same_place or @reclaim(target) != has_file { fail io.error(target, :changed) }
    publish(draft)
  } catch e {
    // A rename that's reported as failed may still have happened.
    if not is_at(draft, target) {
      _ = Disk.unlink(draft.handle)  // If this fails too, the next save removes it.
      fail e
    }
  }

  @held = draft
  @contents = copy contents
  io.sync_parent(target)
}

// Fails if the path leads to anything but what this copy last saved or opened. It may lead to
// nothing, since removing the file is how a player starts over.
pub fn SaveFile.check_not_replaced(self) {
  if io.stat(@path) is not none { @check_contents(file_details.open_regular_file(@path)) }
}

// Returns where the path leads at this moment. There needn't be a file there.
fn SaveFile.target(self) -> Path {
  file_details.resolve_link(@path) catch e {
    // A link into a missing folder is reported as :denied, which would mislead the player.
    fail if io.stat(@path) is none { io.error(@path, :missing) } else { e }
  }
}

// Returns whether there's a file at `target`, once it's sure that any such file is this copy's.
// While a game runs, its file may be removed, written over, begun again by another copy, or put
// back.
fn SaveFile.reclaim(edit self, target: Path) -> Bool {
  // The lock only keeps other copies out, so even the file that's held has to be read.
  if @held is some(file) and is_at(file, target) {
    @check_contents(file)
  } else {
    found = open_locked(target) else return false
    @check_contents(found)
    @held = found
  }

  true
}

fn SaveFile.check_contents(self, file: io.File) {
  ours = @contents else fail file.error(:exists)
  if file.size() != ours.size or file.read_all(ours.size) != ours { fail file.error(:changed) }
}

fn open_folder_of(path: Path) -> io.File {
  match Disk.open_to_change(:path(path)) {
    :ok(handle) => io.File.of(handle, path.display())
    :failed(reason) => fail io.error(path, reason)
  }
}

fn fill(draft: io.File, contents: [u8]) {
  draft.lock(wait: 0s)
  draft.add(contents)
  draft.sync()
}

fn publish(draft: io.File) {
  match Disk.publish(draft.handle, even_if_canceled: true, stays_open: true) {
    :done => {}
    :failed(reason) => fail draft.error(reason)
    else => fail draft.error(:other)
  }
}

// Returns none if there's no file.
fn open_locked(path: Path) -> io.File? {
  kind = (try io.stat(path)).kind
  if kind is not :file {
    fail io.error(path, if kind is :folder { :is_folder } else { :not_file })
  }

  // In this mode, even a file that the user may only read can be locked.
  file = match Disk.open(:path(path), :manage, :default) {
    :ok(handle) => io.File.of(handle, path.display())
    :failed(reason) => fail io.error(path, reason)
  }

  file.lock(wait: 0s)

  // Another copy has just saved, and let go of this version for a newer one.
  if not is_at(file, path) { fail file.error(:busy) }
  file
}

fn is_at(file: io.File, path: Path) -> Bool {
  io.stat(path) is some(named) and named.is_same_file(file.stat())
}
