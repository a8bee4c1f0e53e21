// A file that one running copy has to itself, and replaces whole at each save.
//
// The lock is on the file itself, so it holds under every name that the file has, and nothing is
// left beside it.
import file_details
import io
import system { Disk }
import ./destination { Destination, is_at }

pub type SaveFile {
  // If this is a link, it's followed afresh at each save.
  path: Path,
  // The version that this copy has locked, and what's in it. There's none until the file exists.
  held: io.File? = none,
  pub readonly contents: List<u8>? = none,
}

// Fails with :busy if another copy has the file. A missing file is made by the first save.
pub fn SaveFile.open(path: Path, max_bytes: Size) -> SaveFile {
  resolved = file_details.resolve_link(path)
  found = io.stat(resolved) else return SaveFile { path }
  file = open_locked(resolved, found)
  SaveFile { path, contents: file.read_all(max_bytes), held: file }
}

// Replaces only a file that holds what this copy last saved or opened, and that no other copy has.
// For any other file, this fails with :busy, :exists or :changed.
pub fn SaveFile.save(edit self, contents: [u8]) {
  destination = @find_destination()
  saved = destination.replace(contents, last_check: () => @look_again(destination))
  @held = saved
  @contents = copy contents
  io.sync_parent(destination.path)
}

// Fails if the path leads to anything but what this copy last saved or opened. It may lead to
// nothing, since removing the file is how a player starts over.
pub fn SaveFile.check_not_replaced(self) {
  if io.stat(@path) is not none { @check_contents(file_details.open_regular_file(@path)) }
}

fn SaveFile.find_destination(edit self) -> Destination {
  path = @follow_links()
  found = io.stat(path)
  if found is some(stat) { @reclaim(path, stat) }
  Destination.open(path, has_file: found is not none)
}

// Fails unless things still stand as `find_destination` found them.
fn SaveFile.look_again(edit self, destination: Destination) {
  path = @follow_links()
  if not destination.is_named_by(path) { fail io.error(destination.path, :changed) }
  found = io.stat(path)
  if found is some(stat) { @reclaim(path, stat) }
  if (found is not none) != destination.has_file { fail io.error(path, :changed) }
}

// Returns where the path leads at this moment. There needn't be a file there.
fn SaveFile.follow_links(self) -> Path {
  file_details.resolve_link(@path) catch e {
    // A link into a missing folder is reported as :denied, which would mislead the player.
    fail if io.stat(@path) is none { io.error(@path, :missing) } else { e }
  }
}

// Holds the file that was found at `path`, or fails if it isn't this copy's. While a game runs, its
// file may be written over, begun again by another copy, or put back.
fn SaveFile.reclaim(edit self, path: Path, found: io.Stat) {
  // The lock only keeps other copies out, so even the file that's held has to be read.
  if @held is some(file) and found.is_same_file(file.stat()) {
    @check_contents(file)
  } else {
    locked = open_locked(path, found)
    @check_contents(locked)
    @held = locked
  }
}

fn SaveFile.check_contents(self, file: io.File) {
  ours = @contents else fail file.error(:exists)
  if file.size() != ours.size or file.read_all(ours.size) != ours { fail file.error(:changed) }
}

fn open_locked(path: Path, found: io.Stat) -> io.File {
  if found.kind is not :file {
    fail io.error(path, if found.kind is :folder { :is_folder } else { :not_file })
  }

  // In this mode, even a file that the user may only read can be locked.
  file = match Disk.open(:path(path), :manage, :default) {
    :ok(handle) => io.File.of(handle, path.display())
    :failed(reason) => fail io.error(path, reason)
  }

  file.lock(wait: 0s)

  // Another copy has just saved, and let go of this version for a newer one.
  if not is_at(file, path) { fail file.error(:busy) }
  file
}
