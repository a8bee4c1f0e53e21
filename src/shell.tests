// What a player might do to a save from another terminal. Like the real commands, these ignore locks.
import io

// Writes in place, so an existing file keeps its identity, and any lock that's on it.
pub fn overwrite(path: Path, contents: [u8]) {
  file = io.open_to_write(path)
  file.resize(0)
  file.add(contents)
}

pub fn cp(from: Path, to: Path) { overwrite(to, io.read(from)) }
