// What a player might do to a save from another terminal. Like the real commands, these ignore
// locks.
import file_details
import io

// Writes in place, so an existing file keeps its identity, and any lock that's on it.
pub fn overwrite(path: Path, contents: [u8]) {
  file = io.open_to_write(path)
  file.resize(0)
  file.add(contents)
}

pub fn cp(from: Path, to: Path) { overwrite(to, io.read(from)) }

// As `ln -sf` does.
pub fn ln(target: Path, at: Path) {
  io.remove(at)
  file_details.make_symlink(target, at)
}

// With only three names, drawn commands often meet.
pub type Name = g | k | other

pub fn Name.path(self) -> Path {
  match self {
    :g => "g"
    :k => "k"
    :other => "other"
  }
}

pub type Command = cp(Name, Name) | mv(Name, Name) | rm(Name) | cut(Name) | add(Name) | spoil(Name)

// A command that makes no sense, such as copying a missing file, does nothing.
pub fn Command.run(self) {
  {
    match self {
      :cp(from, to) => cp(from.path(), to.path())
      :mv(from, to) => io.rename(from.path(), to.path())
      :rm(name) => io.remove(name.path())
      :cut(name) => overwrite(name.path(), io.read(name.path()).first_items(3))
      :add(name) => overwrite(name.path(), concat([io.read(name.path()), "more"]))
      :spoil(name) => overwrite(name.path(), io.read(name.path()).reversed())
    }
  } catch io.Error { reason: :missing, .. } {}
}

// Returns each name in the working folder, and what it holds.
pub fn listing() -> Map<Text, List<u8>> {
  Map.of(io.list_names("."), name => (name, io.read("./{name}")))
}
