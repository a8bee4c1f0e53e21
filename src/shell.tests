// What a player might do to a save from another terminal. Like the real commands, these ignore
// locks, and don't wait for the disk.
import file_details
import io

// Writes in place, so an existing file keeps its identity, and any lock that's on it.
pub fn overwrite(path: Path, contents: [u8]) {
  file = io.open_to_write(path, durable: false)
  file.resize(0)
  file.add(contents)
}

pub fn cp(from: Path, to: Path) { overwrite(to, io.read(from)) }

// As `ln -sf` does.
pub fn ln(target: Path, at: Path) {
  io.remove(at, durable: false)
  file_details.make_symlink(target, at)
}

// With only three names, drawn commands often meet.
pub type Name = g | k | other

pub fn Name.path(self) -> Path {
  match self {
    :g => "g"
    :k => "k"
    :other => "other"
  }
}

pub type Command =
  | cp(Name, Name)
  | mv(Name, Name)
  | ln(Name, Name)
  | rm(Name)
  | cut(Name)
  | add(Name)
  | spoil(Name)

// A command that makes no sense, such as copying a missing file or a loop of links, does nothing.
pub fn Command.run(self) {
  {
    match self {
      :cp(from, to) => cp(from.path(), to.path())
      :mv(from, to) => io.rename(from.path(), to.path(), durable: false)
      :ln(target, at) => ln(target.path(), at.path())
      :rm(name) => io.remove(name.path(), durable: false)
      :cut(name) => overwrite(name.path(), io.read(name.path()).first_items(3))
      :add(name) => overwrite(name.path(), concat([io.read(name.path()), "more"]))
      :spoil(name) => overwrite(name.path(), io.read(name.path()).reversed())
    }
  } catch io.Error { reason: :missing | :invalid, .. } {}
}

// Here the names are folders, or links to them, and each may hold a file named save.
pub type FolderCommand =
  | cp(Name, Name)
  | mv(Name, Name)
  | ln(Name, Name)
  | swap_for_copy(Name, aside: Name)
  | mkdir(Name)
  | rm(Name)
  | rm_save(Name)
  | spoil_save(Name)

pub fn Name.save_path(self) -> Path { "{@path()}/save" }

// As with a Command, one that makes no sense does nothing. A write through a loop is :denied.
pub fn FolderCommand.run(self) {
  {
    match self {
      :cp(from, to) => copy_folder(from, to)
      :mv(from, to) => io.rename(from.path(), to.path(), durable: false)
      :ln(target, at) => ln(target.path(), at.path())
      :swap_for_copy(name, aside) => {
        io.rename(name.path(), aside.path(), durable: false)
        copy_folder(aside, name)
      }
      :mkdir(name) => io.make_folders(name.path(), durable: false)
      :rm(name) => io.remove_tree(name.path(), durable: false)
      :rm_save(name) => io.remove(name.save_path(), durable: false)
      :spoil_save(name) => overwrite(name.save_path(), "a backup")
    }
  } catch io.Error {
    reason: :missing | :invalid | :exists | :denied | :not_empty | :is_folder | :not_folder,
    ..,
  } {}
}

fn copy_folder(from: Name, to: Name) {
  io.make_folders(to.path(), durable: false)
  cp(from.save_path(), to.save_path())
}

// Returns what each folder's save holds. Links to folders are left out.
pub fn saves_by_folder() -> Map<Text, List<u8>> {
  var saves = Map<Text, List<u8>>()
  for folder in Name.all {
    if listing().get(folder.name) is some(:folder) and io.exists(folder.save_path()) {
      saves[folder.name] = io.read(folder.save_path())
    }
  }

  saves
}

pub type Entry = file(List<u8>) | link(Text) | folder

// Returns each name in the working folder, and what's there.
pub fn listing() -> Map<Text, Entry> { Map.of(io.list_names("."), name => (name, entry_at(name))) }

fn entry_at(name: Str) -> Entry {
  path: Path = "./{name}"
  match file_details.metadata(path, follow: false)?.kind {
    some(:link) => :link(file_details.link_target(path).utf8_lossy())
    some(:folder) => :folder
    else => :file(io.read(path))
  }
}

// Returns the name at the end of any links, which may be free. It's none for a loop.
pub fn follow(entries: Map<Text, Entry>, start: Str) -> Text? {
  var name: Text = start
  for _ in 0..=entries.size {
    some(:link(next)) = entries.get(name) else return name
    name = next
  }

  none
}
