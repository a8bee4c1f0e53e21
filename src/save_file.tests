import system { FakeDisk }
import tasks
import ./shell { Command, Name, follow, listing }

with Fs, Disk, FileInfo, FileControl = FakeDisk.new()

fn opened(path: Path) -> SaveFile { SaveFile.open(path, max_bytes: 100) }

fn saved(path: Path, contents: Str) -> SaveFile {
  var file = opened(path)
  file.save(contents)
  file
}

test "a file is made by its first save, and nothing is left beside it" {
  var file = opened("g")
  expect file.contents is none and io.list_names(".").is_empty()
  file.save("one")
  file.save("two")
  expect io.list_names(".") == ["g"]
  _ = take file
  expect opened("g").contents == copy "two".bytes
}

test "a file is in use under any name, and only until its owner lets go" {
  file_details.make_symlink("g", "link")
  var file = saved(each("g", "link"), "one")
  file.save("two")
  file_details.make_hard_link("g", "twin")
  expect opened(each("g", "./g", "link", "twin")) fails io.Error { reason: :busy, .. }
  _ = saved("other", "three")
  _ = take file
  expect opened("link").contents == copy "two".bytes and io.read_text("g") == "two"
}

test "a file that may only be read is still locked, and isn't replaced" {
  io.save("g", "one")
  file_details.chmod("g", 0o444)
  var file = opened("g")
  expect opened("g") fails io.Error { reason: :busy, .. }
  expect file.save("two") fails io.Error { reason: :denied, .. }
  expect io.read_text("g") == "one"
}

test "a folder or a pipe isn't opened" {
  io.make_folders("folder")
  file_details.make_pipe("pipe", 0o600)
  expect opened("folder") fails io.Error { reason: :is_folder, .. }
  expect opened("pipe") fails io.Error { reason: :not_file, .. }
}

test "a path to a missing folder isn't saved as a file" {
  var file = opened(each("missing/", "missing/.", "missing/g"))
  expect file.save("one") fails io.Error { .. }
  expect io.list_names(".").is_empty()
}

test "nothing is saved while a link's folder is missing" {
  io.make_folders("a")
  shell.ln("a/k", "g")
  var file = saved("g", "one")
  io.rename("a", "b")
  expect file.save("two") fails io.Error { reason: :missing, .. }
  shell.ln("b/k", "g")
  file.save("three")
  expect io.read_text("b/k") == "three"
}

test "a file that's removed, or put back from a copy, is saved and locked again" {
  var file = saved("g", "one")
  io.remove("g")
  if each(false, true) { io.save("g", "one") }
  file.save("two")
  expect io.read_text("g") == "two"
  expect opened("g") fails io.Error { reason: :busy, .. }
}

test "a file that another copy has begun in its place is never overwritten" {
  var first = saved("g", "one")
  io.remove("g")
  second = saved("g", "new")
  expect first.save("two") fails io.Error { reason: :busy, .. }
  _ = take second
  expect first.save("two") fails io.Error { reason: :changed, .. }
  expect io.read_text("g") == "new"
}

test "whichever step of a save fails, the file stays whole and in use, and the next save works" {
  var file = saved("g", "one")
  Fs.failing_changes = [Fs.changes_tried + each(0..8)]
  var is_saved = true
  file.save("two") catch _ { is_saved = false }
  Fs.failing_changes = []
  expect io.read_text("g") == "two" or (io.read_text("g") == "one" and not is_saved)
  expect opened("g") fails io.Error { reason: :busy, .. }
  expect io.list_names(".") == ["g"]
  file.save("three")
  expect io.read_text("g") == "three"
}

test "a power cut at any step leaves the old file or the new, and loses no finished save" {
  var file = saved("g", "one")
  Disk.power_loss_after = each(0..8)
  var is_saved = true
  file.save("two") catch _ { is_saved = false }
  _ = take file
  Disk.restart(each(0..10))
  expect io.read_text("g") == "two" or (io.read_text("g") == "one" and not is_saved)
}

// Adds a letter to the file twice, and returns how many were added.
fn take_a_turn() -> Int {
  var file = opened("g") catch io.Error { reason: :busy, .. } { return 0 }
  if file.contents is none {
    file.save("") catch io.Error { reason: :busy | :exists, .. } { return 0 }
  }

  for _ in 0..2 { file.save(concat([file.contents else [], "x"])) }
  2
}

test "copies that start at the same time never have the file together" {
  if each(false, true) { io.save("g", "") }
  added = simulate(only: [], () => tasks.map_index(3, _ => take_a_turn() + take_a_turn()))
  expect added.sum() > 0 and io.read("g").size == added.sum()
}

type Step = save | run(Command) | run_and_save(Command) | start_another_copy(Name)

test "a save goes where the name leads, and replaces only what was last saved" (
  begins_linked: Bool,
  steps: List<Step>,
) {
  if begins_linked { shell.ln("k", "g") }
  io.save("g", "game 000")
  io.save("other", "a backup")
  var file = opened("g"), last_saved = io.read("g")
  var another: SaveFile? = none, anothers_file: io.Stat? = none
  for index, step in steps {
    if step is :run(command) | :run_and_save(command) { command.run() }
    if step is :start_another_copy(name) {
      another = opened(name.path()) catch _ { continue }
      anothers_file = io.stat(name.path())
    }

    if step is not :save | :run_and_save(_) { continue }
    var expected = listing()
    contents = "game {(index + 1).zero_pad(3)}"
    var may_save = false
    if follow(expected, "g") is some(name) {
      is_anothers =
        anothers_file is some(theirs) and io.stat("g") is some(here) and here.is_same_file(theirs)
      is_ours = expected.get(name) == :file(last_saved) and not is_anothers
      may_save = is_ours or not expected.has(name)
      if may_save {
        last_saved = copy contents.bytes
        expected[name] = :file(last_saved)
      }
    }

    var is_saved = true
    file.save(contents) catch _ { is_saved = false }
    expect listing() == expected and is_saved == may_save
    if is_saved { expect opened("g") fails io.Error { reason: :busy, .. } }
  }

  _ = take another
}
