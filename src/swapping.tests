import system { FakeDisk }

with Fs, Disk, FileInfo, FileControl = FakeDisk.new()

// Its only file is a.py, which holds "old".
fn new_project() -> io.Folder {
  Fs.files["a.py"] = copy "old".bytes
  io.make_folders(project.state_folder)
  io.Folder.open_to_edit(".")
}

fn try_replace(root: io.Folder, path: Str, expected: [u8], bytes: [u8]) -> Bool {
  var rescued = Rescues()
  replace_if_unchanged(root, path, expected, bytes, edit rescued)
}

test "only a file that holds what's expected is replaced" {
  root = new_project()
  expect not try_replace(root, "a.py", "other", "new")
  expect not try_replace(root, "gone.py", "old", "new")
  expect root.read("a.py") == "old".bytes and not root.exists("gone.py")

  expect try_replace(root, "a.py", "old", "new")
  expect root.read("a.py") == "new".bytes and root.list_names(project.state_folder) == []
}

type Millis = Int where 0 <= it <= 1500
type Replacements = List<(Millis, Bool)> where it.size <= 6

test "a replaced file's size or time in whole seconds always shows that it has changed" (
  replacements: Replacements,
) {
  root = new_project()
  for at, (pause, is_longer) in replacements {
    _ = tasks.sleep(Duration.from_ms(pause))
    earlier = root.stat("a.py") else panic("it's there")
    began = Clock.monotonic()
    expect try_replace(root, "a.py", root.read("a.py"), "v{at}{if is_longer { "++" } else { "+" }}")
    later = root.stat("a.py") else panic("it's there")
    expect (earlier.size, earlier.modified.seconds) != (later.size, later.modified.seconds)
    expect Clock.monotonic() - began < 1100ms
  }
}

test "a save that comes after the last look is put back" {
  root = new_project()
  root.stage("a.py", "new", at: draft_of("a.py"))
  root.save("a.py", "the user's")
  expect not swap_in_draft(root, "a.py", "old", "new")
  expect root.read("a.py") == "the user's".bytes
}

test "a save that begins just before the swap, and writes after it, is kept" {
  root = new_project()
  root.stage("a.py", "new", at: draft_of("a.py"))
  saving = io.open_to_write("a.py")
  FileInfo.has_writer_in.answer_next(:no)  // It wasn't open yet when the swap looked.
  is_swapped = swap_in_draft(root, "a.py", "old", "new")
  saving.add(", and mine")
  expect root.read_text("a.py") == "old, and mine" and not is_swapped
}

test "a file that stays open for writing is given up on after two seconds" {
  root = new_project()
  _saving = io.open_to_write("a.py")
  _ = tasks.sleep(1m)  // So the file isn't from this very second.
  began = Clock.monotonic()
  expect try_replace(root, "a.py", "old", "new") fails io.Error { reason: :busy, .. }
  expect 2s <= Clock.monotonic() - began < 3s and root.read_text("a.py") == "old"
}

test "a file that's removed just before the swap stays removed" {
  root = new_project()
  root.stage("a.py", "new", at: draft_of("a.py"))
  root.remove("a.py")
  expect not swap_in_draft(root, "a.py", "old", "new") and not root.exists("a.py")
}

test "a disk that can't swap files still replaces them" {
  root = new_project()
  Fs.supports_swaps = false
  expect try_replace(root, "a.py", "old", "new") and root.read_text("a.py") == "new"
}
