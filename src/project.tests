import file_details
import system { FakeDisk }
import ./config { Helper }

const settings = Config {
  helpers: [
    Helper { name: "python", files: ["*.py"], styles: [:snake], command: none },
    Helper { name: "text", files: ["*.py", "docs/**"], styles: [:snake], command: none },
  ],
  check: ["true"],
  skip: ["vendor/", "!.tools"],
}

fn project_with(paths: [Str]) -> io.Folder {
  for path in paths { Fs.files[path] = copy "old".bytes }
  io.make_folders(".spoken-rename")
  io.Folder.open_to_edit(".")
}

fn try_replace(root: io.Folder, path: Str, expected: [u8], bytes: [u8]) -> Bool {
  var rescued = Rescues()
  replace_if_unchanged(root, path, expected, bytes, edit rescued)
}

with Fs, Disk, FileInfo, FileControl = FakeDisk.new()

test "a scan finds the helpers' files, and none that are skipped or linked" {
  root = project_with([
    ".git/a.py", ".tools/a.py", ".venv/a.py", "a.py", "a.txt", "build/a.py", "docs/a.txt",
    "src/vendor/a.py",
  ])
  io.save(".gitignore", "build/")
  file_details.make_symlink("a.py", "link.py")
  expect scan(root, settings).map((path, source) => "{path} {source.helpers}")
    == [".tools/a.py [0, 1]", "a.py [0, 1]", "docs/a.txt [1]"]
}

test "no .gitignore brings back a hidden file, and skip overrules them all" {
  root =
    project_with(["web/.a.py", "web/.tools/a.py", "web/.tools/b.py", "web/a.py", "web/vendor/a.py"])
  io.save("web/.gitignore", "!.a.py\n!vendor/\n.tools/\n/a.py")
  io.save("web/.tools/.gitignore", "b.py")
  expect scan(root, settings).keys() == ["web/.tools/a.py"]
}

test "a .gitignore that's a link or a folder has no rules" {
  root = project_with(["a/a.py", "b/.gitignore/a.py", "b/a.py"])
  io.save("a/rules", "*")
  file_details.make_symlink("rules", "a/.gitignore")
  expect scan(root, settings).keys() == ["a/a.py", "b/a.py"]
}

test "a file that can't be read fails the scan" {
  root = project_with(["a.py", "web/.gitignore"])
  Fs.denied = [each("a.py", "web/.gitignore")]
  expect scan(root, settings) fails io.Error { reason: :denied, .. }
}

test "only a file that holds what's expected is replaced" {
  root = project_with(["a.py"])
  expect not try_replace(root, "a.py", "other", "new")
  expect not try_replace(root, "gone.py", "old", "new")
  expect root.read("a.py") == "old".bytes and not root.exists("gone.py")

  expect try_replace(root, "a.py", "old", "new")
  expect root.read("a.py") == "new".bytes and root.list_names(state_folder) == []
}

type Millis = Int where 0 <= it <= 1500
type Replacements = List<(Millis, Bool)> where it.size <= 6

test "a replaced file's size or time in whole seconds always shows that it has changed" (
  replacements: Replacements,
) {
  root = project_with(["a.py"])
  for at, (pause, is_longer) in replacements {
    _ = tasks.sleep(Duration.from_ms(pause))
    earlier = root.stat("a.py") else panic("it's there")
    began = Clock.monotonic()
    expect try_replace(root, "a.py", root.read("a.py"), "v{at}{if is_longer { "++" } else { "+" }}")
    later = root.stat("a.py") else panic("it's there")
    expect (earlier.size, earlier.modified.seconds) != (later.size, later.modified.seconds)
    expect Clock.monotonic() - began < 1100ms
  }
}

test "a save that comes after the last look is put back" {
  root = project_with(["a.py"])
  root.stage("a.py", "new", at: draft_of("a.py"))
  root.save("a.py", "the user's")
  expect not swap_in_draft(root, "a.py", "old", "new")
  expect root.read("a.py") == "the user's".bytes
}

test "a save that begins just before the swap, and writes after it, is kept" {
  root = project_with(["a.py"])
  root.stage("a.py", "new", at: draft_of("a.py"))
  saving = io.open_to_write("a.py")
  FileInfo.has_writer_in.answer_next(:no)  // It wasn't open yet when the swap looked.
  is_swapped = swap_in_draft(root, "a.py", "old", "new")
  saving.add(", and mine")
  expect root.read_text("a.py") == "old, and mine" and not is_swapped
}

test "a file that stays open for writing is given up on after two seconds" {
  root = project_with(["a.py"])
  _saving = io.open_to_write("a.py")
  _ = tasks.sleep(1m)  // So the file isn't from this very second.
  began = Clock.monotonic()
  expect try_replace(root, "a.py", "old", "new") fails io.Error { reason: :busy, .. }
  expect 2s <= Clock.monotonic() - began < 3s and root.read_text("a.py") == "old"
}

test "a file that's removed just before the swap stays removed" {
  root = project_with(["a.py"])
  root.stage("a.py", "new", at: draft_of("a.py"))
  root.remove("a.py")
  expect not swap_in_draft(root, "a.py", "old", "new") and not root.exists("a.py")
}

test "a disk that can't swap files still replaces them" {
  root = project_with(["a.py"])
  Fs.supports_swaps = false
  expect try_replace(root, "a.py", "old", "new") and root.read_text("a.py") == "new"
}
