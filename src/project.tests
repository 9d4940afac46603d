import file_details
import system { FakeDisk }
import ./config { Helper }

const settings = Config {
  helpers: [
    Helper { name: "python", files: ["*.py"], styles: [:snake], command: none },
    Helper { name: "text", files: ["*.py", "docs/**"], styles: [:snake], command: none },
  ],
  check: ["true"],
  skip: ["vendor/", "!.tools"],
}

fn project_with(paths: [Str]) -> io.Folder {
  for path in paths { Fs.files[path] = copy "old".bytes }
  io.make_folders(".spoken-rename")
  io.Folder.open_to_edit(".")
}

with Fs, Disk, FileInfo, FileControl = FakeDisk.new()

test "a scan finds the helpers' files, and none that are skipped or linked" {
  root = project_with([
    ".git/a.py", ".tools/a.py", ".venv/a.py", "a.py", "a.txt", "build/a.py", "docs/a.txt",
    "src/vendor/a.py",
  ])
  io.save(".gitignore", "build/")
  file_details.make_symlink("a.py", "link.py")
  expect scan(root, settings).map((path, source) => "{path} {source.helpers}")
    == [".tools/a.py [0, 1]", "a.py [0, 1]", "docs/a.txt [1]"]
}

test "no .gitignore brings back a hidden file, and skip overrules them all" {
  root =
    project_with(["web/.a.py", "web/.tools/a.py", "web/.tools/b.py", "web/a.py", "web/vendor/a.py"])
  io.save("web/.gitignore", "!.a.py\n!vendor/\n.tools/\n/a.py")
  io.save("web/.tools/.gitignore", "b.py")
  expect scan(root, settings).keys() == ["web/.tools/a.py"]
}

test "a .gitignore that's a link or a folder has no rules" {
  root = project_with(["a/a.py", "b/.gitignore/a.py", "b/a.py"])
  io.save("a/rules", "*")
  file_details.make_symlink("rules", "a/.gitignore")
  expect scan(root, settings).keys() == ["a/a.py", "b/a.py"]
}

test "a file that can't be read fails the scan" {
  root = project_with(["a.py", "web/.gitignore"])
  Fs.denied = [each("a.py", "web/.gitignore")]
  expect scan(root, settings) fails io.Error { reason: :denied, .. }
}
