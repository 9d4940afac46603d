// Reads the project's files.
import io
import ./config { Config }
import ./skipping

// Where this program keeps its own files.
pub const state_folder = ".spoken-rename"

pub spec fn is_own(path: Str) -> Bool {
  path == state_folder or path.starts_with(".spoken-rename/")
}

// A file as it was read. `helpers` are the positions of those that handle it. `stat` shows a file
// that was rewritten with the same bytes, of which a helper may have seen only a part.
pub data Source { bytes: List<u8>, stat: io.Stat, helpers: List<Size> }

pub fn Source.is_text(self) -> Bool { not @bytes.has(0) }

// Every file that some helper handles, by its path.
pub type Sources = Map<Text, Source>

fn read_gitignore(edit rules: skipping.Rules, root: io.Folder, prefix: Str) {
  if contents(root, "{prefix}.gitignore") is some(found) { rules.add_gitignore(prefix, found) }
}

// Follows no link. Fails if something can't be read, since a rename would then miss it.
pub fn scan(root: io.Folder, settings: Config) -> Sources {
  claim if succeeds {
    every path, source in result {
      any contents(_, seen) returned found { seen == path and found == source.bytes }
    }
  }

  var rules = skipping.Rules(settings)
  read_gitignore(edit rules, root, "")
  handled = settings.helpers.map(helper => helper.patterns())
  entries = root.walk(
    enter: folder => {
      if rules.skips(folder, true) { return false }
      read_gitignore(edit rules, root, "{folder}/")
      true
    },
    on_failure: (_, e) => if e.reason is not :missing { fail e },
  )

  var sources = Sources()
  for entry in entries {
    if entry.stat.kind is not :file or rules.skips(entry.name, false) { continue }

    var helpers = List<Size>()
    for at, patterns in handled {
      if patterns.any(pattern => pattern.matches(entry.name)) { helpers.push(at) }
    }

    if helpers.is_empty() { continue }

    bytes = contents(root, entry.name) else continue
    sources[entry.name] = Source { bytes, stat: entry.stat, helpers }
  }

  sources
}

// Returns none if there's no regular file at that path any more.
pub fn contents(root: io.Folder, path: Str) -> List<u8>? {
  claim if succeeds and result is some(bytes) {
    last io.Folder.read(_, seen) returned found and seen == path and found == bytes
  }

  claim if succeeds and result is none { io.Folder.read(_, path) failed _ }

  root.read(path) catch io.Error {
    reason: :missing | :link | :is_folder | :not_folder | :not_file,
    ..,
  } {
    return none
  }
}

pub fn holds(root: io.Folder, path: Str, expected: [u8]) -> Bool {
  claim if succeeds {
    last contents(_, seen) returned found
      and seen == path
      and result == (found is some(bytes) and bytes == expected)
  }

  contents(root, path) is some(bytes) and bytes == expected
}
