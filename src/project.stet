// Reads the project's files, and replaces one without losing a change of the user's.
import codec
import io
import sha256
import system
import tasks
import ./config { Config, Helper }
import ./rescues { Rescues }
import ./skipping
import ./styles { Style }

// Where this program keeps its own files.
pub const state_folder = ".spoken-rename"

pub spec fn is_own(path: Str) -> Bool {
  path == state_folder or path.starts_with(".spoken-rename/")
}

// A file's new version is written here, and becomes the file's draft once it's whole.
const staged = ".spoken-rename/staged"

// A swap leaves a file's old version in its draft, and that may be a save of the user's. Each file
// has its own, so such a save can be put back even after a crash.
pub fn draft_of(path: Str) -> Text {
  claim is_own(result)

  ".spoken-rename/draft-{codec.hex(sha256.sha256(path))}"
}

// How long to wait for a program that has a file open for writing, such as an editor that's saving.
const patience = 2s

// The clock that gives files their times only ticks every few milliseconds.
const disk_clock_lag = 20ms

// Some disks round a file's time down by this much.
pub const coarsest_disk_clock = 2s

// A file as it was read. `helpers` are the positions of those that handle it. `stat` shows a file
// that was rewritten with the same bytes, of which a helper may have seen only a part.
pub data Source { bytes: List<u8>, stat: io.Stat, helpers: List<Size> }

pub fn Source.is_text(self) -> Bool { not @bytes.has(0) }

// The styles that say where a name begins and ends in this file, for the helper at `at`. The
// built-in one goes by all of the file's helpers, so that it changes no part of another's name.
pub fn Source.naming(self, at: Size, helpers: [Helper]) -> List<Style> {
  if helpers[at].command is not none { return helpers[at].styles }
  @helpers.flat_map(each => helpers[each].styles)
}

// Every file that some helper handles, by its path.
pub type Sources = Map<Text, Source>

fn read_gitignore(edit rules: skipping.Rules, root: io.Folder, prefix: Str) {
  if contents(root, "{prefix}.gitignore") is some(found) { rules.add_gitignore(prefix, found) }
}

// Follows no link. Fails if something can't be read, since a rename would then miss it.
pub fn scan(root: io.Folder, settings: Config) -> Sources {
  claim if succeeds {
    every path, source in result {
      any contents(_, seen) returned found { seen == path and found == source.bytes }
    }
  }

  var rules = skipping.Rules(settings)
  read_gitignore(edit rules, root, "")
  handled = settings.helpers.map(helper => helper.patterns())
  entries = root.walk(
    enter: folder => {
      if rules.skips(folder, true) { return false }
      read_gitignore(edit rules, root, "{folder}/")
      true
    },
    on_failure: (_, e) => if e.reason is not :missing { fail e },
  )

  var sources = Sources()
  for entry in entries {
    if entry.stat.kind is not :file or rules.skips(entry.name, false) { continue }

    var helpers = List<Size>()
    for at, patterns in handled {
      if patterns.any(pattern => pattern.matches(entry.name)) { helpers.push(at) }
    }

    if helpers.is_empty() { continue }

    bytes = contents(root, entry.name) else continue
    sources[entry.name] = Source { bytes, stat: entry.stat, helpers }
  }

  sources
}

// Returns none if there's no regular file at that path any more.
pub fn contents(root: io.Folder, path: Str) -> List<u8>? {
  claim if succeeds and result is some(bytes) {
    last io.Folder.read(_, seen) returned found and seen == path and found == bytes
  }

  claim if succeeds and result is none { io.Folder.read(_, path) failed _ }

  root.read(path) catch io.Error {
    reason: :missing | :link | :is_folder | :not_folder | :not_file,
    ..,
  } {
    return none
  }
}

// Replaces the file if it still holds `expected`, and returns whether it did. The caller has to
// hold the project's lock.
pub fn replace_if_unchanged(
  root: io.Folder,
  path: Str,
  expected: [u8],
  bytes: [u8],
  edit rescued: Rescues,
) -> Bool {
  // The file is only replaced just after it was seen to hold what's expected.
  claim before swap_in_draft(_, swapped, _, _) {
    swapped == path
      and last holds(_, seen, held) returned true
      and seen == path
      and held == expected
  }

  // What takes the file's place is the bytes that were given.
  claim before swap_in_draft(_, _, held, _) {
    held == expected
      and last io.Folder.stage(_, _, written, at) returned _
      and written == bytes
      and at == staged
      and last io.Folder.rename(_, from, to) returned _
      and from == staged
      and to == draft_of(path)
  }

  // No other file is swapped, even to put a save back.
  claim before io.Folder.swap(_, from, to) { from == draft_of(path) and to == path }

  claim if succeeds { result == (swap_in_draft returned true) }

  // It only gives up for a file that has changed.
  claim if succeeds and not result {
    holds(_, path, expected) returned false or swap_in_draft returned false
  }

  // A cancel between the two swaps would leave the user's version in the draft.
  tasks.uncanceled(forever, () => {
    // A crash or a failure may have left one.
    clear_draft(root, path, [expected, bytes], edit rescued)
    if not holds(root, path, expected) { return false }
    if bytes.size == expected.size { wait_for_later_second(root, path) }
    root.remove(staged, durable: false)
    root.stage(path, bytes, at: staged, durable: false)
    root.rename(staged, draft_of(path))
    wait_until_closed(root, path)
    is_replaced = holds(root, path, expected) and swap_in_draft(root, path, expected, bytes)
    clear_draft(root, path, [expected, bytes], edit rescued)
    is_replaced
  })
}

pub fn holds(root: io.Folder, path: Str, expected: [u8]) -> Bool {
  claim if succeeds {
    last contents(_, seen) returned found
      and seen == path
      and result == (found is some(bytes) and bytes == expected)
  }

  contents(root, path) is some(bytes) and bytes == expected
}

// An editor may save between the last look at a file and its replacement. A swap keeps what was
// there, so such a save can be seen and put back.
fn swap_in_draft(root: io.Folder, path: Str, expected: [u8], bytes: [u8]) -> Bool {
  claim before io.Folder.swap(_, from, to) { from == draft_of(path) and to == path }
  claim if succeeds and result {
    io.Folder.swap(_, draft_of(path), path) returned true
      or io.Folder.rename(_, draft_of(path), path) returned _
  }

  // What was swapped out is put back, unless it's what was expected and nobody is writing to it.
  claim if succeeds and result {
    io.Folder.swap returned false
      or (last is_spare(_, seen, versions) returned true
        and seen == draft_of(path)
        and versions == [expected])
  }

  claim if succeeds and not result { io.Folder.swap failed _ or put_back(_, path, _) returned _ }

  draft = draft_of(path)
  is_swapped = root.swap(draft, path) catch io.Error { reason: :missing, .. } { return false }
  if not is_swapped {
    root.rename(draft, path)  // This disk can't swap.
    return true
  }

  if is_spare(root, draft, [expected]) { return true }
  put_back(root, path, [bytes])
  false
}

// Whether the file has nothing of the user's to lose, since it's one of these recorded versions. A
// program that opened a file just before its swap is still to write to the draft.
fn is_spare(root: io.Folder, path: Str, versions: [[u8]]) -> Bool {
  claim if succeeds and result {
    (any version in versions { holds(_, path, version) returned true })
      and last io.Folder.is_open_for_writing(_, asked) returned is_open
      and asked == path
      and is_open != some(true)
  }

  if root.is_open_for_writing(path) is some(true) { return false }
  for version in versions {
    if holds(root, path, version) { return true }
  }

  false
}

// Swaps the user's save in the draft for the file, unless that's a later save.
fn put_back(root: io.Folder, path: Str, versions: [[u8]]) {
  claim before io.Folder.swap(_, from, to) {
    from == draft_of(path) and to == path and is_spare(_, path, versions) returned true
  }

  draft = draft_of(path)
  if is_spare(root, path, versions) and root.swap(draft, path) {
    if not is_spare(root, draft, versions) { _ = root.swap(draft, path) }
  }
}

fn clear_draft(root: io.Folder, path: Str, versions: [[u8]], edit rescued: Rescues) {
  // No save of the user's is removed.
  claim before io.Folder.remove(_, removed) {
    last is_spare(_, seen, allowed) returned true and seen == removed and allowed == versions
  }

  draft = draft_of(path)
  if not root.exists(draft) { return }
  if not is_spare(root, draft, versions) {
    put_back(root, path, versions)
    if not is_spare(root, draft, versions) { return rescued.set_aside(root, draft, path) }
  }

  root.remove(draft, durable: false)
}

// The drafts that a crash or a failure has left.
pub fn list_drafts(root: io.Folder) -> List<Text> {
  claim if succeeds {
    every draft in result { is_own(draft) }
  }

  names = root.list_names(state_folder) catch io.Error { reason: :missing, .. } { return [] }
  names.filter(name => name.starts_with("draft-")).map(name => ".spoken-rename/{name}")
}

// Python's cache, among others, takes a file for unchanged if its size and its time in whole
// seconds are as they were. A time that's in the future isn't waited for.
fn wait_for_later_second(root: io.Folder, path: Str) {
  stat = root.stat(path) else return
  age = Clock.now() - system.FileTime.from_seconds(stat.modified.seconds).moment()
  if 0s <= age < 1s + disk_clock_lag { _ = tasks.sleep(1s + disk_clock_lag - age) }
}

// Waits until no new save would be dated before `moment`. The file at `path` has been saved since
// then, so it shows how far behind the disk's clock is.
pub fn wait_for_disk_clock(root: io.Folder, path: Str, moment: Moment) {
  modified = root.stat(path)?.modified else return
  if modified.moment() >= moment { return }
  _ = tasks.sleep(if modified.subsecond_nanos == 0 { coarsest_disk_clock } else { disk_clock_lag })
}

fn wait_until_closed(root: io.Folder, path: Str) {
  deadline = Clock.monotonic() + patience
  while root.is_open_for_writing(path) is some(true) and Clock.monotonic() < deadline {
    if tasks.sleep(20ms) is not :woke { return }
  }
}
