// Replaces one of the project's files without losing a change of the user's.
import codec
import io
import sha256
import tasks
import ./disk_clock
import ./project
import ./rescues { Rescues }

// A file's new version is written here, and becomes the file's draft once it's whole.
const staged = ".spoken-rename/staged"

// A swap leaves a file's old version in its draft, and that may be a save of the user's. Each file
// has its own, so such a save can be put back even after a crash.
pub fn draft_of(path: Str) -> Text {
  claim project.is_own(result)

  ".spoken-rename/draft-{codec.hex(sha256.sha256(path))}"
}

// How long to wait for a program that has a file open for writing, such as an editor that's saving.
const patience = 2s

// Replaces the file if it still holds `expected`, and returns whether it did. The caller has to
// hold the project's lock.
pub fn replace_if_unchanged(
  root: io.Folder,
  path: Str,
  expected: [u8],
  bytes: [u8],
  edit rescued: Rescues,
) -> Bool {
  // The file is only replaced just after it was seen to hold what's expected.
  claim before swap_in_draft(_, swapped, _, _) {
    swapped == path
      and last project.holds(_, seen, held) returned true
      and seen == path
      and held == expected
  }

  // What takes the file's place is the bytes that were given.
  claim before swap_in_draft(_, _, held, _) {
    held == expected
      and last io.Folder.stage(_, _, written, at) returned _
      and written == bytes
      and at == staged
      and last io.Folder.rename(_, from, to) returned _
      and from == staged
      and to == draft_of(path)
  }

  // No other file is swapped, even to put a save back.
  claim before io.Folder.swap(_, from, to) { from == draft_of(path) and to == path }

  claim if succeeds { result == (swap_in_draft returned true) }

  // It only gives up for a file that has changed.
  claim if succeeds and not result {
    project.holds(_, path, expected) returned false or swap_in_draft returned false
  }

  // A cancel between the two swaps would leave the user's version in the draft.
  tasks.uncanceled(forever, () => {
    // A crash or a failure may have left one.
    clear_draft(root, path, [expected, bytes], edit rescued)
    if not project.holds(root, path, expected) { return false }
    if bytes.size == expected.size { disk_clock.wait_for_later_second(root, path) }
    root.remove(staged, durable: false)
    root.stage(path, bytes, at: staged, durable: false)
    root.rename(staged, draft_of(path))
    wait_until_closed(root, path)
    is_replaced = project.holds(root, path, expected) and swap_in_draft(root, path, expected, bytes)
    clear_draft(root, path, [expected, bytes], edit rescued)
    is_replaced
  })
}

// An editor may save between the last look at a file and its replacement. A swap keeps what was
// there, so such a save can be seen and put back.
fn swap_in_draft(root: io.Folder, path: Str, expected: [u8], bytes: [u8]) -> Bool {
  claim before io.Folder.swap(_, from, to) { from == draft_of(path) and to == path }
  claim if succeeds and result {
    io.Folder.swap(_, draft_of(path), path) returned true
      or io.Folder.rename(_, draft_of(path), path) returned _
  }

  // What was swapped out is put back, unless it's what was expected and nobody is writing to it.
  claim if succeeds and result {
    io.Folder.swap returned false
      or (last is_spare(_, seen, versions) returned true
        and seen == draft_of(path)
        and versions == [expected])
  }

  claim if succeeds and not result {
    io.Folder.swap failed _ or return_save(_, path, _) returned _
  }

  draft = draft_of(path)
  is_swapped = root.swap(draft, path) catch io.Error { reason: :missing, .. } { return false }
  if not is_swapped {
    root.rename(draft, path)  // This disk can't swap.
    return true
  }

  if is_spare(root, draft, [expected]) { return true }
  return_save(root, path, [bytes])
  false
}

// Whether the file has nothing of the user's to lose, since it's one of these recorded versions. A
// program that opened a file just before its swap is still to write to the draft.
fn is_spare(root: io.Folder, path: Str, versions: [[u8]]) -> Bool {
  claim if succeeds and result {
    (any version in versions { project.holds(_, path, version) returned true })
      and last io.Folder.is_open_for_writing(_, asked) returned is_open
      and asked == path
      and is_open != some(true)
  }

  if root.is_open_for_writing(path) is some(true) { return false }
  for version in versions {
    if project.holds(root, path, version) { return true }
  }

  false
}

// Swaps the user's save in the draft for the file, unless that's a later save.
fn return_save(root: io.Folder, path: Str, versions: [[u8]]) {
  claim before io.Folder.swap(_, from, to) {
    from == draft_of(path) and to == path and is_spare(_, path, versions) returned true
  }

  draft = draft_of(path)
  if is_spare(root, path, versions) and root.swap(draft, path) {
    if not is_spare(root, draft, versions) { _ = root.swap(draft, path) }
  }
}

fn clear_draft(root: io.Folder, path: Str, versions: [[u8]], edit rescued: Rescues) {
  // No save of the user's is removed.
  claim before io.Folder.remove(_, removed) {
    last is_spare(_, seen, allowed) returned true and seen == removed and allowed == versions
  }

  draft = draft_of(path)
  if not root.exists(draft) { return }
  if not is_spare(root, draft, versions) {
    return_save(root, path, versions)
    if not is_spare(root, draft, versions) { return rescued.set_aside(root, draft, path) }
  }

  root.remove(draft, durable: false)
}

// The drafts that a crash or a failure has left.
pub fn list_drafts(root: io.Folder) -> List<Text> {
  claim if succeeds {
    every draft in result { project.is_own(draft) }
  }

  names = root.list_names(project.state_folder) catch io.Error { reason: :missing, .. } {
    return []
  }

  names.filter(name => name.starts_with("draft-")).map(name => ".spoken-rename/{name}")
}

fn wait_until_closed(root: io.Folder, path: Str) {
  deadline = Clock.monotonic() + patience
  while root.is_open_for_writing(path) is some(true) and Clock.monotonic() < deadline {
    if tasks.sleep(20ms) is not :woke { return }
  }
}
