// Words what happened, in short sentences for a speech synthesizer or a screen reader.
import printf
import system
import ./collisions { Collision }
import ./dictation { Rename }
import ./journal { Stuck, Undone }
import ./leftovers { Leftover }
import ./plan { Block, Blocks }
import ./redoing { Obstacle }
import ./rescues { Rescue }
import ./words { Words }

// A longer list is hard to follow by ear.
pub const max_listed = 3

// The file's own name comes first, as in "cart dot py in src slash shop".
pub fn file(path: Str) -> Text {
  (first, last) = path.cut_last('/')
  ordered: Text = if last is some(name) { "{name} in {first}" } else { first }
  printf.replace_control_chars(ordered)
    .replace(".", " dot ")
    .replace("/", " slash ")
    .words()
    .list()
    .join(" ")
}

fn count_files(count: Int) -> Text { count.with_noun("file", "files") }

fn listed(items: [Text]) -> Text {
  match items {
    [] => ""
    [only] => only
    else => "{items[..items.size - 1].join(", ")}, and {items[items.size - 1]}"
  }
}

pub fn files(paths: [Text]) -> Text {
  if paths.size > max_listed {
    count_files(paths.size)
  } else {
    listed(paths.map(path => file(path)))
  }
}

pub fn file_error(path: Str, reason: system.FsError) -> Text {
  "I couldn't read or write {file(path.trim_prefix("./"))}: {reason}."
}

fn why_collides(collision: Collision) -> Text {
  match collision {
    :name_in_use(path, line) => "the new name is already on line {line} of {file(path)}"
    :same_new_name(path) => "another rename writes the same new name in {file(path)}"
    :spellings_merge(path) => "two of its spellings would become one in {file(path)}"
  }
}

fn why_blocked(block: Block) -> Text {
  match block {
    :not_found => "the old name wasn't found"
    :exception_not_found(name) => "{name.join(" ")} wasn't found"
    :may_be_escape(place) => "it may be an escape on line {place.line} of {file(place.file)}"
    :disputed(path) => "overlapping edits disagree in {file(path)}"
    :garbled(path) => "its edits would garble the name in {file(path)}"
    :refused(path) => "a helper found a name collision in {file(path)}"
    :collides(collision) => why_collides(collision)
  }
}

// Whether the sentence tells the user that a rename is done, or that the check passed.
pub spec fn tells_success(sentence: [u8]) -> Bool {
  sentence.starts_with("Renamed")
    or sentence.starts_with("Put")
    or sentence == "The check passed.".bytes
}

pub spec fn any_tells_success(sentences: [Text]) -> Bool {
  any sentence in sentences { tells_success(sentence.bytes) }
}

fn left_in_names(rename: Rename, count: Int, first: Leftover) -> Text {
  claim not tells_success(result.bytes)

  names = count.with_noun("other name", "other names")
  place = "{Words(first.name).spoken()} on line {first.line} of {file(first.file)}"
  "I left {rename.from.join(" ")} in {names}, first in {place}."
}

// Each rename that left a relative has a sentence that counts them, and names the first.
pub spec fn tells_leftovers(sentences: [Text], renames: [Rename], left: [Leftover]) -> Bool {
  every id, rename in renames {
    own = left.filter(leftover => leftover.rename == id)
    if own.first() is some(first) { sentences.has(left_in_names(rename, own.size, first)) }
  }
}

fn of_leftovers(renames: [Rename], left: [Leftover]) -> List<Text> {
  claim tells_leftovers(result, renames, left)
  claim not any_tells_success(result)

  var sentences = List<Text>()
  for id, rename in renames {
    own = left.filter(leftover => leftover.rename == id)
    if own.first() is some(first) { sentences.push(left_in_names(rename, own.size, first)) }
  }

  if left.any(leftover => not renames[leftover.rename].is_everywhere) {
    sentences.push("To include longer names, say everywhere after that rename.")
  }

  sentences
}

// For a run whose check has passed, if it changed any file. `unsettled` changed during the check.
pub fn of_run(
  renames: [Rename],
  blocks: Blocks,
  file_count: Int,
  unsettled: [Text],
  not_text: [Text] = [],
  left: [Leftover] = [],
) -> List<Text> {
  claim any_tells_success(result) == (file_count != 0)
  claim tells_leftovers(result, renames, left)
  claim result.size > 0 and result[0].ends_with("The check passed.") == (file_count != 0)

  var made = List<Text>(), skipped = List<Text>()
  for id, rename in renames {
    if blocks.get(id) is some(block) {
      skipped.push("Skipped {rename.spoken()}, because {why_blocked(block)}.")
    } else {
      made.push(rename.spoken())
    }
  }

  prove not any_tells_success(skipped)
  var sentences = List<Text>()
  if file_count == 0 {
    sentences.push(nothing_changed)
  } else {
    what = if made.size > max_listed { "{made.size} names" } else { listed(made) }
    sentences.push("Renamed {what}, in {count_files(file_count)}. The check passed.")
  }

  sentences += skipped
  if blocks.any((_, block) => block is :collides(_)) {
    sentences.push("To allow a name collision, say anyway after that rename.")
  }

  sentences += of_leftovers(renames, left)
  if not not_text.is_empty() {
    sentences.push("I only rename in text, so I left {files(not_text)} alone.")
  }

  sentences + of_unsettled(unsettled)
}

fn of_unsettled(paths: [Text]) -> List<Text> {
  claim not any_tells_success(result)

  if paths.size > max_listed and paths.min() is some(first) {
    count = count_files(paths.size)
    return ["Look at {count} that changed during the check, starting with {file(first)}."]
  }

  paths.map(path => "Look at {file(path)}, which changed during the check.")
}

// For a redo whose check has passed, if it changed any file.
pub fn of_redo(
  renames: [Rename],
  file_count: Int,
  unsettled: [Text],
  left: [Leftover],
) -> List<Text> {
  claim any_tells_success(result) == (file_count != 0)
  claim if file_count != 0 { tells_leftovers(result, renames, left) }

  if file_count == 0 { return [nothing_to_redo] }
  ["Put the rename back, in {count_files(file_count)}. The check passed."]
    + of_leftovers(renames, left)
    + of_unsettled(unsettled)
}

pub fn of_obstacle(obstacle: Obstacle) -> Text {
  claim not tells_success(result.bytes)

  why: Text = match obstacle {
    :changed([only]) => "{file(only)} has changed since"
    :changed(paths) if paths.size <= max_listed => "{files(paths)} have changed since"
    :changed(paths) => "{files(paths)} have changed since, starting with {file(paths[0])}"
    :collides(collision) => why_collides(collision)
  }

  "I can't put the rename back, because {why}."
}

// Each file that the undo didn't restore has a sentence of its own.
pub spec fn names_unrestored(sentences: [Text], undone: Undone) -> Bool {
  (every path in undone.left_alone { sentences.has(left_alone(path)) })
    and every stuck in undone.stuck { sentences.has(not_restored(stuck)) }
}

// Every file that wasn't restored is named, however many there are.
pub fn of_undo(undone: Undone) -> List<Text> {
  claim names_unrestored(result, undone)
  claim not any_tells_success(result)

  var sentences = List<Text>()
  if not undone.restored.is_empty() {
    sentences.push("Restored {count_files(undone.restored.size)}.")
  }

  sentences += undone.left_alone.map(path => left_alone(path))
  sentences += undone.stuck.map(stuck => not_restored(stuck))
  if undone.stuck_record is some(record) { sentences.push(file_error(record.path, record.reason)) }
  if not undone.stuck.is_empty() or undone.stuck_record is not none { sentences.push(try_again) }
  sentences
}

fn left_alone(path: Str) -> Text {
  claim result.contains(file(path))
  claim not tells_success(result.bytes) and result != try_again

  "I left {file(path)} alone, because it has changed since."
}

fn not_restored(stuck: Stuck) -> Text {
  claim result.contains(file(stuck.path))
  claim not tells_success(result.bytes) and result != try_again

  "I couldn't restore {file(stuck.path)}: {stuck.reason}."
}

pub fn of_rescue(rescue: Rescue) -> Text {
  claim not tells_success(result.bytes)

  owner = rescue.owner.map(path => file(path)) else "its file"
  "A save of yours may be missing from {owner}. It's in {file(rescue.path())}."
}

pub const nothing_changed = "Nothing was changed."
pub const nothing_to_redo = "Nothing is left to redo."
pub const undo_in_doubt = "Cancel may no longer undo the last rename."
pub const try_again = "Say cancel to try again, or keep to leave things as they are."
