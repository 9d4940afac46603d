// Follows a rename that has passed its check as it's canceled and redone. It has all of the rules
// for the times that are noted on the way, and for what they say of a file's last save.
import bytes { Bytes }
import ./dictation { Rename }
import ./disk_clock
import ./plan { Change }
import ./project { Source }

// A redo, and the undo before it. The rename was out of place from the one to the other.
pub data Comeback is Bytes { canceled_at: Moment, redone_at: Moment, has_passed: Bool = false }

// The renames that a run made, and whose check has passed. `old_names` are the spellings that they
// replaced, and `new_names` are those that they wrote without "anyway".
pub data Passed is Bytes {
  renames: List<Rename>,
  began_at: Moment,
  old_names: List<Text>,
  new_names: List<Text>,
  comebacks: List<Comeback> = [],
}

// What it takes to put a rename back. `restored` are the changes that a cancel has undone. Those
// that it left alone are `waiting` here while a redo is going, since that isn't to undo them.
pub data Redo is Bytes {
  passed: Passed,
  restored: List<Change> = [],
  waiting: List<Change> = [],
  canceled_at: Moment? = none,  // This is none while the rename is in place.
}

// What an undo found. `already_back` has the times of the files that had their old bytes already.
pub data Undo {
  started_at: Moment,
  was_interrupted: Bool,
  left_alone: List<Change> = [],
  already_back: List<Moment> = [],
}

// A cancel counts from the first file that it restored, even if it was interrupted and said again.
fn Undo.canceled_at(self, passed: Passed) -> Moment {
  if not @was_interrupted { return @started_at }
  @already_back.filter(time => passed.began_at <= time < @started_at).min() else @started_at
}

// `tried` are the changes that were in the record. A file that already had its old bytes counts as
// restored, since an undo that was killed may have done that.
pub fn Redo.after_undo(self, tried: [Change], undo: Undo) -> Redo {
  paths = Set.of(tried.map(change => change.path[..]))
  left_alone = Set.of(undo.left_alone.map(change => change.path[..]))
  Redo {
    passed: @passed,
    restored: @restored.filter(change => not paths.has(change.path))
      + tried.filter(change => not left_alone.has(change.path)),
    canceled_at: @canceled_at else undo.canceled_at(@passed),
  }
}

// For a redo that begins to write.
pub fn Passed.with_comeback(take self, canceled_at: Moment, now: Moment) -> Passed {
  @comebacks.push(Comeback { canceled_at, redone_at: now })
  self
}

// For a redo whose check has passed.
pub fn Passed.checked_again(take self) -> Passed {
  if edit @comebacks.last() is some(latest) { latest.has_passed = true }
  self
}

// How the rename stood when a file was saved. It's `unchecked` in a redo that never passed its
// check.
type Stage = not_made | in_place | unchecked | canceled

fn stage_of(source: Source, redo: Redo) -> Stage {
  saved_at = source.stat.modified.moment()
  if redo.canceled_at is some(canceled_at) and saved_at >= canceled_at { return :canceled }
  if redo.passed.comebacks.last_where(each => each.canceled_at <= saved_at) is some(comeback) {
    if saved_at < comeback.redone_at { return :canceled }
    return if comeback.has_passed { :in_place } else { :unchecked }
  }

  if saved_at < redo.passed.began_at - disk_clock.coarsest_tick { :not_made } else { :in_place }
}

// A redo that didn't pass its check hasn't taken the cancel back.
pub fn was_saved_since_cancel(source: Source, redo: Redo) -> Bool {
  stage_of(source, redo) is :canceled | :unchecked
}

// If so, a new name in the file means what was renamed, as it does in what the check builds.
pub fn was_saved_while_in_place(source: Source, redo: Redo) -> Bool {
  stage_of(source, redo) is :in_place | :unchecked
}

pub fn was_saved_since_rename(source: Source, passed: Passed) -> Bool {
  source.stat.modified.moment() > passed.began_at
}
