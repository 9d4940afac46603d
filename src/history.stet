// Follows a rename that has passed its check as it's canceled and redone. It has all of the rules
// for the times that are noted on the way, and for what they say of a file's last save.
import bytes { Bytes }
import ./dictation { Rename }
import ./disk_clock
import ./plan { Change }
import ./project { Source }

// A redo, and the undo before it. The rename was out of place from the one to the other.
pub data Comeback is Bytes { canceled_at: Moment, redone_at: Moment, has_passed: Bool = false }

// The renames that a run made, and whose check has passed. `old_names` are the spellings that they
// replaced, and `new_names` are those that they wrote without "anyway".
pub data Passed is Bytes {
  renames: List<Rename>,
  began_at: Moment,
  old_names: List<Text>,
  new_names: List<Text>,
  comebacks: List<Comeback> = [],
}

// What a redo does with the rename's files. It leaves alone those that haven't lost the rename.
pub data RedoPlan is Bytes { to_write: List<Change> = [], left_alone: List<Change> = [] }

// Where the rename stands. A redo that passes its check puts it `in_place` again, and any undo
// makes it `canceled`.
pub type Standing = in_place | canceled(at: Moment, restored: List<Change>) | redoing(RedoPlan)

pub data History { passed: Passed, standing: Standing }

pub History is Bytes {
  is_saved = true
  version = 2

  fn upgrade(take old: HistoryV1) -> History {
    standing: Standing = if old.canceled_at is some(at) {
      :canceled(at, old.restored)
    } else if old.restored.is_empty() {
      :in_place
    } else {
      :redoing(RedoPlan { to_write: old.restored, left_alone: old.waiting })
    }

    History { passed: old.passed, standing }
  }
}

// A History as earlier releases saved it.
data HistoryV1 {
  passed: Passed,
  restored: List<Change> = [],
  waiting: List<Change> = [],
  canceled_at: Moment? = none,
}

pub HistoryV1 is Bytes

// What a redo starts from. Each file of the rename was either restored or left alone.
pub data CanceledRename {
  passed: Passed,
  canceled_at: Moment,
  restored: List<Change>,
  left_alone: List<Change>,
}

// For a rename or a redo whose check has passed.
pub fn History.checked(take passed: Passed) -> History {
  if edit passed.comebacks.last() is some(latest) { latest.has_passed = true }
  History { passed, standing: :in_place }
}

// What an undo found. `already_back` has the times of the files that had their old bytes already.
pub data Undo {
  started_at: Moment,
  was_interrupted: Bool,
  left_alone: List<Change> = [],
  already_back: List<Moment> = [],
}

// A cancel counts from the first file that it restored, even if it was interrupted and said again.
fn Undo.canceled_at(self, passed: Passed) -> Moment {
  if not @was_interrupted { return @started_at }
  @already_back.filter(time => passed.began_at <= time < @started_at).min() else @started_at
}

// `tried` are the changes that were in the record. A file that already had its old bytes counts as
// restored, since an undo that was killed may have done that.
pub fn History.after_undo(self, tried: [Change], undo: Undo) -> History {
  // These may have their old bytes without being tried, as when a redo didn't get to them.
  earlier: [Change] = match @standing {
    :in_place => []
    :canceled(_, restored) => restored
    :redoing(redo) => redo.to_write
  }

  paths = Set.of(tried.map(change => change.path[..]))
  left_alone = Set.of(undo.left_alone.map(change => change.path[..]))
  now_restored = earlier.filter(change => not paths.has(change.path))
    + tried.filter(change => not left_alone.has(change.path))
  canceled_at = if @standing is :canceled(at, _) { at } else { undo.canceled_at(@passed) }
  History { passed: @passed, standing: :canceled(canceled_at, now_restored) }
}

// These aren't in the record's changes while a redo is going, since undoing it isn't to touch them.
pub fn History.left_alone_by_redo(self) -> List<Change> {
  if @standing is :redoing(redo) { redo.left_alone } else { [] }
}

// Notes a redo that's about to write.
pub fn CanceledRename.redone_at(self, now: Moment) -> Passed {
  comeback = Comeback { canceled_at: @canceled_at, redone_at: now }
  Passed { ..@passed, comebacks: @passed.comebacks + [comeback] }
}

// How the rename stood when a file was saved. It's `unchecked` in a redo that never passed its
// check.
type Stage = not_made | in_place | unchecked | canceled

fn stage_of(source: Source, canceled: CanceledRename) -> Stage {
  saved_at = source.stat.modified.moment()
  if saved_at >= canceled.canceled_at { return :canceled }
  if canceled.passed.comebacks.last_where(each => each.canceled_at <= saved_at) is some(comeback) {
    if saved_at < comeback.redone_at { return :canceled }
    return if comeback.has_passed { :in_place } else { :unchecked }
  }

  if saved_at < canceled.passed.began_at - disk_clock.coarsest_tick { :not_made } else { :in_place }
}

// A redo that didn't pass its check hasn't taken the cancel back.
pub fn was_saved_since_cancel(source: Source, canceled: CanceledRename) -> Bool {
  stage_of(source, canceled) is :canceled | :unchecked
}

// If so, a new name in the file means what was renamed, as it does in what the check builds.
pub fn was_saved_while_in_place(source: Source, canceled: CanceledRename) -> Bool {
  stage_of(source, canceled) is :in_place | :unchecked
}

pub fn was_saved_since_rename(source: Source, passed: Passed) -> Bool {
  source.stat.modified.moment() > passed.began_at
}
