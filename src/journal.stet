// Writes a run's changes so that they can be undone, even after a crash.
//
// The record of the changes is saved before any file is touched. Its name says whether the project
// may be half-changed, so one rename of it finishes a run.
import bytes { Bytes }
import io
import system
import tasks
import ./disk_clock
import ./history { CanceledRename, History, Passed, RedoPlan, Undo }
import ./plan { Change }
import ./project { state_folder }
import ./rescues { Rescue, Rescues }
import ./swapping

const unfinished = ".spoken-rename/unfinished"
const finished = ".spoken-rename/finished"

// The record of the run before, while a run is going. No cancel reaches it, even after a kill.
const suspended = ".spoken-rename/suspended"

// That record again, once the later run has ended by itself and written nothing, or if that run is
// a redo. It isn't named `finished`, since a cancel that was meant for the later run may be waiting
// for the lock. It only counts while there's no other record.
const earlier = ".spoken-rename/earlier"

// A process that wants to cancel locks this folder. Unlike a file, a lock can't be left behind to
// cancel a later run.
const request = ".spoken-rename/cancel"

// `changes` are what a cancel would undo. Only a rename that has passed its check has a `history`,
// and since that's in the record, the chance to redo lasts just as long as the undo does.
pub data Record { changes: List<Change>, history: History? = none }

pub Record is Bytes {
  is_saved = true
  history as "redo"
}

// After a cancel, all that's left to undo is what it left alone.
pub fn Record.into_canceled(take self) -> CanceledRename? {
  claim if old @history is some(known) and known.standing is :canceled(at, restored) {
    result == CanceledRename {
      passed: known.passed,
      canceled_at: at,
      restored,
      left_alone: old @changes,
    }
  } else {
    result is none
  }

  Record { changes, history } = take self
  History { passed, standing } = try take history
  :canceled(canceled_at, restored) = take standing else return none
  CanceledRename { passed, canceled_at, restored, left_alone: changes }
}

pub data DamagedRecord {}

fn Record.decode(saved: [u8]) -> Record {
  bytes.try_decode<Record>(saved) else fail DamagedRecord {}
}

spec fn is_record_of(saved: [u8], changes: [Change]) -> Bool {
  bytes.try_decode<Record>(saved) is some(record) and record.changes == changes
}

// Only one process at a time has the project's Journal. `held` is the record of an unfinished run,
// if this process has saved one, and `history` goes into each that it saves. `has_written` stays
// set even if the file is restored.
pub type Journal {
  pub readonly root: io.Folder,
  lock: io.Lock,
  held: List<u8>? = none,
  history: History? = none,
  rescued: Rescues,
  pub readonly has_written: Bool = false,
}

fn make_state_folder(root: io.Folder) {
  root.make_folders(state_folder, mode: 0o700)  // It has copies of files that may be private.
  ignore_file = "{state_folder}/.gitignore"
  if not root.exists(ignore_file) { root.save(ignore_file, "*\n") }
}

// Fails as busy if another process has it for all of `wait`.
pub fn Journal.open(take root: io.Folder, wait: Duration) -> Journal {
  lock = root.lock(wait)  // A lock on the state folder would be lost if that were removed.
  make_state_folder(root)
  Journal { root, lock, rescued: Rescues() }
}

// Asks any process that has the Journal to stop, and waits until it has.
pub fn Journal.take_over(take root: io.Folder) -> Journal {
  root.make_folders(request, mode: 0o700)
  _request = root.subfolder(request).lock()
  Journal.open(root, forever)
}

// Whether another process is waiting in `take_over`. If that can't be told, it just waits longer.
pub fn is_wanted(root: io.Folder) -> Bool {
  _lock = root.subfolder(request).lock(0s, shared: true) catch e { return e.reason is :busy }
  false
}

pub fn Journal.is_unfinished(self) -> Bool { @root.exists(unfinished) }

// The changes in the record that a cancel would reach.
fn latest_changes(root: io.Folder) -> List<Change> {
  for path in [unfinished, finished, earlier] {
    saved = project.contents(root, path) else continue
    return Record.decode(saved).changes
  }

  []
}

// Whether a cancel would have a run to undo. A record that can't be read may be of one.
pub fn has_run_to_undo(root: io.Folder) -> Bool {
  changes = latest_changes(root) catch _ { return true }
  not changes.is_empty()
}

// Without the record, a draft can't be told from a save, and a later run mustn't put it back.
fn Journal.rescue_drafts(edit self) {
  for draft in swapping.list_drafts(@root) {
    changes = latest_changes(@root) catch _ { [] }
    owner = changes.first_where(change => swapping.draft_of(change.path) == draft)?.path
    @rescued.set_aside(@root, draft, owner)
  }
}

pub fn Journal.take_rescues(edit self) -> List<Rescue> {
  tasks.uncanceled(forever, () => @rescued.take_untold(@root))
}

// Keeps the files as they are, and gives up the means to undo the latest run.
pub fn Journal.forget(edit self) {
  @rescue_drafts()
  for record in [suspended, earlier, finished, unfinished] { @root.remove(record) }
}

// Starts a run. From here on, "cancel" means this run, and can't reach an earlier one by mistake.
pub fn Journal.begin(edit self) {
  @rescue_drafts()
  @root.remove(suspended)  // A run that was killed leaves it behind.
  for record in [earlier, finished] {
    if not @root.exists(record) { continue }
    @root.rename(record, suspended) catch e {
      @resume_earlier()  // It may have been moved even so.
      fail e
    }
  }
}

// Starts a redo, and returns the latest record. That's out of the reach of a cancel of this run,
// but however the run ends, the record stays until a new one has all that it had.
pub fn Journal.begin_redo(self) -> Record? {
  if @root.exists(finished) { @root.rename(finished, earlier) }
  saved = project.contents(@root, earlier) else return none
  Record.decode(saved)
}

fn Journal.resume_earlier(self) {
  if @root.exists(suspended) { @root.rename(suspended, earlier) }
}

// Ends a run that has written no file, and leaves the undo as it was before that began.
pub fn Journal.withdraw(edit self) {
  proved require not @has_written

  tasks.uncanceled(forever, () => {
    // It has a record of its own if it was about to write.
    @rescue_drafts()
    for record in [finished, unfinished] { @root.remove(record) }
    @resume_earlier()
  })
}

// Ends any other run. What this can't remove is out of reach, and the next run removes it.
pub fn Journal.drop_earlier(self) {
  tasks.uncanceled(forever, () => @root.remove(suspended, durable: false)) catch _ {}
}

// Lets `undo` reach past the runs that were withdrawn.
pub fn Journal.reach_earlier(self) {
  if @root.exists(earlier) and not @root.exists(finished) and not @is_unfinished() {
    @root.rename(earlier, finished)
  }
}

fn Journal.record(edit self, changes: [Change]) {
  claim if succeeds {
    any io.Folder.save(_, path, saved, _, is_durable) returned _ {
      path == unfinished
        and is_durable
        and bytes.try_decode<Record>(saved) == Record { changes, history: @history }
    }
  }

  encoded = bytes.encode(Record { changes, history: @history })
  @root.save(unfinished, encoded)
  @held = encoded
}

// Saves the record again if it has been removed, as it is by a check that runs `git clean -x`.
fn Journal.renew(self) {
  if @held is some(encoded) and not @is_unfinished() {
    make_state_folder(@root)
    @root.save(unfinished, encoded)
  }
}

// Returns none if there's no record of an unfinished run.
fn Journal.recorded(self) -> Record? {
  claim if succeeds and @held is some(saved) {
    result is some(record) and is_record_of(saved, record.changes)
  }

  claim if succeeds and @held is none {
    last project.contents(_, path) returned found
      and path == unfinished
      and if found is some(saved) {
        result is some(record) and is_record_of(saved, record.changes)
      } else {
        result is none
      }
  }

  saved = @held else project.contents(@root, unfinished) else return none
  Record.decode(saved)
}

pub spec fn is_written(change: Change) -> Bool {
  swapping.replace_if_unchanged(_, change.path, change.before, change.after) returned true
}

pub spec fn may_have_written() -> Bool { Journal.replace returned true or Journal.replace failed _ }

// `has_written` is set by every file that's replaced, and otherwise only by a failure to replace
// one.
pub spec fn notes_writes(was_set: Bool, is_set: Bool) -> Bool {
  if is_set {
    was_set or may_have_written()
  } else {
    not (was_set or Journal.replace returned true)
  }
}

// Returns false if it stopped early, because it was canceled or a file had changed. Either way, the
// run is unfinished until `finish_checked` or `undo`.
pub fn Journal.write(edit self, changes: [Change]) -> Bool {
  // No file is touched until all of them are in the record, and each gets just what's recorded.
  claim before swapping.replace_if_unchanged(_, path, expected, bytes) {
    changes.has(Change { path, before: expected, after: bytes })
      and last Journal.record(_, recorded) returned _
      and recorded == changes
  }

  claim if succeeds and result {
    swapping.replace_if_unchanged.calls.size == changes.size
      and not swapping.replace_if_unchanged returned false
  }

  claim if succeeds and result {
    every change in changes { is_written(change) }
  }

  // A file that has been written is never dropped from the record.
  claim before Journal.record(_, kept) {
    every swapping.replace_if_unchanged(_, path, expected, bytes) returned is_replaced {
      if is_replaced { kept.has(Change { path, before: expected, after: bytes }) }
    }
  }

  claim notes_writes(old @has_written, @has_written)

  @record(changes)
  for at, change in changes {
    invariant notes_writes(old @has_written, @has_written)

    if not (tasks.yield_now() and @replace(change)) {
      // Otherwise an undo would take a file that wasn't touched for one that has changed since.
      tasks.uncanceled(forever, () => @record(changes[..at]))
      return false
    }
  }

  true
}

// Writes a redo's changes, as `write` does.
pub fn Journal.write_again(edit self, passed: Passed, redo: RedoPlan) -> Bool {
  claim before Journal.write(_, changes) { changes == redo.to_write }
  claim Journal.write.calls.size == 1
  claim if succeeds {
    last Journal.write(_, changes) returned is_whole
      and is_whole == result
      and changes == redo.to_write
  }

  started = Clock.now()
  @history = History { passed, standing: :redoing(redo) }
  is_whole = @write(redo.to_write)
  disk_clock.catch_up(@root, unfinished, started)
  is_whole
}

fn Journal.replace(edit self, change: Change) -> Bool {
  is_replaced = swapping.replace_if_unchanged(
    @root,
    change.path,
    change.before,
    change.after,
    edit @rescued,
  ) catch e {
    // The failure may have come after the swap.
    if not (project.holds(@root, change.path, change.before) catch _ { false }) {
      @has_written = true
    }

    fail e
  }

  if is_replaced { @has_written = true }
  is_replaced
}

fn Journal.finish(edit self) {
  @renew()
  @root.rename(unfinished, finished)
  @held = none
}

// Finishes a run whose check has passed. `changes` are all of the rename that's now in place.
pub fn Journal.finish_checked(edit self, changes: [Change], passed: Passed) {
  claim before Journal.record(_, kept) { kept == changes }

  @renew()
  @history = History.checked(passed)
  @record(changes)
  @finish()
}

pub data Stuck { path: Text, reason: system.FsError }

// `left_alone` have changed since they were written, and `stuck` couldn't be read or written.
// `stuck_record` is set if the record couldn't be brought up to date afterward.
pub data Undone {
  restored: List<Text> = [],
  left_alone: List<Text> = [],
  stuck: List<Stuck> = [],
  stuck_record: Stuck? = none,
}

pub fn Undone.is_complete(self) -> Bool {
  claim if result { @left_alone.size + @stuck.size == 0 }

  @left_alone.is_empty() and @stuck.is_empty() and @stuck_record is none
}

// The file has been given its old bytes, or has been seen to have them.
spec fn is_back(change: Change) -> Bool {
  swapping.replace_if_unchanged(_, change.path, change.after, change.before) returned true
    or project.holds(_, change.path, change.before) returned true
}

spec fn Undone.accounts_for(self, changes: [Change]) -> Bool {
  every change in changes {
    is_back(change)
      or @left_alone.has(change.path)
      or @stuck.any(stuck => stuck.path == change.path)
  }
}

type Restoring = restored | as_it_was(since: Moment?) | changed_since

fn Journal.restore(edit self, change: Change) -> Restoring {
  // An undo puts back the recorded bytes, and only over those that the run wrote.
  claim before swapping.replace_if_unchanged(_, path, expected, bytes) {
    path == change.path and expected == change.after and bytes == change.before
  }

  claim if succeeds and result is not :changed_since { is_back(change) }

  // A file is only left alone if it couldn't be replaced, and doesn't have its old bytes either.
  claim if succeeds and result is :changed_since {
    swapping.replace_if_unchanged(_, change.path, change.after, change.before) returned false
      and project.holds(_, change.path, change.before) returned false
  }

  if swapping.replace_if_unchanged(@root, change.path, change.after, change.before, edit @rescued) {
    return :restored
  }

  if not project.holds(@root, change.path, change.before) { return :changed_since }

  // An undo that was killed may have put it back, but not yet for good.
  @root.with_parent(change.path, (folder, _) => folder.sync())
  :as_it_was(@root.stat(change.path)?.modified.moment())
}

// Undoes the latest run, whether or not it finished. The files that aren't restored stay in the
// record, so that another undo can try them again.
pub fn Journal.undo(edit self) -> Undone {
  // Every file in the record is tried, and each gets its old bytes back or else is listed.
  claim if succeeds {
    last Journal.recorded returned found
      and if found is some(record) {
        result.accounts_for(record.changes)
          and every change in record.changes { Journal.restore(_, change) called }
      }
  }

  // A run that had finished is reached too.
  claim before Journal.recorded(_) {
    io.Folder.exists(_, unfinished) returned true
      or io.Folder.exists(_, finished) returned false
      or io.Folder.rename(_, finished, unfinished) returned _
  }

  // No other file is touched, and a failure never hides what happened to one.
  claim before Journal.restore(_, change) {
    last Journal.recorded returned some(record) and record.changes.has(change)
  }

  claim if fails { Journal.restore never called }

  // An undo doesn't make a rename one that can be redone.
  claim before Journal.record(journal, _) {
    last Journal.recorded returned some(record)
      and (journal.history is none) == (record.history is none)
  }

  // A file only leaves the record once it's back.
  claim before Journal.record(_, kept) {
    last Journal.recorded returned some(record)
      and every change in record.changes { is_back(change) or kept.has(change) }
  }

  tasks.uncanceled(forever, () => @restore_all())
}

fn Journal.restore_all(edit self) -> Undone {
  started_at = Clock.now()
  @renew()
  was_interrupted = @is_unfinished()
  if not was_interrupted and @root.exists(finished) { @root.rename(finished, unfinished) }
  record = @recorded() else return Undone {}

  var undone = Undone {}, found = Undo { started_at, was_interrupted }
  for at, change in record.changes {
    invariant undone.accounts_for(record.changes[..at])

    outcome = @restore(change) catch e {
      undone.stuck.push(Stuck { path: change.path, reason: e.reason })
      continue
    }

    match outcome {
      :restored => undone.restored.push(change.path)
      :as_it_was(since) => if since is some(time) { found.already_back.push(time) }
      :changed_since => {
        undone.left_alone.push(change.path)
        found.left_alone.push(change)
      }
    }
  }

  // On a failing disk, the whole record stays as it is, and the user still hears about each file.
  {
    @renew()
    if undone.stuck.is_empty() { @finish_undone(record, found) }
  } catch e {
    undone.stuck_record = Stuck { path: e.path, reason: e.reason }
  }

  undone
}

// Replaces the record that has been undone with one for the next cancel, or for a redo.
fn Journal.finish_undone(edit self, record: Record, take found: Undo) {
  @history = record.history.map(before => before.after_undo(record.changes, found))
  @record(found.left_alone + (record.history?.left_alone_by_redo() else []))
  if @history?.standing is some(:canceled(at, _)) { disk_clock.catch_up(@root, unfinished, at) }
  @finish()
}
