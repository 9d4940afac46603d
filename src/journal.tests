import file_details
import system { FakeDisk }

with Fs, Disk, FileInfo, FileControl = FakeDisk.new()

fn change_of(path: Str) -> Change {
  Change { path, before: concat(["old\r\n", [0xff, 0]]), after: copy "new".bytes }
}

const changes: List<Change> = [change_of("a"), change_of("src/b"), change_of("src/c")]

fn passed() -> Passed {
  Passed { renames: [], began_at: Clock.now(), old_names: [], new_names: [] }
}

fn new_journal() -> Journal {
  for change in changes { Fs.files[change.path] = change.before }
  Journal.open(io.Folder.open_to_edit("."), 0s)
}

test "a run is undone byte for byte, whether or not it finished" {
  var journal = new_journal()
  expect journal.write(changes) and journal.is_unfinished()
  expect changes.all(change => Fs.files[change.path] == change.after)
  if each(false, true) { journal.finish_checked(changes, passed()) }

  expect journal.undo() == Undone { restored: ["a", "src/b", "src/c"] }
  expect changes.all(change => Fs.files[change.path] == change.before)
  expect not journal.is_unfinished() and journal.undo() == Undone {}
}

test "a file that was changed or removed since is left alone, until it's changed back" {
  var journal = new_journal()
  expect journal.write(changes)
  io.save("a", "mine")
  io.remove("src/b")
  expect journal.undo() == Undone { restored: ["src/c"], left_alone: ["a", "src/b"] }
  expect io.read_text("a") == "mine" and not io.exists("src/b") and not journal.is_unfinished()

  io.save("a", "new")
  io.save("src/c", "new")  // This one was restored, so what it holds now is the user's.
  expect journal.undo() == Undone { restored: ["a"], left_alone: ["src/b"] }
}

test "writing stops at a file that has changed, which doesn't count as touched" {
  var journal = new_journal()
  io.save("src/b", "mine")
  expect not journal.write(changes)
  expect journal.undo() == Undone { restored: ["a"] }
  expect io.read_text("src/b") == "mine"
}

test "a file that can't be restored doesn't stop the others, and the run stays unfinished" {
  var journal = new_journal()
  expect journal.write(changes)
  Fs.denied = ["a"]
  expect journal.undo()
    == Undone { restored: ["src/b", "src/c"], stuck: [Stuck { path: "a", reason: :denied }] }
  expect journal.is_unfinished()

  Fs.denied = []
  expect journal.undo() == Undone { restored: ["a"] }
  expect changes.all(change => Fs.files[change.path] == change.before)
}

test "a damaged record is reported, and kept" {
  var journal = new_journal()
  io.save(unfinished, "nonsense")
  expect journal.undo() fails DamagedRecord {}
  expect journal.is_unfinished()
}

test "only one process has the journal" {
  _first = new_journal()
  expect Journal.open(io.Folder.open_to_edit("."), 0s) fails io.Error { reason: :busy, .. }
}

test "what's written after an undo can be undone too" {
  var journal = new_journal()
  for _ in 0..2 {
    expect journal.write(changes)
    expect journal.undo() == Undone { restored: ["a", "src/b", "src/c"] }
  }
}

test "an undo that can't update its record still says what it left alone" {
  var journal = new_journal()
  expect journal.write(changes)
  for change in changes { journal.root.save(change.path, "mine") }
  Fs.free_bytes = 0
  undone = journal.undo()
  expect undone.left_alone == ["a", "src/b", "src/c"] and undone.stuck_record?.reason == :full
  expect journal.is_unfinished()
}

fn saved_record() -> Record { Record.decode(io.read(finished)) }

fn restored_for_redo() -> List<Change>? { saved_record().into_canceled()?.restored }

test "an undo only remembers what it restored if the rename had passed its check" {
  var journal = new_journal()
  expect journal.write(changes)
  has_passed = each(false, true)
  if has_passed { journal.finish_checked(changes, passed()) }

  io.save("src/c", "mine")
  expect journal.undo().left_alone == ["src/c"]
  expect restored_for_redo() == if has_passed { some(copy changes[..2]) } else { none }

  io.save("src/c", "new")
  for _ in 0..2 {
    _ = journal.undo()
    expect restored_for_redo() == if has_passed { some(changes) } else { none }
  }
}

// The fake disk has exact times, so this rounds the record's down until it's canceled.
fn keep_rounding() {
  while tasks.sleep(100us) is :woke {
    time = system.FileTime.from_seconds(Clock.now().seconds() / 2 * 2)
    file_details.set_times(".spoken-rename/unfinished", time, time) catch _ {}
  }
}

test "if the disk rounds times down, no save after a cancel or a redo is dated before it" {
  var journal = new_journal()
  is_redo = each(false, true)
  if not is_redo {
    expect journal.write(changes)
    journal.finish_checked(changes, passed())
  }

  _ = tasks.sleep(1ms)
  began = Clock.now()
  expect tasks.cancel_when(
    () => if is_redo {
      journal.write_again(passed(), RedoPlan { to_write: changes })
    } else {
      journal.undo().is_complete()
    },
    keep_rounding,
  )

  expect Clock.now().seconds() / 2 * 2 > began.seconds()
}

// The record as it was saved before there was "redo".
data OldRecord is Bytes { changes: List<Change> }

test "an older record can be undone, but isn't taken to have passed" {
  var journal = new_journal()
  for change in changes { Fs.files[change.path] = change.after }
  io.save(finished, bytes.encode(OldRecord { changes }))
  expect journal.undo() == Undone { restored: ["a", "src/b", "src/c"] }
  expect saved_record().history is none
}
