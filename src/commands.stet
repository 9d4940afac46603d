// What the user can ask for, and what's said in reply.
import io
import json
import system
import tasks
import ./config { Config }
import ./dictation { Rename }
import ./helpers { HelperFailed }
import ./history { CanceledRename }
import ./journal { DamagedRecord, Journal, may_have_written, notes_writes }
import ./leftovers { Leftover }
import ./listening
import ./programs
import ./redoing { Obstacle }
import ./run
import ./summary

const damaged_record = "The undo record is damaged."

pub table Ending | exit_code: u8 {
  done           | 0
  needs_a_look   | 1
  not_started    | 2
  canceled       | 3
}

// A command that can't start, or a run that stops, fails with its Report.
pub data Report { ending: Ending, sentences: List<Text> }

pub spec fn Report.tells_success(self) -> Bool { summary.any_tells_success(@sentences) }

// The check that the project's settings name has exited with 0.
pub spec fn has_check_passed() -> Bool {
  any config.parse(_) returned settings { programs.has_passed(settings.check) }
}

// If the latest undo left a file unrestored, the report names it, and doesn't end as done.
pub spec fn Report.owns_up(self) -> Bool {
  if last Journal.undo returned undone {
    summary.names_unrestored(@sentences, undone)
      and (undone.is_complete() or @ending is :needs_a_look)
  }
}

pub fn refusal(sentence: Str) -> Report { Report { ending: :not_started, sentences: [sentence] } }

pub fn disk_refusal(error: io.Error) -> Report {
  refusal(summary.file_error(error.path, error.reason))
}

// The project is the working folder, and its settings file shows that it's one.
fn open_project() -> io.Folder {
  root = io.Folder.open_to_edit(".")
  if not root.exists(config.file_name) {
    fail refusal("This folder has no settings. Put them in {config.file_name}.")
  }

  root
}

fn read_settings(root: io.Folder) -> Config {
  config.parse(root.read(config.file_name)) catch json.Error(e) {
    fail refusal("The settings have a mistake: {e}.")
  }
}

fn open_idle_journal(take root: io.Folder) -> Journal {
  Journal.open(root, 0s) catch io.Error { reason: :busy, .. } {
    fail refusal("Another rename is running. Say cancel to stop it.")
  }
}

fn open_for_run() -> Journal {
  journal = open_idle_journal(open_project())
  if journal.is_unfinished() {
    fail refusal(
      "The last rename was interrupted. Say cancel to undo it, or keep to leave things as they are."
    )
  }

  journal
}

// `if_nothing` is what to say if there's nothing to undo.
fn undo(edit journal: Journal, if_nothing: Str) -> Report {
  claim Journal.undo.calls.size == 1 and result.owns_up()
  claim if Journal.undo failed _ { result.ending is :needs_a_look }
  claim if result.tells_success() { summary.tells_success(if_nothing.bytes) }
  claim journal.has_written == old journal.has_written

  undone = journal.undo() catch e {
    problem = match e {
      io.Error(error) => summary.file_error(error.path, error.reason)
      DamagedRecord(_) => damaged_record
    }

    return Report { ending: :needs_a_look, sentences: [problem, summary.try_again] }
  }

  sentences = summary.of_undo(undone)
  Report {
    ending: if undone.is_complete() { :done } else { :needs_a_look },
    sentences: if sentences.is_empty() { [if_nothing] } else { sentences },
  }
}

// Every command that may have set a save aside ends with this, even if it fails.
fn with_rescues(edit journal: Journal, report: Report) -> Report {
  claim every sentence in report.sentences { result.sentences.has(sentence) }
  claim result.ending == report.ending or result.ending is :needs_a_look
  claim result.tells_success() == report.tells_success()

  rescues = journal.take_rescues()
  Report {
    ending: if report.ending is :done and not rescues.is_empty() {
      :needs_a_look
    } else {
      report.ending
    },
    sentences: report.sentences + rescues.map(rescue => summary.of_rescue(rescue)),
  }
}

fn stopped(reason: Str) -> Report { Report { ending: :needs_a_look, sentences: [reason] } }

fn canceled() -> Report { Report { ending: :canceled, sentences: ["Canceled."] } }

fn log_leftovers(left: [Leftover], renames: [Rename]) {
  for Leftover { rename, name, file, line } in left.sorted_by(leftover => leftover.rename) {
    message = "Left {renames[rename].from.join(" ")} in {name}, first on line {line} of {file}"
    Log.line("{system.unquoted_line(message)}")
  }
}

// For a run that has come to its end.
fn report_done(done: run.Done, renames: [Rename], take sentences: List<Text>) -> Report {
  log_leftovers(done.left, renames)
  Report { ending: if done.needs_a_look(renames) { :needs_a_look } else { :done }, sentences }
}

// Puts a run's failure into words.
inline fn or_stop<T>(
  settings: Config,
  work: fn() -> T fails io.Error | HelperFailed | programs.Failure | run.ChangedWhileWriting | run.Canceled | DamagedRecord | Obstacle,
) -> T {
  work() catch e {
    // A cancel makes whatever was under way fail, in its own way.
    if tasks.is_canceled() { fail canceled() }
    fail match e {
      io.Error(error) => stopped(summary.file_error(error.path, error.reason))
      HelperFailed(failure) =>
        stopped("The {settings.helpers[failure.helper].name} helper {failure.trouble.spoken}.")
      programs.Failure(:not_started) => stopped("The check couldn't be started.")
      programs.Failure(:failed) => stopped("The check failed.")
      run.ChangedWhileWriting(_) => stopped("A file changed while I was writing.")
      run.Canceled(_) => canceled()
      DamagedRecord(_) => stopped(damaged_record)
      Obstacle(obstacle) => stopped(summary.of_obstacle(obstacle))
    }
  }
}

// Undoes a run that has stopped.
fn take_back(edit journal: Journal, stop: Report) -> Report {
  of_undo = undo(edit journal, summary.nothing_changed)
  Report {
    ending: if of_undo.ending is :done { stop.ending } else { of_undo.ending },
    sentences: stop.sentences + of_undo.sentences,
  }
}

// Makes an attempt while it listens for "cancel", and undoes the attempt if that stops. Also
// returns whether it was canceled.
inline fn run_or_undo(
  edit journal: Journal,
  edit input: io.Reader,
  root: io.Folder,
  attempt: concurrent fn(edit Journal) -> Report fails Report,
) -> (Report, Bool) {
  report = tasks.cancel_when_with(
    edit input,
    () => attempt(edit journal),
    reader => listening.wait_for_cancel(edit reader, root),
  ) catch stop {
    return (take_back(edit journal, stop), stop.ending is :canceled)
  }

  (report, false)
}

fn attempt_rename(edit journal: Journal, settings: Config, renames: [Rename]) -> Report {
  claim if succeeds and result.tells_success() { programs.has_passed(settings.check) }
  claim if succeeds {
    run.undoes_writes(result.tells_success()) and run.undos_were_complete()
  }

  claim if succeeds {
    last run.rename returned ended
      and summary.tells_leftovers(result.sentences, renames, ended.left)
  }

  claim if fails Report(stop) { not stop.tells_success() }
  claim notes_writes(old journal.has_written, journal.has_written)

  done = or_stop(settings, () => run.rename(edit journal, settings, renames))
  report_done(
    done,
    renames,
    summary.of_run(
      renames, done.plan.blocks, done.plan.changes.size, done.unsettled, done.not_text, done.left,
    ),
  )
}

spec fn was_canceled() -> Bool { attempt_rename failed Report { ending: :canceled, .. } }

fn rename(said: Str, edit input: io.Reader) -> Report {
  // Whatever was written is undone, unless the user is told that the rename is done. Then it stays.
  claim if succeeds { run.undoes_writes(result.tells_success()) }
  claim before Journal.begin(_) {
    last Journal.is_unfinished returned false and Journal.write never called
  }

  // A run that ends by itself without writing a file gives the undo back, and no other run does.
  claim if succeeds {
    was_canceled() or may_have_written() or Journal.withdraw called
  }

  claim before Journal.drop_earlier(_) { was_canceled() or may_have_written() }
  claim before Journal.withdraw(_) { not was_canceled() and not Journal.replace returned true }

  claim if succeeds { result.owns_up() }
  claim if fails { Journal.write never called }
  claim if succeeds and result.tells_success() { has_check_passed() }
  claim if fails Report(refused) { not refused.tells_success() }

  renames = dictation.parse(said) catch e { fail refusal(e.spoken()) }
  root = open_project()
  settings = read_settings(root)
  var journal = open_for_run()
  journal.begin() catch e {
    refused = disk_refusal(e)
    sentences = refused.sentences + [summary.undo_in_doubt]
    fail with_rescues(edit journal, Report { ..refused, sentences })
  }

  (report, is_canceled) = run_or_undo(
    edit journal,
    edit input,
    root,
    held => attempt_rename(edit held, settings, renames),
  )

  if is_canceled or journal.has_written {
    journal.drop_earlier()
    return with_rescues(edit journal, report)
  }

  withdrawn = withdraw(edit journal, report)
  with_rescues(edit journal, withdrawn)
}

// Ends a run that has written no file and wasn't canceled.
fn withdraw(edit journal: Journal, report: Report) -> Report {
  proved require not journal.has_written
  claim Journal.withdraw called
  claim result.tells_success() == report.tells_success()
  claim result.ending == report.ending or result.ending is :needs_a_look
  claim every sentence in report.sentences {
    sentence == summary.try_again or result.sentences.has(sentence)
  }

  // There's nothing to try again, and a cancel would now undo the run before.
  sentences = report.sentences.filter(sentence => sentence != summary.try_again)
  journal.withdraw() catch e {
    return Report {
      ending: :needs_a_look,
      sentences: sentences + [summary.file_error(e.path, e.reason), summary.undo_in_doubt],
    }
  }

  Report { ..report, sentences }
}

fn attempt_redo(edit journal: Journal, settings: Config, last_rename: CanceledRename) -> Report {
  claim if succeeds and result.tells_success() { programs.has_passed(settings.check) }
  claim if succeeds { run.undoes_writes(result.tells_success()) }
  claim if succeeds and result.tells_success() {
    last run.redo returned ended
      and summary.tells_leftovers(result.sentences, last_rename.passed.renames, ended.left)
  }

  claim if fails Report(stop) { not stop.tells_success() }

  done = or_stop(settings, () => run.redo(edit journal, settings, last_rename))
  renames = last_rename.passed.renames
  report_done(
    done,
    renames,
    summary.of_redo(renames, done.plan.changes.size, done.unsettled, done.left),
  )
}

fn redo(edit input: io.Reader) -> Report {
  claim never uses helpers.ask_all
  claim before Journal.begin_redo(_) { last Journal.is_unfinished returned false }

  // It only writes what's in the record of a rename that passed its check, and was canceled.
  claim before Journal.write(_, changes) {
    last Journal.begin_redo returned some(record)
      and record.history?.standing is some(:canceled(_, restored))
      and every change in changes { restored.has(change) or record.changes.has(change) }
  }

  claim if succeeds {
    run.undoes_writes(result.tells_success()) and result.owns_up()
  }

  claim if fails { Journal.write never called }
  claim if succeeds and result.tells_success() { has_check_passed() }
  claim if fails Report(refused) { not refused.tells_success() }

  root = open_project()
  settings = read_settings(root)
  var journal = open_for_run()
  found = journal.begin_redo()?.into_canceled() catch e {
    fail with_rescues(edit journal, match e {
      io.Error(error) => disk_refusal(error)
      DamagedRecord(_) => refusal(damaged_record)
    })
  }

  last_rename = found else return with_rescues(edit journal, Report {
    ending: :done,
    sentences: [summary.nothing_to_redo],
  })

  (report, _) = run_or_undo(
    edit journal,
    edit input,
    root,
    held => attempt_redo(edit held, settings, last_rename),
  )

  with_rescues(edit journal, report)
}

fn cancel() -> Report {
  claim if succeeds { Journal.undo called and result.owns_up() }
  claim if succeeds { not result.tells_success() }

  // It undoes one run at most, and if a run is going, no earlier one.
  claim Journal.undo.calls.size <= 1
  claim before Journal.reach_earlier(_) { Journal.open never failed }

  var journal = Journal.open(open_project(), 0s) catch io.Error { reason: :busy, .. } {
    // The run undoes itself, but the files that it leaves alone are named here too.
    var taken = Journal.take_over(open_project())
    of_undo = undo(edit taken, "Its files are as they were.")
    report = Report { ..of_undo, sentences: ["Canceled the running rename."] + of_undo.sentences }
    return with_rescues(edit taken, report)
  }

  journal.reach_earlier()
  report = undo(edit journal, "Nothing is left to undo.")
  with_rescues(edit journal, report)
}

fn keep() -> Report {
  var journal = open_idle_journal(open_project())
  journal.forget() catch e { fail with_rescues(edit journal, disk_refusal(e)) }
  with_rescues(edit journal, Report { ending: :done, sentences: ["Kept the files as they are."] })
}

// "Cancel" at the prompt undoes nothing, which mustn't sound as if it had.
fn give_up_list(root: io.Folder) -> Report {
  var report = Report { ..canceled(), sentences: ["Canceled.", summary.nothing_changed] }
  if tasks.uncanceled(forever, () => journal.has_run_to_undo(root)) {
    report.sentences.push("The last rename is still in place.")
  }

  report
}

pub fn obey(said: Str) -> Report {
  claim before keep { dictation.control_word(said) is some(:keep) }
  claim if succeeds and dictation.control_word(said) is some(:cancel) { Journal.undo called }
  claim if succeeds { result.owns_up() }
  claim if fails { Journal.undo never called }
  claim if succeeds and result.tells_success() { has_check_passed() }
  claim if fails Report(refused) { not refused.tells_success() }

  var input = io.stdin()
  if said.is_empty() {
    root = open_project()
    _ = read_settings(root)  // Nobody should dictate a long list in vain.
    Log.line("Say each rename, and then go.")
    list = listening.take_dictation(edit input) else return give_up_list(root)
    return rename(list, edit input)
  }

  match dictation.control_word(said) {
    some(:cancel) => cancel()
    some(:redo) => redo(edit input)
    some(:keep) => keep()
    some(:go) | none => rename(said, edit input)
  }
}
