// One run, which is a rename or a redo: works out the changes, writes them, and runs the check.
import io
import system
import tasks
import ./answers { Answer, Answers }
import ./built_in
import ./config { Config }
import ./dictation { Rename }
import ./helpers { HelperFailed }
import ./history { CanceledRename }
import ./journal { Journal, notes_writes }
import ./leftovers { Leftover }
import ./plan { Change, Plan }
import ./programs
import ./project { Sources }
import ./redoing
import ./relatives
import ./summary

// Lets an editor finish saving.
const pause_before_asking_again = 1s

// `not_text` are the files that keep an old name because they aren't text. `unsettled` are those
// that changed during the check, so they may have an old name again. A redo's plan blocks nothing.
pub data Done {
  plan: Plan,
  left: List<Leftover> = [],
  not_text: List<Text> = [],
  unsettled: List<Text> = [],
}

// A rename without "everywhere" is meant to leave its relatives.
pub fn Done.needs_a_look(self, renames: [Rename]) -> Bool {
  not (@plan.blocks.is_empty() and @not_text.is_empty() and @unsettled.is_empty())
    or @left.any(leftover => renames[leftover.rename].is_everywhere)
}

pub data ChangedWhileWriting {}
pub data Canceled {}

// The bytes of each of the project's files, by its path.
type Contents = Map<Str, [u8]>

// Compares the project with what the run left there, which is what it read but for its changes.
fn find_unsettled(
  root: io.Folder,
  settings: Config,
  as_read: Contents,
  changes: [Change],
) -> List<Text> {
  written = Map.of(changes, change => (change.path[..], change.after[..]))
  var unsettled = List<Text>()
  for path, source in project.scan(root, settings) {
    expected = written.get(path) else as_read.get(path)
    if expected != source.bytes[..] { unsettled.push(path) }
  }

  unsettled
}

// The answers are about just these files, and just these versions of them.
spec fn is_current(answers: Answers, sources: Sources) -> Bool {
  (every path, answer in answers { sources.get(path) == answer.source })
    and every path, _ in sources { answers.has(path) }
}

// The project's helpers gave this answer when they were asked about these renames.
spec fn was_given(path: Str, answer: Answer, settings: Config, renames: [Rename]) -> Bool {
  any helpers.ask_all(asked, about, _, _) returned given {
    asked == settings.helpers and about == renames and given.get(path) == answer
  }
}

// Each answer is one of the earlier ones, or else has been given since.
spec fn are_given(answers: Answers, earlier: Answers, settings: Config, renames: [Rename]) -> Bool {
  every path, answer in answers {
    earlier.get(path) == answer or was_given(path, answer, settings, renames)
  }
}

// The latest plan is this one, and was made from the helpers' answers about what the latest scan
// found.
spec fn is_fresh_plan(
  changes: [Change],
  earlier: Answers,
  settings: Config,
  renames: [Rename],
) -> Bool {
  last plan.make(about, asked, given) returned made
    and made.changes == changes
    and about == renames
    and asked == settings.helpers
    and are_given(given, earlier, settings, renames)
    and last project.scan(_, rules) returned sources
    and rules == settings
    and is_current(given, sources)
}

// Forgets each answer whose file has changed or gone, and returns the files that now have none.
fn unanswered(edit answers: Answers, sources: Sources) -> Sources {
  claim every path, answer in answers { (old answers).get(path) == answer }
  claim if result.is_empty() { is_current(answers, sources) }

  // Only a file that's new or has changed is asked about again.
  claim every path, source in result {
    sources.get(path) == source and (old answers).get(path)?.source != source
  }

  answers.retain((path, answer) => sources.get(path) is some(source) and source == answer.source)
  var stale = Sources()
  for path, source in sources {
    if not answers.has(path) { stale[path] = source }
  }

  stale
}

fn ask(edit answers: Answers, root: io.Folder, settings: Config, renames: [Rename]) {
  claim are_given(answers, old answers, settings, renames)

  sources = project.scan(root, settings)
  stale = unanswered(edit answers, sources)
  related = relatives.find(settings.helpers, renames, sources)
  fresh = helpers.ask_all(settings.helpers, renames, related, stale) catch HelperFailed(failure) {
    // A file that changed under a helper may explain its failure, so that earns it another try.
    if project.scan(root, settings) == sources { fail failure }
    return
  }

  for path, answer in take fresh { answers[path] = answer }
}

// Asks again until every file has an answer about what it holds now.
fn settle(edit answers: Answers, root: io.Folder, settings: Config, renames: [Rename]) {
  claim are_given(answers, old answers, settings, renames)
  claim if succeeds {
    last project.scan(_, rules) returned sources
      and rules == settings
      and is_current(answers, sources)
  }

  loop {
    stale = unanswered(edit answers, project.scan(root, settings)).keys()
    if stale.is_empty() { return }

    Log.line("Asking again about {system.unquoted_line(summary.files(stale))}.")
    if tasks.sleep(pause_before_asking_again) is not :woke { fail Canceled {} }
    ask(edit answers, root, settings, renames)
  }
}

// Each write is followed by an undo, except for a whole one that's kept.
pub spec fn undoes_writes(is_kept: Bool) -> Bool {
  (after Journal.write(_, _) failed _ { Journal.undo called })
    and after Journal.write(_, _) returned is_whole {
      (Journal.undo called) != (is_whole and is_kept)
    }
}

pub spec fn undos_were_complete() -> Bool {
  Journal.undo never failed and every Journal.undo returned undone { undone.is_complete() }
}

// The check has passed, and all that the run has written stays in the record for a cancel to undo.
spec fn may_finish(kept: [Change], settings: Config) -> Bool {
  programs.has_passed(settings.check)
    and last Journal.write(_, written) returned true
    and every change in written { kept.has(change) }
}

// Returns the plan that it wrote. If a file changes just before its turn, this takes back the
// others, since the new answer may block a rename.
fn plan_and_write(
  edit answers: Answers,
  edit journal: Journal,
  settings: Config,
  renames: [Rename],
) -> Plan {
  claim before Journal.write(_, changes) { is_fresh_plan(changes, old answers, settings, renames) }
  claim if succeeds {
    undoes_writes(not result.changes.is_empty()) and undos_were_complete()
  }

  claim notes_writes(old journal.has_written, journal.has_written)

  loop {
    invariant are_given(answers, old answers, settings, renames)

    if not tasks.yield_now() { fail Canceled {} }
    settle(edit answers, journal.root, settings, renames)
    made = plan.make(renames, settings.helpers, answers)
    if made.changes.is_empty() or journal.write(made.changes) { return made }

    if not journal.undo().is_complete() { fail ChangedWhileWriting {} }
  }
}

// Returns the files that changed during the check.
fn check(root: io.Folder, settings: Config, as_read: Contents, written: [Change]) -> List<Text> {
  Log.line("Checking.")
  programs.run_check(settings.check)
  unsettled = find_unsettled(root, settings, as_read, written)
  if not tasks.yield_now() { fail Canceled {} }
  if unsettled.size > summary.max_listed {
    for path in unsettled {
      Log.line("Changed during the check: {system.unquoted_line(path)}")
    }
  }

  unsettled
}

// If this fails, the caller has to undo it.
pub fn rename(edit journal: Journal, settings: Config, renames: [Rename]) -> Done {
  // A run that changes files is only done once the check has passed.
  claim if succeeds and not result.plan.changes.is_empty() {
    last programs.run_check(command) returned _ and command == settings.check
  }

  // What's written is the plan for the files as they are, and what's reported is what was written.
  claim before Journal.write(_, changes) { is_fresh_plan(changes, Answers(), settings, renames) }
  claim if succeeds {
    last plan.make returned made
      and identical(made, result.plan)
      and (made.changes.is_empty()
        or (last Journal.write(_, written) returned true and written == made.changes))
  }

  claim before Journal.finish_checked(_, kept, _) { may_finish(kept, settings) }
  claim before Journal.write(_, _) { not programs.run_check called }
  claim if succeeds {
    undoes_writes(not result.plan.changes.is_empty()) and undos_were_complete()
  }

  claim notes_writes(old journal.has_written, journal.has_written)

  Log.line("Asking.")
  began_at = Clock.now()
  var answers = Answers()
  ask(edit answers, journal.root, settings, renames)
  made = plan_and_write(edit answers, edit journal, settings, renames)
  not_text =
    answers.filter((_, answer) => built_in.passes_over(answer, settings.helpers, renames)).keys()
  left = leftovers.find(renames, settings.helpers, answers, made.blocks)
  if made.changes.is_empty() { return Done { plan: made, left, not_text } }

  passed = redoing.describe(renames, made.blocks, settings.helpers, answers, began_at)
  as_read = Map.of_pairs(answers.map((path, answer) => (path[..], answer.source.bytes[..])))
  unsettled = check(journal.root, settings, as_read, made.changes)
  journal.finish_checked(made.changes, passed)
  Done { plan: made, left, not_text, unsettled }
}

// If this fails, the caller has to undo it.
pub fn redo(edit journal: Journal, settings: Config, canceled: CanceledRename) -> Done {
  claim before Journal.write(_, changes) {
    not programs.run_check called and every change in changes { redoing.is_part(change, canceled) }
  }

  // It doesn't go ahead past an old name that was saved after the cancel.
  claim before Journal.write(_, _) {
    last project.scan(_, rules) returned sources
      and rules == settings
      and redoing.leaves_no_old_name(settings.helpers, canceled, sources)
  }

  // It's only done once all that was prepared has been written, and the check has passed.
  claim if succeeds and not result.plan.changes.is_empty() {
    programs.has_passed(settings.check)
      and last redoing.prepare returned ready
      and last Journal.write(_, written) returned true
      and written == ready.to_write
      and written == result.plan.changes
  }

  claim if succeeds { undoes_writes(not result.plan.changes.is_empty()) }
  claim before Journal.finish_checked(_, kept, _) { may_finish(kept, settings) }
  claim Journal.undo never called

  sources = project.scan(journal.root, settings)
  ready = redoing.prepare(journal.root, settings.helpers, canceled, sources)
  if ready.to_write.is_empty() { return Done { plan: Plan {} } }

  passed = canceled.redone_at(Clock.now())
  left = redoing.find_leftovers(settings, passed, ready, sources)
  if not journal.write_again(passed, ready) { fail ChangedWhileWriting {} }
  as_read = Map.of_pairs(sources.map((path, source) => (path[..], source.bytes[..])))
  unsettled = check(journal.root, settings, as_read, ready.to_write)
  journal.finish_checked(ready.to_write + ready.left_alone, passed)
  Done { plan: Plan { changes: ready.to_write }, left, unsettled }
}
