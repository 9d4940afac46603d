// One run: asks the helpers, writes the changes, and runs the check.
import io
import ./config { Config }
import ./dictation { Rename }
import ./helpers { Answers }
import ./journal { Journal }
import ./plan { Plan }
import ./programs
import ./project

// `unsettled` are the files that changed during the check, so they may have an old name again.
pub data Done { plan: Plan, unsettled: List<Text> = [] }

pub data ChangedWhileWriting {}

// Compares the project with what the run left there.
fn find_unsettled(root: io.Folder, settings: Config, answers: Answers, made: Plan) -> List<Text> {
  written = Map.of(made.changes, change => (change.path[..], change.after[..]))
  var unsettled = List<Text>()
  for path, source in project.scan(root, settings) {
    expected = written.get(path) else answers.get(path)?.source.bytes[..]
    if expected != source.bytes[..] { unsettled.push(path) }
  }

  unsettled
}

// If this fails, the caller has to undo it.
pub fn attempt(journal: Journal, settings: Config, renames: [Rename]) -> Done {
  answers = helpers.ask_all(settings.helpers, renames, project.scan(journal.root, settings))
  made = plan.make(renames, settings.helpers, answers)
  if made.changes.is_empty() { return Done { plan: made } }
  if not journal.write(made.changes) { fail ChangedWhileWriting {} }

  Log.line("Checking.")
  programs.run_check(settings.check)
  unsettled = find_unsettled(journal.root, settings, answers, made)
  journal.finish()
  Done { plan: made, unsettled }
}
