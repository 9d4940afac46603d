// What the user can ask for, and what's said in reply.
import io
import json
import ./config { Config }
import ./dictation { Rename }
import ./helpers { HelperFailed }
import ./journal { DamagedRecord, Journal }
import ./programs
import ./run
import ./summary

const damaged_record = "The undo record is damaged."

pub table Ending | exit_code: u8 {
  done           | 0
  needs_a_look   | 1
  not_started    | 2
}

// A command that can't start fails with its Report.
pub data Report { ending: Ending, sentences: List<Text> }

pub fn refusal(sentence: Str) -> Report { Report { ending: :not_started, sentences: [sentence] } }

// The project is the working folder, and its settings file shows that it's one.
fn open_project() -> io.Folder {
  root = io.Folder.open_to_edit(".")
  if not root.exists(config.file_name) {
    fail refusal("This folder has no settings. Put them in {config.file_name}.")
  }

  root
}

fn read_settings(root: io.Folder) -> Config {
  config.parse(root.read(config.file_name)) catch json.Error(e) {
    fail refusal("The settings have a mistake: {e}.")
  }
}

fn open_idle_journal(take root: io.Folder) -> Journal {
  Journal.open(root, 0s) catch io.Error { reason: :busy, .. } {
    fail refusal("Another rename is running.")
  }
}

// `if_nothing` is what to say if there's nothing to undo.
fn undo(journal: Journal, if_nothing: Str) -> Report {
  undone = journal.undo() catch e {
    problem = match e {
      io.Error(error) => summary.file_error(error.path, error.reason)
      DamagedRecord(_) => damaged_record
    }

    return Report { ending: :needs_a_look, sentences: [problem, summary.try_again] }
  }

  sentences = summary.of_undo(undone)
  Report {
    ending: if undone.is_complete() { :done } else { :needs_a_look },
    sentences: if sentences.is_empty() { [if_nothing] } else { sentences },
  }
}

fn attempt(journal: Journal, settings: Config, renames: [Rename]) -> Report {
  done = run.attempt(journal, settings, renames) catch e {
    reason = match e {
      io.Error(error) => summary.file_error(error.path, error.reason)
      HelperFailed(failure) =>
        "The {settings.helpers[failure.helper].name} helper {failure.trouble.spoken}."
      programs.Failure(:not_started) => "The check couldn't be started."
      programs.Failure(:failed) => "The check failed."
      run.Canceled(_) => "Canceled."
      DamagedRecord(_) => damaged_record
      run.ChangedWhileWriting(_) => "A file changed while I was writing."
    }

    return Report {
      ending: :needs_a_look,
      sentences: [reason] + undo(journal, "Nothing was changed.").sentences,
    }
  }

  Report {
    ending: if done.plan.blocks.is_empty() and done.unsettled.is_empty() {
      :done
    } else {
      :needs_a_look
    },
    sentences: summary.of_run(renames, done.plan.blocks, done.plan.changes.size, done.unsettled),
  }
}

fn rename(said: Str) -> Report {
  renames = dictation.parse(said) catch e { fail refusal(e.spoken()) }
  root = open_project()
  settings = read_settings(root)
  journal = open_idle_journal(root)
  if journal.is_unfinished() {
    fail refusal(
      "The last rename was interrupted. Say cancel to undo it, or keep to leave things as they are."
    )
  }

  // From here on, "cancel" means this run, and can't reach an earlier one by mistake.
  journal.forget()
  attempt(journal, settings, renames)
}

fn cancel() -> Report {
  undo(open_idle_journal(open_project()), "Nothing is left to undo.")
}

fn keep() -> Report {
  open_idle_journal(open_project()).forget()
  Report { ending: :done, sentences: ["Kept the files as they are."] }
}

pub fn obey(said: Str) -> Report {
  match dictation.control_word(said) {
    some(:cancel) => cancel()
    some(:keep) => keep()
    none => rename(said)
  }
}
