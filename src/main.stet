// spoken-rename WORD...
import cli
import exec
import io
import printf
import sockets
import ./commands { Report }
import ./journal { Journal }
import ./project
import ./run
import ./summary
import ./swapping

// So the claims on these functions cover every file that's replaced.
claim never uses swapping.replace_if_unchanged except [Journal.replace, Journal.restore]
claim never uses Journal.replace except [Journal.write]
claim never uses Journal.write except [run.rename, run.redo]
claim never uses run.rename except [commands.rename]
claim never uses run.redo except [commands.redo]
claim never uses Journal.restore except [Journal.undo]

// Nothing else can shorten the undo record, or give it up.
claim never uses Journal.record except [Journal.write, Journal.finish_checked, Journal.undo]
claim never uses Journal.forget except [commands.keep]
claim never uses Journal.begin except [commands.rename]
claim never uses Journal.begin_redo except [commands.redo]
claim never uses Journal.withdraw except [commands.rename]
claim never uses Journal.drop_earlier except [commands.rename]

// Nothing else can save a record which says that its rename has passed the check.
claim never uses Journal.finish_checked except [run.rename, run.redo]
claim never uses Journal.write_again except [run.redo]

// Nothing else can bring an earlier run's record within reach.
claim never uses Journal.reach_earlier except [commands.cancel]

// Apart from those replacements, it only writes its own files.
claim never uses files except [
  files.read,
  io.Folder.open_to_edit,
  io.Folder.subfolder,
  io.Folder.with_parent,
  io.Folder.lock,
  io.Folder.sync,
  io.Folder.make_folders,
  io.Folder.save,
  io.Folder.stage,
  io.Folder.remove,
  io.Folder.rename,
  io.Folder.swap,
  exec.run,
]

claim never uses io.Folder.swap except [swapping.swap_in_draft, swapping.return_save]
claim never uses swapping.swap_in_draft except [swapping.replace_if_unchanged]
claim never uses swapping.return_save except [swapping.replace_if_unchanged]
claim before io.Folder.make_folders(_, path) { project.is_own(path) }
claim before io.Folder.save(_, path) { project.is_own(path) }
claim before io.Folder.stage(_, _, _, at) { project.is_own(at) }
claim before io.Folder.remove(_, path) { project.is_own(path) }

claim before io.Folder.rename(_, from, to) {
  project.is_own(from) and (project.is_own(to) or io.Folder.swap(_, from, to) returned _)
}

// The user only hears that a rename is done after the project's check has exited with 0.
claim before Console.print(line) {
  if summary.tells_success(line.bytes) { commands.has_check_passed() }
}

claim never uses Stdout except [Console.print, cli.read, cli.report]

// Carries a dictated list of renames through the project in this folder, as in
// "customer id to client id and cart to basket". With no words, it reads the list from its input.
// Say "cancel" to stop or undo the latest run, "redo" to put back the rename that you canceled, or
// "keep" to accept a run that was interrupted.
data Options { words: List<Text> }

Options is cli.Cli { words as "WORD" }

fn respond(said: Str) -> u8 {
  // The whole report is printed.
  claim commands.obey(said) called
  claim after commands.obey(_) returned report {
    result == report.ending.exit_code and every sentence in report.sentences {
      Console.print(printf.replace_control_chars(sentence)) called
    }
  }

  report = commands.obey(said) catch e {
    match e {
      Report(refusal) => refusal
      io.Error(error) => commands.disk_refusal(error)
    }
  }

  for sentence in report.sentences { Console.print(printf.replace_control_chars(sentence)) }
  report.ending.exit_code
}

fn main() -> u8 {
  options = cli.read<Options>("spoken-rename") catch e { return cli.report(e) }

  // An undo gets all the time that it needs. A second Ctrl-C ends it, and "cancel" resumes it.
  (exit_code, received) =
    sockets.until_signal([:int, :term, :hup], forever, () => respond(options.words.join(" ")))
  if received is some(signal) { Signals.exit_with_signal(signal) }
  exit_code
}
