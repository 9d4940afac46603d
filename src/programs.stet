// Runs the commands that the project's settings name. No other module starts a program.
// What they print goes to a log in the state folder, since nobody wants it read aloud.
import exec
import io
import ./config { CommandLine }

pub type Failure = not_started | failed

// The command has been run, with its own arguments, and has exited with 0.
pub spec fn has_passed(command: CommandLine) -> Bool {
  any exec.run(started) returned ended {
    started == exec.any_program(command[0], command[1..]) and ended.status is :exited(0)
  }
}

// Stopping one of these also stops all that it started, so nothing writes after a cancel. If it has
// already exited, what it left running goes on.
fn run(command: CommandLine, options: exec.Start, input: [u8]?) {
  claim if succeeds { has_passed(command) }

  start = exec.Start { ..options, group: :tree_until_exit }
  ended = exec.run(exec.any_program(command[0], command[1..]), start, input: input) catch e {
    fail if e.result.status is :not_runnable | :failed(_) {
      Failure.not_started
    } else {
      Failure.failed
    }
  }

  if ended.status is not :exited(0) { fail Failure.failed }
}

// Returns what the helper had printed when it exited. `number` is its place in the settings,
// from 1.
pub fn run_helper(command: CommandLine, number: Int, question: Str) -> List<u8> {
  log: Path = ".spoken-rename/helper-{number}.log"

  // A server that the helper leaves running would keep a pipe open, and be killed if we closed it.
  // The file is a new one each time, since an earlier server may still write to the old one.
  output: Path = ".spoken-rename/helper-{number}.out"
  root = io.Folder.open_to_edit(".")
  root.remove(".spoken-rename/helper-{number}.out", durable: false)
  options = exec.Start { output: :file(output, :append), error: :file(log, :truncate) }
  run(command, options, question.bytes)

  printed = io.open(output)
  printed.read_exact(0, printed.size()) else fail printed.error(:changed)
}

pub fn run_check(command: CommandLine) {
  claim if succeeds { has_passed(command) }
  claim exec.run.calls.size == 1

  log: Path = ".spoken-rename/check.log"
  run(command, exec.Start { output: :file(log, :truncate), error: :same_as_output }, none)
}
