// Listens to standard input: for the list, and then for "cancel" while its run is going.
import io
import tasks
import ./dictation
import ./journal

const poll_interval = 200ms

// Reads lines up to "go" or the end of the input. Returns none if the user cancels first.
pub fn take_dictation(edit input: io.Reader) -> Text? {
  var said = ""
  while (input.read_line() catch io.Error { reason: :canceled, .. } { return none })
      is some(bytes) {
    line = bytes.utf8_lossy()
    match dictation.control_word(line) {
      some(:go) => break
      some(:cancel) => return none
      some(:redo | :keep) | none => said.add("{line}\n")
    }
  }

  said
}

// A run goes on without its input, as when it's started by a voice command with none.
fn wait_for_word(edit input: io.Reader) {
  while (input.read_line() catch _ { none }) is some(line) {
    if dictation.control_word(line.utf8_lossy()) is some(:cancel) { return }
  }

  _ = tasks.sleep(forever)
}

fn wait_for_request(root: io.Folder) {
  while tasks.sleep(poll_interval) is :woke and not journal.is_wanted(root) {}
}

// Returns when "cancel" is said on the input, or to another copy of this program.
pub fn wait_for_cancel(edit input: io.Reader, root: io.Folder) {
  _ = tasks.race(() => wait_for_word(edit input), () => wait_for_request(root))
}
