// Listens for "cancel" while a run is going.
import io
import tasks
import ./dictation
import ./journal { Journal }

const poll_interval = 200ms

// A run goes on without its input, as when it's started by a voice command with none.
fn wait_for_word(edit input: io.Reader) {
  while (input.read_line() catch _ { none }) is some(line) {
    if dictation.control_word(line.utf8_lossy()) is some(:cancel) { return }
  }

  _ = tasks.sleep(forever)
}

fn wait_for_request(journal: Journal) {
  while tasks.sleep(poll_interval) is :woke and not journal.is_wanted() {}
}

// Returns when "cancel" is said on the input, or to another copy of this program.
pub fn wait_for_cancel(edit input: io.Reader, journal: Journal) {
  _ = tasks.race(() => wait_for_word(edit input), () => wait_for_request(journal))
}
