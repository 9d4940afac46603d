// Asks the language helpers for edits, all at once, and checks what they answer.
import cores
import json
import tasks
import ./answers { Answers }
import ./built_in
import ./config { Helper }
import ./dictation { Rename }
import ./programs
import ./project { Sources }
import ./protocol { Reply, Trouble }
import ./relatives { Relative }

// `helper` is a position in the settings.
pub data HelperFailed { helper: Size, trouble: Trouble }

fn ask(
  at: Size,
  helpers: [Helper],
  renames: [Rename],
  related: [Relative],
  sources: Sources,
) -> Reply {
  proved require relatives.are_allowed(related, renames)

  // A helper that has files is never passed over, and its answer only counts if it exited with 0.
  claim if succeeds
      and helpers.get(at)?.command is some(command)
      and (any _, source in sources { source.helpers.has(at) }) {
    programs.has_passed(command) and last json.decode<Reply> returned reply and reply == result
  }

  question = protocol.question_for(at, helpers[at], renames, related, sources)
  if question.files.is_empty() { return Reply { edits: [] } }

  command = helpers[at].command else {
    // On a thread of its own, so that another helper's answer is taken as soon as that one exits.
    return cores.compute(() => built_in.match_names(question, at, helpers, sources))
      else fail HelperFailed { helper: at, trouble: :failed }
  }

  output = programs.run_helper(command, at + 1, json.encode(question)) catch programs.Failure(e) {
    fail HelperFailed {
      helper: at,
      trouble: if e is :not_started { :not_started } else { :failed },
    }
  }

  reply = json.decode<Reply>(output) catch _ {
    fail HelperFailed { helper: at, trouble: :malformed }
  }

  if protocol.find_trouble(reply, question, sources) is some(trouble) {
    fail HelperFailed { helper: at, trouble }
  }

  reply
}

// Returns an answer for each of the sources. If one helper fails, the others are stopped, since a
// rename that misses a language is half-finished.
pub fn ask_all(
  helpers: [Helper],
  renames: [Rename],
  related: [Relative],
  take sources: Sources,
) -> Answers {
  proved require relatives.are_allowed(related, renames)

  claim if succeeds {
    every path: Text { result.get(path)?.source == (old sources).get(path) }
  }

  // Every helper is heard, and the answers hold just what they said.
  claim if succeeds {
    last answers.gather(replies) returned _ and answers.are_gathered(result, replies)
  }

  claim before answers.gather(replies, _) {
    replies.size == helpers.size and every at, reply in replies {
      any ask(asked, among, about) returned given {
        asked == at and among == helpers and about == renames and given == reply
      }
    }
  }

  replies = tasks.map_index(helpers.size, at => ask(at, helpers, renames, related, sources))
  located = relatives.locate(related, helpers, sources)
  answers.gather(replies, sources, located)
}
