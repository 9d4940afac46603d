// Sorts what the helpers replied by file, beside the version of the file that it's about.
import ./config { Helper }
import ./dictation { Rename }
import ./edits { Edit }
import ./project { Source, Sources }
import ./protocol { RepliedCollision, RepliedEdit, Reply }
import ./relatives { Sightings }
import ./styles { Spelling }

// What the helpers said about one version of a file. `collisions` are the renames that one of them
// refused there.
pub data Answer {
  source: Source,
  edits: List<Edit> = [],
  collisions: List<Size> = [],
  sightings: Sightings = [],
}

// The spellings that the helper at `at` was asked about, less the relatives that aren't in the
// file.
pub fn Answer.spellings(
  self,
  id: Size,
  rename: Rename,
  at: Size,
  helper: Helper,
) -> List<Spelling> {
  relatives.spellings(id, rename, at, helper, @sightings.map(((relative, _)) => relative))
}

pub type Answers = Map<Text, Answer>

spec fn edits_in(path: Str, replied: [RepliedEdit]) -> [Edit] {
  replied.filter(each => each.file == path).map(each => each.in_file())
}

spec fn collisions_in(path: Str, replied: [RepliedCollision]) -> [Size] {
  replied.filter(each => each.file == path).map(each => each.rename)
}

fn add_reply(edit answers: Answers, reply: Reply) {
  claim every path: Text { answers.has(path) == (old answers).has(path) }
  claim every path, answer in answers {
    (old answers).get(path) is some(earlier)
      and answer.source == earlier.source
      and answer.edits == earlier.edits + edits_in(path, reply.edits)
      and answer.collisions == earlier.collisions + collisions_in(path, reply.collisions)
  }

  for each in reply.edits { answers[each.file].edits.push(each.in_file()) }
  for each in reply.collisions { answers[each.file].collisions.push(each.rename) }
}

// Each answer has all that the replies say about its file, and nothing else.
pub spec fn are_gathered(answers: Answers, replies: [Reply]) -> Bool {
  every path, answer in answers {
    answer.edits == replies.flat_map(reply => edits_in(path, reply.edits))
      and answer.collisions == replies.flat_map(reply => collisions_in(path, reply.collisions))
  }
}

// An answer with no edits for each of the sources.
pub fn unedited(take sources: Sources, located: Map<Text, Sightings>) -> Answers {
  claim every path: Text { result.get(path)?.source == (old sources).get(path) }
  claim every _, answer in result { answer.edits.is_empty() and answer.collisions.is_empty() }

  var answers = Answers()
  for path, source in take sources {
    answers[path] = Answer { source, sightings: located.get(path) else [] }
  }

  answers
}

pub fn gather(replies: [Reply], take sources: Sources, located: Map<Text, Sightings>) -> Answers {
  claim every path: Text { result.get(path)?.source == (old sources).get(path) }
  claim are_gathered(result, replies)

  var answers = unedited(sources, located)
  for reply in replies { add_reply(edit answers, reply) }
  answers
}
