// Asks the language helpers for edits, all at once, and checks what they answer.
import cores
import json { Json }
import tasks
import ./config { Helper }
import ./dictation { Rename }
import ./edits { Edit, Excerpt }
import ./encoded
import ./programs
import ./project { Source, Sources }
import ./relatives { Relative, Sightings }
import ./styles { Spelling }

// README.md describes these for the people who write helpers.
pub data Question is Json { renames: List<AskedRename>, files: List<Text> }
pub data AskedRename is Json { id: Size, spellings: List<Spelling> }
pub data Reply is Json { edits: List<RepliedEdit>, collisions: List<RepliedCollision> = [] }
pub data RepliedEdit is Json { rename: Size, file: Text, start: Size, from: Excerpt, to: Text }
pub data RepliedCollision is Json { rename: Size, file: Text }

// What the helpers said about one version of a file. `collisions` are the renames that one of them
// refused there.
pub data Answer {
  source: Source,
  edits: List<Edit> = [],
  collisions: List<Size> = [],
  sightings: Sightings = [],
}

// The spellings that the helper at `at` was asked about, less the relatives that aren't in the
// file.
pub fn Answer.spellings(
  self,
  id: Size,
  rename: Rename,
  at: Size,
  helper: Helper,
) -> List<Spelling> {
  relatives.spellings(id, rename, at, helper, @sightings.map(((relative, _)) => relative))
}

pub type Answers = Map<Text, Answer>

pub table Trouble | spoken: Str {
  not_started     | "couldn't be started"
  failed          | "failed"
  malformed       | "gave an answer that I can't read"
  not_asked       | "answered something that I didn't ask"
  misplaced       | "gave an edit that doesn't fit its file"
}

// `helper` is a position in the settings.
pub data HelperFailed { helper: Size, trouble: Trouble }

// The built-in helper, which renames every whole name, in code, strings and comments alike.
pub fn match_names(question: Question, at: Size, helpers: [Helper], sources: Sources) -> Reply {
  // It never edits a file that has a zero byte, as databases, archives and pictures do.
  claim every each in result.edits {
    sources.get(each.file) is some(source) and not source.bytes.has(0)
  }

  // Nor does it edit the data after ";base64,".
  claim every each in result.edits {
    sources.get(each.file) is some(source)
      and encoded.is_outside_data(source.bytes, each.start, each.from.size)
  }

  var wanted = Map<List<u8>, List<(Size, Spelling)>>()
  for rename in question.renames {
    for spelling in rename.spellings {
      wanted.get_or_insert(spelling.from.bytes, []).push((rename.id, spelling))
    }
  }

  prove every name, asked in wanted {
    every each in asked { each.1.from.bytes == name }
  }

  names = Set.of(wanted.keys())
  var reply = Reply { edits: [] }
  for file in question.files {
    if not sources[file].is_text() { continue }
    naming = sources[file].naming(at, helpers)
    for name, starts in encoded.find_names(sources[file].bytes, names, naming) {
      if not styles.is_one_name(name, naming) { continue }
      for (rename, Spelling { from, to, .. }) in wanted[name] {
        for start in starts {
          reply.edits.push(RepliedEdit { rename, file, start, from, to })
        }
      }
    }
  }

  reply
}

// Whether the built-in helper would have edited the file, if it had been text.
pub fn Answer.is_passed_over(self, helpers: [Helper], renames: [Rename]) -> Bool {
  if @source.is_text() or not @edits.is_empty() { return false }
  for at in @source.helpers {
    helper = helpers[at]
    if helper.command is not none { continue }
    naming = @source.naming(at, helpers)
    for id, rename in renames {
      names = styles.names_of(@spellings(id, rename, at, helper).map(spelling => spelling.from))
      if not encoded.find_names(@source.bytes, names, naming).is_empty() { return true }
    }
  }

  false
}

fn RepliedEdit.in_file(self) -> Edit {
  claim (result.rename, result.start) == (@rename, @start)
    and result.from == @from
    and result.to == @to

  Edit { rename: @rename, start: @start, from: @from, to: @to }
}

fn find_trouble(reply: Reply, question: Question, sources: Sources) -> Trouble? {
  files = Set.of(question.files)
  rename_count = question.renames.size
  if reply.edits.any(each => each.rename >= rename_count or not files.has(each.file))
      or reply.collisions.any(each => each.rename >= rename_count or not files.has(each.file)) {
    return :not_asked
  }

  if reply.edits.all(each => each.in_file().fits(sources[each.file].bytes)) {
    none
  } else {
    :misplaced
  }
}

fn question_for(
  at: Size,
  helper: Helper,
  renames: [Rename],
  related: [Relative],
  sources: Sources,
) -> Question {
  proved require relatives.are_allowed(related, renames)

  // A helper is asked about every one of its files, and every rename.
  claim every path: Text {
    result.files.has(path) == (sources.get(path) is some(source) and source.helpers.has(at))
  }

  claim result.renames.size == renames.size and every id, asked in result.renames {
    asked.id == id and asked.spellings == relatives.spellings(id, renames[id], at, helper, related)
  }

  // Any spelling beyond the usual ones is one that the user asked for.
  claim every id, asked in result.renames {
    every spelling in asked.spellings {
      styles.spellings(renames[id], helper.styles).has(spelling)
        or relatives.is_allowed(spelling, renames[id])
    }
  }

  var question = Question {
    renames: [],
    files: sources.filter_map((path, source) => if source.helpers.has(at) { path } else { none }),
  }

  for id, rename in renames {
    spellings = relatives.spellings(id, rename, at, helper, related)
    question.renames.push(AskedRename { id, spellings })
  }

  question
}

fn ask(
  at: Size,
  helpers: [Helper],
  renames: [Rename],
  related: [Relative],
  sources: Sources,
) -> Reply {
  proved require relatives.are_allowed(related, renames)

  // A helper that has files is never passed over, and its answer only counts if it exited with 0.
  claim if succeeds
      and helpers.get(at)?.command is some(command)
      and (any _, source in sources { source.helpers.has(at) }) {
    programs.has_passed(command) and last json.decode<Reply> returned reply and reply == result
  }

  question = question_for(at, helpers[at], renames, related, sources)
  if question.files.is_empty() { return Reply { edits: [] } }

  command = helpers[at].command else {
    // On a thread of its own, so that another helper's answer is taken as soon as that one exits.
    return cores.compute(() => match_names(question, at, helpers, sources))
      else fail HelperFailed { helper: at, trouble: :failed }
  }

  output = programs.run_helper(command, at + 1, json.encode(question)) catch programs.Failure(e) {
    fail HelperFailed {
      helper: at,
      trouble: if e is :not_started { :not_started } else { :failed },
    }
  }

  reply = json.decode<Reply>(output) catch _ {
    fail HelperFailed { helper: at, trouble: :malformed }
  }

  if find_trouble(reply, question, sources) is some(trouble) {
    fail HelperFailed { helper: at, trouble }
  }

  reply
}

spec fn edits_in(path: Str, replied: [RepliedEdit]) -> [Edit] {
  replied.filter(each => each.file == path).map(each => each.in_file())
}

spec fn collisions_in(path: Str, replied: [RepliedCollision]) -> [Size] {
  replied.filter(each => each.file == path).map(each => each.rename)
}

fn add_reply(edit answers: Answers, reply: Reply) {
  claim every path: Text { answers.has(path) == (old answers).has(path) }
  claim every path, answer in answers {
    (old answers).get(path) is some(earlier)
      and answer.source == earlier.source
      and answer.edits == earlier.edits + edits_in(path, reply.edits)
      and answer.collisions == earlier.collisions + collisions_in(path, reply.collisions)
  }

  for each in reply.edits { answers[each.file].edits.push(each.in_file()) }
  for each in reply.collisions { answers[each.file].collisions.push(each.rename) }
}

// Each answer has all that the replies say about its file, and nothing else.
spec fn are_gathered(answers: Answers, replies: [Reply]) -> Bool {
  every path, answer in answers {
    answer.edits == replies.flat_map(reply => edits_in(path, reply.edits))
      and answer.collisions == replies.flat_map(reply => collisions_in(path, reply.collisions))
  }
}

pub fn gather(replies: [Reply], take sources: Sources, located: Map<Text, Sightings>) -> Answers {
  claim every path: Text { result.get(path)?.source == (old sources).get(path) }
  claim are_gathered(result, replies)

  var answers = Answers()
  for path, source in take sources {
    answers[path] = Answer { source, sightings: located.get(path) else [] }
  }

  for reply in replies { add_reply(edit answers, reply) }

  answers
}

// Returns an answer for each of the sources. If one helper fails, the others are stopped, since a
// rename that misses a language is half-finished.
pub fn ask_all(
  helpers: [Helper],
  renames: [Rename],
  related: [Relative],
  take sources: Sources,
) -> Answers {
  proved require relatives.are_allowed(related, renames)

  claim if succeeds {
    every path: Text { result.get(path)?.source == (old sources).get(path) }
  }

  // Every helper is heard, and the answers hold just what they said.
  claim if succeeds {
    last gather(replies) returned _ and are_gathered(result, replies)
  }

  claim before gather(replies, _) {
    replies.size == helpers.size and every at, reply in replies {
      any ask(asked, among, about) returned given {
        asked == at and among == helpers and about == renames and given == reply
      }
    }
  }

  replies = tasks.map_index(helpers.size, at => ask(at, helpers, renames, related, sources))
  located = relatives.locate(related, helpers, sources)
  gather(replies, sources, located)
}
