// What a helper is asked, and what it may reply. README.md describes these for the people who write
// helpers.
import json { Json }
import ./config { Helper }
import ./dictation { Rename }
import ./edits { Edit, Excerpt }
import ./project { Sources }
import ./relatives { Relative }
import ./styles { Spelling }

pub data Question is Json { renames: List<AskedRename>, files: List<Text> }
pub data AskedRename is Json { id: Size, spellings: List<Spelling> }
pub data Reply is Json { edits: List<RepliedEdit>, collisions: List<RepliedCollision> = [] }
pub data RepliedEdit is Json { rename: Size, file: Text, start: Size, from: Excerpt, to: Text }
pub data RepliedCollision is Json { rename: Size, file: Text }

pub fn RepliedEdit.in_file(self) -> Edit {
  claim (result.rename, result.start) == (@rename, @start)
    and result.from == @from
    and result.to == @to

  Edit { rename: @rename, start: @start, from: @from, to: @to }
}

pub table Trouble | spoken: Str {
  not_started     | "couldn't be started"
  failed          | "failed"
  malformed       | "gave an answer that I can't read"
  not_asked       | "answered something that I didn't ask"
  misplaced       | "gave an edit that doesn't fit its file"
}

pub fn find_trouble(reply: Reply, question: Question, sources: Sources) -> Trouble? {
  files = Set.of(question.files)
  rename_count = question.renames.size
  if reply.edits.any(each => each.rename >= rename_count or not files.has(each.file))
      or reply.collisions.any(each => each.rename >= rename_count or not files.has(each.file)) {
    return :not_asked
  }

  if reply.edits.all(each => each.in_file().fits(sources[each.file].bytes)) {
    none
  } else {
    :misplaced
  }
}

pub fn question_for(
  at: Size,
  helper: Helper,
  renames: [Rename],
  related: [Relative],
  sources: Sources,
) -> Question {
  proved require relatives.are_allowed(related, renames)

  // A helper is asked about every one of its files, and every rename.
  claim every path: Text {
    result.files.has(path) == (sources.get(path) is some(source) and source.helpers.has(at))
  }

  claim result.renames.size == renames.size and every id, asked in result.renames {
    asked.id == id and asked.spellings == relatives.spellings(id, renames[id], at, helper, related)
  }

  // Any spelling beyond the usual ones is one that the user asked for.
  claim every id, asked in result.renames {
    every spelling in asked.spellings {
      styles.spellings(renames[id], helper.styles).has(spelling)
        or relatives.is_allowed(spelling, renames[id])
    }
  }

  var question = Question {
    renames: [],
    files: sources.filter_map((path, source) => if source.helpers.has(at) { path } else { none }),
  }

  for id, rename in renames {
    spellings = relatives.spellings(id, rename, at, helper, related)
    question.renames.push(AskedRename { id, spellings })
  }

  question
}
