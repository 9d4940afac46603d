// The built-in helper, which renames every whole name, in code, strings and comments alike.
import ./answers { Answer }
import ./config { Helper }
import ./dictation { Rename }
import ./encoded
import ./project { Sources }
import ./protocol { Question, RepliedEdit, Reply }
import ./searches
import ./styles { Spelling }

pub fn match_names(question: Question, at: Size, helpers: [Helper], sources: Sources) -> Reply {
  // It never edits a file that has a zero byte, as databases, archives and pictures do.
  claim every each in result.edits {
    sources.get(each.file) is some(source) and not source.bytes.has(0)
  }

  // Nor does it edit the data after ";base64,".
  claim every each in result.edits {
    sources.get(each.file) is some(source)
      and encoded.is_outside_data(source.bytes, each.start, each.from.size)
  }

  var wanted = Map<List<u8>, List<(Size, Spelling)>>()
  for rename in question.renames {
    for spelling in rename.spellings {
      wanted.get_or_insert(spelling.from.bytes, []).push((rename.id, spelling))
    }
  }

  prove every name, asked in wanted {
    every each in asked { each.1.from.bytes == name }
  }

  names = Set.of(wanted.keys())
  var reply = Reply { edits: [] }
  for file in question.files {
    if not sources[file].is_text() { continue }
    for name, starts in searches.renamable(names, sources[file], at, helpers) {
      for (rename, Spelling { from, to, .. }) in wanted[name] {
        for start in starts {
          reply.edits.push(RepliedEdit { rename, file, start, from, to })
        }
      }
    }
  }

  reply
}

// Whether it would have edited the answer's file, if it had been text.
pub fn passes_over(answer: Answer, helpers: [Helper], renames: [Rename]) -> Bool {
  if answer.source.is_text() or not answer.edits.is_empty() { return false }
  for at in answer.source.helpers {
    helper = helpers[at]
    if helper.command is not none { continue }
    for id, rename in renames {
      names =
        styles.names_of(answer.spellings(id, rename, at, helper).map(spelling => spelling.from))
      if not searches.renamable(names, answer.source, at, helpers).is_empty() { return true }
    }
  }

  false
}
