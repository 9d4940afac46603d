// Finds a one-letter name that may be an escape, as in "\n" or "%s". The built-in helper knows no
// syntax, so it would rename that too.
import ./config { Helper }
import ./dictation { Rename }
import ./helpers { Answers }
import ./project { Source }
import ./styles

pub data Place { file: Text, line: Int }

fn first_line(source: Source, letter: Str, helper: Helper) -> Int? {
  text = source.bytes
  start = try styles.find_name(text, letter, helper.styles)
    .first_where(start => text.get(start - 1) is some('\\' | '%'))
  text[..start].count(byte => byte == '\n') + 1
}

// Returns the first place, by path and then line, where the built-in helper finds one.
pub fn find(rename: Rename, helpers: [Helper], answers: Answers) -> Place? {
  var places = List<Place>()
  for at, helper in helpers {
    for spelling in styles.spellings(rename, helper.styles) {
      if helper.command is not none or spelling.from.char_count() != 1 { continue }
      for file, answer in answers {
        if not (answer.source.helpers.has(at) and answer.source.is_text()) { continue }
        line = first_line(answer.source, spelling.from, helper) else continue
        places.push(Place { file, line })
      }
    }
  }

  places.min_by(place => (place.file[..], place.line))
}
