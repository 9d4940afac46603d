// Finds a one-letter name that may be an escape, as in "\n" or "%s". The built-in helper knows no
// syntax, so it would rename that too.
import ./answers { Answer, Answers }
import ./config { Helper }
import ./dictation { Rename }
import ./lines
import ./searches
import ./styles
import ./words { Words }

pub data Place { file: Text, line: Int }

// Where the helper at `at` would change the letter, alone or at the start of a relative. No
// escape is in base64 data, which has no backslash or percent sign, so that needn't be left out.
fn letter_starts(
  id: Size,
  rename: Rename,
  at: Size,
  helpers: [Helper],
  answer: Answer,
) -> List<Size> {
  led = answer.spellings(id, rename, at, helpers[at])
    .map(spelling => spelling.from)
    .filter(name => Words(name).begins_with_letter(rename.from[0]))
  searches.editable(styles.names_of(led), answer.source, at, helpers)
    .values()
    .flat_map(starts => starts)
}

// Returns the first place, by path and then line, where the built-in helper finds one.
pub fn find(id: Size, rename: Rename, helpers: [Helper], answers: Answers) -> Place? {
  if rename.from.join("").char_count() != 1 { return none }

  var places = List<Place>()
  for file, answer in answers {
    if not answer.source.is_text() { continue }
    text = answer.source.bytes
    for at in answer.source.helpers {
      if helpers[at].command is not none { continue }
      first = letter_starts(id, rename, at, helpers, answer)
          .filter(start => text.get(start - 1) is some('\\' | '%'))
          .min()
        else continue
      places.push(Place { file, line: lines.number_at(text, first) })
    }
  }

  places.min_by(place => (place.file[..], place.line))
}
