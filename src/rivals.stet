// Finds the renames that would give one relative different new names. Their edits needn't overlap:
// a helper may replace just "user" in `user_order` for one, and just "order" for the other.
import ./answers { Answer }
import ./collisions
import ./config { Helper }
import ./dictation { Rename }

pub fn find(renames: [Rename], helpers: [Helper], answer: Answer) -> Set<Size> {
  var found = Set<Size>()
  if answer.sightings.is_empty() or answer.edits.is_empty() { return found }

  var new_names = Map<(Size, Text), Map<Size, Text>>()
  for at in answer.source.helpers {
    for id, rename in renames {
      for spelling in answer.spellings(id, rename, at, helpers[at]) {
        new_names.get_or_insert((at, spelling.from), Map())[id] = spelling.to
      }
    }
  }

  for (relative, starts) in answer.sightings {
    spelling = relative.spelling() else continue
    wanted = new_names[(relative.helper, spelling.from)]
    if wanted.all((_, to) => to == spelling.to) { continue }

    is_edited = answer.edits.any(change => {
      wanted.has(change.rename) and collisions.reaches_any(change, starts, relative.name.size)
    })

    if is_edited { found.extend(wanted.keys()) }
  }

  found
}
