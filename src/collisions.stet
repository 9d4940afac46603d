// Finds out whether a rename would make two different names into one. No helper can see that alone,
// since it knows one language, and may not know what the other renames do.
import ./config { Helper }
import ./dictation { Rename }
import ./edits { Edit }
import ./helpers { Answer, Answers }
import ./styles { Spelling }

pub type Collision =
  | name_in_use(file: Text, line: Int)
  | same_new_name(file: Text)    // another rename writes that name
  | spellings_merge(file: Text)  // as user_id and userId would both become owner

// A spelling that the rename really replaces in a file. Only these can collide, so renaming the
// variable `user` to `account` isn't blocked by a class `Account`.
data Use { file: Text, spelling: Spelling }

fn find_uses(id: Size, rename: Rename, helpers: [Helper], answers: Answers) -> List<Use> {
  var uses = List<Use>()
  for file, answer in answers {
    own = answer.edits.filter(change => change.rename == id)
    if own.is_empty() { continue }

    for at in answer.source.helpers {
      for spelling in styles.spellings(rename, helpers[at].styles) {
        places = styles.find_name(answer.source.bytes, spelling.from, helpers[at].styles)
        if own.any(change => reaches_any(change, places, spelling.from.size)) {
          uses.push(Use { file, spelling })
        }
      }
    }
  }

  uses
}

// An edit can't be empty, so one that only adds to a name may replace the byte beside it. `places`
// are in order.
fn reaches_any(change: Edit, places: [Size], size: Size) -> Bool {
  next = places.get(places.partition_point(start => start + size < change.start))
  next is some(start) and start <= change.end()
}

// Two spellings may become one if they're in different languages, which is to say that no helper
// handles both of their files.
fn find_merging_spellings(uses: [Use], answers: Answers) -> Collision? {
  var old_names = Map<(Size, Text), Text>()
  for use in uses {
    for at in answers[use.file].source.helpers {
      if old_names.get_or_insert((at, use.spelling.to), use.spelling.from) != use.spelling.from {
        return :spellings_merge(use.file)
      }
    }
  }

  none
}

fn first_place(name: Str, text: [u8], answer: Answer, helpers: [Helper]) -> Size? {
  answer.source.helpers
    .filter_map(at => styles.find_name(text, name, helpers[at].styles).first())
    .min()
}

// `going` are the renames that aren't blocked, which include this one, `id`. A new name is free if
// it would be nowhere in the project after all the others had been made.
pub fn find(
  id: Size,
  rename: Rename,
  going: Set<Size>,
  helpers: [Helper],
  answers: Answers,
) -> Collision? {
  uses = find_uses(id, rename, helpers, answers)
  if find_merging_spellings(uses, answers) is some(collision) { return collision }

  new_names = Set.of(uses.map(use => use.spelling.to))
  for file, answer in answers {
    before = answer.source.bytes
    others = answer.edits.filter(change => change.rename != id and going.has(change.rename))
    after_others = edits.apply(before, others)
    for name in new_names {
      if first_place(name, after_others, answer, helpers) is none { continue }
      start = first_place(name, before, answer, helpers) else return :same_new_name(file)
      return :name_in_use(file, before[..start].count(byte => byte == '\n') + 1)
    }
  }

  none
}
