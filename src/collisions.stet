// Finds out whether a rename would make two different names into one. No helper can see that alone,
// since it knows one language, and may not know what the other renames do.
part rules/collisions

import ./answers { Answer, Answers }
import ./config { Helper }
import ./dictation { Rename }
import ./edits { Edit }
import ./lines
import ./searches
import ./styles { Names, Spelling }

pub type Collision =
  | name_in_use(file: Text, line: Int)
  | same_new_name(file: Text)    // another rename writes that name
  | spellings_merge(file: Text)  // as user_id and userId would both become owner

// A spelling that the rename really replaces in a file. Only these can collide, so renaming the
// variable `user` to `account` isn't blocked by a class `Account`.
pub data Use { file: Text, spelling: Spelling }

pub fn find_uses(id: Size, rename: Rename, helpers: [Helper], answers: Answers) -> List<Use> {
  claim every use: Use { result.has(use) == is_use(use, id, rename, helpers, answers) }

  var uses = List<Use>()
  for file, answer in answers {
    invariant every use: Use {
      uses.has(use) == (not _rest.has(use.file) and is_use(use, id, rename, helpers, answers))
    }

    uses += replaced_in(id, rename, helpers, answer).map(spelling => Use { file, spelling })
  }

  uses
}

fn replaced_in(id: Size, rename: Rename, helpers: [Helper], answer: Answer) -> List<Spelling> {
  claim every spelling: Spelling {
    result.has(spelling) == replaces(id, rename, spelling, helpers, answer)
  }

  own = answer.edits.filter(change => change.rename == id)
  if own.is_empty() { return [] }

  var replaced = List<Spelling>()
  for done, at in answer.source.helpers {
    invariant every spelling: Spelling {
      replaced.has(spelling) == any earlier in answer.source.helpers[..done] {
        replaces_for(id, rename, spelling, earlier, helpers, answer)
      }
    }

    spellings = answer.spellings(id, rename, at, helpers[at])
    replaced += edited_spellings(own, spellings, helpers[at], answer)
  }

  replaced
}

fn edited_spellings(
  own: [Edit],
  spellings: [Spelling],
  helper: Helper,
  answer: Answer,
) -> List<Spelling> {
  claim every spelling: Spelling {
    result.has(spelling)
      == (spellings.has(spelling)
        and any change in own { is_at(change, spelling.from, helper, answer) })
  }

  old_names = styles.names_of(spellings.map(spelling => spelling.from))
  places = searches.in_language(old_names, answer.source.bytes, helper)
  prove every spelling in spellings {
    every change in own {
      if is_at(change, spelling.from, helper, answer) {
        places.get(spelling.from.bytes) is some(starts)
          and reaches_any(change, starts, spelling.from.size)
      }
    }
  }

  // Most edits begin where their name does, which spares a search of them all for each spelling.
  edited = Set.of(own.map(change => change.start))
  spellings.filter(spelling => {
    places.get(spelling.from.bytes) is some(starts)
      and (starts.any(start => edited.has(start))
        or own.any(change => reaches_any(change, starts, spelling.from.size)))
  })
}

// An edit can't be empty, so one that only adds to a name may replace the byte beside it. `places`
// are in order.
pub fn reaches_any(change: Edit, places: [Size], size: Size) -> Bool {
  claim if places.is_sorted() {
    result == any start in places { reaches(change, start, size) }
  }

  next = places.get(places.partition_point(start => start + size < change.start))
  next is some(start) and start <= change.end()
}

// Two spellings may become one if they're in different languages, which is to say that no helper
// handles both of their files.
fn find_merging_spellings(uses: [Use], answers: Answers) -> Collision? {
  claim (result is not none) == any a in uses {
    any b in uses { become_one(a, b, answers) }
  }

  claim result is none | some(:spellings_merge(_))

  var old_names = Map<(Size, Text), Text>()
  for done, use in uses {
    invariant are_from(old_names, uses, answers)

    for seen, at in answers[use.file].source.helpers {
      invariant every earlier in uses[..done] { is_noted(old_names, earlier, answers) }
      invariant every other in answers[use.file].source.helpers[..seen] {
        old_names.get((other, use.spelling.to)) == use.spelling.from
      }

      if old_names.get_or_insert((at, use.spelling.to), use.spelling.from) != use.spelling.from {
        return :spellings_merge(use.file)
      }
    }
  }

  none
}

fn first_place(name: [u8], text: [u8], answer: Answer, helpers: [Helper]) -> Size? {
  claim (result is not none) == is_in(name, text, answer, helpers)

  answer.source.helpers.filter_map(at => searches.first_in_language(name, text, helpers[at])).min()
}

// Where the relatives that change start, in order. Those of one size are listed together, since a
// file may have hundreds of relatives, but only a few sizes.
fn changing_relatives(answer: Answer) -> List<(Size, List<Size>)> {
  var by_size = Map<Size, List<Size>>()
  for (relative, starts) in answer.sightings {
    if relative.fate is :changes(_) { by_size.get_or_insert(relative.name.size, []).extend(starts) }
  }

  by_size.map((size, starts) => (size, starts.sorted()))
}

fn reaches_one_of(change: Edit, changing: [(Size, List<Size>)]) -> Bool {
  changing.any(((size, starts)) => reaches_any(change, starts, size))
}

// An edit of a relative that the rename makes too only gives one name one new name.
fn unshared(take others: List<Edit>, id: Size, answer: Answer) -> List<Edit> {
  claim result == (old others).filter(change => not is_shared(change, id, answer))

  changing = changing_relatives(answer)
  if others.is_empty() or changing.is_empty() { return others }

  own = Set.of(answer.edits.filter(change => change.rename == id))
  others.filter(change => {
    not (own.has(Edit { ..change, rename: id }) and reaches_one_of(change, changing))
  })
}

// The answer's file as all the other renames that are going would leave it.
fn after_others(id: Size, going: Set<Size>, answer: Answer) -> List<u8> {
  claim result == edits.apply(
    answer.source.bytes,
    unshared(answer.edits.filter(change => is_other(change.rename, id, going)), id, answer),
  )

  others = answer.edits.filter(change => change.rename != id and going.has(change.rename))
  edits.apply(answer.source.bytes, unshared(others, id, answer))
}

// `going` are the renames that aren't blocked, which include this one, `id`. A new name is free if
// it would be nowhere in the project after all the others had been made.
pub fn find(
  id: Size,
  rename: Rename,
  going: Set<Size>,
  helpers: [Helper],
  answers: Answers,
) -> Collision? {
  claim (result is not none) == collides(id, rename, going, helpers, answers)

  uses = find_uses(id, rename, helpers, answers)
  if find_merging_spellings(uses, answers) is some(collision) { return collision }

  new_names = styles.names_of(uses.map(use => use.spelling.to))
  prove every name in new_names {
    any use in uses { use.spelling.to.bytes == name }
  }

  for file, answer in answers {
    invariant every done, earlier in answers {
      if not _rest.has(done) {
        every name in new_names { not is_taken(name, id, going, helpers, earlier) }
      }
    }

    if find_taken(new_names, id, going, helpers, file, answer) is some(collision) {
      return collision
    }
  }

  none
}

fn find_taken(
  names: Names,
  id: Size,
  going: Set<Size>,
  helpers: [Helper],
  file: Str,
  answer: Answer,
) -> Collision? {
  claim (result is not none) == any name in names { is_taken(name, id, going, helpers, answer) }

  before = answer.source.bytes
  after = after_others(id, going, answer)
  found = answer.source.helpers.map(at => searches.in_language(names, after, helpers[at]))
  prove every name in names {
    found.any(places => places.has(name)) == is_in(name, after, answer, helpers)
  }

  for name in names {
    if not found.any(places => places.has(name)) { continue }
    start = first_place(name, before, answer, helpers) else return :same_new_name(file)
    return :name_in_use(file, lines.number_at(before, start))
  }

  none
}
