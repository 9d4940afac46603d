// What the claims mean by a collision.
part of collisions

// The edit overlaps these bytes, or is right beside them.
spec fn reaches(change: Edit, start: Size, size: Size) -> Bool {
  change.start <= start + size and start <= change.end()
}

// The edit is at a place where this name stands whole.
spec fn is_at(change: Edit, name: Str, helper: Helper, answer: Answer) -> Bool {
  any start: Size {
    styles.stands_at(answer.source.bytes, name, start, helper.hyphens())
      and reaches(change, start, name.size)
  }
}

spec fn replaces_for(
  id: Size,
  rename: Rename,
  spelling: Spelling,
  at: Size,
  helpers: [Helper],
  answer: Answer,
) -> Bool {
  helpers.get(at) is some(helper)
    and answer.spellings(id, rename, at, helper) returns _
    and answer.spellings(id, rename, at, helper).has(spelling)
    and any change in answer.edits {
      change.rename == id and is_at(change, spelling.from, helper, answer)
    }
}

// The rename replaces this spelling in the answer's file.
spec fn replaces(
  id: Size,
  rename: Rename,
  spelling: Spelling,
  helpers: [Helper],
  answer: Answer,
) -> Bool {
  opaque

  any at in answer.source.helpers { replaces_for(id, rename, spelling, at, helpers, answer) }
}

// The name stands whole in this version of the answer's file, for one of its helpers.
spec fn is_in(name: [u8], text: [u8], answer: Answer, helpers: [Helper]) -> Bool {
  any at in answer.source.helpers {
    helpers.get(at) is some(helper)
      and any start: Size { styles.stands_at(text, name, start, helper.hyphens()) }
  }
}

// Two names get one new name, in files that share a helper.
spec fn become_one(a: Use, b: Use, answers: Answers) -> Bool {
  a.spelling.from != b.spelling.from
    and a.spelling.to == b.spelling.to
    and answers.get(a.file) is some(first)
    and answers.get(b.file) is some(second)
    and any at in first.source.helpers { second.source.helpers.has(at) }
}

// This and the next say what `find_merging_spellings` keeps in its map.
spec fn is_noted(old_names: Map<(Size, Text), Text>, use: Use, answers: Answers) -> Bool {
  answers.get(use.file) is some(answer) and every at in answer.source.helpers {
    old_names.get((at, use.spelling.to)) == use.spelling.from
  }
}

spec fn are_from(old_names: Map<(Size, Text), Text>, uses: [Use], answers: Answers) -> Bool {
  every key, from in old_names {
    any use in uses {
      use.spelling.from == from
        and use.spelling.to == key.1
        and answers.get(use.file) is some(answer)
        and answer.source.helpers.has(key.0)
    }
  }
}

spec fn is_other(other: Size, id: Size, going: Set<Size>) -> Bool {
  going.has(other) and other != id
}

// The rename makes this very edit too, at a relative that changes.
spec fn is_shared(change: Edit, id: Size, answer: Answer) -> Bool {
  answer.edits.has(Edit { ..change, rename: id })
    and reaches_one_of(change, changing_relatives(answer))
}

spec fn is_use(use: Use, id: Size, rename: Rename, helpers: [Helper], answers: Answers) -> Bool {
  answers.get(use.file) is some(answer) and replaces(id, rename, use.spelling, helpers, answer)
}

// The name would be in the answer's file even without this rename.
spec fn is_taken(
  name: [u8],
  id: Size,
  going: Set<Size>,
  helpers: [Helper],
  answer: Answer,
) -> Bool {
  opaque

  after_others(id, going, answer) returns _
    and is_in(name, after_others(id, going, answer), answer, helpers)
}

// The rename writes a name that would be in the project without it, or writes one name for two.
pub spec fn collides(
  id: Size,
  rename: Rename,
  going: Set<Size>,
  helpers: [Helper],
  answers: Answers,
) -> Bool {
  opaque

  any use: Use {
    is_use(use, id, rename, helpers, answers)
      and ((any _, answer in answers { is_taken(use.spelling.to, id, going, helpers, answer) })
        or any other: Use {
          is_use(other, id, rename, helpers, answers) and become_one(use, other, answers)
        })
  }
}

// A name that's in use is never taken over. If it stands in a file that no other rename edits, a
// rename that writes it anywhere collides.
pub proof fn names_in_use_collide(
  use: Use,
  id: Size,
  rename: Rename,
  going: Set<Size>,
  helpers: [Helper],
  answers: Answers,
  path: Text,
) {
  require is_use(use, id, rename, helpers, answers), answers.has(path)
  require every change in answers[path].edits { change.rename == id }
  require is_in(use.spelling.to, answers[path].source.bytes, answers[path], helpers)
  claim if after_others(id, going, answers[path]) returns _ {
    collides(id, rename, going, helpers, answers)
  }
}
