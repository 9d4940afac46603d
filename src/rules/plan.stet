// What the claims mean by a rename that has to be blocked, or may be.
part of plan

spec fn blocks_disputes_in(blocks: Blocks, answer: Answer) -> Bool {
  every a in answer.edits {
    every b in answer.edits {
      if edits.clash(answer.source.bytes, a, b) { blocks.has(a.rename) }
    }
  }
}

spec fn blocks_every_dispute(blocks: Blocks, answers: Answers) -> Bool {
  every _, answer in answers { blocks_disputes_in(blocks, answer) }
}

spec fn blocks_every_unfound_exception(
  blocks: Blocks,
  renames: [Rename],
  answers: Answers,
) -> Bool {
  every id, rename in renames {
    blocks.has(id) or every exception in rename.exceptions { is_found(exception, id, answers) }
  }
}

// This holds even for a rename with "anyway".
spec fn blocks_every_escape(
  blocks: Blocks,
  renames: [Rename],
  helpers: [Helper],
  answers: Answers,
) -> Bool {
  every id, rename in renames {
    blocks.has(id) or escapes.find(id, rename, helpers, answers) is none
  }
}

spec fn is_disputed(id: Size, answer: Answer, renames: [Rename], helpers: [Helper]) -> Bool {
  opaque

  rivals.find(renames, helpers, answer).has(id) or any a in answer.edits {
    a.rename == id and any b in answer.edits { edits.clash(answer.source.bytes, a, b) }
  }
}

// The helpers' answers give this reason to block the rename.
spec fn is_shown_by(
  answers: Answers,
  id: Size,
  block: Block,
  renames: [Rename],
  helpers: [Helper],
) -> Bool {
  match block {
    :not_found => not changes_something(id, answers)
    :exception_not_found(name) => renames.get(id) is some(rename)
      and rename.exceptions.has(name)
      and not is_found(name, id, answers)
    :may_be_escape(place) =>
      renames.get(id) is some(rename) and escapes.find(id, rename, helpers, answers) == place
    :disputed(path) =>
      answers.get(path) is some(answer) and is_disputed(id, answer, renames, helpers)
    :garbled(path) =>
      answers.get(path) is some(answer) and garbling.find(renames, helpers, answer).has(id)
    :refused(path) => answers.get(path) is some(answer) and answer.collisions.has(id)
    :collides(_) => false
  }
}

spec fn changes_something(id: Size, answers: Answers) -> Bool {
  any _, answer in answers {
    any change in answer.edits { change.rename == id and change.from != change.to }
  }
}

// `going` has just the renames that aren't blocked.
spec fn are_unblocked(going: Set<Size>, renames: [Rename], blocks: Blocks) -> Bool {
  every id: Size { going.has(id) == (id < renames.size and not blocks.has(id)) }
}

// The rename is going, has no "anyway", and collides.
spec fn is_colliding(
  id: Size,
  going: Set<Size>,
  renames: [Rename],
  helpers: [Helper],
  answers: Answers,
) -> Bool {
  going.has(id)
    and id < renames.size
    and not renames[id].is_forced
    and collisions.collides(id, renames[id], going, helpers, answers)
}

// The renames that aren't blocked can all be made together, with no collision that wasn't allowed.
spec fn is_collision_free(
  blocks: Blocks,
  renames: [Rename],
  helpers: [Helper],
  answers: Answers,
) -> Bool {
  any going: Set<Size> {
    are_unblocked(going, renames, blocks)
      and every id in going { not is_colliding(id, going, renames, helpers, answers) }
  }
}

// Like `is_collision_free`, in the form that a proof can assume.
spec fn none_collide(
  blocks: Blocks,
  renames: [Rename],
  helpers: [Helper],
  answers: Answers,
) -> Bool {
  every going: Set<Size> {
    if are_unblocked(going, renames, blocks) {
      every id in going { not is_colliding(id, going, renames, helpers, answers) }
    }
  }
}

// The rename collides if it's made with those that aren't blocked, and perhaps some that are.
spec fn could_collide(
  id: Size,
  blocks: Blocks,
  renames: [Rename],
  helpers: [Helper],
  answers: Answers,
) -> Bool {
  any going: Set<Size> {
    is_colliding(id, going, renames, helpers, answers) and every other: Size {
      if other < renames.size { going.has(other) or blocks.has(other) }
    }
  }
}
