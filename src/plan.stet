// Decides which renames go ahead, and what each file becomes.
part rules/plan

import bytes { Bytes }
import ./answers { Answer, Answers }
import ./collisions { Collision }
import ./config { Helper }
import ./dictation { Name, Rename }
import ./edits { Edit }
import ./escapes
import ./garbling
import ./rivals

// Why a rename can't go ahead.
pub type Block =
  | not_found
  | exception_not_found(Name)
  | may_be_escape(escapes.Place)
  | disputed(file: Text)
  | garbled(file: Text)
  | refused(file: Text)
  | collides(Collision)

// By a rename's position in the dictated list.
pub type Blocks = Map<Size, Block>

pub data Change is Bytes { path: Text, before: List<u8>, after: List<u8> }

pub data Plan { blocks: Blocks = Map(), changes: List<Change> = [] }

fn all_ids(renames: [Rename]) -> Set<Size> {
  claim every id: Size { result.has(id) == (id < renames.size) }

  var ids = Set<Size>()
  for id in 0..renames.size { ids.add(id) }
  ids
}

// A rename keeps the first reason that's found.
fn block_each(edit blocks: Blocks, ids: Set<Size>, reason: Block) {
  claim every id: Size { blocks.has(id) == ((old blocks).has(id) or ids.has(id)) }
  claim every id, block in blocks { block == ((old blocks).get(id) else reason) }

  for id in ids {
    if not blocks.has(id) { blocks[id] = reason }
  }
}

fn found_renames(answers: Answers) -> Set<Size> {
  claim every id: Size { result.has(id) == changes_something(id, answers) }

  var found = Set<Size>()
  for _, answer in answers {
    found.extend(
      answer.edits.filter(change => change.from != change.to).map(change => change.rename)
    )
  }

  found
}

fn is_found(exception: Name, id: Size, answers: Answers) -> Bool {
  answers.any((_, answer) => {
    answer.sightings.any(((relative, _)) => {
      relative.rename == id and relative.fate is :excepted and relative.has_words(exception)
    })
  })
}

// The reasons that come before any other.
fn find_first_blocks(renames: [Rename], helpers: [Helper], answers: Answers) -> Blocks {
  claim blocks_every_unfound_exception(result, renames, answers)
  claim blocks_every_escape(result, renames, helpers, answers)
  claim every id, block in result { is_shown_by(answers, id, block, renames, helpers) }

  var blocks = Blocks()
  for id, rename in renames {
    if rename.exceptions.first_where(exception => not is_found(exception, id, answers))
        is some(name) {
      blocks[id] = :exception_not_found(name)
    } else if escapes.find(id, rename, helpers, answers) is some(place) {
      blocks[id] = :may_be_escape(place)
    }
  }

  blocks
}

fn disputed_in(answer: Answer, renames: [Rename], helpers: [Helper]) -> Set<Size> {
  claim every a in answer.edits {
    every b in answer.edits {
      if edits.clash(answer.source.bytes, a, b) { result.has(a.rename) }
    }
  }

  claim every id in result { is_disputed(id, answer, renames, helpers) }

  edits.disputed_renames(answer.source.bytes, answer.edits)
    .union(rivals.find(renames, helpers, answer))
}

// The blocks that follow from the helpers' answers alone.
fn find_blocks(renames: [Rename], helpers: [Helper], answers: Answers) -> Blocks {
  claim blocks_every_dispute(result, answers)
  claim blocks_every_unfound_exception(result, renames, answers)
  claim blocks_every_escape(result, renames, helpers, answers)
  claim every _, answer in answers {
    every id in answer.collisions { result.has(id) }
  }

  claim every id in 0..renames.size { result.has(id) or changes_something(id, answers) }
  claim every id, block in result { is_shown_by(answers, id, block, renames, helpers) }

  var blocks = find_first_blocks(renames, helpers, answers)
  for path, answer in answers {
    invariant blocks_every_unfound_exception(blocks, renames, answers)
    invariant blocks_every_escape(blocks, renames, helpers, answers)
    invariant every done, earlier in answers {
      if not _rest.has(done) { blocks_disputes_in(blocks, earlier) }
    }

    invariant every id, block in blocks { is_shown_by(answers, id, block, renames, helpers) }

    block_each(edit blocks, disputed_in(answer, renames, helpers), :disputed(path))

    // The proof is much quicker if it takes the disputes apart from the other reasons.
    prove every id, block in blocks { is_shown_by(answers, id, block, renames, helpers) }
    block_each(edit blocks, garbling.find(renames, helpers, answer), :garbled(path))
    block_each(edit blocks, Set.of(answer.collisions), :refused(path))
  }

  block_each(edit blocks, all_ids(renames).difference(found_renames(answers)), :not_found)
  blocks
}

// A blocked rename keeps its old name, which another may have counted on being free. So this looks
// again until nothing more is blocked.
fn block_collisions(edit blocks: Blocks, renames: [Rename], helpers: [Helper], answers: Answers) {
  claim every id, block in old blocks { blocks.get(id) == block }
  claim is_collision_free(blocks, renames, helpers, answers)
  claim every id, block in blocks {
    (old blocks).has(id)
      or (block is :collides(_) and could_collide(id, blocks, renames, helpers, answers))
  }

  claim if none_collide(old blocks, renames, helpers, answers) {
    every id, _ in blocks { (old blocks).has(id) }
  }

  loop {
    invariant every id, block in old blocks { blocks.get(id) == block }
    invariant every id, block in blocks {
      (old blocks).has(id)
        or (block is :collides(_) and could_collide(id, blocks, renames, helpers, answers))
    }

    invariant if none_collide(old blocks, renames, helpers, answers) {
      every id, _ in blocks { (old blocks).has(id) }
    }

    going = all_ids(renames).difference(Set.of(blocks.keys()))
    prove are_unblocked(going, renames, blocks)
    block_round(edit blocks, going, renames, helpers, answers)
    prove every id in going {
      if is_colliding(id, going, renames, helpers, answers) {
        could_collide(id, blocks, renames, helpers, answers)
      }
    }

    if going.all(id => not blocks.has(id)) { return }
  }
}

fn block_round(
  edit blocks: Blocks,
  going: Set<Size>,
  renames: [Rename],
  helpers: [Helper],
  answers: Answers,
) {
  claim every id: Size {
    if is_colliding(id, going, renames, helpers, answers) {
      blocks.get(id) is some(:collides(_))
    } else {
      blocks.get(id) == (old blocks).get(id)
    }
  }

  for id in going {
    if renames[id].is_forced { continue }
    collision = collisions.find(id, renames[id], going, helpers, answers) else continue
    blocks[id] = :collides(collision)
  }
}

pub fn unblocked(proposed: [Edit], blocks: Blocks) -> List<Edit> {
  claim every change: Edit {
    result.has(change) == (proposed.has(change) and not blocks.has(change.rename))
  }

  proposed.filter(change => not blocks.has(change.rename))
}

fn changes_for(answers: Answers, blocks: Blocks) -> List<Change> {
  claim every change in result {
    answers.get(change.path) is some(answer)
      and change.before == answer.source.bytes
      and change.after == edits.apply(answer.source.bytes, unblocked(answer.edits, blocks))
  }

  claim every path, answer in answers {
    if edits.apply(answer.source.bytes, unblocked(answer.edits, blocks)) != answer.source.bytes {
      any change in result { change.path == path }
    }
  }

  var changes = List<Change>()
  for path, answer in answers {
    before = answer.source.bytes
    after = edits.apply(before, unblocked(answer.edits, blocks))
    if after != before { changes.push(Change { path, before, after }) }
  }

  changes.sorted_by(change => change.path[..])
}

// All the renames are made together, so two names can trade places.
pub fn make(renames: [Rename], helpers: [Helper], answers: Answers) -> Plan {
  claim blocks_every_dispute(result.blocks, answers)
  claim blocks_every_unfound_exception(result.blocks, renames, answers)
  claim blocks_every_escape(result.blocks, renames, helpers, answers)
  claim is_collision_free(result.blocks, renames, helpers, answers)

  // A helper's refusal always blocks, and a rename that would change nothing isn't called done.
  claim every _, answer in answers {
    every id in answer.collisions { result.blocks.has(id) }
  }

  claim every id in 0..renames.size { result.blocks.has(id) or changes_something(id, answers) }

  // No rename is blocked without cause.
  claim every id, block in result.blocks {
    if block is :collides(_) {
      could_collide(id, result.blocks, renames, helpers, answers)
    } else {
      is_shown_by(answers, id, block, renames, helpers)
    }
  }

  // A list that's free of collisions as a whole, such as a swap, goes ahead whole.
  claim if none_collide(Blocks(), renames, helpers, answers)
      and (every _, block in result.blocks { block is :collides(_) }) {
    result.blocks.is_empty()
  }

  claim result.changes == changes_for(answers, result.blocks)

  var blocks = find_blocks(renames, helpers, answers)
  block_collisions(edit blocks, renames, helpers, answers)
  changes = changes_for(answers, blocks)
  Plan { blocks, changes }
}
