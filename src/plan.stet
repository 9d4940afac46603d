// Decides which renames go ahead, and what each file becomes.
import bytes { Bytes }
import ./collisions { Collision }
import ./config { Helper }
import ./dictation { Rename }
import ./edits { Edit }
import ./helpers { Answer, Answers }

// Why a rename can't go ahead.
pub type Block = not_found | disputed(file: Text) | refused(file: Text) | collides(Collision)

// By a rename's position in the dictated list.
pub type Blocks = Map<Size, Block>

pub data Change is Bytes { path: Text, before: List<u8>, after: List<u8> }

pub data Plan { blocks: Blocks, changes: List<Change> }

spec fn blocks_disputes_in(blocks: Blocks, answer: Answer) -> Bool {
  every a in answer.edits {
    every b in answer.edits {
      if edits.clash(answer.source.bytes, a, b) { blocks.has(a.rename) }
    }
  }
}

spec fn blocks_every_dispute(blocks: Blocks, answers: Answers) -> Bool {
  every _, answer in answers { blocks_disputes_in(blocks, answer) }
}

fn all_ids(renames: [Rename]) -> Set<Size> {
  var ids = Set<Size>()
  for id in 0..renames.size { ids.add(id) }
  ids
}

// A rename keeps the first reason that's found.
fn block_each(edit blocks: Blocks, ids: Set<Size>, reason: Block) {
  claim every id: Size { blocks.has(id) == ((old blocks).has(id) or ids.has(id)) }

  for id in ids {
    if not blocks.has(id) { blocks[id] = reason }
  }
}

// The blocks that follow from the helpers' answers alone.
fn find_blocks(renames: [Rename], answers: Answers) -> Blocks {
  claim blocks_every_dispute(result, answers)

  var blocks = Blocks(), found = Set<Size>()
  for path, answer in answers {
    invariant every done, earlier in answers {
      if not _rest.has(done) { blocks_disputes_in(blocks, earlier) }
    }

    block_each(
      edit blocks,
      edits.disputed_renames(answer.source.bytes, answer.edits),
      :disputed(path),
    )
    block_each(edit blocks, Set.of(answer.collisions), :refused(path))
    for change in answer.edits {
      if change.from != change.to { found.add(change.rename) }
    }
  }

  block_each(edit blocks, all_ids(renames).difference(found), :not_found)
  blocks
}

// A blocked rename keeps its old name, which another may have counted on being free. So this looks
// again until nothing more is blocked.
fn block_collisions(edit blocks: Blocks, renames: [Rename], helpers: [Helper], answers: Answers) {
  claim every rename, _ in old blocks { blocks.has(rename) }

  loop {
    going = all_ids(renames).difference(Set.of(blocks.keys()))
    for id in going {
      if renames[id].is_forced { continue }
      collision = collisions.find(id, renames[id], going, helpers, answers) else continue
      blocks[id] = :collides(collision)
    }

    if going.all(id => not blocks.has(id)) { return }
  }
}

fn unblocked(proposed: [Edit], blocks: Blocks) -> List<Edit> {
  claim every change: Edit {
    result.has(change) == (proposed.has(change) and not blocks.has(change.rename))
  }

  proposed.filter(change => not blocks.has(change.rename))
}

fn changes_for(answers: Answers, blocks: Blocks) -> List<Change> {
  claim every change in result {
    answers.get(change.path) is some(answer)
      and change.before == answer.source.bytes
      and change.after == edits.apply(answer.source.bytes, unblocked(answer.edits, blocks))
  }

  claim every path, answer in answers {
    if edits.apply(answer.source.bytes, unblocked(answer.edits, blocks)) != answer.source.bytes {
      any change in result { change.path == path }
    }
  }

  var changes = List<Change>()
  for path, answer in answers {
    before = answer.source.bytes
    after = edits.apply(before, unblocked(answer.edits, blocks))
    if after != before { changes.push(Change { path, before, after }) }
  }

  changes.sorted_by(change => change.path[..])
}

// All the renames are made together, so two names can trade places.
pub fn make(renames: [Rename], helpers: [Helper], answers: Answers) -> Plan {
  claim blocks_every_dispute(result.blocks, answers)
  claim result.changes == changes_for(answers, result.blocks)

  var blocks = find_blocks(renames, answers)
  block_collisions(edit blocks, renames, helpers, answers)
  changes = changes_for(answers, blocks)
  Plan { blocks, changes }
}
