// Decides which renames go ahead, and what each file becomes.
import bytes { Bytes }
import ./collisions { Collision }
import ./config { Helper }
import ./dictation { Rename }
import ./edits { Edit }
import ./helpers { Answers }

// Why a rename can't go ahead.
pub type Block = not_found | disputed(file: Text) | refused(file: Text) | collides(Collision)

// By a rename's position in the dictated list.
pub type Blocks = Map<Size, Block>

pub data Change is Bytes { path: Text, before: List<u8>, after: List<u8> }

pub data Plan { blocks: Blocks, changes: List<Change> }

// The blocks that follow from the helpers' answers alone. A rename keeps the first that's found.
fn find_blocks(renames: [Rename], answers: Answers) -> Blocks {
  var blocks = Blocks(), found = Set<Size>()
  for path, answer in answers {
    for rename in edits.disputed_renames(answer.source.bytes, answer.edits) {
      _ = blocks.get_or_insert(rename, :disputed(path))
    }

    for rename in answer.collisions { _ = blocks.get_or_insert(rename, :refused(path)) }
    for change in answer.edits {
      if change.from != change.to { found.add(change.rename) }
    }
  }

  for rename in 0..renames.size {
    if not found.has(rename) { _ = blocks.get_or_insert(rename, :not_found) }
  }

  blocks
}

// A blocked rename keeps its old name, which another may have counted on being free. So this looks
// again until nothing more is blocked.
fn block_collisions(edit blocks: Blocks, renames: [Rename], helpers: [Helper], answers: Answers) {
  loop {
    var going = Set<Size>()
    for id in 0..renames.size {
      if not blocks.has(id) { going.add(id) }
    }

    for id in going {
      if renames[id].is_forced { continue }
      collision = collisions.find(id, renames[id], going, helpers, answers) else continue
      blocks[id] = :collides(collision)
    }

    if going.all(id => not blocks.has(id)) { return }
  }
}

fn unblocked(proposed: [Edit], blocks: Blocks) -> List<Edit> {
  proposed.filter(change => not blocks.has(change.rename))
}

fn changes_for(answers: Answers, blocks: Blocks) -> List<Change> {
  var changes = List<Change>()
  for path, answer in answers {
    if answer.edits.is_empty() { continue }
    before = answer.source.bytes
    after = edits.apply(before, unblocked(answer.edits, blocks))
    if after != before { changes.push(Change { path, before, after }) }
  }

  changes.sorted_by(change => change.path[..])
}

// All the renames are made together, so two names can trade places.
pub fn make(renames: [Rename], helpers: [Helper], answers: Answers) -> Plan {
  var blocks = find_blocks(renames, answers)
  block_collisions(edit blocks, renames, helpers, answers)
  changes = changes_for(answers, blocks)
  Plan { blocks, changes }
}
