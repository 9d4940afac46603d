// Finds out whether a rename's edits would garble a name between them, although they don't overlap.
// If one helper replaces "cart" with "cart_id", and another the ")" after it with "_id)", each is
// right alone, but together they make "cart_id_id".
import ./answers { Answer }
import ./config { Helper }
import ./dictation { Rename }
import ./edits { Edit }
import ./searches
import ./styles { Names }

// Whether these edits, which are in order and apart, leave fewer of the names than they find in the
// text from `start` to `end` and in what they replace around it.
fn loses_a_name(
  text: [u8],
  start: Int,
  end: Int,
  near: [Edit],
  names: Names,
  helper: Helper,
) -> Bool {
  from = min(start, near[0].start)
  before = text[from..max(end, near[near.size - 1].end())]
  after = edits.apply(before, near.map(change => Edit { ..change, start: change.start - from }))
  styles.count_places(searches.in_language(names, after, helper))
    < styles.count_places(searches.in_language(names, before, helper))
}

// Where several edits are in or beside one old name, they have to leave a spelling of the rename.
fn garbles(id: Size, rename: Rename, helpers: [Helper], answer: Answer) -> Bool {
  own = edits.merge(answer.edits.filter(change => change.rename == id))
  if own.size < 2 { return false }

  text = answer.source.bytes
  spellings = answer.source.helpers.flat_map(at => answer.spellings(id, rename, at, helpers[at]))
  old_names = styles.names_of(spellings.map(spelling => spelling.from))
  names = old_names.union(styles.names_of(spellings.map(spelling => spelling.to)))
  for at in answer.source.helpers {
    for name, starts in searches.in_language(old_names, text, helpers[at]) {
      for start in starts {
        end = start + name.size
        first = own.partition_point(change => change.end() < start)
        near = own[first..own.partition_point(change => change.start <= end)]
        if near.size > 1 and loses_a_name(text, start, end, near, names, helpers[at]) {
          return true
        }
      }
    }
  }

  false
}

// The renames that would garble a name in the answer's file.
pub fn find(renames: [Rename], helpers: [Helper], answer: Answer) -> Set<Size> {
  edited = Set.of(answer.edits.map(change => change.rename))
  edited.filter(id => garbles(id, renames[id], helpers, answer))
}
