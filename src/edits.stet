// Merges the edits that several helpers made for one file, and applies them.

pub type Excerpt = Text where it.size > 0

// Replaces `from`, which is at the byte offset `start`, with `to`. `rename` is a position in the
// dictated list. An edit always replaces something, so two that touch can't be in doubt about which
// goes first.
pub data Edit { rename: Size, start: Size, from: Excerpt, to: Text }

pub fn Edit.end(self) -> Int { @start + @from.size }

// Whether the text has what this edit expects to replace.
pub fn Edit.fits(self, text: [u8]) -> Bool {
  @end() <= text.size and text[@start..@end()] == @from.bytes
}

pub fn Edit.overlaps(self, start: Int, end: Int) -> Bool { @start < end and start < @end() }

// Two edits agree if either one alone gives the same file, as when one helper replaces a whole name
// and another just the word that changes.
fn agree(text: [u8], a: Edit, b: Edit) -> Bool {
  require a.end() <= text.size, b.end() <= text.size

  (start, end) = (min(a.start, b.start), max(a.end(), b.end()))
  concat([text[start..a.start], a.to, text[a.end()..end]])
    == concat([text[start..b.start], b.to, text[b.end()..end]])
}

// The renames that have an edit which overlaps another and disagrees with it.
pub fn disputed_renames(text: [u8], edits: [Edit]) -> Set<Size> {
  require edits.all(change => change.fits(text))

  sorted = edits.sorted_by(change => change.start)
  var disputed = Set<Size>()
  for at, first in sorted {
    for second in sorted[at + 1..] {
      if second.start >= first.end() { break }
      if not agree(text, first, second) {
        disputed.add(first.rename)
        disputed.add(second.rename)
      }
    }
  }

  disputed
}

// Puts undisputed edits in order, and keeps one of those that overlap.
pub fn merge(edits: [Edit]) -> List<Edit> {
  var merged = List<Edit>()
  for change in edits.sorted_by(change => change.start) {
    if merged.last() is some(last) and change.start < last.end() { continue }
    merged.push(change)
  }

  merged
}

// Returns the text with the edits made. None of them may be disputed.
pub fn apply(text: [u8], edits: [Edit]) -> List<u8> {
  require edits.all(change => change.fits(text))

  var edited = List<u8>(), copied = 0
  for change in merge(edits) {
    edited.extend(text[copied..change.start])
    edited.extend(change.to)
    copied = change.end()
  }

  edited.extend(text[copied..])
  edited
}
