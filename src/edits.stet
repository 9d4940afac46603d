// Merges the edits that several helpers made for one file, and applies them.

pub type Excerpt = Text where it.size > 0

// Replaces `from`, which is at the byte offset `start`, with `to`. `rename` is a position in the
// dictated list. An edit always replaces something, so two that touch can't be in doubt about which
// goes first.
pub data Edit { rename: Size, start: Size, from: Excerpt, to: Text }

pub fn Edit.end(self) -> Int {
  claim result - @start == @from.size

  @start + @from.size
}

// Whether the text has what this edit expects to replace.
pub fn Edit.fits(self, text: [u8]) -> Bool {
  claim result == appears_at(text, @from.bytes, @start)

  @end() <= text.size and text[@start..@end()] == @from.bytes
}

spec fn Edit.overlaps(self, start: Int, end: Int) -> Bool { @start < end and start < @end() }

// Two edits of this text overlap, and would each make a different file of it.
pub spec fn clash(text: [u8], a: Edit, b: Edit) -> Bool {
  a.start < b.end()
    and b.start < a.end()
    and a.end() <= text.size
    and b.end() <= text.size
    and with_only(text, a) != with_only(text, b)
}

spec fn with_only(text: [u8], change: Edit) -> [u8] {
  require change.end() <= text.size

  text[..change.start] + change.to.bytes + text[change.end()..]
}

// Two edits agree if either one alone gives the same file, as when one helper replaces a whole name
// and another just the word that changes.
fn agree(text: [u8], a: Edit, b: Edit) -> Bool {
  require a.end() <= text.size, b.end() <= text.size
  claim result == (with_only(text, a) == with_only(text, b))

  (start, end) = (min(a.start, b.start), max(a.end(), b.end()))
  concat([text[start..a.start], a.to, text[a.end()..end]])
    == concat([text[start..b.start], b.to, text[b.end()..end]])
}

// The edit at `at` has been compared with those after it, up to `end`.
spec fn is_compared(text: [u8], sorted: [Edit], at: Int, end: Int, disputed: Set<Size>) -> Bool {
  every later in at + 1..end {
    if clash(text, sorted[at], sorted[later]) {
      disputed.has(sorted[at].rename) and disputed.has(sorted[later].rename)
    }
  }
}

// The renames that have an edit which overlaps another and disagrees with it.
pub fn disputed_renames(text: [u8], edits: [Edit]) -> Set<Size> {
  require edits.all(change => change.fits(text))
  claim every a in edits {
    every b in edits {
      if clash(text, a, b) { result.has(a.rename) }
    }
  }

  claim every rename in result {
    any a in edits {
      a.rename == rename and any b in edits { clash(text, a, b) }
    }
  }

  sorted = edits.sorted_by(change => change.start)
  var disputed = Set<Size>()
  for at, first in sorted {
    invariant every earlier in 0..at { is_compared(text, sorted, earlier, sorted.size, disputed) }

    for next in at + 1..sorted.size {
      invariant every earlier in 0..at { is_compared(text, sorted, earlier, sorted.size, disputed) }
      invariant is_compared(text, sorted, at, next, disputed)

      second = sorted[next]
      if second.start >= first.end() { break }

      // Otherwise an edit of the whole file would be compared in full with each of the others.
      if disputed.has(first.rename) and disputed.has(second.rename) { continue }
      if not agree(text, first, second) {
        disputed.add(first.rename)
        disputed.add(second.rename)
      }
    }
  }

  disputed
}

// Puts undisputed edits in order, and keeps one of those that overlap.
pub fn merge(edits: [Edit]) -> List<Edit> {
  // No byte is edited twice, no edit is made up, and one is dropped only for another that overlaps
  // it.
  claim every at in 1..result.size { result[at - 1].end() <= result[at].start }
  claim every kept in result { edits.has(kept) }
  claim every change in edits {
    any kept in result { kept.overlaps(change.start, change.end()) }
  }

  var merged = List<Edit>()
  for change in edits.sorted_by(change => change.start) {
    if merged.last() is some(last) and change.start < last.end() { continue }
    merged.push(change)
  }

  merged
}

// The text up to `end`, with each edit's `to` in place of its `from`, and every other byte as it
// was.
pub spec fn spliced(text: [u8], merged: [Edit], end: Int) -> [u8] {
  require 0 <= end <= text.size
  require every at in 1..merged.size { merged[at - 1].end() <= merged[at].start }
  require if merged.last() is some(last) { last.end() <= end }

  last = merged.last() else return text[..end]
  spliced(text, merged[..merged.size - 1], last.start) + last.to.bytes + text[last.end()..end]
}

// Returns the text with the edits made. None of them may be disputed.
pub fn apply(text: [u8], edits: [Edit]) -> List<u8> {
  require edits.all(change => change.fits(text))
  claim result == spliced(text, merge(edits), text.size)

  var edited = List<u8>(), copied = 0
  merged = merge(edits)
  for at, change in merged {
    invariant edited == spliced(text, merged[..at], copied)

    edited.extend(text[copied..change.start])
    edited.extend(change.to)
    copied = change.end()
  }

  edited.extend(text[copied..])
  edited
}
