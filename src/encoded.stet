// Tells the data of an embedded file, as in "data:image/png;base64,o9IdQ4", from the names that it
// happens to look like.

// The byte at `at` is one of the letters, digits, +, / and = that directly follow ";base64,".
pub spec fn is_data(text: [u8], at: Int) -> Bool {
  at < text.size and any first in 8..at + 1 {
    appears_at(text, ";base64,", first - 8) and every each in first..at + 1 {
      text[each] is 'a'..='z' | 'A'..='Z' | '0'..='9' | '+' | '/' | '='
    }
  }
}

pub spec fn is_outside_data(text: [u8], start: Int, size: Int) -> Bool {
  every at in start..start + size { not is_data(text, at) }
}

const marker = ";base64,"
const alphabet = ascii_set_where(c => c is 'a'..='z' | 'A'..='Z' | '0'..='9' | '+' | '/' | '=')

// Which of a text's bytes are data. Most texts have no marker, and so need no marks.
pub type Data { marks: List<Bool>? }

pub fn Data.new(text: [u8]) -> Data {
  claim match result.marks {
    some(marks) => are_marks(marks, text, text.size)
    none => is_outside_data(text, 0, text.size)
  }

  if not text.contains(marker) { return Data { marks: none } }

  var marks = List<Bool>()
  for at, byte in text {
    // Each byte so far is marked just if it's data.
    invariant are_marks(marks, text, at)

    marks.push(alphabet.has(byte) and (marks.last() is some(true) or text[..at].ends_with(marker)))
  }

  Data { marks }
}

spec fn are_marks(marks: [Bool], text: [u8], end: Int) -> Bool {
  marks.size == end and every at in 0..end { marks[at] == is_data(text, at) }
}

pub fn Data.overlaps(self, start: Int, size: Int) -> Bool {
  @marks is some(marks) and marks[start..start + size].has(true)
}
