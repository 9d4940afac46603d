// Tells the data of an embedded file, as in "data:image/png;base64,o9IdQ4", from the names that it
// happens to look like.

// The byte at `at` is one of the letters, digits, +, / and = that directly follow ";base64,".
pub spec fn is_data(text: [u8], at: Int) -> Bool {
  at < text.size and any first in 8..at + 1 {
    text[first - 8..first] == ";base64,".bytes and every each in first..at + 1 {
      text[each] is 'a'..='z' | 'A'..='Z' | '0'..='9' | '+' | '/' | '='
    }
  }
}

pub spec fn is_outside_data(text: [u8], start: Int, size: Int) -> Bool {
  every at in start..start + size { not is_data(text, at) }
}
