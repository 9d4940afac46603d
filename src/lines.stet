// Tells which line of a text a byte is on. The first line is 1.

// Numbers several places in one text, in order, without going through it again for each.
pub type Counter { at: Size = 0, line: Int = 1 }

pub fn Counter.new() -> Counter { Counter {} }

pub fn Counter.advance_to(edit self, text: [u8], at: Size) -> Int {
  @line += text[@at..at].count(byte => byte == '\n')
  @at = at
  @line
}

pub fn number_at(text: [u8], at: Size) -> Int {
  var counter = Counter()
  counter.advance_to(text, at)
}
