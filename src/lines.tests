test "a line break is on the line that it ends" {
  text = "a\r\n\nb"
  var counter = Counter()
  for at, line in [1, 1, 1, 2, 3, 3] {
    expect number_at(text, at) == line and counter.advance_to(text, at) == line
  }
}
