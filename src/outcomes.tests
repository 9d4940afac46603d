// What each name becomes if each `from`, where it first is, is replaced with its `to`.
fn traced(text: Str, replacements: [(Str, Str)]) -> Text {
  merged = replacements.map(((from, to)) => {
    Edit { rename: 0, start: text.find_bytes(from) else panic("it's there"), from, to }
  })

  new_names: NewNames = Map.of_pairs([(['a'], ['b']), (['b'], ['a'])])
  spans = styles.list_names(text, :separate)
  found = find(text, spans, merged, new_names, :separate)
  spans.map(span => found.get(span.start)?.name.utf8_lossy() else "gone").join(" ")
}

test "a name changes by an edit of it, in it or beside it" {
  expect traced("a, my_cart(x) y", [("a", "b"), ("cart", "bag"), (")", "_id)")])
    == "b my_bag x_id y"
}

test "an edit of several names changes only some" {
  expect traced("a b x # a", [("a b x # a", "b a x # a")]) == "b a x a"
}

test "a name that's moved is followed, and one that's dropped is gone" {
  expect traced("x, a", [("x, a", "b, x")]) == "x b"
  expect traced("x y a", [("x y a", "z x z b")]) == "x gone b"
}
