import ./samples

const script = Helper { name: "script", files: ["*"], styles: [:camel], command: none }
const sheet = Helper { name: "sheet", files: ["*"], styles: [:kebab], command: none }

fn starts(places: Places) -> List<Size> { places.values().flat_map(each => each).sorted() }

test "each search has its own view of a hyphen and of base64 data" {
  text = "cart cart-item my-cart ;base64,cart"
  names = styles.names_of(["cart", "my-cart"])
  helpers = [script, sheet]
  (alone, shared) = (samples.source(text, [0]), samples.source(text, [0, 1]))

  expect starts(renamable(names, alone, 0, helpers)) == [0, 5, 18]
  expect starts(renamable(names, shared, 0, helpers)) == [0, 15]
  expect starts(editable(names, alone, 0, helpers)) == [0, 5, 18, 31]
  expect starts(editable(names, shared, 0, helpers)) == [0, 15, 31]
  expect starts(old_names(names, text, alone, 0, helpers)) == [0, 5, 15, 18]
  expect starts(old_names(names, text, shared, 0, helpers)) == [0, 15]
  expect starts(in_language(names, text, script)) == [0, 5, 15, 18, 31]
  expect starts(in_language(names, text, sheet)) == [0, 15, 31]

  outside = [Helper { ..script, command: ["own"] }, sheet]
  expect starts(editable(names, shared, 0, outside)) == [0, 5, 18, 31]
}
