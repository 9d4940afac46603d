const line = "customer_id = customer_id + 1"
const first_name = Edit { rename: 0, start: 0, from: "customer_id", to: "client_id" }
const second_name = Edit { ..first_name, start: 14 }

test "an edit fits only the text that it was made for" {
  expect first_name.fits(line)
  expect not first_name.fits("customer_i")
  expect not Edit { ..first_name, start: 1 }.fits(line)
}

test "identical edits are applied once, in any order" {
  edits = [second_name, first_name, second_name, first_name]
  expect disputed_renames(line, edits).is_empty()
  expect apply(line, edits) == "client_id = client_id + 1".bytes
}

test "edits of different widths that give the same text agree" {
  edits = [first_name, Edit { rename: 0, start: 1, from: "ustomer", to: "lient" }]
  expect disputed_renames(line, edits).is_empty()
  expect apply(line, edits) == "client_id = customer_id + 1".bytes
}

test "overlapping edits that disagree block their renames, and no other" {
  other = Edit { rename: 2, start: 28, from: "1", to: "2" }
  expect disputed_renames(line, [first_name, Edit { ..first_name, to: "clientId" }, other])
    == Set.of([0])
  expect disputed_renames(line, [
    Edit { rename: 1, start: 9, from: "id", to: "key" },
    other,
    first_name,
  ]) == Set.of([0, 1])
}

test "edits that only touch are both applied" {
  edits = [
    Edit { rename: 1, start: 1, from: "b", to: "" },
    Edit { rename: 0, start: 0, from: "a", to: "xy" },
  ]
  expect disputed_renames("abc", edits).is_empty()
  expect apply("abc", edits) == "xyc".bytes
}

type Small = Int where 0 <= it <= 2
type Start = Int where 0 <= it <= 9
data Drawn { rename: Small, start: Start, extra_width: Small, to: Small }

const sample = "aabaabbbabab"

fn Drawn.made(self) -> Edit {
  from = sample[@start..@start + 1 + @extra_width]
  Edit { rename: @rename, start: @start, from, to: "a".repeat(@to) }
}

fn alone(change: Edit) -> Text {
  "{sample[..change.start]}{change.to}{sample[change.start + change.from.size..]}"
}

fn share_a_byte(a: Edit, b: Edit) -> Bool {
  max(a.start, b.start) < min(a.start + a.from.size, b.start + b.from.size)
}

test "disputes match a comparison of every pair" (drawn: List<Drawn>) {
  edits = drawn.map(each => each.made())
  disputed = edits.filter(a => edits.any(b => share_a_byte(a, b) and alone(a) != alone(b)))
  expect disputed_renames(sample, edits) == Set.of(disputed.map(change => change.rename))
}

test "repeated edits match making each once, from the end backward" (drawn: List<Drawn>) {
  var apart = List<Edit>()
  for change in drawn.map(each => each.made()) {
    if not apart.any(other => share_a_byte(change, other)) { apart.push(change) }
  }

  var expected: Text = sample
  for change in apart.sorted_by(change => -change.start) {
    expected = "{expected[..change.start]}{change.to}{expected[change.start + change.from.size..]}"
  }

  expect apply(sample, apart + apart.reversed()) == expected.bytes
}
