import ./project { Sources }
import ./relatives
import ./samples
import ./styles
import ./summary

const python = Helper {
  name: "python",
  files: ["*.py"],
  styles: [:snake, :pascal, :camel],
  command: none,
}

const web = Helper { name: "web", files: ["*.js"], styles: [:camel], command: none }

// The answers of two plain helpers, which edit each spelling wherever it stands whole in their own
// styles. Unlike the built-in one, they'd edit base64 data, and a file that isn't text. A .vue file
// belongs to both.
fn answers_for(said: Str, files: [(Str, Str)]) -> Answers {
  var answers = Answers()
  for (path, text) in files {
    handlers: List<Size> = if path.ends_with(".py") {
      [0]
    } else if path.ends_with(".js") {
      [1]
    } else {
      [0, 1]
    }

    var answer = Answer { source: samples.source(text, handlers) }
    sources: Sources = Map.of_pairs([(path, answer.source)])
    related = relatives.find([python, web], samples.renames(said), sources)
    answer.sightings = relatives.locate(related, [python, web], sources).get(path) else []
    for at in handlers {
      helper = [python, web][at]
      for id, rename in samples.renames(said) {
        for spelling in relatives.spellings(id, rename, at, helper, related) {
          for start in styles.find_name(text, spelling.from, helper.hyphens()) {
            answer.edits.push(Edit { rename: id, start, from: spelling.from, to: spelling.to })
          }
        }
      }
    }

    answers[path] = answer
  }

  answers
}

fn planned(said: Str, files: [(Str, Str)]) -> Plan {
  make(samples.renames(said), [python, web], answers_for(said, files))
}

fn Plan.texts(self) -> List<Text> {
  @changes.map(change => "{change.path}: {change.after.utf8_lossy()}")
}

test "each file gets its own language's spellings, once" {
  plan = planned("cart id to basket id", [
    ("b.py", "cart_id CartId"),
    ("a.vue", "cartId"),
    ("c.js", "cart_id"),
  ])
  expect plan.blocks.is_empty()
  expect plan.texts() == ["a.vue: basketId", "b.py: basket_id BasketId"]
}

test "a dispute in one file blocks that rename in every file, and no other rename" {
  plan = planned("user to account holder, cart to basket", [
    ("a.py", "user cart"),
    ("a.vue", "user cart"),
  ])
  expect plan.blocks == Map.of_pairs([(0, :disputed("a.vue"))])
  expect plan.texts() == ["a.py: user basket", "a.vue: user basket"]
}

test "a helper's refusal blocks the rename, even after anyway" {
  said = "cart to basket anyway"
  var answers = answers_for(said, [("a.py", "cart"), ("a.js", "")])
  answers["a.js"].collisions.push(0)
  expect make(samples.renames(said), [python, web], answers)
    == Plan { blocks: Map.of_pairs([(0, :refused("a.js"))]), changes: [] }
}

test "a name that's nowhere is reported" {
  expect planned("card to basket", [("a.py", "cart")]).blocks == Map.of_pairs([(0, :not_found)])
}

test "two names can trade places" {
  expect planned("left to right, right to left", [("a.py", "left < right")]).texts()
    == ["a.py: right < left"]
}

fn collided(said: Str, files: [(Str, Str)]) -> List<(Size, Collision)> {
  planned(said, files).blocks
    .filter_map((id, block) => if block is :collides(how) { (id, how) } else { none })
}

test "a new name that's used in any file blocks the rename, unless it's forced" {
  files: [(Str, Str)] = [("a.py", "cart"), ("b.py", "baskets\nbasket")]
  expect collided("cart to basket", files) == [(0, :name_in_use("b.py", 2))]
  expect planned("cart to basket", files).changes == []
  expect planned("cart to basket anyway", files).texts() == ["a.py: basket"]
}

test "only the spellings that would be written can collide" {
  expect planned("user to account", [("a.py", "user = Account()")]).texts()
    == ["a.py: account = Account()"]
}

test "two renames to one name block each other" {
  expect collided("cart to basket, trolley to basket", [("a.py", "cart"), ("b.py", "trolley")])
    == [(0, :same_new_name("b.py")), (1, :same_new_name("a.py"))]
}

test "two spellings may become one only in different languages" {
  expect collided("user id to owner", [("a.py", "user_id"), ("b.py", "userId")])
    == [(0, :spellings_merge("b.py"))]
  expect collided("user id to owner", [("a.py", "user_id"), ("b.js", "userId")]) == []
}

test "a name is free only if the rename that frees it goes ahead" {
  expect planned("a to b, b to c", [("x.py", "a b")]).texts() == ["x.py: b c"]
  expect collided("a to b, b to c", [("x.py", "a b c")])
    == [(1, :name_in_use("x.py", 1)), (0, :name_in_use("x.py", 1))]
}

test "a name isn't free where the helper left it, as in another scope" {
  said = "a to b, b to c"
  var answers = answers_for(said, [("x.py", "a b b")])
  _ = answers["x.py"].edits.pop()
  expect make(samples.renames(said), [python, web], answers).texts() == ["x.py: a c b"]
}

test "a new name collides even if the helper only edits the text beside the old one" {
  (said, change) = each(
    ("cart to cart id", Edit { rename: 0, start: 5, from: ")", to: "_id)" }),
    ("cart to my cart", Edit { rename: 0, start: 0, from: "(", to: "(my_" }),
  )
  var answers = answers_for(said, [("a.py", "(cart)"), ("b.py", "cart_id my_cart")])
  answers["a.py"].edits = [change]
  expect make(samples.renames(said), [python, web], answers).blocks
    == Map.of_pairs([(0, :collides(:name_in_use("b.py", 1)))])
}

// The plan for a.py, if these are the helpers' edits.
fn planned_from(said: Str, text: Str, proposed: [Edit]) -> Plan {
  var answers = answers_for(said, [("a.py", text)])
  answers["a.py"].edits = proposed
  make(samples.renames(said), [python, web], answers)
}

test "two helpers that word one rename differently don't both get to make it" {
  plan = planned_from(each("cart to cart id", "cart to cart id anyway"), "f(cart)", [
    Edit { rename: 0, start: 2, from: "cart", to: each("cart_id", "cartId") },
    Edit { rename: 0, start: 6, from: ")", to: "_id)" },
  ])
  expect plan.texts() == [] and plan.blocks == Map.of_pairs([(0, :garbled("a.py"))])
}

test "an edit may lie between two names, and may keep the old name beside the new one" {
  expect planned_from("cart to cart id", "(cart,cart)", [
    Edit { rename: 0, start: 5, from: ",", to: "_id," },
    Edit { rename: 0, start: 10, from: ")", to: "_id)" },
  ]).texts() == ["a.py: (cart_id,cart_id)"]
  expect planned_from("cart to basket", "f(cart)", [
    Edit { rename: 0, start: 1, from: "(", to: "(cart=" },
    Edit { rename: 0, start: 2, from: "cart", to: "basket" },
  ]).texts() == ["a.py: f(cart=basket)"]
}

// A helper's edits that add these words to "(user_id)": before the name, inside it and after it. It
// replaces the whole name, or else for each word it takes the byte on the left or on the right.
fn adding(words: [Str], takes_left: [Bool; 3]?) -> List<Edit> {
  sides = takes_left else {
    to = "{words[0]}user_{words[1]}id{words[2]}"
    return [Edit { rename: 0, start: 1, from: "user_id", to }]
  }

  var made = List<Edit>()
  for at, gap in [1, 6, 8] {
    if words[at].is_empty() { continue }
    start = if sides[at] { gap - 1 } else { gap }
    from = "(user_id)"[start..start + 1]
    to = if sides[at] { "{from}{words[at]}" } else { "{words[at]}{from}" }
    made.push(Edit { rename: 0, start, from, to })
  }

  made
}

test "however two helpers cut a rename into edits, it comes out right or is blocked" (
  first: [Bool; 3]?,
  second: [Bool; 3]?,
) {
  words: [Str; 3] = [each("", "my_", "user_"), each("", "new_", "id_"), each("", "_key", "_id")]
  if words.all(word => word.is_empty()) { return }
  new_name = "{words[0]}user_{words[1]}id{words[2]}"
  said = "user id to {new_name.replace("_", " ")}"
  plan = planned_from(said, "(user_id)", adding(words, first) + adding(words, second))
  expect plan.texts() == ["a.py: ({new_name})"]
    or (first != second and plan.blocks.has(0) and plan.texts() == [])
}

type Noun = cart | order | user | item | total

test "no two names become one, and each name changes everywhere or nowhere" (
  said: List<(Noun, Noun)>,
  first: List<Noun>,
  second: List<Noun>,
) {
  targets = Map.of_pairs(said.filter(((from, to)) => from != to))
  if targets.is_empty() { return }
  texts = [first, second].map(nouns => nouns.map(noun => noun.name).join(" "))
  plan = planned(targets.map((from, to) => "{from.name} to {to.name}").join(", "), [
    ("a.py", texts[0]),
    ("b.js", texts[1]),
  ])

  var expected = Map<Str, Str>()
  for id, (from, to) in targets.map((from, to) => (from, to)) {
    if not plan.blocks.has(id) { expected[from.name] = to.name }
  }

  var new_names = Set<Text>()
  for at, path in ["a.py", "b.js"] {
    after =
      plan.changes.first_where(change => change.path == path)?.after.utf8_lossy() else texts[at]
    expect after == texts[at].words().map(word => expected.get(word) else word).join(" ")
    for word in after.words() { new_names.add(word) }
  }

  expect new_names.size == Set.of(first + second).size
}

table Phrase | words: Str | snake: Str | camel: Str | pascal: Str {
  id         | "id"       | "id"       | "id"       | "Id"
  user       | "user"     | "user"     | "user"     | "User"
  user_id    | "user id"  | "user_id"  | "userId"   | "UserId"
  owner      | "owner"    | "owner"    | "owner"    | "Owner"
}

type Form = snake | camel | pascal
data Written { phrase: Phrase, form: Form }

fn Written.text(self) -> Str {
  match @form {
    :snake => @phrase.snake
    :camel => @phrase.camel
    :pascal => @phrase.pascal
  }
}

// The same edit from a helper that only adds what's new, by replacing a parenthesis beside the
// name.
fn narrowed(change: Edit) -> Edit {
  if change.to.strip_prefix(change.from) is some(added) {
    Edit { ..change, start: change.end(), from: ")", to: "{added})" }
  } else if change.to.strip_suffix(change.from) is some(added) {
    Edit { ..change, start: change.start - 1, from: "(", to: "({added}" }
  } else {
    change
  }
}

type Few<T> = List<T> where it.size <= 3

test "in each language, names that differed still differ, however they're spelled and edited" (
  said: Few<(Phrase, Phrase)>,
  written: [Few<Written>; 3],
) {
  targets = Map.of_pairs(said.filter(((from, to)) => from != to))
  if targets.is_empty() { return }
  list = targets.map((from, to) => "{from.words} to {to.words}").join(", ")
  texts = written.map(names => names.map(name => "({name.text()})").join(" "))
  files: [(Str, Str)] = [("a.py", texts[0]), ("b.js", texts[1]), ("c.vue", texts[2])]
  var answers = answers_for(list, files)
  if each(false, true) {
    for _, edit answer in answers { answer.edits = answer.edits.map(change => narrowed(change)) }
  }

  plan = make(samples.renames(list), [python, web], answers)
  for language in [[files[0], files[2]], [files[1], files[2]]] {
    var old_names = Map<Text, Text>()
    for (path, before) in language {
      after =
        plan.changes.first_where(change => change.path == path)?.after.utf8_lossy() else before
      new_names = after.words().list()
      for at, old_name in before.words().list() {
        expect old_names.get_or_insert(new_names[at], old_name) == old_name
      }
    }
  }
}

test "the only names that a list can take over are those of its renames with anyway" {
  files: [(Str, Str)] = [("a.py", "cart basket order sale")]
  expect planned("cart to basket anyway, order to sale", files).texts()
    == ["a.py: basket basket order sale"]
  expect planned("cart to item anyway, order to item", files).texts()
    == ["a.py: item basket order sale"]
}

table Mark  | text: Str {
  space     | " "
  backslash | "\\"
  percent   | "%"
  dollar    | "$"
}

table Token | text: Str | words: Str {
  n         | "n"       | "n"
  capital_n | "N"       | "n"
  accented  | "é"       | "é"
  nn        | "nn"      | "nn"
}

test "no letter after a backslash or a percent sign is renamed, and the first one is named" (
  first: Few<(Mark, Token)>,
  second: Few<(Mark, Token)>,
) {
  // Answers that were asked for again come out of order.
  written = [("b.py", first), ("a.py", second)]
  texts =
    written.map(((_, lines)) => lines.map(((mark, token)) => mark.text + token.text).join("\n"))
  words = each("n", "é", "nn")
  said = "{words} to count{each("", " anyway")}"
  plan = planned(said, [("c.js", words), ("b.py", texts[0]), ("a.py", texts[1])])

  var places = List<Text>()
  for (path, lines) in written.reversed() {
    for at, (mark, token) in lines {
      if mark is :backslash | :percent and token is not :nn and token.words == words {
        places.push("line {at + 1} of {summary.file(path)}")
      }
    }
  }

  place = places.first() else {
    expect plan.blocks.is_empty()
    return
  }

  expect plan.changes == []
  expect summary.of_run(samples.renames(said), plan.blocks, 0, [])[1..]
    == ["Skipped {words} to count, because it may be an escape on {place}."]
}

test "only what the built-in helper finds may be an escape" {
  said = "n to count"
  var answers = answers_for(said, [("a.py", "n '%n'"), ("b.js", "\u{0}%n"), ("c.js", "%N %n1 % n")])
  answers["b.js"].edits = []
  expect make(samples.renames(said), [Helper { ..python, command: ["own"] }, web], answers).texts()
    == ["a.py: count '%count'", "c.js: %N %n1 % count"]
}

test "a letter may be an escape if it begins a relative that changes" {
  said = "n to count everywhere"
  expect planned(said, [("a.py", "n\n{each(`\nTotal`, "%n_items", `\N_MAX`)}")]).blocks
    == Map.of_pairs([(0, :may_be_escape(escapes.Place { file: "a.py", line: 2 }))])
  expect planned(said, [("a.py", `%max_n %_n \ns_n \ns nTotal`)]).texts()
    == [`a.py: %max_count %_count \ns_count \ns countTotal`]
  expect planned("n to count", [("a.py", `n \nTotal`)]).texts() == [`a.py: count \nTotal`]
}

test "one relative's collision blocks the whole rename" {
  files: [(Str, Str)] = [("a.py", "cart get_cart"), ("b.js", "\nget_basket")]
  expect collided("cart to basket everywhere", files) == [(0, :name_in_use("b.js", 2))]
  expect planned("cart to basket everywhere", files).changes == []
  expect planned("cart to basket", files).texts() == ["a.py: basket get_cart"]
  expect collided("user id to owner everywhere", [("a.js", "byUserId byUserID")])
    == [(0, :spellings_merge("a.js"))]
}

test "two renames that change one name differently block each other, however it's edited" {
  said = "user to client everywhere, {each("order to sale everywhere", "user order to user sale")}"
  user = Edit { rename: 0, start: 0, from: "user", to: "client" }
  order = Edit { rename: 1, start: 5, from: "order", to: "sale" }
  both: Blocks = Map.of_pairs([(0, :disputed("a.py")), (1, :disputed("a.py"))])
  expect planned(said, [("a.py", "user_order")]).blocks == both
  expect planned_from(said, "user_order", [user, order]).blocks == both
  expect planned_from(said, "user_order", [each(user, order)]).blocks == both
}

test "a name that no helper edits, as in a comment, is no dispute" {
  expect planned_from("a to x everywhere, b to y everywhere", "a b # a_b", [
    Edit { rename: 0, start: 0, from: "a", to: "x" },
    Edit { rename: 1, start: 2, from: "b", to: "y" },
  ]).texts() == ["a.py: x y # a_b"]
}

test "two renames that change a relative alike both go ahead, unless two names would become one" {
  said = "user to client everywhere, user id to client id{each("", " everywhere")}"
  expect planned(said, [("a.py", "user user_id")]).texts() == ["a.py: client client_id"]
  expect planned(said, [("a.py", "user user_id client_id")]).changes == []
  expect planned("{said}, key to client id", [("a.py", "user user_id key")]).changes == []
}

test "the first exception that's no relative is given before any other reason" {
  text = each("n_max", "n_max n count", `n_max \n`, "n_max n_mins my_n_min")
  expect planned("n to count everywhere except n max except n min except n", [("a.py", text)])
    == Plan { blocks: Map.of_pairs([(0, :exception_not_found(["n", "min"]))]), changes: [] }
}

test "an exception only spares a relative from its own rename" {
  said = "user to client everywhere except user order, order to sale everywhere"
  expect planned(said, [("a.py", "user user_order")]).texts() == ["a.py: client user_sale"]
}
