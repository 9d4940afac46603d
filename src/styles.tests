import ./words { Words }

fn pairs(said: Str, styles: [Style]) -> List<Text> {
  spellings(dictation.parse(said)[0], styles).map(spelling => "{spelling.from} {spelling.to}")
}

test "a name is spelled in each style" {
  expect Style.all.map(style => style.spell(["http", "customer", "id"])) == [
    "http_customer_id",
    "HTTP_CUSTOMER_ID",
    "http-customer-id",
    "httpCustomerId",
    "HttpCustomerId",
    "httpCustomerID",
    "HTTPCustomerID",
  ]
  expect Style.pascal.spell(["größe", "über", "2"]) == "GrößeÜber2"
}

test "Go writes each initialism's plural with a small s, and it parts as one word" {
  initialism = go_initialisms[each(0..go_initialisms.size)]
  plural = "{initialism}s"
  written: Text = if plural == "https" { "HTTPS" } else { "{initialism.upper_ascii()}s" }
  (before, first) = each(("", ""), ("get", "get"), ("x_", "x"), ("v2", "v2"), ("MAX_", "max"))
  (after, last) = each(("", ""), ("ByName", "by name"), ("_x", "x"), ("URL", "url"), ("X", "x"))

  expect Style.go_pascal.spell([plural]) == written
  expect Style.go_camel.spell([plural, "of", plural]) == "{plural}Of{written}"
  expect Words("{before}{initialism.upper_ascii()}s{after}").spoken()
    == "{first} {plural} {last}".trim()
}

test "the first style decides how a one-word name grows" {
  expect pairs("user to account holder", [:snake, :camel, :pascal])
    == ["user account_holder", "User AccountHolder"]
  expect pairs("user to account holder", [:camel, :snake]) == ["user accountHolder"]
}

test "a spelling that wouldn't change is left out" {
  expect pairs("line 1 to line1", [:camel, :snake]) == ["line_1 line1"]
}

test "only whole names are found" {
  expect find_name("cart carts my_cart $cart cart2 (cart)", "cart", :separate) == [0, 20, 32]
  expect find_name("écart carté cart\u{301}", "cart", :separate) == []
  expect find_name("\u{feff}cart “cart”", "cart", :separate) == [3, 11]
  expect find_name(concat([[0xe9], "cart cart", [0xe9], " cart"]), "cart", :separate) == [12]
  expect find_name("", "cart", :separate) == []
}

test "a hyphen joins names only where there's kebab case" {
  text = "user-select end-user --user user-"
  expect find_name(text, "user", hyphens_in([:kebab])) == [23, 28]
  expect find_name(text, "user", hyphens_in([:snake])) == [0, 16, 23, 28]
}

table Piece | text: Str {
  a         | "a"
  joint     | "_"
  space     | " "
  dot       | "."
}

test "it finds what splitting the text into words finds" (pieces: List<Piece>) {
  text = pieces.map(piece => piece.text).join("")
  var expected = List<Size>(), at = 0
  for word in text.replace(".", " ").split(' ') {
    if word == "a_a" { expected.push(at) }
    at += word.size + 1
  }

  expect find_name(text, "a_a", :separate) == expected
}

test "a search for many names finds what a search for each does" (pieces: List<Piece>) {
  text = pieces.map(piece => piece.text).join("").replace(".", each("-", "é"))
  hyphens = each(Hyphens.all)
  wanted: List<Text> = ["a", "_", "aa", "a_", "_a", "a_a", "a-a", "é", "aé", "éa", "aaa"]
  names = names_of(wanted[..each(0, few_names, wanted.size)])

  expected: Places = Map.of(names.keys(), name => (name, find_name(text, name, hyphens)))
  expect find_names(text, names, hyphens) == expected.filter((_, starts) => not starts.is_empty())
}

const fragments: List<List<u8>> = [
  ['a'],
  ['_'],
  ['-'],
  [' '],
  [0xc3],
  [0xa9],
  [0xcc, 0x81],
  [0xe2, 0x80, 0x9c],
]

type Fragments = List<u8> where it.size <= 12

test "the names that are listed are those that a search finds whole" (drawn: Fragments) {
  text = drawn.flat_map(number => fragments[number % 8])
  hyphens = each(Hyphens.all)
  listed = list_names(text, hyphens)
  for span in listed {
    name = text[span.start..span.end]
    same = listed.filter(other => text[other.start..other.end] == name)
    expect find_name(text, name, hyphens) == same.map(other => Size(other.start))
  }

  for at, byte in text {
    if byte is 'a' | '_' { expect listed.any(span => span.start <= at < span.end) }
  }
}
