fn heard(dictation: Str) -> List<Text> { parse(dictation).map(rename => rename.spoken()) }

test "a list may be joined by words, punctuation or lines" {
  joint = each(" and ", " then ", ", and then ", ". Rename ", ";", "\r\n")
  expect heard("Rename Customer ID to client-id{joint}cart to basket.")
    == ["customer id to client id", "cart to basket"]
}

test "literal makes a keyword part of a name" {
  expect parse("time literal to live to drag literal and drop literal anyway")
    == [Rename { from: ["time", "to", "live"], to: ["drag", "and", "drop", "anyway"] }]
  expect heard("literal literal to literal rename") == ["literal to rename"]
  expect heard("rename rename count to string literal") == ["rename count to string literal"]
}

test "anyway forces only its own rename" {
  expect parse("a to b anyway and c to d").map(rename => rename.is_forced) == [true, false]
}

test "everywhere goes with its own rename, and a comma before a keyword doesn't end that" {
  (ending, is_forced, is_everywhere) = each(
    (", everywhere", false, true),
    (", anyway", true, false),
    (", anyway, everywhere", true, true),
    (", anyway everywhere", true, true),
    (" everywhere, anyway", true, true),
  )
  expect parse("a to b{ending.replace(",", each(",", ""))}{each(", ", " and ")}c to d") == [
    Rename { from: ["a"], to: ["b"], is_forced, is_everywhere },
    Rename { from: ["c"], to: ["d"] },
  ]
}

test "a comma still ends a rename before a word that's no keyword there" {
  expect heard("a to b, anyway c to d, except e to f, literal everywhere to g")
    == ["a to b", "anyway c to d", "except e to f", "everywhere to g"]
  expect parse("a to string literal, everywhere")
    == [Rename { from: ["a"], to: ["string", "literal"], is_everywhere: true }]
}

test "everywhere is unclear unless it ends a rename" {
  expect parse("a to b everywhere please") fails :not_a_rename("a to b everywhere please")
  expect parse("search everywhere to find") fails :not_a_rename("search everywhere to find")
  expect parse("a to everywhere") fails :not_a_rename("a to everywhere")
  expect parse("a to b{each(". ", "\n", " and ", " and, ")}everywhere") fails :not_a_rename(
    "everywhere"
  )
}

test "each except after everywhere begins an exception" {
  said = "a to b everywhere, except a literal except, except 2 literal to a, anyway"
  expect parse(said.replace(",", each(",", ""))) == [
    Rename {
      from: ["a"],
      to: ["b"],
      is_forced: true,
      is_everywhere: true,
      exceptions: [["a", "except"], ["2", "to", "a"]],
    },
  ]
}

test "an exception is unclear if it's empty or has a keyword" {
  said = "a to b everywhere {each("except", "except except c", "anyway except c", "except c anyway except d", "except c everywhere", "c except d")}"
  expect (parse(said).is_empty()) catch e { e == :not_a_rename(said) }
  expect parse("a to b everywhere, except add to a") fails :ambiguous(_)
}

test "a rename that's said twice counts once" { expect heard("a to b, a to b") == ["a to b"] }

test "an unclear list is refused whole" {
  expect parse(" , and ") fails :nothing
  expect parse("a to b and cart") fails :not_a_rename("cart")
  expect parse("a to") fails :not_a_rename("a to")
  expect parse("rename to b") fails :not_a_rename("rename to b")
  expect parse("time to live to lifetime") fails :ambiguous("time to live to lifetime")
  expect parse("a to 2 b") fails :starts_with_digit("2 b")
  expect parse("a to user's") fails :not_a_word("user's")
  expect parse("Cart to cart") fails :same_name("cart")
  expect parse("a to b, a to c") fails :renamed_twice("a")
}

table Token  | text: Str {
  a          | "a"
  umlaut     | "Ü"
  digit      | "2"
  to         | "to"
  joint      | "and"
  literal    | "literal"
  rename     | "rename"
  anyway     | "anyway"
  everywhere | "everywhere"
  exception  | "except"
}

test "any two names can be said, with literal before each word" (
  from: List<Token>,
  to: List<Token>,
) {
  say = (
    ["x"] + from.map(token => "literal {token.text}"),
    ["y"] + to.map(token => "literal {token.text}"),
  )
  expect parse("{say.0.join(" ")} to {say.1.join(" ")}") == [
    Rename {
      from: ["x"] + from.map(token => unicode.lower(token.text)),
      to: ["y"] + to.map(token => unicode.lower(token.text)),
    },
  ]
}

test "any text is understood or refused" (text: Text, tokens: List<Token>) {
  dictation = each(text, tokens.map(token => token.text).join(" "))
  renames = parse(dictation) catch _ { return }
  expect renames.all(rename => rename.from != rename.to)
}

test "a word is a command only when it's alone" {
  expect control_word(each("cancel", " Undo.\r", "STOP!", "Cancel that.")) == :cancel
  expect control_word(each("redo", " Redo.\r", "REDO THAT!")) == :redo
  expect control_word(each("cancel to abort", "don't cancel", "redo to repeat", "")) is none
}
