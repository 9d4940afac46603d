// Spells a spoken name in each naming style, and finds a spelling in a file.
import json { Json }
import unicode
import ./dictation { Name, Rename }

// How a word is written. `:go_title` writes an initialism in capitals, as in ID and IDs.
pub type Casing = lower | upper | title | go_title

pub table Style | separator: Str | first: Casing | rest: Casing {
  snake         | "_"            | :lower        | :lower
  screaming     | "_"            | :upper        | :upper
  kebab         | "-"            | :lower        | :lower
  camel         | ""             | :lower        | :title
  pascal        | ""             | :title        | :title
  go_camel      | ""             | :lower        | :go_title
  go_pascal     | ""             | :go_title     | :go_title
}

pub Style is Json

const go_initialisms: List<Text> = [
  "api", "ascii", "cpu", "css", "db", "dns", "eof", "html", "http", "https", "id", "ip", "json",
  "rpc", "sql", "ssh", "tcp", "tls", "ttl", "udp", "ui", "uri", "url", "utf8", "uuid", "xml",
]

pub fn is_initialism(word: Str) -> Bool { go_initialisms.has(word) }

fn capitalized(word: Str) -> Text {
  var text = ""
  for c in word.chars {
    text.push_char(if text.is_empty() { unicode.title_char(c) } else { c })
  }

  text
}

fn go_capitalized(word: Str) -> Text {
  if is_initialism(word) { return unicode.upper(word) }
  if word.strip_suffix("s") is some(stem) and is_initialism(stem) {
    return "{unicode.upper(stem)}s"
  }

  capitalized(word)
}

fn Casing.write(self, word: Str) -> Text {
  match self {
    :lower => word
    :upper => unicode.upper(word)
    :title => capitalized(word)
    :go_title => go_capitalized(word)
  }
}

pub fn Style.spell(self, name: Name) -> Text {
  ([@first.write(name[0])] + name[1..].map(word => @rest.write(word))).join(@separator)
}

pub data Spelling is Json { style: Style, from: Text, to: Text }

// A one-word name looks the same in several styles, and then the first of them decides.
pub fn spellings(rename: Rename, styles: [Style]) -> List<Spelling> {
  var found = List<Spelling>()
  for style in styles {
    spelling = Spelling { style, from: style.spell(rename.from), to: style.spell(rename.to) }
    if not found.any(earlier => earlier.from == spelling.from) { found.push(spelling) }
  }

  // "Line 1" and "line1" are the same name in some styles.
  found.filter(spelling => spelling.from != spelling.to)
}

pub fn is_accent(c: Char) -> Bool { unicode.category(c) is :nonspacing_mark | :spacing_mark }

const ascii_name_chars = ascii_set_where(c => c is 'a'..='z' | 'A'..='Z' | '0'..='9' | '_')

// A byte that isn't UTF-8 counts as a letter, which is what it usually is in an older encoding.
fn is_name_char_at(text: [u8], at: Int) -> Bool {
  if not (0 <= at < text.size) { return false }
  if text[at] < 0x80 { return ascii_name_chars.has(text[at]) }
  (c, _) = text.decode_char(at) else return true
  unicode.is_letter(c) or unicode.is_digit(c) or is_accent(c)
}

fn is_name_char_before(text: [u8], end: Int) -> Bool {
  for at in reverse max(end - 4, 0)..end {
    if text.decode_char(at) is some((_, size)) and at + size == end {
      return is_name_char_at(text, at)
    }
  }

  end > 0
}

// Whether a hyphen between two words makes them one name, as in CSS, or parts two, as in Python.
pub type Hyphens = join | separate

pub fn hyphens_in(styles: [Style]) -> Hyphens {
  claim (result is :join) == styles.has(:kebab)

  if styles.has(:kebab) { :join } else { :separate }
}

fn is_whole_name(text: [u8], start: Int, end: Int, hyphens: Hyphens) -> Bool {
  from = if hyphens is :join and text.get(start - 1) is some('-') { start - 1 } else { start }
  to = if hyphens is :join and text.get(end) is some('-') { end + 1 } else { end }
  not is_name_char_before(text, from) and not is_name_char_at(text, to)
}

pub spec fn stands_at(text: [u8], name: [u8], start: Size, hyphens: Hyphens) -> Bool {
  appears_at(text, name, start) and is_whole_name(text, start, start + name.size, hyphens)
}

// Returns each place where `name` stands whole, and not as a part of a longer name.
pub fn find_name(text: [u8], name: [u8], hyphens: Hyphens) -> List<Size> {
  require not name.is_empty()
  claim every start: Size { result.has(start) == stands_at(text, name, start, hyphens) }
  claim result.is_sorted()

  var found = List<Size>(), from = 0
  while text[from..].find_bytes(name) is some(offset) {
    invariant every place: Size {
      found.has(place) == (place < from and stands_at(text, name, place, hyphens))
    }

    start = from + offset
    if is_whole_name(text, start, start + name.size, hyphens) { found.push(start) }
    from = start + 1
  }

  found
}

// These are bytes, since a name in a file needn't be UTF-8.
pub type Names = Set<List<u8>>

pub fn names_of(texts: [Text]) -> Names {
  claim every text in texts { result.has(text.bytes) }
  claim every name in result {
    any text in texts { text.bytes == name }
  }

  Set.of(texts.map(text => copy text.bytes))
}

// Where each name starts, in order. A name that's nowhere has no entry.
pub type Places = Map<List<u8>, List<Size>>

pub fn count_places(places: Places) -> Int { places.map((_, starts) => starts.size).sum() }

// These are just the places before `end` where one of the names stands whole.
pub spec fn are_places(
  found: Places,
  text: [u8],
  names: Names,
  hyphens: Hyphens,
  end: Int,
) -> Bool {
  are_true(found, text, names, hyphens) and every name in names {
    every start: Size {
      if start < end and stands_at(text, name, start, hyphens) { has_place(found, name, start) }
    }
  }
}

pub spec fn has_place(found: Places, name: [u8], start: Size) -> Bool {
  found.get(name) is some(starts) and starts.has(start)
}

pub spec fn are_true(found: Places, text: [u8], names: Names, hyphens: Hyphens) -> Bool {
  every name, starts in found {
    names.has(name)
      and starts.size > 0
      and starts.is_sorted()
      and every start in starts { stands_at(text, name, start, hyphens) }
  }
}

// Up to about this many names, a search for each is quicker than one pass for them all.
const few_names = 8

// Does what `find_name` does for each of the names, in a time that hardly depends on how many.
pub fn find_names(text: [u8], names: Names, hyphens: Hyphens) -> Places {
  claim are_places(result, text, names, hyphens, text.size + 1)

  if names.size > few_names { return find_in_one_pass(text, names, hyphens) }

  var found = Places()
  for name in names {
    starts = find_name(text, name, hyphens)
    if not starts.is_empty() { found[name] = starts }
  }

  found
}

fn sizes_by_first_byte(names: Names) -> List<List<Size>> {
  claim result.size == 256
    and every name in names { name.size > 0 and result[name[0]].has(name.size) }

  var sizes = List.filled(256, List<Size>())
  for name in names { sizes[name[0]].push_unique(name.size) }
  sizes
}

fn find_in_one_pass(text: [u8], names: Names, hyphens: Hyphens) -> Places {
  claim are_places(result, text, names, hyphens, text.size + 1)

  sizes = sizes_by_first_byte(names)
  var found = Places()
  for start, byte in text {
    // Every name that begins before here has been found.
    invariant are_places(found, text, names, hyphens, start)

    for tried, size in sizes[byte] {
      invariant are_places(found, text, names, hyphens, start)
      invariant every _, starts in found {
        every earlier in starts { earlier <= start }
      }

      invariant every other in names {
        if sizes[byte][..tried].has(other.size) and stands_at(text, other, start, hyphens) {
          has_place(found, other, start)
        }
      }

      name = text.slice(start, start + size) else continue
      if names.has(name) and is_whole_name(text, start, start + size, hyphens) {
        found.get_or_insert(name, []).push(start)
      }
    }
  }

  found
}

// The bytes from `start` up to `end`.
pub data Span { start: Int, end: Int }

// Every whole name in the text, in order.
pub fn list_names(text: [u8], hyphens: Hyphens) -> List<Span> {
  var found = List<Span>(), start = 0, at = 0
  while at <= text.size {
    at = text.skip(at, ascii_name_chars)
    next = at + (text.decode_char(at)?.1 else 1)
    is_joint =
      hyphens is :join and start < at and text.get(at) is some('-') and is_name_char_at(text, next)
    if not (is_joint or is_name_char_at(text, at)) {
      if start < at { found.push(Span { start, end: at }) }
      start = next
    }

    at = next
  }

  found
}
