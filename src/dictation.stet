// Reads a dictated list, such as "rename customer id to client id and cart to basket".
import bytes { Bytes }
import unicode

// A name as it was spoken, in lower-case words.
pub type Name = List<Text> where it.size > 0

// `is_forced` is set by "anyway", which accepts a new name that the project already uses.
// `is_everywhere` carries the rename into longer names, apart from its `exceptions`.
pub data Rename is Bytes {
  from: Name,
  to: Name,
  is_forced: Bool = false,
  is_everywhere: Bool = false,
  exceptions: List<Name> = [],
}

pub fn Rename.spoken(self) -> Text { "{@from.join(" ")} to {@to.join(" ")}" }

// Each case holds the words that it's about.
pub type Misheard =
  | nothing
  | not_a_word(Text)
  | not_a_rename(Text)
  | ambiguous(Text)
  | starts_with_digit(Text)
  | same_name(Text)
  | renamed_twice(Text)

pub fn Misheard.spoken(self) -> Text {
  match self {
    :nothing => "I heard no renames. Say an old name, then to, then a new name."
    :not_a_word(word) => "I can't spell {word}. Use only letters and digits."
    :not_a_rename(words) => "I heard {words}. Say an old name, then to, then a new name."
    :ambiguous(words) => "I heard {words}. Say literal to where to is part of a name."
    :starts_with_digit(name) => "The name {name} starts with a digit."
    :same_name(name) => "I heard {name} as both the old name and the new name."
    :renamed_twice(name) => "I heard two different renames of {name}."
  }
}

// A word that follows "literal" is part of a name, whatever else it could mean.
data Word { text: Text, is_literal: Bool }

fn Word.means(self, keyword: Str) -> Bool { not @is_literal and @text == keyword }

const sentence_breaks = ascii_set(",.;!?\n")
const rename_ends = ascii_set(".;!?\n")

fn read_words(phrase: Str) -> List<Word> {
  var words = List<Word>()

  // Dictation software hyphenates some phrases by itself.
  for text in phrase.replace("-", " ").words() {
    if not text.chars.all(c => unicode.is_letter(c) or c.is_digit()) {
      fail Misheard.not_a_word(text)
    }

    is_literal = words.last() is some(last) and last.means("literal")
    if is_literal { _ = words.pop() }
    words.push(Word { text, is_literal })
  }

  words
}

// Whether the words after a comma begin with a keyword of the rename before it.
fn continues(earlier: [Word], words: [Word]) -> Bool {
  first = words.first() else return false
  first.means("everywhere")
    or (first.means("anyway") and (words.size == 1 or words[1].means("everywhere")))
    or (first.means("except") and earlier.any(word => word.means("everywhere")))
}

// Splits the dictation into the words of each rename.
fn clauses(dictation: Str) -> List<List<Word>> {
  var found = List<List<Word>>()
  for sentence in unicode.lower(dictation).split_in(rename_ends) {
    for commas, phrase in sentence.split(',').list() {
      words = read_words(phrase)
      for at, clause in words.split_where(word => word.means("and") or word.means("then")).list() {
        if commas > 0 and at == 0 and continues(found[found.size - 1], clause) {
          found[found.size - 1].extend(clause)
        } else {
          found.push(copy clause)
        }
      }
    }
  }

  found.filter(clause => not clause.is_empty())
}

fn joined(words: [Word]) -> Text { words.map(word => word.text).join(" ") }

fn parse_name(words: [Word], clause: [Word]) -> Name {
  name = Name.of(words.map(word => word.text)) else fail Misheard.not_a_rename(joined(clause))
  if name[0].get(0) is some('0'..='9') { fail Misheard.starts_with_digit(joined(words)) }
  name
}

fn without_anyway(words: [Word]) -> [Word] {
  if words.last() is some(last) and last.means("anyway") { words[..words.size - 1] } else { words }
}

// `scope` is empty, or else it's "everywhere" and what follows.
fn parse_exceptions(scope: [Word], clause: [Word]) -> List<Name> {
  var exceptions = List<Name>()
  for at, words in scope.split_where(word => word.means("except")).list() {
    if at == 0 and words.size <= 1 { continue }
    if words.is_empty() or words.any(word => word.means("everywhere") or word.means("anyway")) {
      fail Misheard.not_a_rename(joined(clause))
    }

    exceptions.push(words.map(word => word.text))
  }

  exceptions
}

fn parse_rename(clause: [Word]) -> Rename {
  // Only "anyway" lets a name collide, and only "everywhere" reaches into longer names.
  claim if succeeds {
    result.is_forced == any at, word in clause {
      word.means("anyway")
        and (at == clause.size - 1 or clause.find_where(next => next.means("everywhere")) == at + 1)
    }
  }

  claim if succeeds {
    result.is_everywhere == clause.any(word => word.means("everywhere"))
  }

  if clause.count(word => word.means("to")) > 1 { fail Misheard.ambiguous(joined(clause)) }
  end = clause.find_where(word => word.means("everywhere")) else clause.size
  var words = without_anyway(clause[..end])
  scope = without_anyway(clause[end..])
  is_forced = words.size + scope.size < clause.size
  exceptions = parse_exceptions(scope, clause)

  if words.first() is some(first) and first.means("rename") { words = words[1..] }
  at = words.find_where(word => word.means("to")) else fail Misheard.not_a_rename(joined(clause))
  from = parse_name(words[..at], clause)
  to = parse_name(words[at + 1..], clause)
  if from == to { fail Misheard.same_name(from.join(" ")) }
  Rename { from, to, is_forced, is_everywhere: end < clause.size, exceptions }
}

// Fails if any part is unclear, so that a misheard list changes nothing.
pub fn parse(dictation: Str) -> List<Rename> {
  var renames = List<Rename>()
  for clause in clauses(dictation) {
    rename = parse_rename(clause)
    if renames.has(rename) { continue }
    if renames.any(earlier => earlier.from == rename.from) {
      fail Misheard.renamed_twice(rename.from.join(" "))
    }

    renames.push(rename)
  }

  if renames.is_empty() { fail Misheard.nothing }
  renames
}

// The words that are commands when they're said alone.
pub type Control = cancel | redo | keep | go

pub fn control_word(said: Str) -> Control? {
  match said.lower_ascii().trim().trim_chars(sentence_breaks) {
    "cancel" | "undo" | "stop" | "cancel that" | "undo that" => :cancel
    "redo" | "redo that" => :redo
    "keep" => :keep
    "go" => :go
    else => none
  }
}
