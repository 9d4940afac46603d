// Parts a written name into its words, and compares them with spoken ones.
import unicode
import ./dictation { Name }
import ./styles { Span }

type Kind = separator | capital | small | digit | other

fn kind_of(c: Char) -> Kind {
  if c is '_' | '-' { return :separator }
  if unicode.is_lower(c) { return :small }
  if unicode.is_upper(c) or unicode.category(c) is :titlecase_letter { return :capital }
  if unicode.is_digit(c) { :digit } else { :other }
}

table begins_word(previous: Kind, current: Kind, next: Kind) -> Bool {
  :separator       | _        | _      => true
  :small or :digit | :capital | _      => true
  :capital         | :capital | :small => true
  _                | _        | _      => false
}

// The name's characters, each with any accents that follow it.
fn characters(name: Str) -> List<(Kind, Span)> {
  var found = List<(Kind, Span)>()
  for (start, c) in unicode.char_indices(name) {
    end = start + c.utf8_size()
    if styles.is_accent(c) and found.last() is some((kind, _)) and kind is not :separator {
      found[found.size - 1].1.end = end
    } else {
      found.push((kind_of(c), Span { start, end }))
    }
  }

  found
}

// Whether the character at `at` is the last capital of an initialism with a lone small s, as in
// IDs.
fn ends_plural_initialism(name: Str, all: [(Kind, Span)], at: Size) -> Bool {
  (_, next) = all.get(at + 1) else return false
  if name[next.start..next.end] != "s" or all.get(at + 2)?.0 is some(:small) { return false }
  start = all[..at + 1].last_where(((kind, _)) => kind is not :capital)?.1.end else 0
  styles.is_initialism(name[start..next.start].lower_ascii())
}

// `spans` say where each word is in the name.
pub data Words { name: Str, spans: List<Span> }

// A name only has hyphens where there's kebab case, so they always part it.
pub fn Words.new(name: Str) -> Words {
  claim result.name == name

  all = characters(name)
  var spans = List<Span>()
  for at, (kind, span) in all {
    if kind is :separator { continue }
    if begins_word(all.get(at - 1)?.0 else :separator, kind, all.get(at + 1)?.0 else :separator)
        and not ends_plural_initialism(name, all, at) {
      spans.push(span)
    } else {
      spans[spans.size - 1].end = span.end
    }
  }

  Words { name, spans }
}

fn Words.get(self, at: Int) -> Str { @name[@spans[at].start..@spans[at].end] }

// What's between this word and the next, if there are both.
pub fn Words.joint_after(self, at: Int) -> Str? {
  @name[(try @spans.get(at)).end..(try @spans.get(at + 1)).start]
}

pub fn Words.spoken(self) -> Text {
  @spans.map(span => unicode.lower(@name[span.start..span.end])).join(" ")
}

// Capitals can lose what was said, as GRÖSSE does of größe.
fn is_word(written: Str, said: Str) -> Bool {
  if written.is_ascii() and said.is_ascii() { return written.equals_no_case_ascii(said) }
  unicode.lower(written) == said or written == unicode.upper(said)
}

fn is_plural(written: Str, said: Str) -> Bool {
  (written.strip_suffix("s") else written.strip_suffix("S")) is some(stem) and is_word(stem, said)
}

// Whether the name begins with this letter, in either case, as a word of its own.
pub fn Words.begins_with_letter(self, letter: Str) -> Bool {
  @spans.first()?.start == 0 and @get(0).char_count() == 1 and is_word(@get(0), letter)
}

// Whether these are just the words that were said, in any case.
pub fn Words.are(self, said: Name) -> Bool {
  if @spans.size != said.size { return false }
  for at, word in said {
    if not is_word(@get(at), word) { return false }
  }

  true
}

// Whether the words from `first` on are those that were said, in any case, and the last perhaps
// with an added s.
pub fn Words.has_at(self, first: Int, said: Name) -> Bool {
  if not (0 <= first <= @spans.size - said.size) { return false }
  for at, word in said {
    written = @get(first + at)
    if not (is_word(written, word) or (at == said.size - 1 and is_plural(written, word))) {
      return false
    }
  }

  true
}
