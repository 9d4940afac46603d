// Finds a rename's relatives: the other names that have its old words, as `get_cart` has "cart".
// With "everywhere", it works out their new spellings too.
part rules/relatives

import unicode
import ./config { Helper }
import ./dictation { Name, Rename }
import ./edits { Edit }
import ./project { Sources }
import ./searches
import ./styles { Names, Spelling, Style }
import ./words { Words }

// What the rename would do with a relative.
pub type Fate = changes(Spelling) | stays | excepted

// `rename` and `helper` are positions in the dictated list and in the settings.
pub data Relative { rename: Size, helper: Size, name: List<u8>, fate: Fate }

pub fn Relative.spelling(self) -> Spelling? {
  if @fate is :changes(spelling) { spelling } else { none }
}

pub fn Relative.has_words(self, said: Name) -> Bool {
  text = @name.utf8_lossy()
  Words(text).are(said)
}

// Whether the old words at `first` are part of the new name, as "cart" is of "shopping cart".
fn is_part_of(new_name: Name, words: Words, first: Int, old_name: Name) -> Bool {
  spoken = new_name.join("_")
  new_words = Words(spoken)
  for offset in 0..new_name.size {
    if new_words.has_at(offset, old_name) and words.has_at(first - offset, new_name) { return true }
  }

  false
}

// Each position among the words where the old name begins, unless it's part of a new one there.
pub fn find_old_words(words: Words, old_name: Name, new_names: [Name]) -> List<Size> {
  var found = List<Size>()
  for first in 0..words.spans.size {
    if words.has_at(first, old_name)
        and not new_names.any(new_name => is_part_of(new_name, words, first, old_name)) {
      found.push(first)
    }
  }

  found
}

fn is_relative(words: Words, rename: Rename, usual: [Style]) -> Bool {
  not find_old_words(words, rename.from, [rename.to]).is_empty()
    and not usual.any(style => style.spell(rename.from) == words.name)
}

// The style that spells the old words as they stand, where `joint` is what joins them to the rest.
// The `preferred` styles are tried first, in their order.
fn style_of(written: Str, joint: Str?, old_name: Name, preferred: [Style]) -> Style? {
  claim if result is some(style) { style.spell(old_name) == written }

  fitting = (preferred + Style.all).filter(style => style.spell(old_name) == written)
  fitting.first_where(style => style.separator == joint) else fitting.first()
}

// Returns none if no word changes. The spelling's style is that of the first words that do.
fn respell(words: Words, rename: Rename, preferred: [Style]) -> Spelling? {
  claim if result is some(spelling) {
    spelling.from == words.name and differs_only_in_old_words(spelling.to, words, rename)
  }

  var changes = List<Edit>(), used = List<Style>()
  for first in find_old_words(words, rename.from, [rename.to]) {
    invariant every change in changes { replaces_old_words(change, words, rename) }

    last = first + rename.from.size - 1
    start = words.spans[first].start
    written = words.name[start..words.spans[last].end]
    joint = words.joint_after(last) else words.joint_after(first - 1)
    style = style_of(written, joint, rename.from, preferred) else continue
    changes.push(Edit { rename: 0, start, from: written, to: style.spell(rename.to) })
    used.push(style)
  }

  // The old words can overlap, as "a a" does in a_a_a, and then the first of them change.
  to = edits.apply(words.name, edits.merge(changes)).into_text()
    else panic("words are whole characters")
  if to == words.name { return none }
  Spelling { style: used[0], from: words.name, to }
}

fn fate_of(name: [u8], rename: Rename, preferred: [Style]) -> Fate {
  claim if result is :changes(spelling) { is_allowed(spelling, rename) }

  text = name.utf8_lossy()
  words = Words(text)
  if rename.exceptions.any(exception => words.are(exception)) { return :excepted }

  // No question could hold a name that isn't UTF-8.
  if not rename.is_everywhere or name != text.bytes { return :stays }
  if respell(words, rename, preferred) is some(spelling) { :changes(spelling) } else { :stays }
}

// A quick look, which spares most files from being parted into names.
fn may_have_old_words(text: [u8], renames: [Rename]) -> Bool {
  if not text.is_ascii() { return true }
  capitals = text.upper_ascii()
  renames.any(rename => rename.from.all(word => capitals.contains(unicode.upper(word))))
}

fn names_in(at: Size, helpers: [Helper], renames: [Rename], sources: Sources) -> Names {
  var names = Names()
  for _, source in sources {
    if not (source.helpers.has(at) and source.is_text()) { continue }
    if not may_have_old_words(source.bytes, renames) { continue }
    for span in searches.list_renamable(source, at, helpers) {
      names.add(source.bytes[span.start..span.end])
    }
  }

  names
}

pub fn find(helpers: [Helper], renames: [Rename], sources: Sources) -> List<Relative> {
  claim are_allowed(result, renames)

  var found = List<Relative>()
  for at, helper in helpers {
    for name in names_in(at, helpers, renames, sources) {
      text = name.utf8_lossy()
      words = Words(text)
      for id, rename in renames {
        if is_relative(words, rename, helper.styles) {
          fate = fate_of(name, rename, helper.styles)
          found.push(Relative { rename: id, helper: at, name, fate })
        }
      }
    }
  }

  found
}

// All of a rename's spellings for the helper at `at`: the usual ones, and these relatives'.
pub fn spellings(
  id: Size,
  rename: Rename,
  at: Size,
  helper: Helper,
  relatives: [Relative],
) -> List<Spelling> {
  claim every spelling: Spelling {
    result.has(spelling)
      == (styles.spellings(rename, helper.styles).has(spelling) or any relative in relatives {
        relative.rename == id and relative.helper == at and relative.fate == :changes(spelling)
      })
  }

  styles.spellings(rename, helper.styles) + relatives.filter_map(relative => {
    if relative.rename == id and relative.helper == at { relative.spelling() } else { none }
  })
}

// The relatives that stand in one file, and where each of them starts.
pub type Sightings = List<(Relative, List<Size>)>

// Neither base64 data nor a file that isn't text makes a name a relative, but an outside helper may
// edit one there like any other spelling.
pub fn locate(relatives: [Relative], helpers: [Helper], sources: Sources) -> Map<Text, Sightings> {
  var found = Map<Text, Sightings>()
  for at in 0..helpers.size {
    by_name =
      relatives.filter(relative => relative.helper == at).group_by(relative => relative.name)
    names = Set.of(by_name.keys())
    for path, source in sources {
      if not source.helpers.has(at) { continue }
      for name, starts in searches.editable(names, source, at, helpers) {
        for relative in by_name[name] { found.get_or_insert(path, []).push((relative, starts)) }
      }
    }
  }

  found
}
