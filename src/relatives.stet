// Finds a rename's relatives: the other names that have its old words, as `get_cart` has "cart".
import ./config { Helper }
import ./dictation { Name, Rename }
import ./project { Sources }
import ./styles { Names, Style }
import ./words { Words }

// `rename` and `helper` are positions in the dictated list and in the settings.
pub data Relative { rename: Size, helper: Size, name: List<u8> }

// Whether the old words at `first` are part of the new name, as "cart" is of "shopping cart".
fn is_part_of(new_name: Name, words: Words, first: Int, old_name: Name) -> Bool {
  spoken = new_name.join("_")
  new_words = Words(spoken)
  for offset in 0..new_name.size {
    if new_words.has_at(offset, old_name) and words.has_at(first - offset, new_name) { return true }
  }

  false
}

// Each position among the words where the old name begins, unless it's part of a new one there.
pub fn find_old_words(words: Words, old_name: Name, new_names: [Name]) -> List<Size> {
  var found = List<Size>()
  for first in 0..words.spans.size {
    if words.has_at(first, old_name)
        and not new_names.any(new_name => is_part_of(new_name, words, first, old_name)) {
      found.push(first)
    }
  }

  found
}

fn is_relative(words: Words, rename: Rename, naming: [Style]) -> Bool {
  not find_old_words(words, rename.from, [rename.to]).is_empty()
    and not naming.any(style => style.spell(rename.from) == words.name)
}

fn names_in(at: Size, helper: Helper, sources: Sources) -> Names {
  var names = Names()
  for _, source in sources {
    if not (source.helpers.has(at) and source.is_text()) { continue }
    for span in styles.list_names(source.bytes, helper.styles) {
      names.add(source.bytes[span.start..span.end])
    }
  }

  names
}

pub fn find(helpers: [Helper], renames: [Rename], sources: Sources) -> List<Relative> {
  var found = List<Relative>()
  for at, helper in helpers {
    for name in names_in(at, helper, sources) {
      text = name.utf8_lossy()
      words = Words(text)
      for id, rename in renames {
        if is_relative(words, rename, helper.styles) {
          found.push(Relative { rename: id, helper: at, name })
        }
      }
    }
  }

  found
}
