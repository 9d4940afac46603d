// What the claims ask of a relative's new spelling.
part of relatives

// The edit begins and ends with a word, and puts the new name for the old one, in one style.
spec fn replaces_old_words(change: Edit, words: Words, rename: Rename) -> Bool {
  change.fits(words.name)
    and (any span in words.spans { span.start == change.start })
    and (any span in words.spans { span.end == change.end() })
    and any style: Style {
      change.from == style.spell(rename.from) and change.to == style.spell(rename.to)
    }
}

spec fn differs_only_in_old_words(to: Str, words: Words, rename: Rename) -> Bool {
  any changes: List<Edit> {
    (every change in changes { replaces_old_words(change, words, rename) })
      and to.bytes == edits.apply(words.name, changes)
  }
}

// The user asked for this spelling, by saying "everywhere" and not excepting it.
pub spec fn is_allowed(spelling: Spelling, rename: Rename) -> Bool {
  opaque

  rename.is_everywhere
    and (every exception in rename.exceptions { not Words(spelling.from).are(exception) })
    and differs_only_in_old_words(spelling.to, Words(spelling.from), rename)
}

pub spec fn are_allowed(relatives: [Relative], renames: [Rename]) -> Bool {
  every relative in relatives {
    if relative.fate is :changes(spelling) {
      renames.get(relative.rename) is some(rename) and is_allowed(spelling, rename)
    }
  }
}
