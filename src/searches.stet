// Every search for a name in a project's file is one of these. They differ on purpose:
//
//   Search       Is for                            Hyphens go by  Looks in base64 data
//   renamable    what the built-in helper renames  the file       no
//   editable     what any helper might edit        the file       yes
//   old_names    what a redo would leave behind    the file       no
//   in_language  collisions and garbled names      the helper     yes
//
// The first two also pass over `cart-item` where hyphens don't join, since there it subtracts.
import ./config { Helper }
import ./encoded
import ./project { Source }
import ./relatives { Sightings }
import ./styles { Hyphens, Names, Places, Span }

// What a hyphen does in this file, for the helper at `at`. The built-in one goes by all of the
// file's helpers, so that it changes no part of another's name.
pub fn hyphens_for(source: Source, at: Size, helpers: [Helper]) -> Hyphens {
  if helpers[at].command is not none { return helpers[at].hyphens() }
  styles.hyphens_in(source.helpers.flat_map(each => helpers[each].styles))
}

// A helper's names may have hyphens in one file and not in the next.
fn is_one_name(name: [u8], hyphens: Hyphens) -> Bool { hyphens is :join or not name.has('-') }

// A name doesn't count if any of it is data.
fn find_outside_data(text: [u8], names: Names, hyphens: Hyphens) -> Places {
  claim every name, starts in result {
    every start in starts { encoded.is_outside_data(text, start, name.size) }
  }

  claim every name in names {
    every start: Size {
      if styles.stands_at(text, name, start, hyphens)
          and encoded.is_outside_data(text, start, name.size) {
        styles.has_place(result, name, start)
      }
    }
  }

  places = styles.find_names(text, names, hyphens)
  if places.is_empty() { return places }

  data = encoded.Data(text)
  var found = Places()
  for name, starts in places {
    invariant every done, earlier in places {
      every start in earlier {
        if not _rest.has(done) and encoded.is_outside_data(text, start, done.size) {
          styles.has_place(found, done, start)
        }
      }
    }

    outside = starts.filter(start => not data.overlaps(start, name.size))
    if not outside.is_empty() { found[name] = outside }
  }

  found
}

// Where the built-in helper would rename these names, as the helper at `at`.
pub fn renamable(names: Names, source: Source, at: Size, helpers: [Helper]) -> Places {
  claim every name, starts in result {
    every start in starts { encoded.is_outside_data(source.bytes, start, name.size) }
  }

  hyphens = hyphens_for(source, at, helpers)
  var found = find_outside_data(source.bytes, names, hyphens)
  found.retain((name, _) => is_one_name(name, hyphens))
  found
}

// Every name in the file that `renamable` could find, in order.
pub fn list_renamable(source: Source, at: Size, helpers: [Helper]) -> List<Span> {
  data = encoded.Data(source.bytes)
  var spans = styles.list_names(source.bytes, hyphens_for(source, at, helpers))
  spans.retain(span => not data.overlaps(span.start, span.end - span.start))
  spans
}

// As `renamable`, but in data too, since an outside helper's edits there are made like any other.
pub fn editable(names: Names, source: Source, at: Size, helpers: [Helper]) -> Places {
  hyphens = hyphens_for(source, at, helpers)
  var found = styles.find_names(source.bytes, names, hyphens)
  found.retain((name, _) => is_one_name(name, hyphens))
  found
}

// Narrows the places that `editable` found in the source to those that `renamable` would.
pub fn keep_renamable(edit sightings: Sightings, source: Source) {
  data = encoded.Data(source.bytes)
  for edit sighting in sightings {
    size = sighting.0.name.size
    sighting.1.retain(start => not data.overlaps(start, size))
  }
}

// As `renamable`, in `text`, which is some version of the source. But a redo asks no helper, so it
// takes a `cart-item` that the rename replaced anywhere for an old name in every file.
pub fn old_names(names: Names, text: [u8], source: Source, at: Size, helpers: [Helper]) -> Places {
  claim every name in names {
    every start: Size {
      if styles.stands_at(text, name, start, hyphens_for(source, at, helpers))
          and encoded.is_outside_data(text, start, name.size) {
        styles.has_place(result, name, start)
      }
    }
  }

  find_outside_data(text, names, hyphens_for(source, at, helpers))
}

// Wherever this helper's own language might see these names. It's the widest search, since it looks
// for harm: to a script, `basket` is in use in `basket-item`, whoever shares its file.
pub fn in_language(names: Names, text: [u8], helper: Helper) -> Places {
  claim styles.are_places(result, text, names, helper.hyphens(), text.size + 1)

  styles.find_names(text, names, helper.hyphens())
}

// The first place that `in_language` finds for one name.
pub fn first_in_language(name: [u8], text: [u8], helper: Helper) -> Size? {
  styles.find_name(text, name, helper.hyphens()).first()
}
