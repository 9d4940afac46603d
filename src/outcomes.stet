// Works out what a file's edits make of some of its names. That an edit covers a name doesn't show
// that it changes, since a helper may replace a whole line or file. Nor does one have to cover it.
import ./edits { Edit }
import ./styles { Hyphens, Names, Span }

// What a name has become, and the renames that edited it or the text around it.
pub data Outcome { name: List<u8>, renames: List<Size> }

// The new name that the helpers were given for each old one.
pub type NewNames = Map<List<u8>, List<u8>>

// Puts the spans in order, and joins those that overlap or touch.
fn join_spans(spans: [Span]) -> List<Span> {
  var joined = List<Span>()
  for span in spans.sorted_by(span => span.start) {
    if edit joined.last() is some(last) and span.start <= last.end {
      last.end = max(last.end, span.end)
    } else {
      joined.push(span)
    }
  }

  joined
}

// Returns what each name of `before` is in `after`, or none if it's gone. They're paired by their
// order, unless a name or its new name is somewhere that the order doesn't explain.
fn pair_names(before: [List<u8>], after: [List<u8>], new_names: NewNames) -> List<List<u8>?> {
  is_paired = before.size == after.size
  var moved = Names()
  for at, name in after {
    if not (is_paired and (before[at] == name or new_names.get(before[at]) == name)) {
      moved.add(name)
    }
  }

  List.filled_by(before.size, at => {
    if moved.has(before[at]) { return some(before[at]) }
    if new_names.get(before[at]) is some(new_name) and moved.has(new_name) { return some(new_name) }
    if is_paired { some(after[at]) } else { none }
  })
}

// Follows the names at `spans` through the edits, which are in order and apart. Each outcome is
// under its name's start, and a name that's gone has none.
pub fn find(
  text: [u8],
  spans: [Span],
  merged: [Edit],
  new_names: NewNames,
  hyphens: Hyphens,
) -> Map<Int, Outcome> {
  var found = Map<Int, Outcome>()
  edited = merged.map(change => Span { start: change.start, end: change.end() })
  for Span { start, end } in join_spans(spans + edited) {
    first = merged.partition_point(change => change.start < start)
    inside = merged[first..merged.partition_point(change => change.start < end)]
    before = text[start..end]
    after =
      edits.apply(before, inside.map(change => Edit { ..change, start: change.start - start }))

    old_spans = styles.list_names(before, hyphens)
    became = pair_names(
      old_spans.map(span => copy before[span.start..span.end]),
      styles.list_names(after, hyphens).map(span => copy after[span.start..span.end]),
      new_names,
    )
    renames = Set.of(inside.map(change => change.rename)).keys()
    for at, span in old_spans {
      if became[at] is some(name) { found[start + span.start] = Outcome { name, renames } }
    }
  }

  found
}
