// Finds the relatives in which a plan leaves the old words.
import ./answers { Answer, Answers }
import ./config { Helper }
import ./dictation { Rename }
import ./edits
import ./lines
import ./outcomes { NewNames, Outcome }
import ./plan { Blocks }
import ./relatives { Relative }
import ./searches
import ./styles { Span }
import ./words { Words }

// A relative, and the first place where it's left, both as they were before the run.
pub data Leftover { rename: Size, name: Text, file: Text, line: Int }

// A rename that's skipped for any other reason is known to have left everything.
fn is_watched(relative: Relative, blocks: Blocks) -> Bool {
  relative.fate is not :excepted and blocks.get(relative.rename) is none | some(:not_found)
}

// A relative may change and still have the old words, as in cart_of_carts. They don't count as part
// of a new name that was written there, as when "left" and "right" trade places.
fn keeps_old_words(relative: Relative, outcome: Outcome, renames: [Rename]) -> Bool {
  if outcome.name == relative.name { return true }

  name = outcome.name.utf8_lossy()
  new_names = (outcome.renames + [relative.rename]).map(id => renames[id].to)
  not relatives.find_old_words(Words(name), renames[relative.rename].from, new_names).is_empty()
}

fn new_names_in(answer: Answer, blocks: Blocks, renames: [Rename], helpers: [Helper]) -> NewNames {
  var new_names = NewNames()
  for id, rename in renames {
    if blocks.has(id) { continue }
    for at in answer.source.helpers {
      for spelling in answer.spellings(id, rename, at, helpers[at]) {
        new_names[spelling.from.bytes] = spelling.to.bytes
      }
    }
  }

  new_names
}

// Each relative that's left in the answer's file, with the first place where it is, in that order.
fn left_in(
  answer: Answer,
  blocks: Blocks,
  renames: [Rename],
  helpers: [Helper],
) -> List<(Size, Relative)> {
  var left = List<(Size, Relative)>()
  for at in answer.source.helpers {
    var watched = answer.sightings.filter(
      ((relative, _)) => relative.helper == at and is_watched(relative, blocks)
    )
    if watched.is_empty() or not answer.source.is_text() { continue }

    var spans = List<Span>()
    for (relative, starts) in watched {
      spans += starts.map(start => Span { start, end: start + relative.name.size })
    }

    made = edits.merge(plan.unblocked(answer.edits, blocks))
    new_names = new_names_in(answer, blocks, renames, helpers)
    hyphens = searches.hyphens_for(answer.source, at, helpers)
    became = outcomes.find(answer.source.bytes, spans, made, new_names, hyphens)
    searches.keep_renamable(edit watched, answer.source)
    for (relative, starts) in watched {
      first = starts.first_where(start => {
        became.get(start) is some(outcome) and keeps_old_words(relative, outcome, renames)
      })

      if first is some(start) { left.push((start, relative)) }
    }
  }

  left.sorted_by(((start, _)) => start)
}

// Lists each rename's differently written relatives once, by path and then position.
pub fn find(
  renames: [Rename],
  helpers: [Helper],
  answers: Answers,
  blocks: Blocks,
) -> List<Leftover> {
  var found = List<Leftover>(), seen = Set<(Size, List<u8>)>()
  for file in answers.keys().sorted() {
    var counter = lines.Counter()
    for (start, relative) in left_in(answers[file], blocks, renames, helpers) {
      if not seen.add((relative.rename, relative.name)) { continue }
      line = counter.advance_to(answers[file].source.bytes, start)
      found.push(Leftover { rename: relative.rename, name: relative.name.utf8_lossy(), file, line })
    }
  }

  found
}
