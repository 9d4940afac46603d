// Works out what it takes to put a canceled rename back, in the project as it is now.
part rules/redoing

import io
import ./answers { Answers }
import ./collisions { Collision }
import ./config { Config, Helper }
import ./dictation { Rename }
import ./encoded
import ./history { CanceledRename, Passed, RedoPlan }
import ./leftovers { Leftover }
import ./lines
import ./plan { Blocks, Change }
import ./project { Source, Sources }
import ./relatives
import ./searches
import ./styles { Names, Places }

// Why the rename can't be put back.
pub type Obstacle = changed(paths: List<Text>) | collides(Collision)

// What a redo will need to know about a run, since it asks no helper.
pub fn describe(
  renames: [Rename],
  blocks: Blocks,
  helpers: [Helper],
  answers: Answers,
  began_at: Moment,
) -> Passed {
  var made = List<Rename>(), old_names = Set<Text>(), new_names = Set<Text>()
  for id, rename in renames {
    if blocks.has(id) { continue }
    made.push(rename)
    for use in collisions.find_uses(id, rename, helpers, answers) {
      old_names.add(use.spelling.from)
      if not rename.is_forced { new_names.add(use.spelling.to) }
    }
  }

  Passed { renames: made, began_at, old_names: old_names.keys(), new_names: new_names.keys() }
}

// For each helper, the spellings that the rename replaced, and those that it would have.
fn list_old_names(passed: Passed, helpers: [Helper]) -> List<Names> {
  claim are_listed(result, passed, helpers)

  helpers.map(helper => {
    usual = passed.renames.flat_map(rename => styles.spellings(rename, helper.styles))
    styles.names_of(usual.map(spelling => spelling.from) + copy passed.old_names)
  })
}

// Where the old names stand in this version of the source, for each of its helpers that finds any.
fn find_old_names(
  old_names: [Names],
  text: [u8],
  source: Source,
  helpers: [Helper],
) -> List<Places> {
  claim every at in source.helpers {
    every name in old_names[at] {
      every start: Size {
        if styles.stands_at(text, name, start, searches.hyphens_for(source, at, helpers))
            and encoded.is_outside_data(text, start, name.size) {
          not result.is_empty()
        }
      }
    }
  }

  source.helpers
    .map(at => searches.old_names(old_names[at], text, source, at, helpers))
    .filter(places => not places.is_empty())
}

fn lines_of(text: [u8]) -> List<[u8]> {
  text.split('\n').map(line => line.strip_suffix("\r") else line)
}

// A file that the cancel left alone may have lost the rename, as when the user took it out by hand.
// A count alone would miss that in a swap or a chain, where a new name is an old one too.
fn has_gained(old_names: [Names], change: Change, source: Source, helpers: [Helper]) -> Bool {
  written = Set.of(lines_of(change.after))
  new_lines = lines_of(source.bytes).filter(line => not written.has(line)).join("\n")
  if not find_old_names(old_names, new_lines, source, helpers).is_empty() { return true }

  now = find_old_names(old_names, source.bytes, source, helpers)
  then = find_old_names(old_names, change.after, source, helpers)
  now.sum(places => styles.count_places(places)) > then.sum(places => styles.count_places(places))
}

// The other files in which a redo would leave an old name that's been saved since the cancel. `own`
// are the paths of the rename's files.
fn find_strays(
  canceled: CanceledRename,
  own: Set<Text>,
  old_names: [Names],
  helpers: [Helper],
  sources: Sources,
) -> List<Text> {
  proved require are_listed(old_names, canceled.passed, helpers)
  claim every path, source in sources {
    if history.was_saved_since_cancel(source, canceled)
        and has_old_name(source, canceled.passed, helpers) {
      own.has(path) or result.has(path)
    }
  }

  var strays = List<Text>()
  for path, source in sources {
    if own.has(path) or not history.was_saved_since_cancel(source, canceled) { continue }
    if not find_old_names(old_names, source.bytes, source, helpers).is_empty() { strays.push(path) }
  }

  strays
}

fn find_collision(
  canceled: CanceledRename,
  own: Set<Text>,
  helpers: [Helper],
  sources: Sources,
) -> Collision? {
  new_names = styles.names_of(canceled.passed.new_names)
  for path, source in sources {
    if own.has(path) or history.was_saved_while_in_place(source, canceled) { continue }
    firsts = source.helpers.flat_map(at => {
      searches.in_language(new_names, source.bytes, helpers[at]).map((_, starts) => starts[0])
    })

    start = firsts.min() else continue
    return :name_in_use(path, lines.number_at(source.bytes, start))
  }

  none
}

// The change is one of those that the canceled rename made.
pub spec fn is_part(change: Change, canceled: CanceledRename) -> Bool {
  canceled.restored.has(change) or canceled.left_alone.has(change)
}

// Fails with an Obstacle if the rename can't be put back.
pub fn prepare(
  root: io.Folder,
  helpers: [Helper],
  canceled: CanceledRename,
  sources: Sources,
) -> RedoPlan {
  // Nothing is made up, and no file of the rename is forgotten.
  claim if succeeds {
    every change in result.to_write { is_part(change, canceled) }
  }

  claim if succeeds {
    every change in canceled.restored + canceled.left_alone {
      result.to_write.has(change) or result.left_alone.has(change)
    }
  }

  // A file that the cancel restored is only passed over if it has the rename's bytes already.
  claim if succeeds {
    every change in canceled.restored {
      result.to_write.has(change) or project.holds(_, change.path, change.after) returned true
    }
  }

  claim if succeeds { leaves_no_old_name(helpers, canceled, sources) }

  var ready = RedoPlan {}, changed = List<Text>()
  for change in canceled.restored {
    if project.holds(root, change.path, change.before) {
      ready.to_write.push(change)
    } else if project.holds(root, change.path, change.after) {
      ready.left_alone.push(change)
    } else {
      changed.push(change.path)
    }
  }

  old_names = list_old_names(canceled.passed, helpers)
  for change in canceled.left_alone {
    if project.holds(root, change.path, change.before) {
      ready.to_write.push(change)
    } else if sources.get(change.path) is some(source)
        and has_gained(old_names, change, source, helpers) {
      changed.push(change.path)
    } else {
      ready.left_alone.push(change)
    }
  }

  own = Set.of(
    canceled.restored.map(change => change.path) + canceled.left_alone.map(change => change.path)
  )
  strays = find_strays(canceled, own, old_names, helpers, sources)
  if not (changed.is_empty() and strays.is_empty()) { fail Obstacle.changed(changed + strays) }
  if find_collision(canceled, own, helpers, sources) is some(collision) {
    fail Obstacle.collides(collision)
  }

  ready
}

// The relatives that the rename's own summary may not have counted, since their files have been
// saved since it began.
pub fn find_leftovers(
  settings: Config,
  passed: Passed,
  ready: RedoPlan,
  sources: Sources,
) -> List<Leftover> {
  written = Set.of(ready.to_write.map(change => change.path[..]))
  saved = sources.filter((path, source) => {
    history.was_saved_since_rename(source, passed) and not written.has(path)
  })

  related = relatives.find(settings.helpers, passed.renames, saved)

  // A redo doesn't write these files, so it leaves what a rename would that had no edits for them.
  unedited = answers.unedited(saved, relatives.locate(related, settings.helpers, saved))
  leftovers.find(passed.renames, settings.helpers, unedited, Blocks())
}
