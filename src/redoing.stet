// Works out what it takes to put a canceled rename back, in the project as it is now.
part rules/redoing

import io
import ./collisions { Collision }
import ./config { Config, Helper }
import ./dictation { Rename }
import ./encoded
import ./helpers { Answers }
import ./journal { Passed, Redo }
import ./leftovers { Leftover }
import ./plan { Blocks, Change }
import ./project { Source, Sources }
import ./relatives
import ./styles { Names }

// Some disks round a file's time down by this much.
const coarsest_disk_clock = 2s

// Why the rename can't be put back.
pub type Obstacle = changed(paths: List<Text>) | collides(Collision)

// What a redo will need to know about a run, since it asks no helper.
pub fn describe(
  renames: [Rename],
  blocks: Blocks,
  helpers: [Helper],
  answers: Answers,
  began_at: Moment,
) -> Passed {
  var made = List<Rename>(), old_names = Set<Text>(), new_names = Set<Text>()
  for id, rename in renames {
    if blocks.has(id) { continue }
    made.push(rename)
    for use in collisions.find_uses(id, rename, helpers, answers) {
      old_names.add(use.spelling.from)
      if not rename.is_forced { new_names.add(use.spelling.to) }
    }
  }

  Passed { renames: made, began_at, old_names: old_names.keys(), new_names: new_names.keys() }
}

// Where any of the names stands in this version of the source, for each of its helpers.
fn places(names: Names, text: [u8], source: Source, helpers: [Helper]) -> List<Size> {
  source.helpers.flat_map(at => {
    styles.find_names(text, names, helpers[at].styles).values().flat_map(starts => starts)
  })
}

// A file that the cancel left alone may have lost the rename, as when the user took it out by hand.
fn has_gained(old_names: Names, change: Change, source: Source, helpers: [Helper]) -> Bool {
  places(old_names, source.bytes, source, helpers).size
    > places(old_names, change.after, source, helpers).size
}

// If so, a new name in the file means what was renamed, as it does in what the check builds.
fn was_saved_while_in_place(source: Source, redo: Redo) -> Bool {
  saved_at = source.stat.modified.moment()
  redo.canceled_at is some(end) and redo.passed.began_at - coarsest_disk_clock <= saved_at < end
}

// `own` are the paths of the rename's files.
fn find_collision(redo: Redo, own: Set<Text>, helpers: [Helper], sources: Sources) -> Collision? {
  new_names = styles.names_of(redo.passed.new_names)
  for path, source in sources {
    if own.has(path) or was_saved_while_in_place(source, redo) { continue }
    start = places(new_names, source.bytes, source, helpers).min() else continue
    return :name_in_use(path, source.bytes[..start].count(byte => byte == '\n') + 1)
  }

  none
}

// The change is one of those that the canceled rename made.
pub spec fn is_part(change: Change, redo: Redo, left_alone: [Change]) -> Bool {
  redo.restored.has(change) or left_alone.has(change)
}

// Returns the changes to write as `restored`, and the files that still have the rename as
// `waiting`. `left_alone` are the changes that the cancel couldn't undo.
pub fn prepare(
  root: io.Folder,
  helpers: [Helper],
  redo: Redo,
  left_alone: [Change],
  sources: Sources,
) -> Redo {
  // Nothing is made up, and no file of the rename is forgotten.
  claim if succeeds {
    every change in result.restored { is_part(change, redo, left_alone) }
  }

  claim if succeeds {
    every change in redo.restored + left_alone {
      result.restored.has(change) or result.waiting.has(change)
    }
  }

  // A file that the cancel restored is only passed over if it has the rename's bytes already.
  claim if succeeds {
    every change in redo.restored {
      result.restored.has(change) or project.holds(_, change.path, change.after) returned true
    }
  }

  claim if succeeds { leaves_no_old_name(helpers, redo, left_alone, sources) }

  var ready = Redo { passed: redo.passed }, changed = List<Text>()
  for change in redo.restored {
    if project.holds(root, change.path, change.before) {
      ready.restored.push(change)
    } else if project.holds(root, change.path, change.after) {
      ready.waiting.push(change)
    } else {
      changed.push(change.path)
    }
  }

  old_names = styles.names_of(redo.passed.old_names)
  for change in left_alone {
    if project.holds(root, change.path, change.before) {
      ready.restored.push(change)
    } else if sources.get(change.path) is some(source)
        and has_gained(old_names, change, source, helpers) {
      changed.push(change.path)
    } else {
      ready.waiting.push(change)
    }
  }

  if not changed.is_empty() { fail Obstacle.changed(changed) }
  own = Set.of(ready.restored.map(change => change.path) + ready.waiting.map(change => change.path))
  if find_collision(redo, own, helpers, sources) is some(collision) {
    fail Obstacle.collides(collision)
  }

  ready
}

// The relatives that the rename's own summary may not have counted, since their files have been
// saved since it began.
pub fn find_leftovers(settings: Config, ready: Redo, sources: Sources) -> List<Leftover> {
  written = Set.of(ready.restored.map(change => change.path[..]))
  saved = sources.filter((path, source) => {
    source.stat.modified.moment() > ready.passed.began_at and not written.has(path)
  })

  related = relatives.find(settings.helpers, ready.passed.renames, saved)
  unedited = helpers.gather([], saved, relatives.locate(related, settings.helpers, saved))
  leftovers.find(ready.passed.renames, settings.helpers, unedited, Blocks())
}
