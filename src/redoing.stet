// Works out what it takes to put a canceled rename back, in the project as it is now.
import io
import ./journal { Redo }
import ./plan { Change }
import ./project

// Why the rename can't be put back.
pub type Obstacle = changed(paths: List<Text>)

// Returns the changes to write as `restored`, and the files that still have the rename as
// `waiting`. `left_alone` are the changes that the cancel couldn't undo.
pub fn prepare(root: io.Folder, redo: Redo, left_alone: [Change]) -> Redo {
  var ready = Redo { ..redo, restored: [], waiting: [], canceled_at: none }, changed = List<Text>()
  for change in redo.restored {
    found = project.contents(root, change.path)
    if found == change.before {
      ready.restored.push(change)
    } else if found == change.after {
      ready.waiting.push(change)
    } else {
      changed.push(change.path)
    }
  }

  for change in left_alone {
    found = project.contents(root, change.path)
    if found == change.before { ready.restored.push(change) } else { ready.waiting.push(change) }
  }

  if not changed.is_empty() { fail Obstacle.changed(changed) }
  ready
}
