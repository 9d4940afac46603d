// Sets aside a save of the user's that can't be put back, and remembers it until it's spoken of.
import io
import system
import ./project { state_folder }

// `owner` is the file that the save belongs to, if that's known.
pub data Rescue { number: Int, owner: Text? }

pub fn Rescue.path(self) -> Text {
  claim project.is_own(result)

  ".spoken-rename/rescued-{@number}"
}

// This file names the owner. If the process is killed, the next one finds it and tells the user.
fn Rescue.note(self) -> Text {
  claim project.is_own(result)

  ".spoken-rename/untold-{@number}"
}

// What this process has set aside. It's in memory too, since the disk may fail.
pub type Rescues { made: List<Rescue> = [] }

pub fn Rescues.new() -> Rescues { Rescues {} }

pub fn Rescues.set_aside(edit self, root: io.Folder, draft: Str, owner: Text?) {
  var rescue = Rescue { number: 1, owner }
  while root.exists(rescue.path()) { rescue.number += 1 }
  root.save(rescue.note(), owner else "") catch _ {}  // A full disk mustn't stop the rescue.
  root.rename(draft, rescue.path(), durable: false)
  @made.push(rescue)
  Log.line(
    "A save of yours may be missing from its file. It's in {system.unquoted_line(rescue.path())}."
  )
  root.sync(state_folder)
}

// Adds those of processes that were killed.
fn Rescues.read_notes(edit self, root: io.Folder) {
  for name in root.list_names(state_folder) {
    number = name.strip_prefix("untold-")?.to_int() else continue
    var rescue = Rescue { number, owner: none }
    if @made.any(made => made.number == number) or not root.exists(rescue.path()) { continue }
    owner = root.read_text(rescue.note())
    if not owner.is_empty() { rescue.owner = owner }
    @made.push(rescue)
  }
}

// Returns the saves that the caller now has to speak of. A note that can't be read or removed is
// left for the next command.
pub fn Rescues.take_untold(edit self, root: io.Folder) -> List<Rescue> {
  @read_notes(root) catch _ {}
  for rescue in @made {
    root.remove(rescue.note(), durable: false) catch _ {}
  }

  replace(edit @made, [])
}
