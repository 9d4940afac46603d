// Values that several modules' tests use.
import system
import ./dictation { Rename }
import ./project { Source }

pub fn source(text: Str, helpers: [Size]) -> Source {
  modified = system.FileTime.from_seconds(0)
  stat = system.Stat { kind: :file, size: text.size, modified, device: 0, inode: 0 }
  Source { bytes: copy text.bytes, stat, helpers }
}

pub fn renames(said: Str) -> List<Rename> {
  dictation.parse(said) catch _ { panic("misheard") }
}
