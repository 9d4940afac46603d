// The project's settings: its helpers, its check, and what to skip.
import glob
import json { Json }
import ./styles { Hyphens, Style }

pub const file_name = ".spoken-rename.json"

// A program and its arguments.
pub type CommandLine = List<Text> where it.size > 0, "needs a program"

fn read_pattern(text: Str) -> glob.Pattern? {
  glob.Pattern.read(text, glob.Options {}) catch _ { return none }
}

pub type Pattern = Text
  where read_pattern(it) is not none, "has to be a pattern, such as *.py or docs/**"

pub type Patterns = List<Pattern> where it.size > 0, "needs a pattern"
pub type Styles = List<Style> where it.size > 0, "needs a style"

// A helper with no command is the built-in one.
pub data Helper is Json { name: Text, files: Patterns, styles: Styles, command: CommandLine? }

pub type Helpers = List<Helper> where it.size > 0, "needs a helper"

// `skip` has rules like those of .gitignore.
pub data Config is Json { helpers: Helpers, check: CommandLine, skip: List<Text> = [] }

pub fn parse(text: [u8]) -> Config { json.decode_strict<Config>(text) }

// What a hyphen does in the helper's own language.
pub fn Helper.hyphens(self) -> Hyphens {
  claim (result is :join) == @styles.has(:kebab)

  styles.hyphens_in(@styles)
}

pub fn Helper.patterns(self) -> List<glob.Pattern> {
  @files.map(text => read_pattern(text) else panic("a Pattern is valid"))
}
