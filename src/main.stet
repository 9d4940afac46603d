// spoken-rename WORD...
import cli
import ./dictation

// Carries a dictated list of renames through the project in this folder.
data Options { words: List<Text> }

Options is cli.Cli { words as "WORD" }

fn main() -> u8 {
  options = cli.read<Options>("spoken-rename") catch e { return cli.report(e) }
  renames = dictation.parse(options.words.join(" ")) catch e {
    Console.print(e.spoken())
    return 2
  }

  for rename in renames { Console.print("I heard {rename.spoken()}.") }
  0
}
