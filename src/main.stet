// spoken-rename WORD...
import cli
import io
import printf
import ./commands { Report }
import ./summary

// Carries a dictated list of renames through the project in this folder.
data Options { words: List<Text> }

Options is cli.Cli { words as "WORD" }

fn main() -> u8 {
  options = cli.read<Options>("spoken-rename") catch e { return cli.report(e) }
  report = commands.obey(options.words.join(" ")) catch e {
    match e {
      Report(refusal) => refusal
      io.Error(error) => commands.refusal(summary.file_error(error.path, error.reason))
    }
  }

  for sentence in report.sentences { Console.print(printf.replace_control_chars(sentence)) }
  report.ending.exit_code
}
