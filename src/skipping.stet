// Decides which files and folders a rename leaves out.
import glob { Gitignore }
import system
import ./config { Config }
import ./project

// `own` are the program's rules and the settings', which overrule every .gitignore.
pub type Rules { own: Gitignore, by_folder: Map<Text, Gitignore> = Map() }

pub fn Rules.new(settings: Config) -> Rules {
  // A later rule wins, so the settings can bring back anything but the last two.
  rules = [".*"] + settings.skip + [".git", project.state_folder]
  Rules { own: glob.parse_gitignore(rules.join("\n")) }
}

// `prefix` begins every path in the file's folder, so it's "web/", or "" at the top.
pub fn Rules.add_gitignore(edit self, prefix: Str, contents: [u8]) {
  @by_folder[prefix] = glob.parse_gitignore(system.decode_file_name(contents))
}

// For a path whose folders aren't skipped. The deepest .gitignore with a rule for it decides.
// glob.GitignoreTree won't do, since it can't look inside a folder that `skip` has brought back.
pub fn Rules.skips(self, path: Str, is_folder: Bool) -> Bool {
  var verdict = @own.last_match(path, is_folder)
  for end in reverse 0..path.size {
    if verdict is not :unmatched { break }
    if end > 0 and path[end - 1] != '/' { continue }
    if @by_folder.get(path[..end]) is some(rules) {
      verdict = rules.last_match(path[end..], is_folder)
    }
  }

  verdict is :ignored
}
