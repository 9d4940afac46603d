// What the tests in end_to_end/ share. They run the real main on a simulated machine, with helpers
// and a check that take time.
import json
import sim
import tasks
import server/scenarios { read_file, run_command, write_file }
import ./built_in
import ./config { Config, Helper }
import ./project { Sources }
import ./protocol { Question }
import ./samples

pub const settings = `
  {
    "helpers": [
      {"name": "python", "files": ["*.py"], "styles": ["snake"], "command": ["python-helper"]},
      {"name": "web", "files": ["*.js"], "styles": ["camel"], "command": ["web-helper"]},
      {"name": "style", "files": ["*.css"], "styles": ["kebab"]}
    ],
    "check": ["check"]
  }
  `

pub const three_languages = `
  {
    "helpers": [
      {"name": "python", "files": ["*.py"], "styles": ["snake", "pascal", "screaming"]},
      {"name": "web", "files": ["*.js"], "styles": ["camel", "pascal", "screaming"]},
      {"name": "css", "files": ["*.css"], "styles": ["kebab"]}
    ],
    "check": ["check"]
  }
  `

pub const shared_pages = `
  {
    "helpers": [
      {"name": "web", "files": ["*.{js,html}"], "styles": ["camel", "pascal"]},
      {"name": "css", "files": ["*.{css,html}"], "styles": ["kebab"]}
    ],
    "check": ["check"]
  }
  `

pub fn built_in_helper(files: config.Patterns, styles: config.Styles) -> Helper {
  Helper { name: "built-in", files, styles, command: none }
}

// Settings whose only helper is the built-in one.
pub fn one_helper(files: config.Patterns, styles: config.Styles) -> Text {
  json.encode(Config { helpers: [built_in_helper(files, styles)], check: ["check"] })
}

pub const cart = "cart id to basket id"
pub const paths: List<Text> = ["a.css", "b.py", "web/c.js"]
pub const spoken_paths: List<Text> = ["a dot css", "b dot py", "c dot js in web"]
pub const originals: List<Text?> = [".cart-id \{\}\r\n", "cart_id = 1", "f(cartId)\n"]
pub const renamed: List<Text?> = [".basket-id \{\}\r\n", "basket_id = 1", "f(basketId)\n"]
pub const success = "Renamed cart id to basket id, in 3 files. The check passed.\n"
pub const redo_success = "Put the rename back, in 3 files. The check passed.\n"
pub const nothing_to_redo = "Nothing is left to redo.\n"
pub const still_in_place = "The last rename is still in place.\n"

pub fn texts() -> List<Text?> { paths.map(path => read_file(path)) }

pub fn says(arguments: Str) -> (Int, Text) {
  result = run_command(arguments)
  (result.exit_code, result.stdout)
}

// Reads its files after a second, and answers when `delay` is over.
fn slow_helper(name: Str, delay: Duration) {
  question = json.decode<Question>(io.read_stdin())
  io.append_lines("./{name}.log", "{question.files.join(" ")}\n")
  _ = tasks.sleep(1s)
  root = io.Folder.open_to_read(".")
  var sources = Sources()
  for path in question.files { sources[path] = samples.source(root.read_text(path), [0]) }
  _ = tasks.sleep(delay - 1s)

  helper = Helper { name, files: ["*"], styles: [:snake], command: none }
  Console.print(json.encode(built_in.match_names(question, 0, [helper], sources)))
}

pub fn questions_to(program: Str) -> Text? { read_file("{program}.log") }

fn other_program(name: Str) -> u8 {
  {
    match name {
      "python-helper" => slow_helper(name, 10s)
      "web-helper" => slow_helper(name, 5s)
      else => {
        _ = tasks.sleep(10s)
        if io.exists("broken") { return 1 }
      }
    }
  } catch _ {
    return 1
  }

  0
}

pub fn in_empty_project(scene: fn()) {
  scenarios.run(main, autostart: false, other_programs: other_program, scene)
}

// A run that nothing disturbs asks for 10 seconds, and then checks for 10 more.
pub fn in_project(scene: fn()) {
  in_empty_project(() => {
    write_file(".spoken-rename.json", settings)
    for at, path in paths { write_file(path, originals[at] else "") }
    scene()
  })
}

pub fn after_a_cancel(scene: fn()) {
  in_project(() => {
    expect says(cart) == (0, success)
    expect says("cancel") == (0, "Restored 3 files.\n")
    scene()
  })
}

// Each file has a path, its text, and what that has to become.
pub fn expect_run(
  said: Str,
  files: [(Str, Str, Str)],
  exit_code: Int,
  sentences: [Str],
  languages: Str = three_languages,
) {
  in_empty_project(() => {
    write_file(".spoken-rename.json", languages)
    for (path, before, _) in files { write_file(path, before) }
    expect says(said) == (exit_code, "{sentences.join("\n")}\n")
    for (path, _, after) in files { expect read_file(path) == after }
    expect says("cancel").0 == 0
    for (path, before, _) in files { expect read_file(path) == before }
  })
}

const most_file_operations = 600

// Runs the test once for each of the program's file operations during `work`, and pauses it there
// for `act`. The second result is none if `work` ended before that operation.
pub fn at_each_file_operation<A, B>(
  work: concurrent fn() -> A,
  act: concurrent fn() -> B,
) -> (A, B?) {
  operation = each(1..=most_file_operations)
  (result, acted) = sim.pause_at_file_operation(operation, 1m, () => work(), _ => act())
  if operation == most_file_operations { expect acted is none }  // So none was left out.
  (result, acted)
}

pub type Way = word | signal | other_terminal

pub type Picks = List<u8> where it.size <= 8

pub fn picked(picks: Picks, choices: [Text]) -> Text {
  picks.map(pick => choices[pick % choices.size]).join("")
}
