// These tests run the real main on a simulated machine, with helpers and a check that take time.
import exec { Script }
import json
import tasks
import server/scenarios { CommandResult, read_file, run_command, start_command, wait, write_file }
import ./config { Helper }
import ./helpers { Question }
import ./project { Sources }
import ./samples

const settings = `
  {
    "helpers": [
      {"name": "python", "files": ["*.py"], "styles": ["snake"], "command": ["python-helper"]},
      {"name": "web", "files": ["*.js"], "styles": ["camel"], "command": ["web-helper"]},
      {"name": "style", "files": ["*.css"], "styles": ["kebab"]}
    ],
    "check": ["check"]
  }
  `

const cart = "cart id to basket id"
const paths: List<Text> = ["a.css", "b.py", "web/c.js"]
const originals: List<Text?> = [".cart-id \{\}\r\n", "cart_id = 1", "f(cartId)\n"]
const renamed: List<Text?> = [".basket-id \{\}\r\n", "basket_id = 1", "f(basketId)\n"]
const success = "Renamed cart id to basket id, in 3 files. The check passed.\n"

fn texts() -> List<Text?> { paths.map(path => read_file(path)) }

// Reads its files after a second, and answers when `delay` is over.
fn slow_helper(style: Str, delay: Duration) {
  question = json.decode<Question>(io.read_stdin())
  _ = tasks.sleep(1s)
  root = io.Folder.open_to_read(".")
  var sources = Sources()
  for path in question.files { sources[path] = samples.source(root.read_text(path), []) }
  _ = tasks.sleep(delay - 1s)

  helper = Helper { name: style, files: ["*"], styles: [:snake], command: none }
  Console.print(json.encode(helpers.match_names(question, helper, sources)))
}

fn other_program(name: Str) -> u8 {
  {
    match name {
      "python-helper" => slow_helper(name, 10s)
      "web-helper" => slow_helper(name, 5s)
      else => {
        _ = tasks.sleep(10s)
        if io.exists("broken") { return 1 }
      }
    }
  } catch _ {
    return 1
  }

  0
}

// A run that nothing disturbs asks for 10 seconds, and then checks for 10 more.
fn in_project(scene: fn()) {
  scenarios.run(main, autostart: false, other_programs: other_program, () => {
    write_file(".spoken-rename.json", settings)
    for at, path in paths { write_file(path, originals[at] else "") }
    scene()
  })
}

fn says(arguments: Str) -> (Int, Text) {
  result = run_command(arguments)
  (result.exit_code, result.stdout)
}

test "a rename goes through every language, and is checked" with scenarios {
  in_project(() => {
    expect run_command(cart) == CommandResult { stdout: success, stderr: "Checking.\n" }
    expect texts() == renamed
  })
}

test "a blocked rename is skipped, and the others go ahead" with scenarios {
  in_project(() => {
    expect says("f to g, {cart}, h to i")
      == (
        1,
        """
          Renamed f to g, and cart id to basket id, in 3 files. The check passed.
          Skipped h to i, because the old name wasn't found.

          """,
      )
    expect says("g to basket id").1
      .starts_with("Nothing was changed.\nSkipped g to basket id, because the new name")
    expect read_file("web/c.js") == "g(basketId)\n"
  })
}

test "a failed check undoes everything" with scenarios {
  in_project(() => {
    write_file("broken", "")
    expect says(cart) == (1, "The check failed.\nRestored 3 files.\n")
    expect texts() == originals
  })
}

test "a failed helper leaves every language as it was" with scenarios {
  in_project(() => {
    Exec.register("web-helper", Script { code: 1 })
    expect says(cart) == (1, "The web helper failed.\nNo file needed restoring.\n")
    expect texts() == originals
  })
}

test "a file that changes during the check is named" with scenarios {
  in_project(() => {
    process = start_command(cart)
    wait(15s)
    write_file("b.py", "cart_id = 2")
    expect process.wait_for_exit(1m) == 1
    expect process.stdout() == "{success}Look at b dot py, which changed during the check.\n"
  })
}

test "a second rename is refused while one is running" with scenarios {
  in_project(() => {
    first = start_command(cart)
    wait(2s)
    expect says("f to g") == (2, "Another rename is running.\n")
    expect first.wait_for_exit(1m) == 0 and texts() == renamed
  })
}

test "an unclear list or bad settings change nothing" with scenarios {
  in_project(() => {
    expect says("{cart} and f") == (2, "I heard f. Say an old name, then to, then a new name.\n")
    write_file(".spoken-rename.json", settings.replace(`["check"]`, "[]"))
    expect says(cart) == (2, "The settings have a mistake: \"check\": needs a program.\n")
    scenarios.remove_file(".spoken-rename.json")
    expect says(cart) == (2, "This folder has no settings. Put them in .spoken-rename.json.\n")
    expect texts() == originals
  })
}
