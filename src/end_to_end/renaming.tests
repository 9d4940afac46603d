// A list that goes through, and the helpers, checks and settings that stop one.
import exec { Script }
import json
import server/scenarios { CommandResult, read_file, run_command, start_command, wait, write_file }
import /src/config { Config, Helper }
import /src/main {
  built_in_helper, cart, in_empty_project, in_project, one_helper, originals, renamed, says,
  settings, success, texts,
}

test "a rename goes through every language, and is checked" with scenarios {
  in_project(() => {
    expect run_command(cart) == CommandResult { stdout: success, stderr: "Asking.\nChecking.\n" }
    expect texts() == renamed
  })
}

test "a blocked rename is skipped, and the others go ahead" with scenarios {
  in_project(() => {
    expect says("f to g, {cart}, h to i")
      == (
        1,
        """
          Renamed f to g, and cart id to basket id, in 3 files. The check passed.
          Skipped h to i, because the old name wasn't found.

          """,
      )
    expect says("g to basket id").1
      .starts_with("Nothing was changed.\nSkipped g to basket id, because the new name")
    expect read_file("web/c.js") == "g(basketId)\n"
  })
}

test "a failed check undoes everything" with scenarios {
  in_project(() => {
    write_file("broken", "")
    expect says(cart) == (1, "The check failed.\nRestored 3 files.\n")
    expect texts() == originals
  })
}

test "a check that doesn't exit with 0 hasn't passed, whatever it prints" with scenarios {
  in_project(() => {
    (script, said) = each(
      (Script { code: 2, steps: [:stdout("The check passed.")] }, "The check failed."),
      (Script { code: 255 }, "The check failed."),
      (Script { runnable: false }, "The check couldn't be started."),
    )
    Exec.register("check", script)
    expect says(cart) == (1, "{said}\nRestored 3 files.\n") and texts() == originals
  })
}

test "a failed helper leaves every language as it was" with scenarios {
  in_project(() => {
    Exec.register("web-helper", Script { code: 1 })
    expect says(cart) == (1, "The web helper failed.\nNothing was changed.\n")
    expect texts() == originals
  })
}

test "a second rename is refused while one is running" with scenarios {
  in_project(() => {
    first = start_command(cart)
    wait(2s)
    expect says("f to g") == (2, "Another rename is running. Say cancel to stop it.\n")
    expect first.wait_for_exit(1m) == 0 and texts() == renamed
  })
}

test "an unclear list or bad settings change nothing" with scenarios {
  in_project(() => {
    expect says("{cart} and f") == (2, "I heard f. Say an old name, then to, then a new name.\n")
    write_file(".spoken-rename.json", settings.replace(`["check"]`, "[]"))
    expect says(cart) == (2, "The settings have a mistake: \"check\": needs a program.\n")
    scenarios.remove_file(".spoken-rename.json")
    expect says(cart) == (2, "This folder has no settings. Put them in .spoken-rename.json.\n")
    expect texts() == originals
  })
}

test "what a folder's own .gitignore ignores is neither renamed nor a collision" with scenarios {
  in_empty_project(() => {
    write_file(config.file_name, one_helper(["*.py", "*.js"], [:snake, :camel]))
    write_file(".gitignore", "*.gen.js\n")
    write_file("web/.gitignore", "node_modules/\n/out.js\n!keep.gen.js\n")
    write_file("web/node_modules/lib/i.js", "cart, basket\n")
    seen: List<Text> = ["out.js", "web/a.js", "web/keep.gen.js", "web/src/out.js"]
    ignored: List<Text> = ["keep.gen.js", "web/other.gen.js", "web/out.js"]
    for path in seen + ignored { write_file(path, "cart\n") }

    expect says("cart to basket") == (0, "Renamed cart to basket, in 4 files. The check passed.\n")
    for path in seen { expect read_file(path) == "basket\n" }
    for path in ignored { expect read_file(path) == "cart\n" }
    expect read_file("web/node_modules/lib/i.js") == "cart, basket\n"
  })
}

// The built-in helper has every Python file, and shares `path` with the program "second".
fn use_second_helper(path: Str) {
  second = Helper { name: "second", files: [path], styles: [:snake], command: ["second"] }
  helpers: config.Helpers = [built_in_helper(["*.py"], [:snake]), second]
  write_file(config.file_name, json.encode(Config { helpers, check: ["check"] }))
}

fn answering(edits: [Str]) -> Script {
  Script { steps: [:read_to_end, :stdout("\{\"edits\": [{edits.join(", ")}]\}")] }
}

test "identical edits are made once, and those that disagree skip their rename" with scenarios {
  in_empty_project(() => {
    use_second_helper("a.py")
    Exec.register("second", answering([
      `{"rename": 0, "file": "a.py", "start": 0, "from": "cart", "to": "basket"}`,
      `{"rename": 1, "file": "a.py", "start": 7, "from": "order", "to": "sales"}`,
    ]))
    write_file("a.py", "cart = order\n")
    write_file("b.py", "print(order)\n")
    done = "Renamed cart to basket, in 1 file. The check passed.\n"
    expect says("cart to basket and order to sale")
      == (1, "{done}Skipped order to sale, because overlapping edits disagree in a dot py.\n")
    expect says("keep") == (0, "Kept the files as they are.\n")
    expect says("cancel") == (0, "Nothing is left to undo.\n")
    expect read_file("a.py") == "basket = order\n" and read_file("b.py") == "print(order)\n"
  })
}

test "an edit that doesn't fit its file stops the run" with scenarios {
  in_empty_project(() => {
    use_second_helper("b.py")
    Exec.register("second", answering([
      `{"rename": 0, "file": "b.py", "start": 5, "from": "cart", "to": "basket"}`,
    ]))
    write_file("a.py", "cart = 1\n")
    write_file("b.py", "print(cart)\n")
    expect says("cart to basket")
      == (1, "The second helper gave an edit that doesn't fit its file.\nNothing was changed.\n")
    expect read_file("a.py") == "cart = 1\n" and read_file("b.py") == "print(cart)\n"
  })
}

test "a second to in one rename refuses the whole list" with scenarios {
  in_empty_project(() => {
    write_file(config.file_name, one_helper(["*.py"], [:snake]))
    write_file("a.py", "cart = time_to_live\n")
    expect says("cart to basket and time to live to lifetime")
      == (2, "I heard time to live to lifetime. Say literal to where to is part of a name.\n")
    expect read_file("a.py") == "cart = time_to_live\n"
  })
}
