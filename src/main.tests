// These tests run the real main on a simulated machine, with helpers and a check that take time.
import exec { Script }
import json
import sim
import tasks
import server/scenarios {
  CommandResult, HostProcess, main_host, read_file, run_command, start_command, wait, write_file,
}
import ./config { Config, Helper }
import ./helpers { Question }
import ./project { Sources }
import ./samples
import ./styles { Style }

const settings = `
  {
    "helpers": [
      {"name": "python", "files": ["*.py"], "styles": ["snake"], "command": ["python-helper"]},
      {"name": "web", "files": ["*.js"], "styles": ["camel"], "command": ["web-helper"]},
      {"name": "style", "files": ["*.css"], "styles": ["kebab"]}
    ],
    "check": ["check"]
  }
  `

const cart = "cart id to basket id"
const paths: List<Text> = ["a.css", "b.py", "web/c.js"]
const spoken_paths: List<Text> = ["a dot css", "b dot py", "c dot js in web"]
const originals: List<Text?> = [".cart-id \{\}\r\n", "cart_id = 1", "f(cartId)\n"]
const renamed: List<Text?> = [".basket-id \{\}\r\n", "basket_id = 1", "f(basketId)\n"]
const success = "Renamed cart id to basket id, in 3 files. The check passed.\n"

fn texts() -> List<Text?> { paths.map(path => read_file(path)) }

// Reads its files after a second, and answers when `delay` is over.
fn slow_helper(name: Str, delay: Duration) {
  question = json.decode<Question>(io.read_stdin())
  io.append_lines("./{name}.log", "{question.files.join(" ")}\n")
  _ = tasks.sleep(1s)
  root = io.Folder.open_to_read(".")
  var sources = Sources()
  for path in question.files { sources[path] = samples.source(root.read_text(path), [0]) }
  _ = tasks.sleep(delay - 1s)

  helper = Helper { name, files: ["*"], styles: [:snake], command: none }
  Console.print(json.encode(helpers.match_names(question, 0, [helper], sources)))
}

fn other_program(name: Str) -> u8 {
  {
    match name {
      "python-helper" => slow_helper(name, 10s)
      "web-helper" => slow_helper(name, 5s)
      else => {
        _ = tasks.sleep(10s)
        if io.exists("broken") { return 1 }
      }
    }
  } catch _ {
    return 1
  }

  0
}

fn in_empty_project(scene: fn()) {
  scenarios.run(main, autostart: false, other_programs: other_program, scene)
}

// A run that nothing disturbs asks for 10 seconds, and then checks for 10 more.
fn in_project(scene: fn()) {
  in_empty_project(() => {
    write_file(".spoken-rename.json", settings)
    for at, path in paths { write_file(path, originals[at] else "") }
    scene()
  })
}

// Settings whose only helper is the built-in one.
fn one_helper(files: config.Patterns, styles: config.Styles) -> Text {
  json.encode(Config { helpers: [built_in(files, styles)], check: ["check"] })
}

fn built_in(files: config.Patterns, styles: config.Styles) -> Helper {
  Helper { name: "built-in", files, styles, command: none }
}

fn says(arguments: Str) -> (Int, Text) {
  result = run_command(arguments)
  (result.exit_code, result.stdout)
}

test "a rename goes through every language, and is checked" with scenarios {
  in_project(() => {
    expect run_command(cart) == CommandResult { stdout: success, stderr: "Asking.\nChecking.\n" }
    expect texts() == renamed
  })
}

test "a blocked rename is skipped, and the others go ahead" with scenarios {
  in_project(() => {
    expect says("f to g, {cart}, h to i")
      == (
        1,
        """
          Renamed f to g, and cart id to basket id, in 3 files. The check passed.
          Skipped h to i, because the old name wasn't found.

          """,
      )
    expect says("g to basket id").1
      .starts_with("Nothing was changed.\nSkipped g to basket id, because the new name")
    expect read_file("web/c.js") == "g(basketId)\n"
  })
}

test "a failed check undoes everything" with scenarios {
  in_project(() => {
    write_file("broken", "")
    expect says(cart) == (1, "The check failed.\nRestored 3 files.\n")
    expect texts() == originals
  })
}

test "a check that doesn't exit with 0 hasn't passed, whatever it prints" with scenarios {
  in_project(() => {
    (script, said) = each(
      (Script { code: 2, steps: [:stdout("The check passed.")] }, "The check failed."),
      (Script { code: 255 }, "The check failed."),
      (Script { runnable: false }, "The check couldn't be started."),
    )
    Exec.register("check", script)
    expect says(cart) == (1, "{said}\nRestored 3 files.\n") and texts() == originals
  })
}

test "a failed helper leaves every language as it was" with scenarios {
  in_project(() => {
    Exec.register("web-helper", Script { code: 1 })
    expect says(cart) == (1, "The web helper failed.\nNothing was changed.\n")
    expect texts() == originals
  })
}

test "a file that changes during the check is named" with scenarios {
  in_project(() => {
    process = start_command(cart)
    wait(15s)
    write_file("b.py", "cart_id = 2")
    expect process.wait_for_exit(1m) == 1
    expect process.stdout() == "{success}Look at b dot py, which changed during the check.\n"
  })
}

test "many files that change during the check are counted, and listed on standard error"
    with scenarios {
  in_project(() => {
    process = start_command(cart)
    wait(15s)
    for n in reverse 1..=5 { write_file("dist/b{n}.js", "basketId") }
    expect process.wait_for_exit(1m) == 1
    expect process.stdout()
      == "{success}Look at 5 files that changed during the check, starting with b1 dot js in dist.\n"
    for n in 1..=5 { expect process.stderr().contains("dist/b{n}.js") }
  })
}

test "the built-in helper leaves a file that isn't text alone, and says so" with scenarios {
  in_project(() => {
    write_file(".spoken-rename.json", settings.replace(`"*.css"`, `"*.css", "docs/**"`))
    database = concat(["SQLite format 3", [0, 16], "(cart-id)", [0xff]])
    write_file("docs/shop.db", database)
    write_file("docs/logo.png", concat([[0x89], "PNG", [0, 0]]))
    said = says(cart)
    expect scenarios.read_file_bytes("docs/shop.db") == database and texts() == renamed
    expect said == (1, "{success}I only rename in text, so I left shop dot db in docs alone.\n")
  })
}

test "a second rename is refused while one is running" with scenarios {
  in_project(() => {
    first = start_command(cart)
    wait(2s)
    expect says("f to g") == (2, "Another rename is running. Say cancel to stop it.\n")
    expect first.wait_for_exit(1m) == 0 and texts() == renamed
  })
}

test "an unclear list or bad settings change nothing" with scenarios {
  in_project(() => {
    expect says("{cart} and f") == (2, "I heard f. Say an old name, then to, then a new name.\n")
    write_file(".spoken-rename.json", settings.replace(`["check"]`, "[]"))
    expect says(cart) == (2, "The settings have a mistake: \"check\": needs a program.\n")
    scenarios.remove_file(".spoken-rename.json")
    expect says(cart) == (2, "This folder has no settings. Put them in .spoken-rename.json.\n")
    expect texts() == originals
  })
}

fn questions_to(program: Str) -> Text? { read_file("{program}.log") }

test "only a file that changed meanwhile is asked about again" with scenarios {
  in_project(() => {
    process = start_command(cart)
    wait(each(500ms, 3s))  // Before its helper reads it, and after.
    write_file("b.py", "# mine\ncart_id = cart_id")
    expect process.wait_for_exit(1m) == 0 and process.stdout() == success
    expect process.stderr().contains("Asking again about")
    expect texts() == [renamed[0], "# mine\nbasket_id = basket_id", renamed[2]]
    expect questions_to("python-helper") == "b.py\nb.py\n"
  })
}

test "a new file is asked about, a removed one is dropped, and other helpers rest" with scenarios {
  in_project(() => {
    process = start_command(cart)
    wait(3s)
    write_file("new.py", "cart_id")
    scenarios.remove_file("b.py")
    expect process.wait_for_exit(1m) == 0
    expect process.stderr() == "Asking.\nAsking again about new dot py.\nChecking.\n"
    expect read_file("new.py") == "basket_id" and read_file("b.py") is none
    expect questions_to("web-helper") == "web/c.js\n"
    expect questions_to("python-helper") == "b.py\nnew.py\n"
  })
}

test "a helper that fails because its file has gone gets another try" with scenarios {
  in_project(() => {
    write_file("other.py", "cart_id")
    process = start_command(cart)
    wait(500ms)
    scenarios.remove_file("b.py")
    expect process.wait_for_exit(1m) == 0 and read_file("other.py") == "basket_id"
    expect questions_to("python-helper") == "b.py other.py\nother.py\n"
  })
}

test "a file that was empty when its helper read it, during a save, is asked about again"
    with scenarios {
  in_project(() => {
    process = start_command(cart)
    wait(500ms)
    write_file("b.py", "")
    wait(2s)
    write_file("b.py", originals[1] else "")
    expect process.wait_for_exit(1m) == 0 and texts() == renamed
  })
}

test "a collision that's typed meanwhile blocks the rename" with scenarios {
  in_project(() => {
    process = start_command(cart)
    wait(7s)
    write_file("web/c.js", "cartId + basketId")
    expect process.wait_for_exit(1m) == 1
    expect texts() == [originals[0], originals[1], "cartId + basketId"]
  })
}

const most_file_operations = 600

// Runs the test once for each of the program's file operations during `work`, and pauses it there
// for `act`. The second result is none if `work` ended before that operation.
fn at_each_file_operation<A, B>(work: concurrent fn() -> A, act: concurrent fn() -> B) -> (A, B?) {
  operation = each(1..=most_file_operations)
  (result, acted) = sim.pause_at_file_operation(operation, 1m, () => work(), _ => act())
  if operation == most_file_operations { expect acted is none }  // So none was left out.
  (result, acted)
}

test "a line that's added at any moment is kept, and no rename is left half-done" with scenarios {
  set_time_limit(120s)
  in_project(() => {
    (result, added) = at_each_file_operation(
      () => run_command(cart),
      () => {
        write_file("web/c.js", "// mine\n{read_file("web/c.js") else ""}")
      },
    )

    if added is none { return }
    expect result.stdout.starts_with(success)
    expect texts() == [renamed[0], renamed[1], "// mine\nf(basketId)\n"]
  })
}

test "if a run has to stop for the user's changes, each file that keeps the new name is named"
    with scenarios {
  set_time_limit(120s)
  in_project(() => {
    (result, saved) = at_each_file_operation(
      () => run_command(cart),
      () => {
        found = texts()
        for at in [0, 2] { write_file(paths[at], "mine {found[at] else ""}") }
        found
      },
    )

    found = saved else return
    if found[0] == renamed[0] and found[2] == originals[2] {
      expect result.exit_code == 1
        and result.stdout.starts_with("A file changed while I was writing.\n")
      expect result.stdout.contains("I left a dot css alone")
      expect texts() == ["mine .basket-id \{\}\r\n", originals[1], "mine f(cartId)\n"]
    } else {
      expect result.stdout.starts_with(success)
      expect texts() == ["mine .basket-id \{\}\r\n", renamed[1], "mine f(basketId)\n"]
    }
  })
}

test "a cancel ends the wait for a file that keeps changing" with scenarios {
  in_project(() => {
    process = start_command(cart)
    wait(3s)
    write_file("b.py", "cart_id = 2")
    wait(7500ms)
    expect process.stderr().ends_with("Asking again about b dot py.\n")
    process.type_text("cancel\n")
    expect process.wait_for_exit(100ms) == 3 and questions_to("python-helper") == "b.py\n"
    expect texts() == [originals[0], "cart_id = 2", originals[2]]
  })
}

test "cancel undoes a finished run, once" with scenarios {
  in_project(() => {
    expect says("cancel") == (0, "Nothing is left to undo.\n")
    expect says(cart) == (0, success)
    expect says("Undo.") == (0, "Restored 3 files.\n") and texts() == originals
    expect says("cancel") == (0, "Nothing is left to undo.\n")
  })
}

test "cancel leaves alone a file that the user has since changed, and names it" with scenarios {
  in_project(() => {
    expect says(cart) == (0, success)
    write_file("web/c.js", "mine")
    expect says("cancel")
      == (1, "Restored 2 files.\nI left c dot js in web alone, because it has changed since.\n")
    expect texts() == [originals[0], originals[1], "mine"]
  })
}

test "cancel reaches only the latest run that wrote a file, and none after keep" with scenarios {
  in_project(() => {
    expect says(cart) == (0, success)
    _ = says(each("f to g", "keep"))
    expect says("cancel").0 == 0 and says("cancel").0 == 0
    expect texts() == renamed
  })
}

test "a rename that's heard twice can still be undone" with scenarios {
  in_project(() => {
    expect says(cart) == (0, success)
    expect says(cart)
      == (1, "Nothing was changed.\nSkipped {cart}, because the old name wasn't found.\n")
    expect says("cancel") == (0, "Restored 3 files.\n") and texts() == originals
  })
}

test "after a crash, no rename starts until the user has chosen" with scenarios {
  in_project(() => {
    process = start_command(cart)
    wait(15s)
    process.signal(:kill)
    expect process.wait_for_exit(1m) is not none
    expect says("f to g").1.starts_with("The last rename was interrupted.")

    (word, expected) = each(("cancel", originals), ("keep", renamed))
    expect says(word).0 == 0 and texts() == expected
    expect says("f to g").0 == 0
  })
}

test "a cancel with a damaged record says so, and changes nothing" with scenarios {
  in_project(() => {
    expect says(cart) == (0, success)
    write_file(".spoken-rename/finished", "nonsense")
    expect says("cancel")
      == (
        1,
        "The undo record is damaged.\nSay cancel to try again, or keep to leave things as they are.\n",
      )
    expect texts() == renamed
  })
}

// As `git clean -x` does, since the folder is ignored.
fn remove_state_folder() {
  main_host().run_function(() => {
    io.remove_tree(project.state_folder) catch _ { panic("it can be removed") }
  })
}

test "a run can still be undone if the project is cleaned during its check" with scenarios {
  in_project(() => {
    process = start_command(cart)
    wait(15s)
    remove_state_folder()
    match each("passes", "fails", "is canceled") {
      "passes" => {
        expect process.wait_for_exit(1m) == 0 and process.stdout() == success
        expect says("cancel") == (0, "Restored 3 files.\n")
      }
      "fails" => {
        write_file("broken", "")
        expect process.wait_for_exit(1m) == 1
        expect process.stdout() == "The check failed.\nRestored 3 files.\n"
      }
      else => {
        expect says("cancel") == (0, "Canceled the running rename.\nIts files are as they were.\n")
        expect process.wait_for_exit(1s) == 3
      }
    }

    expect texts() == originals
  })
}

test "whenever its own files are removed, a run says truly what became of the user's"
    with scenarios {
  set_time_limit(120s)
  in_project(() => {
    is_broken = each(false, true)
    if is_broken { write_file("broken", "") }
    (result, removed) = at_each_file_operation(() => run_command(cart), () => remove_state_folder())

    if result.stdout == success {
      expect texts() == renamed and not is_broken
      return
    }

    // Only an undo that's itself disturbed may leave a file for the next one.
    for at, text in texts() {
      expect text == originals[at] or (is_broken and result.stdout.contains(spoken_paths[at]))
    }

    expect says("cancel").0 == 0 and texts() == originals
  })
}

test "whatever fails during a rename, cancel gives back every byte" with scenarios {
  set_time_limit(120s)
  in_project(() => {
    result = simulate(() => run_command(cart))
    if result.exit_code == 0 { expect texts() == renamed }
    expect says("cancel").0 == 0 and texts() == originals
    scenarios.power_loss()
    expect texts() == originals
  })
}

test "whatever fails during a cancel, another finishes it" with scenarios {
  in_project(() => {
    expect says(cart) == (0, success)
    result = simulate(() => run_command("cancel"))
    if result.exit_code == 0 { expect texts() == originals }
    expect says("cancel").0 == 0
    scenarios.power_loss()
    expect texts() == originals
  })
}

test "a save at any moment of a cancel is kept" with scenarios {
  set_time_limit(120s)
  in_project(() => {
    expect says(cart) == (0, success)
    (result, saved) = at_each_file_operation(
      () => run_command("cancel"),
      () => {
        was_restored = read_file("b.py") == originals[1]
        write_file("b.py", "mine")
        was_restored
      },
    )

    was_restored = saved else return
    expect texts() == [originals[0], "mine", originals[2]]
    expect result.stdout.contains("I left b dot py alone") == not was_restored
  })
}

type Way = word | signal | other_terminal

test "a run can be canceled while it's asking or checking, without waiting for either" (way: Way)
    with scenarios {
  in_project(() => {
    (delay, restored) = each((2s, "Nothing was changed."), (12s, "Restored 3 files."))
    process = start_command(cart)
    wait(delay)
    match way {
      :word => process.type_text("um\nCancel.\n")
      :signal => process.signal(:int)
      :other_terminal =>
        expect says("cancel") == (0, "Canceled the running rename.\nIts files are as they were.\n")
    }

    expect process.wait_for_exit(2s) == if way is :signal { 130 } else { 3 }
    expect process.stdout() == "Canceled.\n{restored}\n" and texts() == originals
    expect says(cart) == (0, success)
  })
}

test "a file that's changed during the check is left alone, and named in both terminals"
    with scenarios {
  in_project(() => {
    process = start_command(cart)
    wait(12s)
    write_file("b.py", "mine")
    named = "I left b dot py alone, because it has changed since.\n"
    expect says("cancel") == (1, "Canceled the running rename.\n{named}")
    expect process.wait_for_exit(1s) == 1
      and process.stdout() == "Canceled.\nRestored 2 files.\n{named}"
    expect texts() == [originals[0], "mine", originals[2]]
  })
}

test "a cancel at any moment leaves all of a rename or none, and says which" with scenarios {
  set_time_limit(120s)
  in_project(() => {
    process = start_command(cart)
    (exit_code, is_before_check) = at_each_file_operation(
      () => process.wait_for_exit(5m),
      () => {
        process.type_text("cancel\n")
        not process.stderr().contains("Checking.")
      },
    )

    if is_before_check is some(true) { expect exit_code == 3 }
    expect (exit_code == 3 and texts() == originals) or (exit_code == 0 and texts() == renamed)
  })
}

test "a rename and two cancels at once leave all of the rename or none" with scenarios {
  in_project(() => {
    delay = each(0s, 10s, 20s)
    results = simulate(only: [], () => tasks.map([cart, "cancel", "cancel"], words => {
      if words == "cancel" { _ = tasks.sleep(delay) }
      run_command(words)
    }))

    expect results[1].exit_code == 0 and results[2].exit_code == 0
    expect texts() == originals or (texts() == renamed and results[0].exit_code == 0)
    expect says("cancel").0 == 0 and texts() == originals
  })
}

test "a list is dictated line by line, up to go or the end of the input" with scenarios {
  in_project(() => {
    result =
      run_command("", input: "Rename cart ID to basket ID.\n\nf to g{each("", "\nGo.\nh to i\n")}")
    expect result.exit_code == 0 and read_file("web/c.js") == "g(basketId)\n"
  })
}

const still_in_place = "The last rename is still in place.\n"

test "cancel after go stops the run, and before go it leaves the earlier run alone" with scenarios {
  in_project(() => {
    expect run_command("", input: "{cart}\ngo\ncancel\n").exit_code == 3 and texts() == originals
    expect says(cart) == (0, success)
    result = run_command("", input: "{each("", "f to g\n")}cancel\n")
    expect result.stdout == "Canceled.\nNothing was changed.\n{still_in_place}"
    expect result.exit_code == 3 and texts() == renamed
    expect says("cancel") == (0, "Restored 3 files.\n")
  })
}

test "giving up the list says that a rename is in place, even if it was interrupted"
    with scenarios {
  in_project(() => {
    first = start_command(cart)
    wait(15s)
    if each(false, true) { first.signal(:kill) }
    expect first.wait_for_exit(1m) is not none
    if each(false, true) { write_file(".spoken-rename/unfinished", "nonsense") }

    process = start_command("")
    wait(1s)
    if each(false, true) { process.signal(:int) } else { process.type_text("cancel\n") }
    expect process.wait_for_exit(1s) is not none and texts() == renamed
    expect process.stdout() == "Canceled.\nNothing was changed.\n{still_in_place}"
  })
}

test "whatever fails during a cancel, a changed file is named once the others are restored"
    with scenarios {
  in_project(() => {
    expect says(cart) == (0, success)
    write_file("b.py", "mine")
    result = simulate(except: [:crash, :power_loss], () => run_command("cancel"))
    expect result.exit_code != 0 and read_file("b.py") == "mine"
    if read_file("web/c.js") == originals[2] { expect result.stdout.contains("b dot py") }
  })
}

type Place = Int where 0 <= it <= 2

type Step =
  | rename
  | fail_check
  | find_nothing
  | fail_helper
  | interrupt(Way?)  // none is a kill
  | add_line(Place)
  | remove_line(Place)
  | cancel
  | redo
  | fail_redo
  | keep

type Steps = List<Step> where it.size <= 8

// A file is what the user has added at its top, and then either its old text or its renamed one.
data ModelFile { added: Size = 0, is_renamed: Bool = false }

fn ModelFile.text(self, at: Place) -> Text {
  "{"mine\n".repeat(@added)}{(if @is_renamed { renamed[at] } else { originals[at] }) else ""}"
}

test "renames, edits, cancels and redos agree with a plain model" (steps: Steps, extra: Step)
    with scenarios {
  set_time_limit(120s)
  in_project(() => {
    // `written` is what a cancel would undo, and `passed` is all that a checked rename wrote.
    var files = [ModelFile {}; 3], written = Map<Size, ModelFile>()
    var passed = Map<Size, ModelFile>(), is_canceled = false
    around_a_redo = [extra, :cancel] + steps + [Step.redo, :cancel]
    for step in [Step.rename] + each(steps, around_a_redo) {
      match step {
        :rename | :fail_check => {
          if step is :fail_check { write_file("broken", "") }
          (_, said) = says("{cart} anyway")
          if step is :fail_check { scenarios.remove_file("broken") }
          is_writing = files.any(file => not file.is_renamed)
          if is_writing { written.clear() }
          for at, edit file in files {
            if step is :fail_check or file.is_renamed { continue }
            file.is_renamed = true
            written[at] = file
          }

          if is_writing {
            passed = written
            is_canceled = false
          }

          expect said.contains("The check passed.") == (is_writing and step is :rename)
        }
        :find_nothing => expect says("x to y").0 == 1
        :fail_helper => {
          Exec.register_once("web-helper", Script { code: 1 })
          expect says("f to g") == (1, "The web helper failed.\nNothing was changed.\n")
        }
        :interrupt(way) => {
          process = start_command("f to g")
          wait(2s)
          match way {
            some(:word) => process.type_text("cancel\n")
            some(:signal) => process.signal(:int)
            some(:other_terminal) => expect says("cancel").0 == 0
            none => process.signal(:kill)
          }

          expect process.wait_for_exit(2s) is not none
          written.clear()
          passed.clear()
        }
        :add_line(at) => {
          files[at].added += 1
          write_file(paths[at], files[at].text(at))
        }
        :remove_line(at) => {
          files[at].added = max(files[at].added - 1, 0)
          write_file(paths[at], files[at].text(at))
        }
        :cancel => {
          (exit_code, said) = says("cancel")
          for at, spoken in spoken_paths {
            if written.get(at) == files[at] {
              files[at].is_renamed = false
              _ = written.swap_remove(at)
            }

            expect said.contains("I left {spoken} alone") == written.has(at)
          }

          expect exit_code == if written.is_empty() { 0 } else { 1 }
          is_canceled = true
        }
        :redo | :fail_redo => {
          if step is :fail_redo { write_file("broken", "") }
          (exit_code, said) = says("redo")
          if step is :fail_redo { scenarios.remove_file("broken") }
          restored = passed.filter((at, _) => not written.has(at))
          count = restored.size.with_noun("file", "files")
          if not is_canceled or restored.is_empty() {
            expect (exit_code, said) == (0, nothing_to_redo)
          } else if restored.any((at, file) => file.added != files[at].added) {
            expect exit_code == 1 and said.starts_with("I can't put the rename back")
          } else if step is :fail_redo {
            expect (exit_code, said) == (1, "The check failed.\nRestored {count}.\n")
          } else {
            expect (exit_code, said) == (0, "Put the rename back, in {count}. The check passed.\n")
            for at, file in restored { files[at] = file }
            written = passed
            is_canceled = false
          }
        }
        :keep => {
          expect says("keep").0 == 0
          written.clear()
          passed.clear()
        }
      }

      expect run_command("", input: "cancel\n").stdout
        == "Canceled.\nNothing was changed.\n{if written.is_empty() { "" } else { still_in_place }}"
      for at in 0..3 { expect read_file(paths[at]) == files[at].text(at) }
    }
  })
}

const redo_success = "Put the rename back, in 3 files. The check passed.\n"
const nothing_to_redo = "Nothing is left to redo.\n"

fn redo_skipped(why: Str) -> Text {
  "I can't put the rename back, because {why}.\nNothing was changed.\n"
}

fn after_a_cancel(scene: fn()) {
  in_project(() => {
    expect says(cart) == (0, success)
    expect says("cancel") == (0, "Restored 3 files.\n")
    scene()
  })
}

test "redo puts a canceled rename back without asking, until a later list is made" with scenarios {
  after_a_cancel(() => {
    write_file("broken", "")
    expect says("redo") == (1, "The check failed.\nRestored 3 files.\n") and texts() == originals
    scenarios.remove_file("broken")

    expect run_command("Redo that.")
      == CommandResult { stdout: redo_success, stderr: "Checking.\n" }
    expect texts() == renamed and questions_to("python-helper") == "b.py\n"
    expect says("redo") == (0, nothing_to_redo)
    expect says("stop") == (0, "Restored 3 files.\n") and texts() == originals

    write_file("d.js", "redo()")
    expect says("redo to repeat") == (0, "Renamed redo to repeat, in 1 file. The check passed.\n")
    expect says("redo") == (0, nothing_to_redo) and texts() == originals
  })
}

test "redo is an ordinary word on standard input" with scenarios {
  after_a_cancel(() => {
    result = run_command("", input: "redo\ngo\n")
    expect result.stdout == "I heard redo. Say an old name, then to, then a new name.\n"
    expect result.exit_code == 2 and texts() == originals
  })
}

test "a rename that hasn't passed its check can't be redone" with scenarios {
  after_a_cancel(() => {
    process = start_command(cart)
    wait(15s)
    match each("fails", "is canceled", "is killed") {
      "fails" => write_file("broken", "")
      "is canceled" => process.type_text("cancel\n")
      else => process.signal(:kill)
    }

    expect process.wait_for_exit(1m) is not none and says("cancel").0 == 0
    expect says("redo") == (0, nothing_to_redo) and texts() == originals
  })
}

test "a redo can be canceled, and then said again" (way: Way?) with scenarios {
  after_a_cancel(() => {
    process = start_command("redo")
    wait(5s)
    expect texts() == renamed
    expect says(each("redo", "f to g"))
      == (2, "Another rename is running. Say cancel to stop it.\n")
    match way {
      some(:word) => process.type_text("cancel\n")
      some(:signal) => process.signal(:int)
      some(:other_terminal) =>
        expect says("cancel") == (0, "Canceled the running rename.\nIts files are as they were.\n")
      none => process.signal(:kill)
    }

    exit_code = process.wait_for_exit(2s)
    if way is none {
      expect says("redo").1.starts_with("The last rename was interrupted.")
      expect says("cancel") == (0, "Restored 3 files.\n")
    } else {
      expect exit_code == if way is some(:signal) { 130 } else { 3 }
      expect process.stdout() == "Canceled.\nRestored 3 files.\n"
    }

    expect texts() == originals
    expect says("redo") == (0, redo_success) and texts() == renamed
  })
}

test "a redo is skipped while a file that it would write has changed" with scenarios {
  after_a_cancel(() => {
    mine: Text? = if each(false, true) { "cart_id = 2" } else { none }
    if mine is some(text) { write_file("b.py", text) } else { scenarios.remove_file("b.py") }
    expect says("redo") == (1, redo_skipped("b dot py has changed since"))
    expect texts() == [originals[0], mine, originals[2]]

    write_file("b.py", originals[1] else "")
    expect says("redo") == (0, redo_success) and texts() == renamed
  })
}

test "a file that the cancel left alone goes on waiting through a redo" with scenarios {
  in_project(() => {
    expect says(cart) == (0, success)
    write_file("b.py", "basket_id = 2")
    expect says("cancel").0 == 1
    if each(false, true) {
      write_file("broken", "")
      expect says("redo") == (1, "The check failed.\nRestored 2 files.\n")
    } else {
      expect says("redo") == (0, "Put the rename back, in 2 files. The check passed.\n")
      expect texts() == [renamed[0], "basket_id = 2", renamed[2]]
    }

    write_file("b.py", renamed[1] else "")
    expect says("cancel").0 == 0 and texts() == originals
  })
}

test "a file that the user took back by hand is only written if the rename was canceled"
    with scenarios {
  in_project(() => {
    expect says(cart) == (0, success)
    write_file("b.py", originals[1] else "")
    expect says("redo") == (0, nothing_to_redo) and read_file("b.py") == originals[1]
    expect says("cancel") == (0, "Restored 2 files.\n")
    expect says("redo") == (0, redo_success) and texts() == renamed
  })
}

test "a file that already has its new bytes is part of the redo" with scenarios {
  after_a_cancel(() => {
    write_file("b.py", renamed[1] else "")
    expect says("redo") == (0, "Put the rename back, in 2 files. The check passed.\n")
    expect says("cancel") == (0, "Restored 3 files.\n") and texts() == originals
  })
}

test "a redo is skipped if a file that the cancel left alone has lost the rename" with scenarios {
  in_project(() => {
    expect says(cart) == (0, success)
    write_file("b.py", "basket_id = 2")
    expect says("cancel").0 == 1
    write_file("b.py", "cart_id = 2")
    expect says("redo") == (1, redo_skipped("b dot py has changed since"))
    expect texts() == [originals[0], "cart_id = 2", originals[2]]

    write_file("b.py", originals[1] else "")
    expect says("redo") == (0, redo_success) and texts() == renamed
  })
}

test "a redo is skipped if an old name is on a new line of a file that the cancel left alone"
    with scenarios {
  in_empty_project(() => {
    write_file(".spoken-rename.json", three_languages)
    (to, first, second, mine) = each(
      ("bag", "cart = 1\n", "print(cart); basket = 2\n", "cart = 1\n\n"),
      ("cart", "cart = basket + 1\n", "print(cart)\n", "cart = basket + 2\n"),
    )
    write_file("a.py", first)
    write_file("b.py", second)
    anyway = each("", " anyway")
    expect says("cart to basket{anyway} and basket to {to}{anyway}").0 == 0
    write_file("a.py", mine)
    expect says("cancel")
      == (1, "Restored 1 file.\nI left a dot py alone, because it has changed since.\n")
    expect says("redo") == (1, redo_skipped("a dot py has changed since"))
    expect read_file("a.py") == mine and read_file("b.py") == second
  })
}

const lines_of_code: List<Text> = ["cart = 1", "basket = 1", "bag = 1", "f(Cart)", "cartoon", ""]

fn has_any_name(line: Str, names: [Text]) -> Bool {
  line.lower_ascii().split_in(ascii_set(" ()")).any(word => names.has(word))
}

test "a file that the cancel left alone skips a redo just if it has an old name that's new to it" (
  picks: Picks,
) with scenarios {
  set_time_limit(120s)
  in_empty_project(() => {
    write_file(".spoken-rename.json", three_languages)
    write_file("a.py", "cart = 1\nbasket = 1")
    write_file("b.py", "cart")
    said = each(
      "cart to bag",
      "cart to basket anyway",
      "cart to basket, basket to bag",
      "cart to basket, basket to cart",
    )
    old_names = samples.renames(said).map(rename => rename.from[0])
    expect says(said).0 == 0
    written = read_file("a.py") else ""

    lines = picks.map(pick => lines_of_code[pick % lines_of_code.size]) + ["# mine"]
    write_file("a.py", lines.join(each("\n", "\r\n")))
    expect says("cancel").0 == 1

    mine = lines.filter(line => has_any_name(line, old_names))
    theirs = written.lines().filter(line => has_any_name(line, old_names))
    expect says("redo")
      == if mine.size > theirs.size or mine.any(line => not theirs.has(line)) {
        (1, redo_skipped("a dot py has changed since"))
      } else {
        (0, "Put the rename back, in 1 file. The check passed.\n")
      }
  })
}

test "an old name that's typed in another file after the cancel skips a redo" with scenarios {
  in_project(() => {
    expect says("{cart}{each("", " anyway")}") == (0, success) and says("cancel").0 == 0
    write_file("d.py", "print(cart_id)")
    expect says("redo") == (1, redo_skipped("d dot py has changed since")) and texts() == originals

    write_file("d.py", "print(cart_idea)")
    expect says("redo") == (0, redo_success) and texts() == renamed
  })
}

test "a redo looks for each usual spelling and replaced relative, but in no longer name or data"
    with scenarios {
  in_empty_project(() => {
    write_file(config.file_name, shared_pages)
    write_file("a.js", "cart = getCart()")
    expect says("cart to basket everywhere").0 == 0 and says("cancel").0 == 0
    write_file("b.html", each("Cart", "getCart"))
    expect says("redo") == (1, redo_skipped("b dot html has changed since"))

    write_file("b.html", "cart-item ;base64,+cart+")
    left = "I left cart in 1 other name, first in cart item on line 1 of b dot html.\n"
    expect says("redo") == (1, "Put the rename back, in 1 file. The check passed.\n{left}")
  })
}

test "a redo names up to three files that have changed, and counts more" with scenarios {
  in_project(() => {
    write_file("d.py", "cart_id")
    expect says(cart).0 == 0 and says("cancel").0 == 0
    for path in paths { write_file(path, "mine") }
    expect says("redo").1
      == redo_skipped("a dot css, b dot py, and c dot js in web have changed since")
    write_file("d.py", "mine")
    expect says("redo").1 == redo_skipped("4 files have changed since, starting with a dot css")
  })
}

test "a new name that has come into use since the cancel skips a redo, but for anyway"
    with scenarios {
  in_project(() => {
    is_forced = each(false, true)
    expect says(if is_forced { "{cart} anyway" } else { cart }) == (0, success)
    expect says("cancel").0 == 0
    write_file("d.js", "// mine\nbasketId = 2")
    wait(1s)
    expect says("cancel") == (0, "Nothing is left to undo.\n")
    if not is_forced {
      expect says("redo") == (1, redo_skipped("the new name is already on line 2 of d dot js"))
      expect texts() == originals
      write_file("d.js", "basketIdea = 2")
    }

    expect says("redo") == (0, redo_success) and texts() == renamed
  })
}

test "an older file that has the new name, and is brought into the project, skips a redo"
    with scenarios {
  in_project(() => {
    write_file(".gitignore", "d.js")
    write_file("d.js", "basketId")
    wait(1m)
    expect says(cart) == (0, success) and says("cancel").0 == 0
    write_file(".gitignore", "")
    expect says("redo") == (1, redo_skipped("the new name is already on line 1 of d dot js"))
  })
}

// The file keeps its time.
fn move_file(from: Str, to: Str) {
  main_host().run_function(() => {
    io.rename("./{from}", "./{to}") catch _ { panic("it can be moved") }
  })
}

test "a file that skipped a redo skips it again, though it was away for one" with scenarios {
  after_a_cancel(() => {
    (text, why) = each(
      ("basket_id = 2", "the new name is already on line 1 of d dot py"),
      ("print(cart_id)", "d dot py has changed since"),
    )
    write_file("d.py", text)
    wait(1s)
    expect says("redo") == (1, redo_skipped(why))

    move_file("d.py", "d.txt")
    if each(false, true) {
      write_file("broken", "")
      expect says("redo") == (1, "The check failed.\nRestored 3 files.\n")
      scenarios.remove_file("broken")
    } else {
      expect says("redo") == (0, redo_success) and says("cancel").0 == 0
    }

    move_file("d.txt", "d.py")
    expect says("redo") == (1, redo_skipped(why)) and texts() == originals
  })
}

type Round = passes | fails_check | is_killed | passes_and_cancel_sticks
type Rounds = List<Round> where it.size <= 3
type SavedWhile = in_place | in_a_redo_that_stopped | canceled

// Saves a file that no helper has, and notes when.
fn save_outside(text: Str, edit saves: List<SavedWhile>, when: SavedWhile) {
  wait(1s)
  write_file("{saves.size}.txt", text)
  saves.push(when)
  wait(1s)
}

test "however often a rename came and went, a redo knows when each file was saved" (rounds: Rounds)
    with scenarios {
  set_time_limit(120s)
  in_project(() => {
    text = each("basket_id", "cart_id")
    var saves = List<SavedWhile>()
    expect says(cart) == (0, success)
    save_outside(text, edit saves, :in_place)
    expect says("cancel").0 == 0
    save_outside(text, edit saves, :canceled)
    for round in rounds {
      stops = round is :fails_check | :is_killed
      process = start_command("redo")
      save_outside(text, edit saves, if stops { :in_a_redo_that_stopped } else { :in_place })
      if round is :fails_check { write_file("broken", "") }
      if round is :is_killed { process.signal(:kill) }
      expect (process.wait_for_exit(1m) == 0) != stops
      if round is :fails_check { scenarios.remove_file("broken") }
      if round is :passes_and_cancel_sticks {
        main_host().edit_disk(disk => { disk.denied = ["b.py"] })
        expect says("cancel").1.contains("I couldn't restore b dot py")
        save_outside(text, edit saves, :canceled)
        main_host().edit_disk(disk => { disk.denied = [] })
      }

      expect says("cancel").0 == 0 and texts() == originals
      save_outside(text, edit saves, :canceled)
    }

    write_file("broken", "")
    for at, when in saves {
      move_file("{at}.txt", "d.py")
      expect says("redo").1 == match (text, when) {
        ("basket_id", :canceled) => redo_skipped("the new name is already on line 1 of d dot py")
        ("cart_id", :canceled | :in_a_redo_that_stopped) =>
          redo_skipped("d dot py has changed since")
        else => "The check failed.\nRestored 3 files.\n"
      }
    }
  })
}

test "whatever fails during a cancel, an old name that's typed after it skips a redo"
    with scenarios {
  set_time_limit(120s)
  in_project(() => {
    expect says(cart) == (0, success)
    _ = simulate(() => run_command("cancel"))
    if texts() == renamed { return }
    wait(1s)
    write_file("d.py", "cart_id")
    wait(1s)
    expect says("cancel").0 == 0
    expect says("redo") == (1, redo_skipped("d dot py has changed since"))
  })
}

test "a new name that was written while the rename was in place is no collision" with scenarios {
  in_project(() => {
    process = start_command(cart)
    wait(each(15s, 1m))  // During the check, or after it.
    write_file("d.js", "basketId")
    expect process.wait_for_exit(1m) is not none
    wait(1s)
    for _ in 0..2 {
      expect says("cancel").0 == 0
      expect says("redo") == (0, redo_success) and texts() == renamed
    }
  })
}

test "a swap is redone, and neither a skipped rename nor an unused spelling collides"
    with scenarios {
  in_empty_project(() => {
    write_file(".spoken-rename.json", three_languages)
    write_file("a.py", "left = right - user * x")
    write_file("b.py", "class Account: y")
    wait(1m)
    expect says("left to right, right to left, user to account, x to y").0 == 1
    expect says("cancel") == (0, "Restored 1 file.\n")
    expect says("redo") == (0, "Put the rename back, in 1 file. The check passed.\n")
    expect read_file("a.py") == "right = left - account * x"
  })
}

test "a redo only counts the relatives in files that were saved since the rename" with scenarios {
  in_project(() => {
    write_file("d.py", "cart_ids")
    (scope, exit_code, hint) = each(
      ("", 0, "To include longer names, say everywhere after that rename.\n"),
      (" everywhere except my cart id", 1, ""),
    )
    if exit_code == 1 { write_file("e.py", "my_cart_id") }
    expect says("x to y, {cart}{scope}").1.contains("I left cart id in 1 other name")
    expect says("cancel").0 == 0 and says("redo") == (0, redo_success)

    expect says("cancel").0 == 0
    write_file("e.py", "{read_file("e.py") else ""}\nget_cart_id(get_x)")
    left = "I left cart id in 1 other name, first in get cart id on line 2 of e dot py.\n"
    expect says("redo") == (exit_code, "{redo_success}{left}{hint}") and texts() == renamed
  })
}

test "a file that changes during a redo's check is named" with scenarios {
  after_a_cancel(() => {
    process = start_command("redo")
    wait(5s)
    write_file("b.py", "cart_id = 2")
    expect process.wait_for_exit(1m) == 1
    expect process.stdout() == "{redo_success}Look at b dot py, which changed during the check.\n"
  })
}

test "a spare draft that a power cut brought back isn't taken by a redo for a save" with scenarios {
  after_a_cancel(() => {
    write_file(
      ".spoken-rename/{project.draft_of("b.py").trim_prefix(".spoken-rename/")}",
      renamed[1] else "",
    )
    expect says("redo") == (0, redo_success) and texts() == renamed
  })
}

test "a redo with a damaged record says so, and changes nothing" with scenarios {
  after_a_cancel(() => {
    write_file(".spoken-rename/finished", "nonsense")
    expect says("redo") == (2, "The undo record is damaged.\n") and texts() == originals
  })
}

test "whatever fails during a redo, cancel gives back every byte, and redo still works"
    with scenarios {
  set_time_limit(120s)
  after_a_cancel(() => {
    result = simulate(() => run_command("redo"))
    if result.exit_code == 0 { expect texts() == renamed }
    expect says("cancel").0 == 0 and texts() == originals
    scenarios.power_loss()
    expect texts() == originals
    expect says("redo") == (0, redo_success) and texts() == renamed
  })
}

test "whatever fails during a cancel, all of the rename can be redone" with scenarios {
  set_time_limit(120s)
  in_project(() => {
    expect says(cart) == (0, success)
    _ = simulate(() => run_command("cancel"))
    expect says("cancel").0 == 0
    expect says("redo") == (0, redo_success) and texts() == renamed
  })
}

test "whatever fails during a rename that can't pass its check, it isn't redone" with scenarios {
  set_time_limit(120s)
  in_project(() => {
    write_file("broken", "")
    _ = simulate(() => run_command(cart))
    expect says("cancel").0 == 0
    scenarios.remove_file("broken")
    expect says("redo") == (0, nothing_to_redo) and texts() == originals
  })
}

test "whatever fails when there's nothing to redo, the undo is as it was" with scenarios {
  in_project(() => {
    expect says(cart) == (0, success)
    _ = simulate(() => run_command("redo"))
    expect says("cancel") == (0, "Restored 3 files.\n") and texts() == originals
  })
}

test "a save at any moment of a redo is kept, and leaves all of the rename or none" with scenarios {
  set_time_limit(120s)
  after_a_cancel(() => {
    (result, saved) = at_each_file_operation(
      () => run_command("redo"),
      () => {
        was_written = read_file("b.py") == renamed[1]
        write_file("b.py", "mine")
        was_written
      },
    )

    was_written = saved else return
    others = if was_written { renamed } else { originals }
    expect texts() == [others[0], "mine", others[2]]
    expect result.stdout.starts_with(redo_success) == was_written
    if not was_written { expect result.exit_code == 1 }
  })
}

test "a cancel at any moment of a redo leaves all of the rename or none, and the chance to redo"
    with scenarios {
  set_time_limit(120s)
  after_a_cancel(() => {
    process = start_command("redo")
    (exit_code, typed) =
      at_each_file_operation(() => process.wait_for_exit(5m), () => process.type_text("cancel\n"))

    if typed is none { return }
    expect (exit_code == 3 and texts() == originals) or (exit_code == 0 and texts() == renamed)
    expect says("redo") == (0, if exit_code == 3 { redo_success } else { nothing_to_redo })
    expect texts() == renamed
  })
}

test "two redos and a cancel at once leave all of the rename or none" with scenarios {
  after_a_cancel(() => {
    delay = each(0s, 5s, 10s)
    results = simulate(only: [], () => tasks.map(["redo", "redo", "cancel"], words => {
      if words == "cancel" { _ = tasks.sleep(delay) }
      run_command(words)
    }))

    expect results[2].exit_code == 0
    expect texts() == originals
      or (texts() == renamed and results.any(result => result.stdout == redo_success))
    expect says("cancel").0 == 0 and texts() == originals
    expect says("redo") == (0, redo_success)
  })
}

// Starts from a finished rename, with settings under which a run takes few steps.
fn after_a_rename(scene: fn()) {
  in_project(() => {
    expect says(cart) == (0, success)
    write_file(config.file_name, one_helper(["*.js"], [:camel]))
    scene()
  })
}

test "a run whose plan is dropped just before its first write leaves the undo" with scenarios {
  set_time_limit(120s)
  after_a_rename(() => {
    write_file("d.js", "x")
    (_, is_dropped) = at_each_file_operation(
      () => run_command("x to y"),
      () => {
        if read_file("d.js") != "x" { return false }
        write_file("d.js", "mine")
        true
      },
    )

    if is_dropped is some(true) {
      expect says("cancel") == (0, "Restored 3 files.\n") and texts() == originals
    }
  })
}

test "a run that the disk stops before its first write leaves the undo" with scenarios {
  set_time_limit(120s)
  after_a_rename(() => {
    write_file("d.js", "x")
    room = each(0..=250)
    main_host().edit_disk(disk => { disk.free_bytes = room })
    (exit_code, said) = says("x to a very long new name")
    main_host().edit_disk(disk => { disk.free_bytes = 1_000_000 })
    if room == 250 { expect exit_code == 0 }  // So none was left out.
    if read_file("d.js") != "x" or said.contains("Restored 1 file.") { return }
    expect exit_code == 1 and not said.contains("Say cancel")
    expect says("cancel") == (0, "Restored 3 files.\n") and texts() == originals
  })
}

test "wherever the disk fails, a run that writes nothing leaves the undo or says that it may not"
    with scenarios {
  after_a_rename(() => {
    call = each(0..=150)
    failures = [call] + List.filled(each(0, 1000), 0)
    main_host().edit_disk(disk => { disk.failing_calls = failures })
    (exit_code, said) = says("x to y")
    if call == 150 { expect said.starts_with("Nothing was changed.") }  // So none was left out.
    main_host().edit_disk(disk => { disk.failing_calls = [] })

    // One failure before the run has started is always made good.
    may_be_lost = failures.size > 1 or exit_code != 2
    if may_be_lost and said.contains("Cancel may no longer undo the last rename.") { return }
    expect says("cancel") == (0, "Restored 3 files.\n") and texts() == originals
  })
}

test "a cancel from another terminal, at any moment of a run, never undoes an earlier run"
    with scenarios {
  set_time_limit(120s)
  after_a_rename(() => {
    process = start_command(each("x to y", "f to g"))
    (exit_code, started) = at_each_file_operation(
      () => process.wait_for_exit(5m),
      () => if process.stderr().contains("Asking.") { start_command("cancel") } else { none },
    )

    some(some(other)) = started else return
    expect other.wait_for_exit(1m) == 0

    // Otherwise the run was over by the time that the cancel began.
    if not other.stdout().starts_with("Canceled the running rename.") { return }
    expect texts() == renamed
    expect says("cancel").0 == 0 and texts() == if exit_code == 1 { originals } else { renamed }
  })
}

// Lets the program go on for `count` more file operations, and acts before the last of them.
// Returns none if that doesn't come soon. The program stays paused until this returns, so calls can
// be chained.
fn act_after(count: Int, act: concurrent fn(Int) -> Bool) -> Bool? {
  (_, acted) = sim.pause_at_file_operation(
    count,
    1m,
    () => tasks.sleep(150ms),
    caller => {
      _ = tasks.sleep(150ms)
      act(caller)
    },
  )

  acted
}

// Starts a rename of just b.py, or its cancel, and tries each moment at which the file's new
// version is ready but not yet in place. There the user saves "mine", and `then` is called.
fn save_just_before_swap(then: concurrent fn()) -> HostProcess? {
  write_file(config.file_name, one_helper(["*.py"], [:snake]))
  (words, next) = each((cart, "basket_id = 1"), ("cancel", "cart_id = 1"))
  if words == "cancel" { expect says(cart).0 == 0 }

  process = start_command(words)
  operation = each(1..=150)
  is_saved = act_after(operation, _ => {
    is_ready = main_host().edit_disk(disk => disk.files.any((_, bytes) => bytes == next.bytes))
    if not is_ready or read_file("b.py") == next { return false }
    write_file("b.py", "mine")
    then()
    true
  })

  if operation == 150 { expect is_saved is none }  // So none was left out.
  if is_saved is some(true) { process } else { none }
}

// Returns false if the program ended without swapping out the user's save.
fn kill_once_swapped(process: HostProcess) -> Bool {
  while act_after(1, caller => {
    if read_file("b.py") == "mine" { return true }
    sim.kill(caller)
    false
  }) is some(true) {}

  expect process.wait_for_exit(1m) is not none
  process.exit_code() == 137
}

test "a save that's swapped out just before a kill is put back by cancel" with scenarios {
  in_project(() => {
    process = save_just_before_swap(() => {}) else return
    is_killed = kill_once_swapped(process)
    said = says("cancel").1
    expect read_file("b.py") == "mine"
    if is_killed { expect said.contains("I left b dot py alone") }
  })
}

const rescue_of_b =
  "A save of yours may be missing from b dot py. It's in rescued-1 in dot spoken-rename.\n"

test "keep sets aside a save that a kill left swapped out, and says where" with scenarios {
  in_project(() => {
    process = save_just_before_swap(() => {}) else return
    if not kill_once_swapped(process) { return }

    result = run_command("keep")
    expect result.stdout == "Kept the files as they are.\n{rescue_of_b}" and result.exit_code == 1
    expect result.stderr.contains(".spoken-rename/rescued-1")
    expect read_file(".spoken-rename/rescued-1") == "mine"
  })
}

test "a save just before a swap is kept, wherever the disk then fails" with scenarios {
  set_time_limit(120s)
  in_project(() => {
    process = save_just_before_swap(() => {
      // If every later call fails too, the disk is left as a kill would leave it.
      failures = [each(0..=40)] + List.filled(each(0, 1000), 0)
      main_host().edit_disk(disk => { disk.failing_calls = failures })
    }) else return

    expect process.wait_for_exit(1m) is not none
    main_host().edit_disk(disk => { disk.failing_calls = [] })
    _ = says("cancel")
    expect read_file("b.py") == "mine" and read_file(".spoken-rename/rescued-1") is none
  })
}

test "of two saves around a swap, the later one stays, and neither is destroyed" with scenarios {
  set_time_limit(120s)
  in_project(() => {
    process = save_just_before_swap(() => {}) else return
    was_away = act_after(each(1..=30), _ => {
      is_away = read_file("b.py") != "mine"
      write_file("b.py", "later")
      is_away
    }) else return

    expect process.wait_for_exit(1m) is not none and read_file("b.py") == "later"
    expect read_file(".spoken-rename/rescued-1") == if was_away { "mine" } else { none }
    expect process.stderr().contains("rescued-1") == was_away
    expect process.stdout().contains(rescue_of_b) == was_away
    if was_away { expect process.exit_code() == 1 }
  })
}

test "a save that's set aside is spoken of once, however its run ends" with scenarios {
  set_time_limit(120s)
  in_project(() => {
    process = save_just_before_swap(() => {}) else return
    while read_file("b.py") == "mine" {
      _ = act_after(1, _ => {
        if read_file("b.py") != "mine" { write_file("b.py", "cart_id = 2") }
        true
      }) else return
    }

    wait(5s)
    match each("passes", "fails", "is canceled", "is killed") {
      "passes" => {}
      "fails" => write_file("broken", "")
      "is canceled" => process.type_text("cancel\n")
      else => process.signal(:kill)
    }

    exit_code = process.wait_for_exit(1m)
    expect read_file(".spoken-rename/rescued-1") == "mine" and exit_code != 0
    (later_code, later) = says("cancel")
    expect process.stdout().count(rescue_of_b) == if exit_code == 137 { 0 } else { 1 }
    expect later.count(rescue_of_b) == if exit_code == 137 { 1 } else { 0 }
    if exit_code == 137 { expect later_code == 1 }
  })
}

test "wherever the disk fails, a command that sets a save aside says so" with scenarios {
  set_time_limit(120s)
  in_project(() => {
    write_file(config.file_name, one_helper(["*.py", "*.js"], [:snake, :camel]))
    write_file(".spoken-rename/rescued-1", "spoken of long ago")
    for name in ["a", "b"] { write_file(".spoken-rename/draft-{name}", "mine") }

    call = each(0..=250)
    failures = [call] + List.filled(each(0, 1000), 0)
    main_host().edit_disk(disk => { disk.failing_calls = failures })
    (exit_code, said) = says(each("keep", "x to y"))
    if call == 250 {
      expect said.count("A save") == 2 and not said.contains("I couldn't")
    }

    main_host().edit_disk(disk => { disk.failing_calls = [] })

    expect exit_code != 0
    for number in 1..=3 {
      is_new = number > 1 and read_file(".spoken-rename/rescued-{number}") is not none
      expect said.contains("missing from its file. It's in rescued-{number} in") == is_new
    }
  })
}

test "a one-letter name that may be an escape is skipped, even after anyway" with scenarios {
  in_project(() => {
    write_file(config.file_name, one_helper(["*.py", "*.js"], [:snake, :camel]))
    write_file("a.py", "n = x = 3\ns = \"a\"\nprint(\"%s\\n\" % s, n % x)\n")
    write_file("b.py", `print("\n")`)
    said = says("n to count and s to label anyway and x to width")
    expect read_file("a.py") == "n = width = 3\ns = \"a\"\nprint(\"%s\\n\" % s, n % width)\n"
    expect read_file("b.py") == `print("\n")`
    expect said
      == (
        1,
        """
          Renamed x to width, in 1 file. The check passed.
          Skipped n to count, because it may be an escape on line 3 of a dot py.
          Skipped s to label, because it may be an escape on line 3 of a dot py.

          """,
      )
  })
}

test "what a folder's own .gitignore ignores is neither renamed nor a collision" with scenarios {
  in_empty_project(() => {
    write_file(config.file_name, one_helper(["*.py", "*.js"], [:snake, :camel]))
    write_file(".gitignore", "*.gen.js\n")
    write_file("web/.gitignore", "node_modules/\n/out.js\n!keep.gen.js\n")
    write_file("web/node_modules/lib/i.js", "cart, basket\n")
    seen: List<Text> = ["out.js", "web/a.js", "web/keep.gen.js", "web/src/out.js"]
    ignored: List<Text> = ["keep.gen.js", "web/other.gen.js", "web/out.js"]
    for path in seen + ignored { write_file(path, "cart\n") }

    expect says("cart to basket") == (0, "Renamed cart to basket, in 4 files. The check passed.\n")
    for path in seen { expect read_file(path) == "basket\n" }
    for path in ignored { expect read_file(path) == "cart\n" }
    expect read_file("web/node_modules/lib/i.js") == "cart, basket\n"
  })
}

const three_languages = `
  {
    "helpers": [
      {"name": "python", "files": ["*.py"], "styles": ["snake", "pascal", "screaming"]},
      {"name": "web", "files": ["*.js"], "styles": ["camel", "pascal", "screaming"]},
      {"name": "css", "files": ["*.css"], "styles": ["kebab"]}
    ],
    "check": ["check"]
  }
  `

// Each file has a path, its text, and what that has to become.
fn expect_run(
  said: Str,
  files: [(Str, Str, Str)],
  exit_code: Int,
  sentences: [Str],
  languages: Str = three_languages,
) {
  in_empty_project(() => {
    write_file(".spoken-rename.json", languages)
    for (path, before, _) in files { write_file(path, before) }
    expect says(said) == (exit_code, "{sentences.join("\n")}\n")
    for (path, _, after) in files { expect read_file(path) == after }
    expect says("cancel").0 == 0
    for (path, before, _) in files { expect read_file(path) == before }
  })
}

test "relatives can trade places, or take a used name after anyway" with scenarios {
  expect_run(
    "cart to basket anyway everywhere and left to right everywhere and right to left everywhere",
    [
      (
        "a.py",
        "basket = get_cart() or get_basket()\nleft_edge = right_edge - padLeft\n",
        "basket = get_basket() or get_basket()\nright_edge = left_edge - padRight\n",
      ),
    ],
    0,
    ["Renamed cart to basket, left to right, and right to left, in 1 file. The check passed."],
  )
}

test "everywhere and except can be words of a name" with scenarios {
  expect_run(
    "search all to search literal everywhere and on error to on except",
    [("a.py", "search_all(on_error)\n", "search_everywhere(on_except)\n")],
    0,
    [
      "Renamed search all to search everywhere, and on error to on except, in 1 file. The check passed.",
    ],
  )
}

test "a helper is asked about relatives, including one that's typed meanwhile" with scenarios {
  in_project(() => {
    write_file("web/c.js", "getCartId()")
    process = start_command("{cart} everywhere")
    wait(3s)
    write_file("b.py", "old_cart_id = cart_id")
    expect process.wait_for_exit(1m) == 0 and process.stdout() == success
    expect texts() == [renamed[0], "old_basket_id = basket_id", "getBasketId()"]
  })
}

test "a file that isn't text is mentioned if it has a relative that changes" with scenarios {
  expect_run(
    "cart to bag everywhere",
    [
      ("a.py", "get_cart", "get_bag"),
      ("b.py", "\u{0}get_cart", "\u{0}get_cart"),
      ("c.py", "\u{0}my_cart", "\u{0}my_cart"),
    ],
    1,
    [
      "Renamed cart to bag, in 1 file. The check passed.",
      "I only rename in text, so I left b dot py alone.",
    ],
  )
}

test "an exception spares the relatives with just its words" with scenarios {
  in_empty_project(() => {
    write_file(".spoken-rename.json", three_languages)
    write_file(
      "a.py",
      "cart = new_cart(get_shopping_cart())\nadd_to_cart(cart_horse, CartHorse, cart_horse_id)\n",
    )
    write_file("b.js", "addToCart(cartHorse)\n")
    said = "Cart to shopping cart everywhere, except cart horse, except add literal to cart.\ngo\n"
    result = run_command("", input: said)
    expect (result.exit_code, result.stdout)
      == (0, "Renamed cart to shopping cart, in 1 file. The check passed.\n")
    expect read_file("a.py")
      == "shopping_cart = new_shopping_cart(get_shopping_cart())\nadd_to_cart(cart_horse, CartHorse, shopping_cart_horse_id)\n"
    expect read_file("b.js") == "addToCart(cartHorse)\n"
  })
}

test "a relative can skip its rename for each reason" with scenarios {
  kept = "cart = get_cart()\nget_basket()\nuser = user_order = order\nprint(\"a\\nTotal\")\nprice = net_price\n"
  expect_run(
    [
      "cart to basket everywhere",
      "user to client everywhere",
      "order to sale everywhere",
      "n to count everywhere",
      "price to cost everywhere except nut price",
      "width to size everywhere",
    ].join(" and "),
    [("a.py", "{kept}max_width = 1\n", "{kept}max_size = 1\n")],
    1,
    [
      "Renamed width to size, in 1 file. The check passed.",
      "Skipped cart to basket, because the new name is already on line 2 of a dot py.",
      "Skipped user to client, because overlapping edits disagree in a dot py.",
      "Skipped order to sale, because overlapping edits disagree in a dot py.",
      "Skipped n to count, because it may be an escape on line 4 of a dot py.",
      "Skipped price to cost, because nut price wasn't found.",
      "To allow a name collision, say anyway after that rename.",
    ],
  )
}

test "the relatives that a plain rename leaves are counted" with scenarios {
  expect_run(
    "customer id to client id",
    [
      (
        "shop.py",
        "customer_id = 7\ndef get_customer_id(): return \{\"customerId\": _customer_id\}\nget_customer_id()\n",
        "client_id = 7\ndef get_customer_id(): return \{\"customerId\": _customer_id\}\nget_customer_id()\n",
      ),
      (
        "shop.js",
        "setCustomerId(customerId, MAX_CUSTOMER_ID, byCustomerID)\nnew SafeWatcher()\n",
        "setCustomerId(clientId, MAX_CUSTOMER_ID, byCustomerID)\nnew SafeWatcher()\n",
      ),
      ("shop.css", ".customer-id-label \{\}\n", ".customer-id-label \{\}\n"),
    ],
    0,
    [
      "Renamed customer id to client id, in 2 files. The check passed.",
      "I left customer id in 7 other names, first in customer id label on line 1 of shop dot css.",
      "To include longer names, say everywhere after that rename.",
    ],
  )
}

test "relatives are counted even if the old name itself isn't found" with scenarios {
  expect_run(
    "customer id to client id everywhere and watcher to monitor",
    [
      (
        "shop.py",
        "customer_id = 7\ndef get_customer_id(): return \{\"customerId\": _customer_id\}\nget_customer_id()\n",
        "client_id = 7\ndef get_client_id(): return \{\"clientId\": _client_id\}\nget_client_id()\n",
      ),
      (
        "shop.js",
        "setCustomerId(customerId, MAX_CUSTOMER_ID, byCustomerID)\nnew SafeWatcher()\n",
        "setClientId(clientId, MAX_CLIENT_ID, byClientID)\nnew SafeWatcher()\n",
      ),
      ("shop.css", ".customer-id-label \{\}\n", ".client-id-label \{\}\n"),
    ],
    1,
    [
      "Renamed customer id to client id, in 3 files. The check passed.",
      "Skipped watcher to monitor, because the old name wasn't found.",
      "I left watcher in 1 other name, first in safe watcher on line 2 of shop dot js.",
      "To include longer names, say everywhere after that rename.",
    ],
  )
}

test "everywhere renames relatives in their own styles, and says that it left the plurals"
    with scenarios {
  expect_run(
    "cart to shopping bag everywhere",
    [
      (
        "a.py",
        "get_cart(_cart, cartTotal, MAX_CART)\nHTTPCart(cart_to_cart, Test_Cart)\ncartoon(cart2, all_carts, carts)\n",
        "get_shopping_bag(_shopping_bag, shoppingBagTotal, MAX_SHOPPING_BAG)\nHTTPShoppingBag(shopping_bag_to_shopping_bag, Test_ShoppingBag)\ncartoon(cart2, all_carts, carts)\n",
      ),
      (
        "b.js",
        "getCart(_cart, cart_total)\n",
        "getShoppingBag(_shoppingBag, shopping_bag_total)\n",
      ),
      ("c.css", ".cart-label \{\}\n", ".shopping-bag-label \{\}\n"),
    ],
    1,
    [
      "Renamed cart to shopping bag, in 3 files. The check passed.",
      "I left cart in 2 other names, first in all carts on line 3 of a dot py.",
    ],
  )
}

test "a relative that a helper leaves in a comment is spoken of, however its edits are cut"
    with scenarios {
  in_empty_project(() => {
    write_file(".spoken-rename.json", settings.replace(`["snake"]`, `["snake", "pascal"]`))
    before = "cart = get_cart(CartView)\n# see get_cart\n"
    after = "basket = get_basket(BasketView)\n# see get_cart\n"
    write_file("a.py", before)
    cuts: List<(Size, Text, Text)> = match each("names", "words", "file") {
      "names" => [
        (0, "cart", "basket"),
        (7, "get_cart", "get_basket"),
        (16, "CartView", "BasketView"),
      ]
      "words" => [(0, "cart", "basket"), (11, "cart", "basket"), (16, "Cart", "Basket")]
      else => [(0, before, after)]
    }

    reply = helpers.Reply {
      edits: cuts.map(((start, from, to)) => helpers.RepliedEdit {
        rename: 0,
        file: "a.py",
        start,
        from,
        to,
      }),
    }

    Exec.register("python-helper", Script { steps: [:read_to_end, :stdout(json.encode(reply))] })
    expect run_command("cart to basket everywhere") == CommandResult {
      exit_code: 1,
      stdout: """
        Renamed cart to basket, in 1 file. The check passed.
        I left cart in 1 other name, first in get cart on line 2 of a dot py.

        """,
      stderr: "Asking.\nChecking.\nLeft cart in get_cart, first on line 2 of a.py\n",
    }

    expect read_file("a.py") == after
  })
}

test "a relative that changes is only left if it keeps the old words" with scenarios {
  expect_run(
    "order to sale, cart to bag everywhere, my order to mine",
    [("a.py", "my_order cart_of_carts\ncart_order", "mine bag_of_carts\nbag_order")],
    1,
    [
      "Renamed cart to bag, and my order to mine, in 1 file. The check passed.",
      "Skipped order to sale, because the old name wasn't found.",
      "I left order in 1 other name, first in cart order on line 2 of a dot py.",
      "I left cart in 1 other name, first in cart of carts on line 1 of a dot py.",
      "To include longer names, say everywhere after that rename.",
    ],
  )
}

test "a plural that has its own rename isn't left" with scenarios {
  expect_run(
    "cart to bag everywhere, carts to bags everywhere",
    [("a.py", "carts = all_carts(my_cart)", "bags = all_bags(my_bag)")],
    0,
    ["Renamed cart to bag, and carts to bags, in 1 file. The check passed."],
  )
}

test "relatives that aren't UTF-8 stay, and are counted" with scenarios {
  in_project(() => {
    text = concat(["caf", [0xe9], "-cart-id caf", [0xe8], "-cart-id"])
    write_file("d.css", text)
    expect says("{cart} everywhere")
      == (
        1,
        "{success}I left cart id in 2 other names, first in caf\u{fffd} cart id on line 1 of d dot css.\n",
      )
    expect scenarios.read_file_bytes("d.css") == text
  })
}

test "an embedded image keeps its data" with scenarios {
  image = `show("data:image/png;base64,o9IdQ4+Id/id+x0=",`
  expect_run(
    "id to identifier everywhere",
    [
      (
        "a.js",
        "{image}getId(id))\nshow(`data:image/png;base64,$\{id\}`)\n",
        "{image}getIdentifier(identifier))\nshow(`data:image/png;base64,$\{identifier\}`)\n",
      ),
    ],
    0,
    ["Renamed id to identifier, in 1 file. The check passed."],
  )
}

const bits_of_data: List<Text> = ["id", "Id", "ID", "ids", "getId", "x", "9", "+", "/", "="]

type Picks = List<u8> where it.size <= 8

fn picked(picks: Picks, choices: [Text]) -> Text {
  picks.map(pick => choices[pick % choices.size]).join("")
}

test "base64 data is kept, and makes no difference to what a run does or says" (
  first: Picks,
  second: Picks,
) with scenarios {
  set_time_limit(120s)
  in_empty_project(() => {
    write_file(".spoken-rename.json", three_languages)
    said = "id to key{each("", " everywhere", " everywhere except get id")}"
    path = each("a.js", "a.css")
    drawn = [first, second].map(picks => ";base64,{picked(picks, bits_of_data)}")
    var outcomes = List<(Int, Text)>()
    for images in [drawn, List.filled(2, Text(";base64,"))] {
      write_file(path, "{images[0]}\n(id, getId)\n{images[1]}")
      write_file("b.js", "\u{0}{images[0]}")
      write_file("c.py", images[1])
      outcomes.push(says(said))
      code = if said.ends_with("everywhere") { "(key, getKey)" } else { "(key, getId)" }
      expect read_file(path) == "{images[0]}\n{code}\n{images[1]}"
      expect read_file("c.py") == images[1]
    }

    expect outcomes[0] == outcomes[1]
  })
}

test "base64 data ends where its characters do, and a name that begins in it stays" with scenarios {
  expect_run(
    "id to key everywhere",
    [
      (
        "a.js",
        ";base64,Zg==.id ;base64,o9_id base64,id",
        ";base64,Zg==.key ;base64,o9_id base64,key",
      ),
      ("b.css", ";base64,o9-id\nid ;base64, id", ";base64,o9-id\nkey ;base64, key"),
    ],
    0,
    ["Renamed id to key, in 2 files. The check passed."],
  )
}

test "an outside helper may edit base64 data, and a new name there collides" with scenarios {
  in_project(() => {
    write_file("web/c.js", ";base64,+cartId+")
    write_file("d.js", ";base64,+basketId+")
    reply = `{"edits": [{"rename": 0, "file": "web/c.js", "start": 9, "from": "cartId", "to": "basketId"}]}`
    Exec.register("web-helper", Script { steps: [:read_to_end, :stdout(reply)] })
    expect says(cart).1.contains("the new name is already on line 1 of d dot js")
    expect says("{cart} anyway") == (0, success) and read_file("web/c.js") == ";base64,+basketId+"
  })
}

const shared_pages = `
  {
    "helpers": [
      {"name": "web", "files": ["*.{js,html}"], "styles": ["camel", "pascal"]},
      {"name": "css", "files": ["*.{css,html}"], "styles": ["kebab"]}
    ],
    "check": ["check"]
  }
  `

test "a class name is one name in a page that a kebab-case helper shares" with scenarios {
  expect_run(
    "cart to basket",
    [
      ("a.js", "total = cart-1\n", "total = basket-1\n"),
      (
        "a.html",
        "<p class=\"cart-item\" onclick=\"show(cart)\">\n",
        "<p class=\"cart-item\" onclick=\"show(basket)\">\n",
      ),
      ("a.css", ".basket-item \{ display: none \}\n", ".basket-item \{ display: none \}\n"),
    ],
    0,
    [
      "Renamed cart to basket, in 2 files. The check passed.",
      "I left cart in 1 other name, first in cart item on line 1 of a dot html.",
      "To include longer names, say everywhere after that rename.",
    ],
    shared_pages,
  )
}

test "everywhere renames or spares a class name in a shared page as a whole" with scenarios {
  expect_run(
    "cart to shopping bag everywhere except cart horse",
    [
      ("a.js", "cart = 1\n", "shoppingBag = 1\n"),
      (
        "a.html",
        "<p class=\"cart-item cart-horse\" onclick=\"addCart()\">\n",
        "<p class=\"shopping-bag-item cart-horse\" onclick=\"addShoppingBag()\">\n",
      ),
      ("a.css", ".cart-item, .cart-horse \{\}\n", ".shopping-bag-item, .cart-horse \{\}\n"),
    ],
    0,
    ["Renamed cart to shopping bag, in 3 files. The check passed."],
    shared_pages,
  )
}

const bits_of_names: List<Text> = [
  "cart", "cart", "cart-id", "cartId", "Cart", "get", "-", "-", "_", " ", " cart-id ",
]

test "a shared page has the names that one helper with all its styles sees, and a script its own" (
  style: Style,
  in_page: Picks,
  in_script: Picks,
) with scenarios {
  set_time_limit(120s)
  in_empty_project(() => {
    said = "{each("cart to bag", "cart id to bag id")} anyway{each("", " everywhere")}"
    sharing = [built_in(["*.\{js,html\}"], [style]), built_in(["*.html"], [:kebab])]
    apart = [built_in(["*.js"], [style]), built_in(["*.html"], [style, :kebab])]
    var outcomes = List<((Int, Text), Text?, Text?)>()
    for languages in [sharing, apart] {
      write_file(config.file_name, json.encode(Config { helpers: languages, check: ["check"] }))
      write_file("a.html", picked(in_page, bits_of_names))
      write_file("b.js", picked(in_script, bits_of_names))
      outcomes.push((says(said), read_file("a.html"), read_file("b.js")))
    }

    expect outcomes[0] == outcomes[1]
  })
}

test "in a shared page, part of a name is no escape, and no reason to name a file" with scenarios {
  expect_run(
    "n to count",
    [("a.html", "n 5%n-th", "count 5%n-th"), ("b.html", "\u{0}n-1", "\u{0}n-1")],
    0,
    [
      "Renamed n to count, in 1 file. The check passed.",
      "I left n in 1 other name, first in n th on line 1 of a dot html.",
      "To include longer names, say everywhere after that rename.",
    ],
    shared_pages,
  )
}

test "an outside helper's kebab case joins names too, and its own edits are made as given"
    with scenarios {
  in_empty_project(() => {
    (outside, edits, after) = each(
      (`["kebab"]`, "", "cart-item basket"),
      (
        `["camel", "pascal"]`,
        `{"rename": 0, "file": "a.html", "start": 0, "from": "cart", "to": "basket"}`,
        "basket-item basket",
      ),
    )
    write_file(config.file_name, shared_pages.replace(outside, "{outside}, \"command\": [\"own\"]"))
    Exec.register("own", Script { steps: [:read_to_end, :stdout("\{\"edits\": [{edits}]\}")] })
    write_file("a.html", "cart-item cart")
    expect says("cart to basket").0 == 0 and read_file("a.html") == after
  })
}

fn go_only() -> Text { one_helper(["*.go"], [:go_camel, :go_pascal]) }

test "an initialism's plural is left and counted, and has no word I in it" with scenarios {
  expect_run(
    "user id to account id everywhere and i to index everywhere",
    [
      (
        "a.go",
        "for i := range userIDs \{ getUserIDs(userID) \}\n",
        "for index := range userIDs \{ getUserIDs(accountID) \}\n",
      ),
    ],
    1,
    [
      "Renamed user id to account id, and i to index, in 1 file. The check passed.",
      "I left user id in 2 other names, first in user ids on line 1 of a dot go.",
    ],
    go_only(),
  )
}

test "an initialism's plural has its own rename, as Go writes it" with scenarios {
  expect_run(
    "user ids to account ids everywhere and url to link everywhere",
    [
      (
        "a.go",
        "userIDs = getUserIDs(userID, URLIsValid, imageURLs)\nUserIDsByName(userIds)\n",
        "accountIDs = getAccountIDs(userID, LinkIsValid, imageURLs)\nAccountIDsByName(accountIds)\n",
      ),
    ],
    1,
    [
      "Renamed user ids to account ids, and url to link, in 1 file. The check passed.",
      "I left url in 1 other name, first in image urls on line 1 of a dot go.",
    ],
    go_only(),
  )
}
