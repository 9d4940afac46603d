// Random commands and edits, compared with a plain model.
import exec { Script }
import server/scenarios { read_file, run_command, start_command, wait, write_file }
import /src/main {
  Way, cart, in_project, nothing_to_redo, originals, paths, renamed, says, spoken_paths,
  still_in_place,
}

type Place = Int where 0 <= it <= 2

type Step =
  | rename
  | fail_check
  | find_nothing
  | fail_helper
  | interrupt(Way?)  // none is a kill
  | add_line(Place)
  | remove_line(Place)
  | cancel
  | redo
  | fail_redo
  | keep

type Steps = List<Step> where it.size <= 8

// A file is what the user has added at its top, and then either its old text or its renamed one.
data ModelFile { added: Size = 0, is_renamed: Bool = false }

fn ModelFile.text(self, at: Place) -> Text {
  "{"mine\n".repeat(@added)}{(if @is_renamed { renamed[at] } else { originals[at] }) else ""}"
}

test "renames, edits, cancels and redos agree with a plain model" (steps: Steps, extra: Step)
    with scenarios {
  set_time_limit(120s)
  in_project(() => {
    // `written` is what a cancel would undo, and `passed` is all that a checked rename wrote.
    var files = [ModelFile {}; 3], written = Map<Size, ModelFile>()
    var passed = Map<Size, ModelFile>(), is_canceled = false
    around_a_redo = [extra, :cancel] + steps + [Step.redo, :cancel]
    for step in [Step.rename] + each(steps, around_a_redo) {
      match step {
        :rename | :fail_check => {
          if step is :fail_check { write_file("broken", "") }
          (_, said) = says("{cart} anyway")
          if step is :fail_check { scenarios.remove_file("broken") }
          is_writing = files.any(file => not file.is_renamed)
          if is_writing { written.clear() }
          for at, edit file in files {
            if step is :fail_check or file.is_renamed { continue }
            file.is_renamed = true
            written[at] = file
          }

          if is_writing {
            passed = written
            is_canceled = false
          }

          expect said.contains("The check passed.") == (is_writing and step is :rename)
        }
        :find_nothing => expect says("x to y").0 == 1
        :fail_helper => {
          Exec.register_once("web-helper", Script { code: 1 })
          expect says("f to g") == (1, "The web helper failed.\nNothing was changed.\n")
        }
        :interrupt(way) => {
          process = start_command("f to g")
          wait(2s)
          match way {
            some(:word) => process.type_text("cancel\n")
            some(:signal) => process.signal(:int)
            some(:other_terminal) => expect says("cancel").0 == 0
            none => process.signal(:kill)
          }

          expect process.wait_for_exit(2s) is not none
          written.clear()
          passed.clear()
        }
        :add_line(at) => {
          files[at].added += 1
          write_file(paths[at], files[at].text(at))
        }
        :remove_line(at) => {
          files[at].added = max(files[at].added - 1, 0)
          write_file(paths[at], files[at].text(at))
        }
        :cancel => {
          (exit_code, said) = says("cancel")
          for at, spoken in spoken_paths {
            if written.get(at) == files[at] {
              files[at].is_renamed = false
              _ = written.swap_remove(at)
            }

            expect said.contains("I left {spoken} alone") == written.has(at)
          }

          expect exit_code == if written.is_empty() { 0 } else { 1 }
          is_canceled = true
        }
        :redo | :fail_redo => {
          if step is :fail_redo { write_file("broken", "") }
          (exit_code, said) = says("redo")
          if step is :fail_redo { scenarios.remove_file("broken") }
          restored = passed.filter((at, _) => not written.has(at))
          count = restored.size.with_noun("file", "files")
          if not is_canceled or restored.is_empty() {
            expect (exit_code, said) == (0, nothing_to_redo)
          } else if restored.any((at, file) => file.added != files[at].added) {
            expect exit_code == 1 and said.starts_with("I can't put the rename back")
          } else if step is :fail_redo {
            expect (exit_code, said) == (1, "The check failed.\nRestored {count}.\n")
          } else {
            expect (exit_code, said) == (0, "Put the rename back, in {count}. The check passed.\n")
            for at, file in restored { files[at] = file }
            written = passed
            is_canceled = false
          }
        }
        :keep => {
          expect says("keep").0 == 0
          written.clear()
          passed.clear()
        }
      }

      expect run_command("", input: "cancel\n").stdout
        == "Canceled.\nNothing was changed.\n{if written.is_empty() { "" } else { still_in_place }}"
      for at in 0..3 { expect read_file(paths[at]) == files[at].text(at) }
    }
  })
}
