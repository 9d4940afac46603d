import exec { Script }
import io
import server/scenarios
import ./edits { Edit }
import ./samples

const python = Helper {
  name: "python",
  files: ["*.py"],
  styles: [:snake],
  command: ["python-helper"],
}

const web = Helper { name: "web", files: ["*.js"], styles: [:camel], command: ["web-helper"] }
const python_edit = `{"rename":0,"file":"a.py","start":0,"from":"cart_id","to":"basket_id"}`

// Only on a simulated machine does a fake program print to a file.
fn on_a_machine(scene: fn()) {
  scenarios.run(() => 0, autostart: false, () => {
    io.make_folders(project.state_folder)
    scene()
  })
}

fn answers_after(delay: Duration, reply: Str) -> Script {
  Script { steps: [:read_to_end, :sleep(delay), :stdout(reply)] }
}

fn ask_about_cart(helpers: [Helper]) -> Answers {
  sources: Sources = Map.of_pairs([
    ("a.py", samples.source("cart_id", [0])),
    ("a.js", samples.source("f(cartId)", [1])),
  ])
  ask_all(helpers, samples.renames("cart id to basket id"), [], sources)
}

test "slow helpers work at the same time, each on its own files and styles" with scenarios {
  on_a_machine(() => {
    Exec.register("python-helper", answers_after(60s, "\{\"edits\":[{python_edit}]\}"))
    Exec.register(
      "web-helper",
      answers_after(50s, `{"edits":[],"collisions":[{"rename":0,"file":"a.js"}]}`),
    )
    began = Clock.monotonic()
    answers = ask_about_cart([python, web])

    expect Clock.monotonic() - began < 61s
    expect Exec.stdin_of(1)
      == `{"renames":[{"id":0,"spellings":[{"style":"camel","from":"cartId","to":"basketId"}]}],"files":["a.js"]}`
    expect answers["a.py"].edits == [Edit { rename: 0, start: 0, from: "cart_id", to: "basket_id" }]
    expect answers["a.js"].collisions == [0]
  })
}

test "the built-in helper starts no program, and nor does one with no files" with scenarios {
  on_a_machine(() => {
    answers =
      ask_about_cart([Helper { ..python, command: none }, Helper { ..web, command: none }, web])
    expect answers["a.js"].edits == [Edit { rename: 0, start: 2, from: "cartId", to: "basketId" }]
    expect Exec.calls == []
  })
}

test "a bad answer fails at once, without waiting for the other helpers" with scenarios {
  on_a_machine(() => {
    (good, bad, trouble) = each(
      ("edits", "changes", Trouble.malformed),
      (`"cart_id"`, `""`, Trouble.malformed),
      (`"start":0`, `"start":-1`, Trouble.malformed),
      (`"start":0`, `"start":9223372036854775807`, Trouble.malformed),
      (`"start":0`, `"start":1`, Trouble.misplaced),
      ("cart_id", "cart_no", Trouble.misplaced),
      (`"rename":0`, `"rename":1`, Trouble.not_asked),
      ("a.py", "a.js", Trouble.not_asked),
      ("a.py", "../a.py", Trouble.not_asked),
      ("]", `],"collisions":[{"rename":7,"file":"a.py"}]`, Trouble.not_asked),
    )
    Exec.register(
      "python-helper",
      answers_after(1s, "\{\"edits\":[{python_edit}]\}".replace(good, bad)),
    )
    Exec.register("web-helper", answers_after(1h, `{"edits":[]}`))
    began = Clock.monotonic()

    failure = HelperFailed { helper: 0, trouble }
    expect (ask_about_cart([python, web]).size == 0) catch HelperFailed(e) { e == failure }
    expect Clock.monotonic() - began < 5s
  })
}

test "a helper that crashes or is missing fails, whatever it printed" with scenarios {
  on_a_machine(() => {
    Exec.register_once("python-helper", Script { code: 1, steps: [:stdout(`{"edits":[]}`)] })
    expect ask_about_cart([python]) fails HelperFailed { helper: 0, trouble: :failed }
    Exec.register("python-helper", Script { runnable: false })
    expect ask_about_cart([python]) fails HelperFailed { helper: 0, trouble: :not_started }
  })
}
