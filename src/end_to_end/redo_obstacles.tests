// The changed files, old names and collisions that skip a redo.
import io
import server/scenarios { main_host, read_file, run_command, start_command, wait, write_file }
import /src/config
import /src/main {
  Picks, after_a_cancel, cart, in_empty_project, in_project, originals, paths, redo_success,
  renamed, says, shared_pages, success, texts, three_languages,
}
import /src/samples

fn redo_skipped(why: Str) -> Text {
  "I can't put the rename back, because {why}.\nNothing was changed.\n"
}

test "a redo is skipped while a file that it would write has changed" with scenarios {
  after_a_cancel(() => {
    mine: Text? = if each(false, true) { "cart_id = 2" } else { none }
    if mine is some(text) { write_file("b.py", text) } else { scenarios.remove_file("b.py") }
    expect says("redo") == (1, redo_skipped("b dot py has changed since"))
    expect texts() == [originals[0], mine, originals[2]]

    write_file("b.py", originals[1] else "")
    expect says("redo") == (0, redo_success) and texts() == renamed
  })
}

test "a redo names up to three files that have changed, and counts more" with scenarios {
  in_project(() => {
    write_file("d.py", "cart_id")
    expect says(cart).0 == 0 and says("cancel").0 == 0
    for path in paths { write_file(path, "mine") }
    expect says("redo").1
      == redo_skipped("a dot css, b dot py, and c dot js in web have changed since")
    write_file("d.py", "mine")
    expect says("redo").1 == redo_skipped("4 files have changed since, starting with a dot css")
  })
}

test "a redo is skipped if a file that the cancel left alone has lost the rename" with scenarios {
  in_project(() => {
    expect says(cart) == (0, success)
    write_file("b.py", "basket_id = 2")
    expect says("cancel").0 == 1
    write_file("b.py", "cart_id = 2")
    expect says("redo") == (1, redo_skipped("b dot py has changed since"))
    expect texts() == [originals[0], "cart_id = 2", originals[2]]

    write_file("b.py", originals[1] else "")
    expect says("redo") == (0, redo_success) and texts() == renamed
  })
}

test "a redo is skipped if an old name is on a new line of a file that the cancel left alone"
    with scenarios {
  in_empty_project(() => {
    write_file(".spoken-rename.json", three_languages)
    (to, first, second, mine) = each(
      ("bag", "cart = 1\n", "print(cart); basket = 2\n", "cart = 1\n\n"),
      ("cart", "cart = basket + 1\n", "print(cart)\n", "cart = basket + 2\n"),
    )
    write_file("a.py", first)
    write_file("b.py", second)
    anyway = each("", " anyway")
    expect says("cart to basket{anyway} and basket to {to}{anyway}").0 == 0
    write_file("a.py", mine)
    expect says("cancel")
      == (1, "Restored 1 file.\nI left a dot py alone, because it has changed since.\n")
    expect says("redo") == (1, redo_skipped("a dot py has changed since"))
    expect read_file("a.py") == mine and read_file("b.py") == second
  })
}

const lines_of_code: List<Text> = ["cart = 1", "basket = 1", "bag = 1", "f(Cart)", "cartoon", ""]

fn has_any_name(line: Str, names: [Text]) -> Bool {
  line.lower_ascii().split_in(ascii_set(" ()")).any(word => names.has(word))
}

test "a file that the cancel left alone skips a redo just if it has an old name that's new to it" (
  picks: Picks,
) with scenarios {
  set_time_limit(120s)
  in_empty_project(() => {
    write_file(".spoken-rename.json", three_languages)
    write_file("a.py", "cart = 1\nbasket = 1")
    write_file("b.py", "cart")
    said = each(
      "cart to bag",
      "cart to basket anyway",
      "cart to basket, basket to bag",
      "cart to basket, basket to cart",
    )
    old_names = samples.renames(said).map(rename => rename.from[0])
    expect says(said).0 == 0
    written = read_file("a.py") else ""

    lines = picks.map(pick => lines_of_code[pick % lines_of_code.size]) + ["# mine"]
    write_file("a.py", lines.join(each("\n", "\r\n")))
    expect says("cancel").0 == 1

    mine = lines.filter(line => has_any_name(line, old_names))
    theirs = written.lines().filter(line => has_any_name(line, old_names))
    expect says("redo")
      == if mine.size > theirs.size or mine.any(line => not theirs.has(line)) {
        (1, redo_skipped("a dot py has changed since"))
      } else {
        (0, "Put the rename back, in 1 file. The check passed.\n")
      }
  })
}

test "an old name that's typed in another file after the cancel skips a redo" with scenarios {
  in_project(() => {
    expect says("{cart}{each("", " anyway")}") == (0, success) and says("cancel").0 == 0
    write_file("d.py", "print(cart_id)")
    expect says("redo") == (1, redo_skipped("d dot py has changed since")) and texts() == originals

    write_file("d.py", "print(cart_idea)")
    expect says("redo") == (0, redo_success) and texts() == renamed
  })
}

test "a redo looks for each usual spelling and replaced relative, but in no longer name or data"
    with scenarios {
  in_empty_project(() => {
    write_file(config.file_name, shared_pages)
    write_file("a.js", "cart = getCart()")
    expect says("cart to basket everywhere").0 == 0 and says("cancel").0 == 0
    write_file("b.html", each("Cart", "getCart"))
    expect says("redo") == (1, redo_skipped("b dot html has changed since"))

    write_file("b.html", "cart-item ;base64,+cart+")
    left = "I left cart in 1 other name, first in cart item on line 1 of b dot html.\n"
    expect says("redo") == (1, "Put the rename back, in 1 file. The check passed.\n{left}")
  })
}

test "a new name that has come into use since the cancel skips a redo, but for anyway"
    with scenarios {
  in_project(() => {
    is_forced = each(false, true)
    expect says(if is_forced { "{cart} anyway" } else { cart }) == (0, success)
    expect says("cancel").0 == 0
    write_file("d.js", "// mine\nbasketId = 2")
    wait(1s)
    expect says("cancel") == (0, "Nothing is left to undo.\n")
    if not is_forced {
      expect says("redo") == (1, redo_skipped("the new name is already on line 2 of d dot js"))
      expect texts() == originals
      write_file("d.js", "basketIdea = 2")
    }

    expect says("redo") == (0, redo_success) and texts() == renamed
  })
}

test "an older file that has the new name, and is brought into the project, skips a redo"
    with scenarios {
  in_project(() => {
    write_file(".gitignore", "d.js")
    write_file("d.js", "basketId")
    wait(1m)
    expect says(cart) == (0, success) and says("cancel").0 == 0
    write_file(".gitignore", "")
    expect says("redo") == (1, redo_skipped("the new name is already on line 1 of d dot js"))
  })
}

test "a new name that was written while the rename was in place is no collision" with scenarios {
  in_project(() => {
    process = start_command(cart)
    wait(each(15s, 1m))  // During the check, or after it.
    write_file("d.js", "basketId")
    expect process.wait_for_exit(1m) is not none
    wait(1s)
    for _ in 0..2 {
      expect says("cancel").0 == 0
      expect says("redo") == (0, redo_success) and texts() == renamed
    }
  })
}

// The file keeps its time.
fn move_file(from: Str, to: Str) {
  main_host().run_function(() => {
    io.rename("./{from}", "./{to}") catch _ { panic("it can be moved") }
  })
}

test "a file that skipped a redo skips it again, though it was away for one" with scenarios {
  after_a_cancel(() => {
    (text, why) = each(
      ("basket_id = 2", "the new name is already on line 1 of d dot py"),
      ("print(cart_id)", "d dot py has changed since"),
    )
    write_file("d.py", text)
    wait(1s)
    expect says("redo") == (1, redo_skipped(why))

    move_file("d.py", "d.txt")
    if each(false, true) {
      write_file("broken", "")
      expect says("redo") == (1, "The check failed.\nRestored 3 files.\n")
      scenarios.remove_file("broken")
    } else {
      expect says("redo") == (0, redo_success) and says("cancel").0 == 0
    }

    move_file("d.txt", "d.py")
    expect says("redo") == (1, redo_skipped(why)) and texts() == originals
  })
}

type Round = passes | fails_check | is_killed | passes_and_cancel_sticks
type Rounds = List<Round> where it.size <= 3
type SavedWhile = in_place | in_a_redo_that_stopped | canceled

// Saves a file that no helper has, and notes when.
fn save_outside(text: Str, edit saves: List<SavedWhile>, when: SavedWhile) {
  wait(1s)
  write_file("{saves.size}.txt", text)
  saves.push(when)
  wait(1s)
}

test "however often a rename came and went, a redo knows when each file was saved" (rounds: Rounds)
    with scenarios {
  set_time_limit(120s)
  in_project(() => {
    text = each("basket_id", "cart_id")
    var saves = List<SavedWhile>()
    expect says(cart) == (0, success)
    save_outside(text, edit saves, :in_place)
    expect says("cancel").0 == 0
    save_outside(text, edit saves, :canceled)
    for round in rounds {
      stops = round is :fails_check | :is_killed
      process = start_command("redo")
      save_outside(text, edit saves, if stops { :in_a_redo_that_stopped } else { :in_place })
      if round is :fails_check { write_file("broken", "") }
      if round is :is_killed { process.signal(:kill) }
      expect (process.wait_for_exit(1m) == 0) != stops
      if round is :fails_check { scenarios.remove_file("broken") }
      if round is :passes_and_cancel_sticks {
        main_host().edit_disk(disk => { disk.denied = ["b.py"] })
        expect says("cancel").1.contains("I couldn't restore b dot py")
        save_outside(text, edit saves, :canceled)
        main_host().edit_disk(disk => { disk.denied = [] })
      }

      expect says("cancel").0 == 0 and texts() == originals
      save_outside(text, edit saves, :canceled)
    }

    write_file("broken", "")
    for at, when in saves {
      move_file("{at}.txt", "d.py")
      expect says("redo").1 == match (text, when) {
        ("basket_id", :canceled) => redo_skipped("the new name is already on line 1 of d dot py")
        ("cart_id", :canceled | :in_a_redo_that_stopped) =>
          redo_skipped("d dot py has changed since")
        else => "The check failed.\nRestored 3 files.\n"
      }
    }
  })
}

test "whatever fails during a cancel, an old name that's typed after it skips a redo"
    with scenarios {
  set_time_limit(120s)
  in_project(() => {
    expect says(cart) == (0, success)
    _ = simulate(() => run_command("cancel"))
    if texts() == renamed { return }
    wait(1s)
    write_file("d.py", "cart_id")
    wait(1s)
    expect says("cancel").0 == 0
    expect says("redo") == (1, redo_skipped("d dot py has changed since"))
  })
}

test "a redo looks for the old and new names that one language has in every other too"
    with scenarios {
  after_a_cancel(() => {
    (text, why) = each(
      ("cart-id", "d dot py has changed since"),
      ("basket-id", "the new name is already on line 1 of d dot py"),
      (";base64,+basketId+", "the new name is already on line 1 of d dot py"),
    )
    write_file("d.py", text)
    expect says("redo") == (1, redo_skipped(why))
  })
}
