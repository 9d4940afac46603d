// A list that's read from standard input.
import server/scenarios { read_file, run_command, start_command, wait, write_file }
import /src/main {
  after_a_cancel, cart, in_project, originals, renamed, says, still_in_place, success, texts,
}

test "a list is dictated line by line, up to go or the end of the input" with scenarios {
  in_project(() => {
    result =
      run_command("", input: "Rename cart ID to basket ID.\n\nf to g{each("", "\nGo.\nh to i\n")}")
    expect result.exit_code == 0 and read_file("web/c.js") == "g(basketId)\n"
  })
}

test "redo is an ordinary word on standard input" with scenarios {
  after_a_cancel(() => {
    result = run_command("", input: "redo\ngo\n")
    expect result.stdout == "I heard redo. Say an old name, then to, then a new name.\n"
    expect result.exit_code == 2 and texts() == originals
  })
}

test "cancel after go stops the run, and before go it leaves the earlier run alone" with scenarios {
  in_project(() => {
    expect run_command("", input: "{cart}\ngo\ncancel\n").exit_code == 3 and texts() == originals
    expect says(cart) == (0, success)
    result = run_command("", input: "{each("", "f to g\n")}cancel\n")
    expect result.stdout == "Canceled.\nNothing was changed.\n{still_in_place}"
    expect result.exit_code == 3 and texts() == renamed
    expect says("cancel") == (0, "Restored 3 files.\n")
  })
}

test "giving up the list says that a rename is in place, even if it was interrupted"
    with scenarios {
  in_project(() => {
    first = start_command(cart)
    wait(15s)
    if each(false, true) { first.signal(:kill) }
    expect first.wait_for_exit(1m) is not none
    if each(false, true) { write_file(".spoken-rename/unfinished", "nonsense") }

    process = start_command("")
    wait(1s)
    if each(false, true) { process.signal(:int) } else { process.type_text("cancel\n") }
    expect process.wait_for_exit(1s) is not none and texts() == renamed
    expect process.stdout() == "Canceled.\nNothing was changed.\n{still_in_place}"
  })
}
