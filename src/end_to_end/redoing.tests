// A redo that goes ahead, and one that's canceled, disturbed or failed by the disk.
import tasks
import server/scenarios { CommandResult, read_file, run_command, start_command, wait, write_file }
import /src/main {
  Way, after_a_cancel, at_each_file_operation, cart, in_empty_project, in_project, nothing_to_redo,
  originals, questions_to, redo_success, renamed, says, success, texts, three_languages,
}
import /src/swapping

test "redo puts a canceled rename back without asking, until a later list is made" with scenarios {
  after_a_cancel(() => {
    write_file("broken", "")
    expect says("redo") == (1, "The check failed.\nRestored 3 files.\n") and texts() == originals
    scenarios.remove_file("broken")

    expect run_command("Redo that.")
      == CommandResult { stdout: redo_success, stderr: "Checking.\n" }
    expect texts() == renamed and questions_to("python-helper") == "b.py\n"
    expect says("redo") == (0, nothing_to_redo)
    expect says("stop") == (0, "Restored 3 files.\n") and texts() == originals

    write_file("d.js", "redo()")
    expect says("redo to repeat") == (0, "Renamed redo to repeat, in 1 file. The check passed.\n")
    expect says("redo") == (0, nothing_to_redo) and texts() == originals
  })
}

test "a rename that hasn't passed its check can't be redone" with scenarios {
  after_a_cancel(() => {
    process = start_command(cart)
    wait(15s)
    match each("fails", "is canceled", "is killed") {
      "fails" => write_file("broken", "")
      "is canceled" => process.type_text("cancel\n")
      else => process.signal(:kill)
    }

    expect process.wait_for_exit(1m) is not none and says("cancel").0 == 0
    expect says("redo") == (0, nothing_to_redo) and texts() == originals
  })
}

test "a redo can be canceled, and then said again" (way: Way?) with scenarios {
  after_a_cancel(() => {
    process = start_command("redo")
    wait(5s)
    expect texts() == renamed
    expect says(each("redo", "f to g"))
      == (2, "Another rename is running. Say cancel to stop it.\n")
    match way {
      some(:word) => process.type_text("cancel\n")
      some(:signal) => process.signal(:int)
      some(:other_terminal) =>
        expect says("cancel") == (0, "Canceled the running rename.\nIts files are as they were.\n")
      none => process.signal(:kill)
    }

    exit_code = process.wait_for_exit(2s)
    if way is none {
      expect says("redo").1.starts_with("The last rename was interrupted.")
      expect says("cancel") == (0, "Restored 3 files.\n")
    } else {
      expect exit_code == if way is some(:signal) { 130 } else { 3 }
      expect process.stdout() == "Canceled.\nRestored 3 files.\n"
    }

    expect texts() == originals
    expect says("redo") == (0, redo_success) and texts() == renamed
  })
}

test "a file that the cancel left alone goes on waiting through a redo" with scenarios {
  in_project(() => {
    expect says(cart) == (0, success)
    write_file("b.py", "basket_id = 2")
    expect says("cancel").0 == 1
    if each(false, true) {
      write_file("broken", "")
      expect says("redo") == (1, "The check failed.\nRestored 2 files.\n")
    } else {
      expect says("redo") == (0, "Put the rename back, in 2 files. The check passed.\n")
      expect texts() == [renamed[0], "basket_id = 2", renamed[2]]
    }

    write_file("b.py", renamed[1] else "")
    expect says("cancel").0 == 0 and texts() == originals
  })
}

test "a file that the user took back by hand is only written if the rename was canceled"
    with scenarios {
  in_project(() => {
    expect says(cart) == (0, success)
    write_file("b.py", originals[1] else "")
    expect says("redo") == (0, nothing_to_redo) and read_file("b.py") == originals[1]
    expect says("cancel") == (0, "Restored 2 files.\n")
    expect says("redo") == (0, redo_success) and texts() == renamed
  })
}

test "a file that already has its new bytes is part of the redo" with scenarios {
  after_a_cancel(() => {
    write_file("b.py", renamed[1] else "")
    expect says("redo") == (0, "Put the rename back, in 2 files. The check passed.\n")
    expect says("cancel") == (0, "Restored 3 files.\n") and texts() == originals
  })
}

test "a swap is redone, and neither a skipped rename nor an unused spelling collides"
    with scenarios {
  in_empty_project(() => {
    write_file(".spoken-rename.json", three_languages)
    write_file("a.py", "left = right - user * x")
    write_file("b.py", "class Account: y")
    wait(1m)
    expect says("left to right, right to left, user to account, x to y").0 == 1
    expect says("cancel") == (0, "Restored 1 file.\n")
    expect says("redo") == (0, "Put the rename back, in 1 file. The check passed.\n")
    expect read_file("a.py") == "right = left - account * x"
  })
}

test "a redo only counts the relatives in files that were saved since the rename" with scenarios {
  in_project(() => {
    write_file("d.py", "cart_ids")
    (scope, exit_code, hint) = each(
      ("", 0, "To include longer names, say everywhere after that rename.\n"),
      (" everywhere except my cart id", 1, ""),
    )
    if exit_code == 1 { write_file("e.py", "my_cart_id") }
    expect says("x to y, {cart}{scope}").1.contains("I left cart id in 1 other name")
    expect says("cancel").0 == 0 and says("redo") == (0, redo_success)

    expect says("cancel").0 == 0
    write_file("e.py", "{read_file("e.py") else ""}\nget_cart_id(get_x)")
    left = "I left cart id in 1 other name, first in get cart id on line 2 of e dot py.\n"
    expect says("redo") == (exit_code, "{redo_success}{left}{hint}") and texts() == renamed
  })
}

test "a file that changes during a redo's check is named" with scenarios {
  after_a_cancel(() => {
    process = start_command("redo")
    wait(5s)
    write_file("b.py", "cart_id = 2")
    expect process.wait_for_exit(1m) == 1
    expect process.stdout() == "{redo_success}Look at b dot py, which changed during the check.\n"
  })
}

test "a spare draft that a power cut brought back isn't taken by a redo for a save" with scenarios {
  after_a_cancel(() => {
    write_file(
      ".spoken-rename/{swapping.draft_of("b.py").trim_prefix(".spoken-rename/")}",
      renamed[1] else "",
    )
    expect says("redo") == (0, redo_success) and texts() == renamed
  })
}

test "a redo with a damaged record says so, and changes nothing" with scenarios {
  after_a_cancel(() => {
    write_file(".spoken-rename/finished", "nonsense")
    expect says("redo") == (2, "The undo record is damaged.\n") and texts() == originals
  })
}

test "whatever fails during a redo, cancel gives back every byte, and redo still works"
    with scenarios {
  set_time_limit(120s)
  after_a_cancel(() => {
    result = simulate(() => run_command("redo"))
    if result.exit_code == 0 { expect texts() == renamed }
    expect says("cancel").0 == 0 and texts() == originals
    scenarios.power_loss()
    expect texts() == originals
    expect says("redo") == (0, redo_success) and texts() == renamed
  })
}

test "whatever fails during a cancel, all of the rename can be redone" with scenarios {
  set_time_limit(120s)
  in_project(() => {
    expect says(cart) == (0, success)
    _ = simulate(() => run_command("cancel"))
    expect says("cancel").0 == 0
    expect says("redo") == (0, redo_success) and texts() == renamed
  })
}

test "whatever fails during a rename that can't pass its check, it isn't redone" with scenarios {
  set_time_limit(120s)
  in_project(() => {
    write_file("broken", "")
    _ = simulate(() => run_command(cart))
    expect says("cancel").0 == 0
    scenarios.remove_file("broken")
    expect says("redo") == (0, nothing_to_redo) and texts() == originals
  })
}

test "whatever fails when there's nothing to redo, the undo is as it was" with scenarios {
  in_project(() => {
    expect says(cart) == (0, success)
    _ = simulate(() => run_command("redo"))
    expect says("cancel") == (0, "Restored 3 files.\n") and texts() == originals
  })
}

test "a save at any moment of a redo is kept, and leaves all of the rename or none" with scenarios {
  set_time_limit(120s)
  after_a_cancel(() => {
    (result, saved) = at_each_file_operation(
      () => run_command("redo"),
      () => {
        was_written = read_file("b.py") == renamed[1]
        write_file("b.py", "mine")
        was_written
      },
    )

    was_written = saved else return
    others = if was_written { renamed } else { originals }
    expect texts() == [others[0], "mine", others[2]]
    expect result.stdout.starts_with(redo_success) == was_written
    if not was_written { expect result.exit_code == 1 }
  })
}

test "a cancel at any moment of a redo leaves all of the rename or none, and the chance to redo"
    with scenarios {
  set_time_limit(120s)
  after_a_cancel(() => {
    process = start_command("redo")
    (exit_code, typed) =
      at_each_file_operation(() => process.wait_for_exit(5m), () => process.type_text("cancel\n"))

    if typed is none { return }
    expect (exit_code == 3 and texts() == originals) or (exit_code == 0 and texts() == renamed)
    expect says("redo") == (0, if exit_code == 3 { redo_success } else { nothing_to_redo })
    expect texts() == renamed
  })
}

test "two redos and a cancel at once leave all of the rename or none" with scenarios {
  after_a_cancel(() => {
    delay = each(0s, 5s, 10s)
    results = simulate(only: [], () => tasks.map(["redo", "redo", "cancel"], words => {
      if words == "cancel" { _ = tasks.sleep(delay) }
      run_command(words)
    }))

    expect results[2].exit_code == 0
    expect texts() == originals
      or (texts() == renamed and results.any(result => result.stdout == redo_success))
    expect says("cancel").0 == 0 and texts() == originals
    expect says("redo") == (0, redo_success)
  })
}
