// Canceling a run that has finished, is going or has crashed.
import io
import tasks
import server/scenarios { main_host, read_file, run_command, start_command, wait, write_file }
import /src/main {
  Way, at_each_file_operation, cart, in_project, originals, renamed, says, spoken_paths, success,
  texts,
}
import /src/project

test "cancel undoes a finished run, once" with scenarios {
  in_project(() => {
    expect says("cancel") == (0, "Nothing is left to undo.\n")
    expect says(cart) == (0, success)
    expect says("Undo.") == (0, "Restored 3 files.\n") and texts() == originals
    expect says("cancel") == (0, "Nothing is left to undo.\n")
  })
}

test "cancel leaves alone a file that the user has since changed, and names it" with scenarios {
  in_project(() => {
    expect says(cart) == (0, success)
    write_file("web/c.js", "mine")
    expect says("cancel")
      == (1, "Restored 2 files.\nI left c dot js in web alone, because it has changed since.\n")
    expect texts() == [originals[0], originals[1], "mine"]
  })
}

test "after a crash, no rename starts until the user has chosen" with scenarios {
  in_project(() => {
    process = start_command(cart)
    wait(15s)
    process.signal(:kill)
    expect process.wait_for_exit(1m) is not none
    expect says("f to g").1.starts_with("The last rename was interrupted.")

    (word, expected) = each(("cancel", originals), ("keep", renamed))
    expect says(word).0 == 0 and texts() == expected
    expect says("f to g").0 == 0
  })
}

test "a cancel with a damaged record says so, and changes nothing" with scenarios {
  in_project(() => {
    expect says(cart) == (0, success)
    write_file(".spoken-rename/finished", "nonsense")
    expect says("cancel")
      == (
        1,
        "The undo record is damaged.\nSay cancel to try again, or keep to leave things as they are.\n",
      )
    expect texts() == renamed
  })
}

test "a run can be canceled while it's asking or checking, without waiting for either" (way: Way)
    with scenarios {
  in_project(() => {
    (delay, restored) = each((2s, "Nothing was changed."), (12s, "Restored 3 files."))
    process = start_command(cart)
    wait(delay)
    match way {
      :word => process.type_text("um\nCancel.\n")
      :signal => process.signal(:int)
      :other_terminal =>
        expect says("cancel") == (0, "Canceled the running rename.\nIts files are as they were.\n")
    }

    expect process.wait_for_exit(2s) == if way is :signal { 130 } else { 3 }
    expect process.stdout() == "Canceled.\n{restored}\n" and texts() == originals
    expect says(cart) == (0, success)
  })
}

test "a file that's changed during the check is left alone, and named in both terminals"
    with scenarios {
  in_project(() => {
    process = start_command(cart)
    wait(12s)
    write_file("b.py", "mine")
    named = "I left b dot py alone, because it has changed since.\n"
    expect says("cancel") == (1, "Canceled the running rename.\n{named}")
    expect process.wait_for_exit(1s) == 1
      and process.stdout() == "Canceled.\nRestored 2 files.\n{named}"
    expect texts() == [originals[0], "mine", originals[2]]
  })
}

test "a cancel at any moment leaves all of a rename or none, and says which" with scenarios {
  set_time_limit(120s)
  in_project(() => {
    process = start_command(cart)
    (exit_code, is_before_check) = at_each_file_operation(
      () => process.wait_for_exit(5m),
      () => {
        process.type_text("cancel\n")
        not process.stderr().contains("Checking.")
      },
    )

    if is_before_check is some(true) { expect exit_code == 3 }
    expect (exit_code == 3 and texts() == originals) or (exit_code == 0 and texts() == renamed)
  })
}

test "a rename and two cancels at once leave all of the rename or none" with scenarios {
  in_project(() => {
    delay = each(0s, 10s, 20s)
    results = simulate(only: [], () => tasks.map([cart, "cancel", "cancel"], words => {
      if words == "cancel" { _ = tasks.sleep(delay) }
      run_command(words)
    }))

    expect results[1].exit_code == 0 and results[2].exit_code == 0
    expect texts() == originals or (texts() == renamed and results[0].exit_code == 0)
    expect says("cancel").0 == 0 and texts() == originals
  })
}

test "a save at any moment of a cancel is kept" with scenarios {
  set_time_limit(120s)
  in_project(() => {
    expect says(cart) == (0, success)
    (result, saved) = at_each_file_operation(
      () => run_command("cancel"),
      () => {
        was_restored = read_file("b.py") == originals[1]
        write_file("b.py", "mine")
        was_restored
      },
    )

    was_restored = saved else return
    expect texts() == [originals[0], "mine", originals[2]]
    expect result.stdout.contains("I left b dot py alone") == not was_restored
  })
}

test "whatever fails during a rename, cancel gives back every byte" with scenarios {
  set_time_limit(120s)
  in_project(() => {
    result = simulate(() => run_command(cart))
    if result.exit_code == 0 { expect texts() == renamed }
    expect says("cancel").0 == 0 and texts() == originals
    scenarios.power_loss()
    expect texts() == originals
  })
}

test "whatever fails during a cancel, another finishes it" with scenarios {
  in_project(() => {
    expect says(cart) == (0, success)
    result = simulate(() => run_command("cancel"))
    if result.exit_code == 0 { expect texts() == originals }
    expect says("cancel").0 == 0
    scenarios.power_loss()
    expect texts() == originals
  })
}

test "whatever fails during a cancel, a changed file is named once the others are restored"
    with scenarios {
  in_project(() => {
    expect says(cart) == (0, success)
    write_file("b.py", "mine")
    result = simulate(except: [:crash, :power_loss], () => run_command("cancel"))
    expect result.exit_code != 0 and read_file("b.py") == "mine"
    if read_file("web/c.js") == originals[2] { expect result.stdout.contains("b dot py") }
  })
}

// As `git clean -x` does, since the folder is ignored.
fn remove_state_folder() {
  main_host().run_function(() => {
    io.remove_tree(project.state_folder) catch _ { panic("it can be removed") }
  })
}

test "a run can still be undone if the project is cleaned during its check" with scenarios {
  in_project(() => {
    process = start_command(cart)
    wait(15s)
    remove_state_folder()
    match each("passes", "fails", "is canceled") {
      "passes" => {
        expect process.wait_for_exit(1m) == 0 and process.stdout() == success
        expect says("cancel") == (0, "Restored 3 files.\n")
      }
      "fails" => {
        write_file("broken", "")
        expect process.wait_for_exit(1m) == 1
        expect process.stdout() == "The check failed.\nRestored 3 files.\n"
      }
      else => {
        expect says("cancel") == (0, "Canceled the running rename.\nIts files are as they were.\n")
        expect process.wait_for_exit(1s) == 3
      }
    }

    expect texts() == originals
  })
}

test "whenever its own files are removed, a run says truly what became of the user's"
    with scenarios {
  set_time_limit(120s)
  in_project(() => {
    is_broken = each(false, true)
    if is_broken { write_file("broken", "") }
    (result, removed) = at_each_file_operation(() => run_command(cart), () => remove_state_folder())

    if result.stdout == success {
      expect texts() == renamed and not is_broken
      return
    }

    // Only an undo that's itself disturbed may leave a file for the next one.
    for at, text in texts() {
      expect text == originals[at] or (is_broken and result.stdout.contains(spoken_paths[at]))
    }

    expect says("cancel").0 == 0 and texts() == originals
  })
}
