// Which run a cancel reaches, when a later one has written nothing.
import server/scenarios { main_host, read_file, run_command, start_command, write_file }
import /src/config
import /src/main {
  at_each_file_operation, cart, in_project, one_helper, originals, renamed, says, success, texts,
}

// Starts from a finished rename, with settings under which a run takes few steps.
fn after_a_rename(scene: fn()) {
  in_project(() => {
    expect says(cart) == (0, success)
    write_file(config.file_name, one_helper(["*.js"], [:camel]))
    scene()
  })
}

test "cancel reaches only the latest run that wrote a file, and none after keep" with scenarios {
  in_project(() => {
    expect says(cart) == (0, success)
    _ = says(each("f to g", "keep"))
    expect says("cancel").0 == 0 and says("cancel").0 == 0
    expect texts() == renamed
  })
}

test "a rename that's heard twice can still be undone" with scenarios {
  in_project(() => {
    expect says(cart) == (0, success)
    expect says(cart)
      == (1, "Nothing was changed.\nSkipped {cart}, because the old name wasn't found.\n")
    expect says("cancel") == (0, "Restored 3 files.\n") and texts() == originals
  })
}

test "a run whose plan is dropped just before its first write leaves the undo" with scenarios {
  set_time_limit(120s)
  after_a_rename(() => {
    write_file("d.js", "x")
    (_, is_dropped) = at_each_file_operation(
      () => run_command("x to y"),
      () => {
        if read_file("d.js") != "x" { return false }
        write_file("d.js", "mine")
        true
      },
    )

    if is_dropped is some(true) {
      expect says("cancel") == (0, "Restored 3 files.\n") and texts() == originals
    }
  })
}

test "a run that the disk stops before its first write leaves the undo" with scenarios {
  set_time_limit(120s)
  after_a_rename(() => {
    write_file("d.js", "x")
    room = each(0..=250)
    main_host().edit_disk(disk => { disk.free_bytes = room })
    (exit_code, said) = says("x to a very long new name")
    main_host().edit_disk(disk => { disk.free_bytes = 1_000_000 })
    if room == 250 { expect exit_code == 0 }  // So none was left out.
    if read_file("d.js") != "x" or said.contains("Restored 1 file.") { return }
    expect exit_code == 1 and not said.contains("Say cancel")
    expect says("cancel") == (0, "Restored 3 files.\n") and texts() == originals
  })
}

test "wherever the disk fails, a run that writes nothing leaves the undo or says that it may not"
    with scenarios {
  after_a_rename(() => {
    call = each(0..=150)
    failures = [call] + List.filled(each(0, 1000), 0)
    main_host().edit_disk(disk => { disk.failing_calls = failures })
    (exit_code, said) = says("x to y")
    if call == 150 { expect said.starts_with("Nothing was changed.") }  // So none was left out.
    main_host().edit_disk(disk => { disk.failing_calls = [] })

    // One failure before the run has started is always made good.
    may_be_lost = failures.size > 1 or exit_code != 2
    if may_be_lost and said.contains("Cancel may no longer undo the last rename.") { return }
    expect says("cancel") == (0, "Restored 3 files.\n") and texts() == originals
  })
}

test "a cancel from another terminal, at any moment of a run, never undoes an earlier run"
    with scenarios {
  set_time_limit(120s)
  after_a_rename(() => {
    process = start_command(each("x to y", "f to g"))
    (exit_code, started) = at_each_file_operation(
      () => process.wait_for_exit(5m),
      () => if process.stderr().contains("Asking.") { start_command("cancel") } else { none },
    )

    some(some(other)) = started else return
    expect other.wait_for_exit(1m) == 0

    // Otherwise the run was over by the time that the cancel began.
    if not other.stdout().starts_with("Canceled the running rename.") { return }
    expect texts() == renamed
    expect says("cancel").0 == 0 and texts() == if exit_code == 1 { originals } else { renamed }
  })
}
