// A save of the user's in the very instant that its file is swapped.
import sim
import tasks
import server/scenarios {
  HostProcess, main_host, read_file, run_command, start_command, wait, write_file,
}
import /src/config
import /src/main { cart, in_project, one_helper, says }

const rescue_of_b =
  "A save of yours may be missing from b dot py. It's in rescued-1 in dot spoken-rename.\n"

// Lets the program go on for `count` more file operations, and acts before the last of them.
// Returns none if that doesn't come soon. The program stays paused until this returns, so calls can
// be chained.
fn act_after(count: Int, act: concurrent fn(Int) -> Bool) -> Bool? {
  (_, acted) = sim.pause_at_file_operation(
    count,
    1m,
    () => tasks.sleep(150ms),
    caller => {
      _ = tasks.sleep(150ms)
      act(caller)
    },
  )

  acted
}

// Starts a rename of just b.py, or its cancel, and tries each moment at which the file's new
// version is ready but not yet in place. There the user saves "mine", and `then` is called.
fn save_just_before_swap(then: concurrent fn()) -> HostProcess? {
  write_file(config.file_name, one_helper(["*.py"], [:snake]))
  (words, next) = each((cart, "basket_id = 1"), ("cancel", "cart_id = 1"))
  if words == "cancel" { expect says(cart).0 == 0 }

  process = start_command(words)
  operation = each(1..=150)
  is_saved = act_after(operation, _ => {
    is_ready = main_host().edit_disk(disk => disk.files.any((_, bytes) => bytes == next.bytes))
    if not is_ready or read_file("b.py") == next { return false }
    write_file("b.py", "mine")
    then()
    true
  })

  if operation == 150 { expect is_saved is none }  // So none was left out.
  if is_saved is some(true) { process } else { none }
}

// Returns false if the program ended without swapping out the user's save.
fn kill_once_swapped(process: HostProcess) -> Bool {
  while act_after(1, caller => {
    if read_file("b.py") == "mine" { return true }
    sim.kill(caller)
    false
  }) is some(true) {}

  expect process.wait_for_exit(1m) is not none
  process.exit_code() == 137
}

test "a save that's swapped out just before a kill is put back by cancel" with scenarios {
  in_project(() => {
    process = save_just_before_swap(() => {}) else return
    is_killed = kill_once_swapped(process)
    said = says("cancel").1
    expect read_file("b.py") == "mine"
    if is_killed { expect said.contains("I left b dot py alone") }
  })
}

test "keep sets aside a save that a kill left swapped out, and says where" with scenarios {
  in_project(() => {
    process = save_just_before_swap(() => {}) else return
    if not kill_once_swapped(process) { return }

    result = run_command("keep")
    expect result.stdout == "Kept the files as they are.\n{rescue_of_b}" and result.exit_code == 1
    expect result.stderr.contains(".spoken-rename/rescued-1")
    expect read_file(".spoken-rename/rescued-1") == "mine"
  })
}

test "a save just before a swap is kept, wherever the disk then fails" with scenarios {
  set_time_limit(120s)
  in_project(() => {
    process = save_just_before_swap(() => {
      // If every later call fails too, the disk is left as a kill would leave it.
      failures = [each(0..=40)] + List.filled(each(0, 1000), 0)
      main_host().edit_disk(disk => { disk.failing_calls = failures })
    }) else return

    expect process.wait_for_exit(1m) is not none
    main_host().edit_disk(disk => { disk.failing_calls = [] })
    _ = says("cancel")
    expect read_file("b.py") == "mine" and read_file(".spoken-rename/rescued-1") is none
  })
}

test "of two saves around a swap, the later one stays, and neither is destroyed" with scenarios {
  set_time_limit(120s)
  in_project(() => {
    process = save_just_before_swap(() => {}) else return
    was_away = act_after(each(1..=30), _ => {
      is_away = read_file("b.py") != "mine"
      write_file("b.py", "later")
      is_away
    }) else return

    expect process.wait_for_exit(1m) is not none and read_file("b.py") == "later"
    expect read_file(".spoken-rename/rescued-1") == if was_away { "mine" } else { none }
    expect process.stderr().contains("rescued-1") == was_away
    expect process.stdout().contains(rescue_of_b) == was_away
    if was_away { expect process.exit_code() == 1 }
  })
}

test "a save that's set aside is spoken of once, however its run ends" with scenarios {
  set_time_limit(120s)
  in_project(() => {
    process = save_just_before_swap(() => {}) else return
    while read_file("b.py") == "mine" {
      _ = act_after(1, _ => {
        if read_file("b.py") != "mine" { write_file("b.py", "cart_id = 2") }
        true
      }) else return
    }

    wait(5s)
    match each("passes", "fails", "is canceled", "is killed") {
      "passes" => {}
      "fails" => write_file("broken", "")
      "is canceled" => process.type_text("cancel\n")
      else => process.signal(:kill)
    }

    exit_code = process.wait_for_exit(1m)
    expect read_file(".spoken-rename/rescued-1") == "mine" and exit_code != 0
    (later_code, later) = says("cancel")
    expect process.stdout().count(rescue_of_b) == if exit_code == 137 { 0 } else { 1 }
    expect later.count(rescue_of_b) == if exit_code == 137 { 1 } else { 0 }
    if exit_code == 137 { expect later_code == 1 }
  })
}

test "wherever the disk fails, a command that sets a save aside says so" with scenarios {
  set_time_limit(120s)
  in_project(() => {
    write_file(config.file_name, one_helper(["*.py", "*.js"], [:snake, :camel]))
    write_file(".spoken-rename/rescued-1", "spoken of long ago")
    for name in ["a", "b"] { write_file(".spoken-rename/draft-{name}", "mine") }

    call = each(0..=250)
    failures = [call] + List.filled(each(0, 1000), 0)
    main_host().edit_disk(disk => { disk.failing_calls = failures })
    (exit_code, said) = says(each("keep", "x to y"))
    if call == 250 {
      expect said.count("A save") == 2 and not said.contains("I couldn't")
    }

    main_host().edit_disk(disk => { disk.failing_calls = [] })

    expect exit_code != 0
    for number in 1..=3 {
      is_new = number > 1 and read_file(".spoken-rename/rescued-{number}") is not none
      expect said.contains("missing from its file. It's in rescued-{number} in") == is_new
    }
  })
}
