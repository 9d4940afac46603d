// Files that the user changes while a run is going.
import server/scenarios { read_file, run_command, start_command, wait, write_file }
import /src/main {
  at_each_file_operation, cart, in_project, originals, paths, questions_to, renamed, success, texts,
}

test "only a file that changed meanwhile is asked about again" with scenarios {
  in_project(() => {
    process = start_command(cart)
    wait(each(500ms, 3s))  // Before its helper reads it, and after.
    write_file("b.py", "# mine\ncart_id = cart_id")
    expect process.wait_for_exit(1m) == 0 and process.stdout() == success
    expect process.stderr().contains("Asking again about")
    expect texts() == [renamed[0], "# mine\nbasket_id = basket_id", renamed[2]]
    expect questions_to("python-helper") == "b.py\nb.py\n"
  })
}

test "a new file is asked about, a removed one is dropped, and other helpers rest" with scenarios {
  in_project(() => {
    process = start_command(cart)
    wait(3s)
    write_file("new.py", "cart_id")
    scenarios.remove_file("b.py")
    expect process.wait_for_exit(1m) == 0
    expect process.stderr() == "Asking.\nAsking again about new dot py.\nChecking.\n"
    expect read_file("new.py") == "basket_id" and read_file("b.py") is none
    expect questions_to("web-helper") == "web/c.js\n"
    expect questions_to("python-helper") == "b.py\nnew.py\n"
  })
}

test "a helper that fails because its file has gone gets another try" with scenarios {
  in_project(() => {
    write_file("other.py", "cart_id")
    process = start_command(cart)
    wait(500ms)
    scenarios.remove_file("b.py")
    expect process.wait_for_exit(1m) == 0 and read_file("other.py") == "basket_id"
    expect questions_to("python-helper") == "b.py other.py\nother.py\n"
  })
}

test "a file that was empty when its helper read it, during a save, is asked about again"
    with scenarios {
  in_project(() => {
    process = start_command(cart)
    wait(500ms)
    write_file("b.py", "")
    wait(2s)
    write_file("b.py", originals[1] else "")
    expect process.wait_for_exit(1m) == 0 and texts() == renamed
  })
}

test "a collision that's typed meanwhile blocks the rename" with scenarios {
  in_project(() => {
    process = start_command(cart)
    wait(7s)
    write_file("web/c.js", "cartId + basketId")
    expect process.wait_for_exit(1m) == 1
    expect texts() == [originals[0], originals[1], "cartId + basketId"]
  })
}

test "a line that's added at any moment is kept, and no rename is left half-done" with scenarios {
  set_time_limit(120s)
  in_project(() => {
    (result, added) = at_each_file_operation(
      () => run_command(cart),
      () => {
        write_file("web/c.js", "// mine\n{read_file("web/c.js") else ""}")
      },
    )

    if added is none { return }
    expect result.stdout.starts_with(success)
    expect texts() == [renamed[0], renamed[1], "// mine\nf(basketId)\n"]
  })
}

test "if a run has to stop for the user's changes, each file that keeps the new name is named"
    with scenarios {
  set_time_limit(120s)
  in_project(() => {
    (result, saved) = at_each_file_operation(
      () => run_command(cart),
      () => {
        found = texts()
        for at in [0, 2] { write_file(paths[at], "mine {found[at] else ""}") }
        found
      },
    )

    found = saved else return
    if found[0] == renamed[0] and found[2] == originals[2] {
      expect result.exit_code == 1
        and result.stdout.starts_with("A file changed while I was writing.\n")
      expect result.stdout.contains("I left a dot css alone")
      expect texts() == ["mine .basket-id \{\}\r\n", originals[1], "mine f(cartId)\n"]
    } else {
      expect result.stdout.starts_with(success)
      expect texts() == ["mine .basket-id \{\}\r\n", renamed[1], "mine f(basketId)\n"]
    }
  })
}

test "a cancel ends the wait for a file that keeps changing" with scenarios {
  in_project(() => {
    process = start_command(cart)
    wait(3s)
    write_file("b.py", "cart_id = 2")
    wait(7500ms)
    expect process.stderr().ends_with("Asking again about b dot py.\n")
    process.type_text("cancel\n")
    expect process.wait_for_exit(100ms) == 3 and questions_to("python-helper") == "b.py\n"
    expect texts() == [originals[0], "cart_id = 2", originals[2]]
  })
}

test "a file that changes during the check is named" with scenarios {
  in_project(() => {
    process = start_command(cart)
    wait(15s)
    write_file("b.py", "cart_id = 2")
    expect process.wait_for_exit(1m) == 1
    expect process.stdout() == "{success}Look at b dot py, which changed during the check.\n"
  })
}

test "many files that change during the check are counted, and listed on standard error"
    with scenarios {
  in_project(() => {
    process = start_command(cart)
    wait(15s)
    for n in reverse 1..=5 { write_file("dist/b{n}.js", "basketId") }
    expect process.wait_for_exit(1m) == 1
    expect process.stdout()
      == "{success}Look at 5 files that changed during the check, starting with b1 dot js in dist.\n"
    for n in 1..=5 { expect process.stderr().contains("dist/b{n}.js") }
  })
}
