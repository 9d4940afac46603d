// These tests run the real main on a simulated machine.
import server/scenarios { CommandResult, run_command }

test "the list is read back" with scenarios {
  scenarios.run(main, autostart: false, () => {
    expect run_command("cart to basket") == CommandResult { stdout: "I heard cart to basket.\n" }
    expect run_command("cart").exit_code == 2
  })
}
