// These tests run the real main on a simulated machine.
import server/scenarios { CommandResult, run_command }

test "a deck that's missing or wrong is refused" with scenarios {
  scenarios.run(main, autostart: false, files: [("deck", "job A\nsteps B\n")], () => {
    expect run_command("x")
      == CommandResult { exit_code: 2, stderr: "restart: \"x\": no such file or folder\n" }
    expect run_command("deck") == CommandResult {
      exit_code: 2,
      stderr: "restart: line 2 of the deck: expected `step` or `restarts`\n",
    }
  })
}
