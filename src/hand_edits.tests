// These tests run the real main, and change its data folder behind its back.
import server/scenarios { read_file, start_command, wait, write_file }
import ./fake_shell
import ./main

with fake_shell.Logbook = fake_shell.Entries {}

fn with_deck(text: Str, scene: fn()) {
  scenarios.run(main.main, autostart: false, other_programs: _ => fake_shell.run(), () => {
    write_file("deck", text)
    write_file("data/LEDGER", "ann\n")
    scene()
  })
}

test "a line that's added by hand while a job runs isn't lost" with scenarios {
  with_deck("job POST\nstep ADD\nextends LEDGER\nrun add LEDGER bob\nstep S\nrun sleep 60", () => {
    process = start_command("deck data")
    wait(30s)
    write_file("data/LEDGER", "ann\ndee\n")
    expect process.wait_for_exit(1m) == 1 and read_file("data/LEDGER") == "ann\ndee\n"

    log = process.stdout()
    expect log.contains("given up: LEDGER has been edited from outside since the job started\n")
    expect log.contains("none of its changes are saved\n") and not log.contains("as they were")

    expect start_command("deck data").wait_for_exit(2m) == 0
    expect read_file("data/LEDGER") == "ann\ndee\nbob\n"
  })
}
