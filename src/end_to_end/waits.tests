// Which jobs run side by side, which wait or are held, and the lock on the data folder.
import server/scenarios { CommandResult, read_file, run_command, start_command, wait, write_file }
import ./machine { run_night, timed_night, with_deck }

test "jobs that only read a file run at once, as far as there are initiators" with scenarios {
  text = ["A", "B", "C"].map(name => "job {name}\nstep S\nreads CARDS\nrun sleep 60").join("\n")
  with_deck(text, () => {
    (log, minutes) = timed_night()
    expect minutes == 1 and not log.contains("waits")

    (narrow_log, narrow_minutes) = timed_night("--night 2 --initiators 2")
    expect narrow_minutes == 2
    expect narrow_log.count("the job waits for an initiator: 2 of 2 are busy") == 1
  })
}

test "a job keeps its files across a restart, while the others wait" with scenarios {
  text = """
    job POST
    step S
      extends LEDGER
      run add LEDGER post; sleep 60; on 1 exit 1
    job AUDIT
    step S
      reads LEDGER
      creates COPY
      run copy LEDGER COPY; sleep 60
    job ARCHIVE
    step S
      deletes LEDGER
    """

  with_deck(text, () => {
    (log, minutes) = timed_night()
    expect minutes == 3
    expect log.contains("waits for POST, which extends LEDGER, a file that this job reads")
    expect log.contains("waits for AUDIT, which reads LEDGER, a file that this job changes")
    expect read_file("data/COPY") == "old\npost\n" and read_file("data/LEDGER") is none
  })
}

test "jobs that depend on a failed one are held, and run once it's mended" with scenarios {
  text = """
    job ANN
    step S
      extends LEDGER
      run add LEDGER ann; exit 1
    job BOB
    step S
      extends LEDGER
      run add LEDGER bob
    job AUDIT
    step S
      reads LEDGER
      creates COPY
      run copy LEDGER COPY
    job PRINT
    step S
      reads COPY
    """

  with_deck(text, () => {
    log = run_night(exit_code: 1)
    expect log.contains(
      "held: it has to follow ANN, which extends LEDGER, a file that this job reads"
    )
    expect log.contains("held: it has to follow AUDIT, which changes COPY")
    expect log.ends_with("Night 1: 1 of 4 jobs finished.")
    expect read_file("data/LEDGER") == "old\nbob\n"

    write_file("deck", text.replace("; exit 1", ""))
    expect run_night().contains("BOB: finished earlier")
    expect read_file("data/COPY") == "old\nbob\nann\n"
  })
}

test "a second run on the same folder is refused" with scenarios {
  with_deck("job A\nstep S\nextends LEDGER\nrun add LEDGER a; sleep 60", () => {
    first = start_command("deck data")
    wait(30s)
    expect run_command("deck data --night 2")
      == CommandResult { exit_code: 2, stderr: "restart: another run is using that data folder\n" }
    expect first.wait_for_exit(2m) == 0 and read_file("data/LEDGER") == "old\na\n"
  })
}
