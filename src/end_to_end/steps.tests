// How a job's steps pass files along, and what a mistake or a failure leaves.
import server/scenarios { CommandResult, read_file, run_command }
import ./machine { run_night, with_deck }

test "a deck that's missing or wrong is refused" with scenarios {
  with_deck("job A\nsteps B\n", () => {
    expect run_command("x data")
      == CommandResult { exit_code: 2, stderr: "restart: \"x\": no such file or folder\n" }
    expect run_command("deck data") == CommandResult {
      exit_code: 2,
      stderr: "restart: line 2 of the deck: expected `step` or `restarts`\n",
    }
  })
}

test "a job's steps pass files along, and a result code skips one" with scenarios {
  text = """
    job PAY
    step CHECK
      reads CARDS
      creates TEMP.HOURS
      accepts 4
      run copy CARDS TEMP.HOURS; say late; add NOTES x; clear CARDS; exit 4
    step CLEAN
      skip if CHECK > 0
      deletes LEDGER
    step POST
      reads TEMP.HOURS
      extends LEDGER
      run copy TEMP.HOURS LEDGER
    """

  expected = """
    PAY: finished
    the job starts
    CHECK starts
    | late
    CHECK ends with code 4
    made a new TEMP.HOURS of 2 records
    NOTES is thrown away, since it isn't declared
    CLEAN is skipped: it says `skip if CHECK > 0`, and CHECK ended with code 4
    POST starts
    POST ends with code 0
    made an addition of 2 records to LEDGER
    the job finishes, and its changes are saved

    Night 1: 1 of 1 job finished.
    """

  with_deck(text, () => {
    expect run_night() == expected
    expect read_file("data/LEDGER") == "old\nann\nbob\n" and read_file("data/CARDS") == "ann\nbob\n"
    expect read_file("data/TEMP.HOURS") is none and read_file("data/NOTES") is none
  })
}

test "a command can use the records of a file that its step deletes" with scenarios {
  text = "job SWEEP\nstep MOVE\nextends LEDGER\ndeletes CARDS\naccepts 99\nrun copy CARDS LEDGER"
  with_deck(text, () => {
    _ = run_night()
    expect read_file("data/LEDGER") == "old\nann\nbob\n" and read_file("data/CARDS") is none
  })
}

test "a job that's given up changes nothing" with scenarios {
  (last_step, reason) = each(
    ("run exit 8", "T FAILS: it ended with code 8, and the highest it accepts is 0"),
    ("extends LEDGER\nrun clear LEDGER", "T FAILS: it overwrote LEDGER, which it may only extend"),
    ("reads CARDS", "the job is given up: T reads CARDS, which doesn't exist"),
  )

  with_deck(
    "job A\nstep S\nextends LEDGER\ndeletes CARDS\nrun add LEDGER a\nstep T\n{last_step}",
    () => {
      expect run_night(exit_code: 1).contains(reason)
      expect read_file("data/LEDGER") == "old\n" and read_file("data/CARDS") == "ann\nbob\n"
    },
  )
}

test "a file is only temporary if its name begins with TEMP and a dot" with scenarios {
  with_deck("job A\nstep S\ncreates TEMP TEMPLATE OLD.TEMP.X TEMP.X", () => {
    _ = run_night()
    expect ["TEMP", "TEMPLATE", "OLD.TEMP.X"].all(file => read_file("data/{file}") == "")
    expect read_file("data/TEMP.X") is none
  })
}
