// Where a job goes back to after a failure, and what's undone.
import server/scenarios { read_file }
import /src/models/model
import ./machine { run_night, with_deck }

test "a failed job goes back for its temporary files, and adds its records once" with scenarios {
  text = """
    job PAY
    step OPEN
      extends LEDGER
      run add LEDGER open
    step COPY
      reads CARDS
      creates TEMP.HOURS
      extends LEDGER
      deletes CARDS
      run copy CARDS TEMP.HOURS; add LEDGER copied
    step STAMP
    step POST
      reads TEMP.HOURS
      extends LEDGER
      run copy TEMP.HOURS LEDGER; on 1 exit 12; add LEDGER posted
    """

  restart = """
    POST FAILS: it ended with code 12, and the highest it accepts is 0
    the temporary file TEMP.HOURS is lost
    can't restart at POST: it needs TEMP.HOURS from COPY, which is gone
    can't restart at STAMP: the later step POST needs TEMP.HOURS from COPY, which is gone
    RESTART 1 of 2 is at COPY, the latest step from which no lost file is needed
    undo POST
    take back an addition of 2 records to LEDGER
    undo STAMP
    undo COPY
    take back a new TEMP.HOURS of 2 records
    take back an addition of 1 record to LEDGER
    take back the deletion of CARDS
    COPY starts
    """

  with_deck(text, () => {
    log = run_night()
    expect log.contains(restart) and log.count("OPEN starts") == 1
    expect read_file("data/LEDGER") == "old\nopen\ncopied\nann\nbob\nposted\n"
    expect read_file("data/CARDS") is none
  })
}

test "a repeated step finds nothing that it left behind when it failed" with scenarios {
  text = """
    job A
    step MAKE
      creates TEMP.T
    step POST
      reads TEMP.T
      extends LEDGER
      run add SCRATCH record; copy SCRATCH LEDGER; on 1 exit 1
    """

  with_deck(text, () => {
    expect run_night().contains("RESTART 1 of 2 is at MAKE")
    expect read_file("data/LEDGER") == "old\nrecord\n"
  })
}

test "a repeated step's new code decides what's skipped" with scenarios {
  text = """
    job A
    step CHECK
      creates TEMP.T
      accepts 4
      run on 1 exit 4
    step CLEAN
      skip if CHECK = 4
      extends LEDGER
      run add LEDGER clean
    step WARN
      skip if CHECK = 0
      reads TEMP.T
      extends LEDGER
      run add LEDGER warn; exit 1
    """

  with_deck(text, () => {
    expect run_night().contains("WARN is skipped")
    expect read_file("data/LEDGER") == "old\nclean\n"
  })
}

test "the log says why a step that might be skipped can't be counted on" with scenarios {
  text = """
    job A
    step FIRST
      creates TEMP.T
    step CHECK
      accepts 4
      run on 1 exit 8
    step AGAIN
      skip if CHECK = 4
      creates TEMP.T
    step USE
      skip if CHECK = 2
      reads TEMP.T
    """

  restart = """
    can't restart at CHECK: the later step USE might run, and needs TEMP.T from FIRST, which is gone
    AGAIN creates it too, but isn't sure to run
    RESTART 1 of 2 is at FIRST
    """

  with_deck(text, () => { expect run_night().contains(restart) })
}

test "a job goes back for a file only if some accepted code would leave it lost" with scenarios {
  (code, remake_skip, use_skip, start, record) = each(
    (4, "skip if CHECK > 4", "", "CHECK", "remade"),
    (0, "skip if CHECK = 4", "skip if CHECK = 4", "CHECK", "remade"),
    (4, "skip if CHECK >= 4", "", "SORT", "sorted.2"),
  )

  text = """
    job PAY
    step SORT
      creates TEMP.X
      run add TEMP.X sorted.$ATTEMPT
    step CHECK
      accepts 4
      run on 1 exit 12; exit {code}
    step REMAKE
      {remake_skip}
      creates TEMP.X
      run add TEMP.X remade
    step USE
      {use_skip}
      reads TEMP.X
      creates USED
      run copy TEMP.X USED
    """

  with_deck(text, () => {
    log = run_night()
    expect log.contains("RESTART 1 of 2 is at {start},") and read_file("data/USED") == "{record}\n"
    expect log.contains("REMAKE creates it too, but isn't sure to run") == (start == "SORT")
  })
}

// CHECK fails once. Each of the warnings after it doubles the mixes of codes.
fn deck_with_warnings(count: Int, last_steps: Str) -> Text {
  var text = "job A\nstep FIRST\ncreates TEMP.T\nstep CHECK\nrun on 1 exit 8\n"
  for at in 0..count {
    text.add("step W{at}\naccepts 4\nstep N{at}\nskip if W{at} = 0\n")
  }

  text + last_steps
}

test "past 1,000 mixes of codes the cautious rule is used, and the log says so" with scenarios {
  cautious = """
    can't restart at CHECK: the later step USE is assumed to need TEMP.T from FIRST, which is gone
    that's the cautious rule, since the skips tell apart more than 1,000 mixes of codes
    RESTART 1 of 2 is at FIRST, the latest step that the cautious rule allows
    """

  count = each(9, 10, 60)
  last_steps = "step AGAIN\nskip if W0 > 4\ncreates TEMP.T\nstep USE\nreads TEMP.T"
  with_deck(deck_with_warnings(count, last_steps), () => {
    log = run_night()
    expect log.contains(if count == 9 { "is lost\nRESTART 1 of 2 is at CHECK," } else { cautious })
  })
}

test "skips that can't matter to a lost file don't call for the cautious rule" with scenarios {
  (last_steps, start) = each(
    ("step USE\nreads TEMP.T", "FIRST"),
    ("step AGAIN\ncreates TEMP.T\nstep USE\nskip if W0 = 4\nreads TEMP.T", "CHECK"),
  )

  with_deck(deck_with_warnings(20, last_steps), () => {
    log = run_night()
    expect log.contains("RESTART 1 of 2 is at {start},") and not log.contains("cautious")
  })
}

test "the limit on restarts is for the whole job" with scenarios {
  limit = each(0..=3)
  with_deck("job A\nrestarts {limit}\nstep S\nrun on 1 exit 1\nstep T\nrun on 2 exit 1", () => {
    log = run_night(exit_code: if limit < 2 { 1 } else { 0 })
    expect log.count("RESTART") == min(limit, 2)
    expect log.contains("and has none left") == (limit < 2)
  })
}

test "the files end up as if the jobs had run in turn, and no step had failed" (
  sketch: model.NightSketch,
) with scenarios {
  (files, finished) =
    model.outcome(sketch, Map.of_pairs([("CARDS", "ann\nbob\n"), ("LEDGER", "old\n")]))
  with_deck(model.deck_text(sketch), () => {
    log = run_night(exit_code: if finished == 3 { 0 } else { 1 })
    expect log.ends_with("Night 1: {finished} of 3 jobs finished.")
    expect read_file("data/CARDS") == files.get("CARDS")
    expect read_file("data/LEDGER") == files.get("LEDGER")
  })
}
