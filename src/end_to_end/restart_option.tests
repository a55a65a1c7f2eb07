// Restarting given-up jobs by hand with --restart.
import unix
import server/scenarios {
  CommandResult, power_loss, read_file, run_command, set_disk_fault, start_command, wait,
  write_file,
}
import ./machine { kill_at_each_file_operation, on_a_machine, run_deck }

fn with_cards_and_trail(scene: fn()) {
  on_a_machine(() => {
    write_file("data/CARDS", "ann\nbob\n")
    write_file("data/TRAIL", "old\n")
    scene()
  })
}

const broken = """
  job PAY
  restarts 1
  step EDIT
    reads CARDS
    creates HOURS
    extends TRAIL
    accepts 4
    run copy CARDS HOURS; add TRAIL edit.$ATTEMPT; on 1 exit 12; exit 4
  step WARN
    skip if EDIT = 4
    run exit 12
  step SORT
    reads HOURS
    creates TEMP.SORTED
    run copy HOURS TEMP.SORTED
  step RATE
    reads TEMP.SORTED
    creates WAGES
    extends TRAIL
    run copy TEMP.SORTED WAGES; add TRAIL rate.$ATTEMPT
  step POST
    reads WAGES
    extends LEDGER
    run copy WAGES LEDGER; exit 13
  job OTHER
  step NOTE
    extends TRAIL
    run add TRAIL other
  job AUDIT
  step LOOK
    reads LEDGER TRAIL
  """

const mended: Text = broken.replace("; exit 13", "").replace("restarts 1", "restarts 0")

test "a job that's given up names its latest safe step, and the option to give" with scenarios {
  fault = each("run exit 12", "reads RATES")
  expected = """
    its permanent files are as they were before it started
    it keeps 3 steps from before RATE
    the temporary file TEMP.T is lost
    can't restart at RATE: it needs TEMP.T from SORT, which is gone
    can't restart at IDLE: the later step RATE needs TEMP.T from SORT, which is gone
    the latest safe step is SORT, so use --restart PAY:SORT once it's mended

    """

  text =
    "job PAY\nrestarts 0\nstep EDIT\nstep SORT\ncreates TEMP.T\nstep IDLE\nstep RATE\nreads TEMP.T"
  with_cards_and_trail(() => {
    expect run_deck("{text}\n{fault}", 1).contains(expected)
    expect not run_deck(text, 0, "--restart PAY:SORT").contains("EDIT starts")
  })
}

test "a right choice builds on the kept steps, and saves their changes with the new ones"
    with scenarios {
  expected = """
    the job starts
    can't restart after POST: it's the job's last step
    RESTART by hand is at SORT, though the latest step that's allowed is POST
    keep EDIT, which ended with code 4
    keep a new HOURS of 2 records
    keep an addition of 1 record to TRAIL
    keep WARN, which was skipped
    take back the kept step SORT
    take back the kept step RATE
    SORT starts
    """

  with_cards_and_trail(() => {
    expect run_deck(broken, 1).contains("AUDIT: held")
    expect read_file("data/HOURS") is none and read_file("data/TRAIL") == "old\nother\n"

    expect run_deck(mended, 0, "--restart PAY:SORT").contains(expected)
    expect read_file("data/TRAIL") == "old\nother\nedit.2\nrate.1\n"
    expect ["HOURS", "WAGES", "LEDGER"].all(file => read_file("data/{file}") == "ann\nbob\n")
    expect run_deck(mended, 0, "--restart PAY:RATE").contains("PAY: finished earlier")
  })
}

test "a wrong choice runs no step, holds later jobs, and says what rules it out" with scenarios {
  (text, options, reason, latest) = each(
    (mended, "RATE", "at RATE: it needs TEMP.SORTED from SORT, which is gone", "POST"),
    (mended, "POST --night 2", "after EDIT: it wasn't kept on this night", "EDIT"),
    (
      mended.replace("accepts 4", "accepts 5"),
      "POST",
      "after EDIT: it has been edited, and says `accepts 5` where it said `accepts 4`",
      "EDIT",
    ),
    (
      "job FIX\nstep S\ncreates WAGES\n{mended}",
      "POST",
      "after RATE: it's stale, as WAGES has been made since the given-up job started",
      "SORT",
    ),
  )

  expected = """
    PAY: rejected
    the job starts
    the job is rejected: {options.cut(' ').0} is a wrong choice of restart step
    can't restart {reason}
    the latest step that's allowed is {latest}, so use --restart PAY:{latest}

    """

  with_cards_and_trail(() => {
    _ = run_deck(broken, 1)
    log = run_deck("{text}\njob LAST", 1, "--restart PAY:{options}")
    expect log.replace(
      "the job waits for FIX, which changes WAGES, a file that this job changes\n",
      "",
    ).contains(expected)
    expect log.contains("AUDIT: held") and log.contains("LAST: finished")
    expect read_file("data/HOURS") is none and read_file("data/LEDGER") is none
  })
}

test "a job or step that isn't in the deck, or a job named twice, refuses the run" with scenarios {
  (options, problem) = each(
    ("PAI", "the deck has no job named `PAI`"),
    ("OTHER --restart PAY:SROT", "PAY has no step named `SROT`"),
    ("PAY:NOTE", "PAY has no step named `NOTE`"),
    ("PAY:", "PAY has no step named ``"),
    ("PAY:EDIT --restart OTHER --restart PAY", "PAY is named twice"),
  )

  with_cards_and_trail(() => {
    write_file("deck", broken)
    expect run_command("deck data --restart {options}")
      == CommandResult { exit_code: 2, stderr: "restart: --restart: {problem}\n" }
    expect read_file("data/TRAIL") == "old\n"
  })
}

test "with nothing kept, or without the option, a job begins at its first step" with scenarios {
  with_cards_and_trail(() => {
    log = run_deck("{broken}\njob EMPTY", 1, "--restart PAY --restart OTHER:NOTE --restart EMPTY")
    expect log.contains("RESTART by hand is at EDIT, the latest")
      and log.contains("EMPTY: finished")
    expect run_deck(mended, 1).contains("the job starts\nEDIT starts")

    // That run's work has replaced the first one's, though it has no steps.
    expect run_deck(mended, 1, "--restart PAY:POST").contains("after EDIT: it wasn't kept")
  })
}

test "kept work that can't be read only lets a job begin at its first step" with scenarios {
  with_cards_and_trail(() => {
    _ = run_deck(broken, 1)
    write_file("data/.restart/kept/1.PAY", "damaged")
    log = run_deck(mended, 1, "--restart {each("PAY", "PAY:POST")}")
    expect log.contains("PAY: given up") and log.contains("kept/1.PAY")
    expect not log.contains("EDIT starts")
    _ = run_deck(mended.replace("restarts 0", ""), 0, "--restart PAY:EDIT")
  })
}

// EDIT's record shows whether it was kept, since it only passes on a second attempt.
fn expect_each_record_once() {
  power_loss()
  expect read_file("data/TRAIL") == "old\nother\nedit.2\nrate.1\n"
  expect read_file("data/LEDGER") == "ann\nbob\n"
}

test "kept work outlasts a rejection, a stop, a kill and a change from outside" with scenarios {
  with_cards_and_trail(() => {
    _ = run_deck(broken, 1)
    _ = run_deck(mended, 1, "--restart PAY:RATE")

    write_file("deck", mended.replace("run copy HOURS", "run sleep 60; copy HOURS"))
    process = start_command("deck data {each("--restart PAY:SORT", "--restart PAY:WARN")}")
    wait(30s)
    (signal, exit_code) = each<(unix.SignalKind?, Int)>((:term, 143), (:kill, 137), (none, 1))
    if signal is some(kind) { process.signal(kind) } else { write_file("data/LEDGER", "") }
    expect process.wait_for_exit(1m) == exit_code

    // Even the steps that were taken back are still there.
    expect run_deck(mended, 0, "--restart PAY").contains("RESTART by hand is at POST,")
    expect read_file("data/TRAIL") == "old\nother\nedit.2\nrate.2\n"
    expect read_file("data/LEDGER") == "ann\nbob\n"
  })
}

test "a kill at any moment of a restart leaves the old kept work or the new, or saves it once"
    with scenarios {
  set_time_limit(120s)
  text = each(mended, broken.replace("restarts 1", "restarts 0"))
  with_cards_and_trail(() => {
    _ = run_deck(broken, 1)
    write_file("deck", text)
    kill_at_each_file_operation("deck data --restart PAY:SORT", limit: 700)
    _ = run_deck(mended, 0, "--restart PAY:SORT")
    expect_each_record_once()
  })
}

test "whatever fails during a restart by hand, each kept record is saved once" with scenarios {
  set_time_limit(120s)
  text = each(mended, broken.replace("restarts 1", "restarts 0"))
  with_cards_and_trail(() => {
    _ = run_deck(broken, 1)
    power_loss()
    write_file("deck", text)
    _ = simulate(() => run_command("deck data --restart PAY:SORT"))

    _ = run_deck(mended, 0, "--restart PAY:SORT")
    expect_each_record_once()
  })
}

test "jobs that have kept additions to one file each save theirs once, in any order of tasks"
    with scenarios {
  names: List<Text> = ["A", "B", "C"]
  jobs = names.map(name => {
    first = "step ADD\nextends TRAIL {name}\nrun add TRAIL {name}.$ATTEMPT; on 1 exit 1"
    "job {name}\n{first}\nstep USE\nreads RATES"
  })

  with_cards_and_trail(() => {
    _ = run_deck(jobs.join("\n"), 1)
    write_file("data/TRAIL", "by hand")
    write_file("data/RATES", "")
    text = jobs.reversed().join("\n")
    log = simulate(only: [], () => run_deck(text, 0, "--restart A --restart B:USE --restart C"))
    expect read_file("data/TRAIL") == "by hand\nC.2\nB.2\nA.2\n" and not log.contains("ADD starts")
    expect log.count("to TRAIL, after a newline was supplied for its last one") == 1
  })
}

test "a job whose work can't be kept says so, and leaves its older work" with scenarios {
  with_cards_and_trail(() => {
    _ = run_deck(broken, 1)
    write_file("deck", "job PAY\nrestarts 0\nstep S\nrun sleep 60; exit 1")
    process = start_command("deck data")
    wait(30s)
    set_disk_fault(:full)
    expect process.wait_for_exit(1m) == 1
    set_disk_fault(:ok)

    log = process.stdout()
    expect log.contains("keeping its work fails") and not log.contains("--restart")
    _ = run_deck(mended, 0, "--restart PAY:SORT")
    expect_each_record_once()
  })
}
