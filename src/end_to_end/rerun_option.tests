// Running finished jobs again with --rerun.
import io
import server/scenarios {
  CommandResult, main_host, power_loss, read_file, run_command, start_command, wait, write_file,
}
import ./fake_shell { Logbook }
import ./machine {
  expect_refusal, file_paths, kill_at_each_file_operation, on_a_machine, run_deck, witness,
}

with Logbook = fake_shell.Entries {}

// Runs a scene once the deck has finished on wrong cards, and they've been corrected.
fn after_finishing(text: Str, scene: fn()) {
  on_a_machine(() => {
    write_file("data/CARDS", "wrong\n")
    write_file("data/LEDGER", "old\n")
    _ = run_deck(text, 0)
    write_file("data/CARDS", "right\n")
    scene()
  })
}

const roster = """
  job ROSTER
  step HEAD
    creates NAMES
    run add NAMES roster.$ATTEMPT
  step LIST
    reads CARDS
    extends NAMES
    run copy CARDS NAMES; on 1 exit 1
  job PRINT
  step COPY
    reads NAMES
    creates PAGE
    run copy NAMES PAGE
  """

test "a named job runs again from its first step, and other finished jobs don't" with scenarios {
  expected = """
    ROSTER: finished
    the job is being rerun: it had already finished on night 1
    the job starts
    HEAD starts
    """

  after_finishing(roster, () => {
    log = run_deck(roster, 0, "--rerun ROSTER")
    expect log.starts_with(expected) and log.contains("RESTART 1 of 2 is at LIST")
    expect log.contains("PRINT: finished earlier") and log.ends_with("2 of 2 jobs finished.")
    expect read_file("data/NAMES") == "roster.1\nright\n"
    expect read_file("data/PAGE") == "roster.1\nwrong\n"
    expect run_deck(roster, 0).contains("ROSTER: finished earlier")
  })
}

test "reruns take their turns in the deck's order, in any order of tasks" with scenarios {
  text = "job SWAP\nstep S\ncreates CARDS\nrun add CARDS cal\n{roster}"
  after_finishing(roster, () => {
    log = simulate(only: [], () => run_deck(text, 0, "--rerun PRINT --rerun ROSTER --rerun SWAP"))
    expect log.starts_with("SWAP: finished\nthe job starts") and log.count("being rerun") == 2
    expect read_file("data/PAGE") == "roster.1\ncal\n"
  })
}

test "a rerun that doesn't finish holds later jobs, keeps nothing, and still stands as finished"
    with scenarios {
  (spoiler, ending) = each(("deletes CARDS", "given up"), ("creates CARDS\nrun exit 1", "held"))
  text = "{roster}\njob CHECK\nstep S\nreads NAMES"
  after_finishing(roster, () => {
    log = run_deck("job SPOIL\nstep S\n{spoiler}\n{text}", 1, "--rerun ROSTER")
    expect log.contains("ROSTER: {ending}\nthe job is being rerun") and log.contains("CHECK: held")
    expect log.contains("its earlier finish still stands") and not log.contains("--restart ROSTER")
    expect not file_paths().has("data/.restart/kept/1.ROSTER")

    expect run_deck(text, 0).contains("ROSTER: finished earlier")
    expect read_file("data/NAMES") == "roster.1\nwrong\n"
  })
}

// T's command fails once LEDGER is gone.
test "a rerun that uses up its restarts saves nothing, and isn't offered --restart" with scenarios {
  first = "step S\nreads CARDS\ncreates F\nrun copy CARDS F"
  text = "job A\n{first}\nstep T\ndeletes LEDGER\nrun copy LEDGER X"
  after_finishing(text, () => {
    log = run_deck(text, 1, "--rerun A")
    expect log.count("T FAILS") == 3 and log.contains("has none left")
    expect not log.contains("keeps") and not log.contains("--restart")
    expect run_deck(text, 0, "--restart A:T").contains("A: finished earlier")
    expect read_file("data/F") == "wrong\n"
  })
}

const post = "job POST\nstep ADD\nreads CARDS\nextends LEDGER\nrun copy CARDS LEDGER"

test "a named job that hasn't finished on this night runs as it would without the option"
    with scenarios {
  after_finishing(post, () => {
    log = run_deck("{post}\nstep USE\nreads RATES", 1, "--night 2 --rerun POST")
    expect log.contains("use --restart POST:USE") and not log.contains("rerun")
    expect not run_deck(post, 0, "--night 2 --rerun POST").contains("rerun")
    expect read_file("data/LEDGER") == "old\nwrong\nright\n"
  })
}

fn expect_deck_refused(text: Str, options: Str, problem: Str) {
  write_file("deck", witness + text)
  expect_refusal(run_command("deck data {options}"), problem)
}

test "a mistake in --rerun, or an edit to a finished job, refuses the run" with scenarios {
  edited = roster.replace("roster.", "class.")
  different = "a different job named ROSTER has already finished on night 1"
  (text, options, problem) = each<(Text, Text, Text)>(
    (roster, "ROTSER", "--rerun: the deck has no job named `ROTSER`"),
    (roster, "ROSTER:LIST", "--rerun: the deck has no job named `ROSTER:LIST`"),
    (roster, "ROSTER --rerun PRINT --rerun ROSTER", "--rerun: ROSTER is named twice"),
    (roster, "PRINT --restart PRINT", "--rerun: PRINT is also named by --restart"),
    (roster, "ROSTER --restart ROSTER:LIST", "--rerun: ROSTER is also named by --restart"),
    (edited, "ROSTER", different),
    (edited, "PRINT", different),
  )

  after_finishing(roster, () => { expect_deck_refused(text, "--rerun {options}", problem) })
}

const own_output = "--rerun: POST can't be rerun, since it would build on its own output in LEDGER"

test "a job that builds on its own output isn't rerun, whatever it did and the file holds"
    with scenarios {
  uses = each("extends LEDGER", "reads LEDGER\ncreates LEDGER")
  text = "job POST\nstep ADD\nreads CARDS\n{uses}\nrun {each("copy CARDS LEDGER", "say idle")}"
  after_finishing(text, () => {
    if each(false, true) { write_file("data/LEDGER", "") }
    ledger = read_file("data/LEDGER")
    expect_deck_refused(text, "--rerun POST", own_output)
    expect read_file("data/LEDGER") == ledger
  })
}

test "a job isn't rerun if a later one has changed its files, even along with that one"
    with scenarios {
  text = "job OPEN\nstep S\ncreates LEDGER\n{post}"
  problem = "--rerun: OPEN can't be rerun, since the later job POST has changed LEDGER"
  after_finishing(text, () => {
    expect_deck_refused(text, each("--rerun OPEN", "--rerun POST --rerun OPEN"), problem)

    // Only this night's finishes count.
    _ = run_deck("{text}; exit 1", 1, "--night 2")
    _ = run_deck(text, 0, "--night 2 --rerun OPEN --rerun POST")
    expect read_file("data/LEDGER") == "right\n"
  })
}

test "the other reasons to refuse a run come before a rerun's" with scenarios {
  text = "{post}\njob LAST"
  after_finishing(text, () => {
    expect_deck_refused(text, "--rerun POST --rerun X", "--rerun: the deck has no job named `X`")
    edited = "a different job named LAST has already finished on night 1"
    expect_deck_refused("{text}\nstep S", "--rerun POST", edited)

    _ = run_deck("job LAST", 0, "--night 2")
    early = "a job has finished on night 2 in that data folder, so earlier nights are refused"
    expect_deck_refused(text, "--rerun POST", early)
  })
}

test "a job whose save a killed run left half done counts toward a refusal" with scenarios {
  after_finishing(post, () => {
    main_host().run_function(() => {
      io.rename("data/.restart/finished/1.POST", "data/.restart/ready/1.POST") catch e {
        panic("{e}")
      }
    })

    expect_deck_refused(post, "--rerun POST", own_output)
  })
}

// Asks for a rerun of each of these jobs in turn, whatever comes of it, and returns LEDGER.
fn ledger_after_rerunning(text: Str, jobs: [Str]) -> Text? {
  write_file("data/CARDS", "wrong\n")
  write_file("deck", text)
  for job in jobs { _ = run_command("deck data --rerun {job}") }
  read_file("data/LEDGER")
}

test "rerunning a master update doesn't post its cards twice" with scenarios {
  merge = "job MERGE\nstep S\nreads LEDGER CARDS\ncreates NEW\nrun copy LEDGER NEW; copy CARDS NEW"
  back = "step T\nreads NEW\ncreates LEDGER\nrun copy NEW LEDGER"
  in_place = "reads LEDGER CARDS\ncreates LEDGER\nrun copy CARDS X; copy LEDGER X; clear LEDGER"
  (text, jobs, ledger) = each<(Text, List<Str>, Text)>(
    ("{merge}\n{back}".replace("NEW", "TEMP.NEW"), ["MERGE"], "old\nwrong\n"),
    ("{merge}\njob BACK\n{back}", ["MERGE", "BACK"], "old\nwrong\n"),
    ("job MERGE\nstep S\n{in_place}; copy X LEDGER", ["MERGE"], "wrong\nold\n"),
  )

  after_finishing(text, () => { expect ledger_after_rerunning(text, jobs) == ledger })
}

test "a rerun's records don't follow the first ones into another file" with scenarios {
  roll = "job ROLL\nstep MOVE\nreads DAILY\nextends LEDGER\ndeletes DAILY\nrun copy DAILY LEDGER"
  text = "{post.replace("LEDGER", "DAILY")}\n{roll}"
  after_finishing(text, () => {
    _ = ledger_after_rerunning(text, ["POST"])
    write_file("data/CARDS", "next\n")
    _ = run_deck(text, 0, "--night 2")
    expect read_file("data/LEDGER") == "old\nwrong\nnext\n"
  })
}

test "a rerun doesn't wipe out a later job's records" with scenarios {
  text = "job OPEN\nstep S\ncreates LEDGER\nrun add LEDGER head\n{post}"
  after_finishing(text, () => {
    expect ledger_after_rerunning(text, ["OPEN"]) == "head\nwrong\n"
  })
}

// Its first finish finds LATE empty.
const late_post = """
  job POST
  step OPEN
    creates LEDGER
    run add LEDGER old
  step ADD
    reads CARDS LATE
    creates COPY
    extends LEDGER
    deletes OLD
    run copy CARDS COPY; copy LATE LEDGER; sleep 60
  """

// Runs a rerun of POST that may be cut short, and checks what the next runs find.
fn check_cut_short(rerun: fn()) {
  after_finishing("job START\nstep S\ncreates LATE\n{late_post}", () => {
    write_file("data/LATE", "late\n")
    write_file("data/OLD", "")
    write_file("deck", late_post)
    power_loss()
    rerun()

    expect run_deck(late_post, 0).contains("POST: finished earlier")
    power_loss()
    is_saved = read_file("data/OLD") is none
    expect read_file("data/COPY") == if is_saved { "right\n" } else { "wrong\n" }
    expect read_file("data/LEDGER") == if is_saved { "old\nlate\n" } else { "old\n" }

    // The operator can't tell which it was, and may give the option again.
    _ = run_deck(late_post, 0, "--rerun POST")
    expect read_file("data/LEDGER") == "old\nlate\n"
    write_file("deck", "{late_post}\nstep MORE")
    expect run_command("deck data").exit_code == 2
  })
}

test "a kill at any moment of a rerun saves all of it or none, and the job has still finished"
    with scenarios {
  set_time_limit(120s)
  check_cut_short(() => {
    kill_at_each_file_operation("deck data --rerun POST", limit: 400)
  })
}

test "whatever fails during a rerun, it saves all or none, and the job has still finished"
    with scenarios {
  set_time_limit(120s)
  check_cut_short(() => { _ = simulate(() => run_command("deck data --rerun POST")) })
}

test "a rerun that's stopped says that its earlier finish stands" with scenarios {
  check_cut_short(() => {
    process = start_command("deck data --rerun POST")
    wait(30s)
    process.signal(:term)
    expect process.wait_for_exit(1m) == 143
    log = process.stdout()
    expect log.contains("POST: stopped") and log.contains("its earlier finish still stands")
  })
}

test "--help gives the option" with scenarios {
  after_finishing("", () => { expect run_command("--help").stdout.contains("--rerun JOB") })
}
