// These tests run the real main on a simulated machine.
import unix
import server/scenarios {
  CommandResult, main_host, power_loss, read_file, read_file_bytes, run_command, set_disk_fault,
  start_command, wait, write_file,
}
import ./machine { file_paths, folder_paths, mode_of, run_night, set_mode, with_deck, work_folders }
import ./model

test "a deck that's missing or wrong is refused" with scenarios {
  with_deck("job A\nsteps B\n", () => {
    expect run_command("x data")
      == CommandResult { exit_code: 2, stderr: "restart: \"x\": no such file or folder\n" }
    expect run_command("deck data") == CommandResult {
      exit_code: 2,
      stderr: "restart: line 2 of the deck: expected `step` or `restarts`\n",
    }
  })
}

test "a job's steps pass files along, and a result code skips one" with scenarios {
  text = """
    job PAY
    step CHECK
      reads CARDS
      creates TEMP.HOURS
      accepts 4
      run copy CARDS TEMP.HOURS; say late; add NOTES x; clear CARDS; exit 4
    step CLEAN
      skip if CHECK > 0
      deletes LEDGER
    step POST
      reads TEMP.HOURS
      extends LEDGER
      run copy TEMP.HOURS LEDGER
    """

  expected = """
    PAY: finished
    the job starts
    CHECK starts
    | late
    CHECK ends with code 4
    made a new TEMP.HOURS of 2 records
    NOTES is thrown away, since it isn't declared
    CLEAN is skipped: it says `skip if CHECK > 0`, and CHECK ended with code 4
    POST starts
    POST ends with code 0
    made an addition of 2 records to LEDGER
    the job finishes, and its changes are saved

    Night 1: 1 of 1 job finished.
    """

  with_deck(text, () => {
    expect run_night() == expected
    expect read_file("data/LEDGER") == "old\nann\nbob\n" and read_file("data/CARDS") == "ann\nbob\n"
    expect read_file("data/TEMP.HOURS") is none and read_file("data/NOTES") is none
  })
}

test "a command can use the records of a file that its step deletes" with scenarios {
  text = "job SWEEP\nstep MOVE\nextends LEDGER\ndeletes CARDS\naccepts 99\nrun copy CARDS LEDGER"
  with_deck(text, () => {
    _ = run_night()
    expect read_file("data/LEDGER") == "old\nann\nbob\n" and read_file("data/CARDS") is none
  })
}

test "a job finishes once a night" with scenarios {
  with_deck("job A\nstep S\nextends LEDGER\nrun add LEDGER a", () => {
    _ = run_night()
    expect run_night().contains("is skipped: it has already finished on night 1")
    expect read_file("data/LEDGER") == "old\na\n"
    _ = run_night(options: "--night 2")
    expect read_file("data/LEDGER") == "old\na\na\n"
  })
}

test "a deck with a different job of a finished job's name is refused" with scenarios {
  with_deck("job POST\nstep ADD\nextends LEDGER\nrun add LEDGER bob", () => {
    _ = run_night()
    write_file("deck", "job POST\nstep ADD\nextends LEDGER\nrun add LEDGER cy")
    expect run_command("deck data") == CommandResult {
      exit_code: 2,
      stderr: "restart: a different job named POST has already finished on night 1\n",
    }

    _ = run_night(options: "--night 7")
    expect read_file("data/LEDGER") == "old\nbob\ncy\n"
  })
}

test "a job that's given up changes nothing" with scenarios {
  (last_step, reason) = each(
    ("run exit 8", "T FAILS: it ended with code 8, and the highest it accepts is 0"),
    ("extends LEDGER\nrun clear LEDGER", "T FAILS: it overwrote LEDGER, which it may only extend"),
    ("reads CARDS", "the job is given up: T reads CARDS, which doesn't exist"),
  )

  with_deck(
    "job A\nstep S\nextends LEDGER\ndeletes CARDS\nrun add LEDGER a\nstep T\n{last_step}",
    () => {
      expect run_night(exit_code: 1).contains(reason)
      expect read_file("data/LEDGER") == "old\n" and read_file("data/CARDS") == "ann\nbob\n"
    },
  )
}

test "a failed job goes back for its temporary files, and adds its records once" with scenarios {
  text = """
    job PAY
    step OPEN
      extends LEDGER
      run add LEDGER open
    step COPY
      reads CARDS
      creates TEMP.HOURS
      extends LEDGER
      deletes CARDS
      run copy CARDS TEMP.HOURS; add LEDGER copied
    step STAMP
    step POST
      reads TEMP.HOURS
      extends LEDGER
      run copy TEMP.HOURS LEDGER; on 1 exit 12; add LEDGER posted
    """

  restart = """
    POST FAILS: it ended with code 12, and the highest it accepts is 0
    the temporary file TEMP.HOURS is lost
    can't restart at POST: it needs TEMP.HOURS from COPY, which is gone
    can't restart at STAMP: the later step POST needs TEMP.HOURS from COPY, which is gone
    RESTART 1 of 2 is at COPY, the latest step from which no lost file is needed
    undo POST
    take back an addition of 2 records to LEDGER
    undo STAMP
    undo COPY
    take back a new TEMP.HOURS of 2 records
    take back an addition of 1 record to LEDGER
    take back the deletion of CARDS
    COPY starts
    """

  with_deck(text, () => {
    log = run_night()
    expect log.contains(restart) and log.count("OPEN starts") == 1
    expect read_file("data/LEDGER") == "old\nopen\ncopied\nann\nbob\nposted\n"
    expect read_file("data/CARDS") is none
  })
}

test "a repeated step finds nothing that it left behind when it failed" with scenarios {
  text = """
    job A
    step MAKE
      creates TEMP.T
    step POST
      reads TEMP.T
      extends LEDGER
      run add SCRATCH record; copy SCRATCH LEDGER; on 1 exit 1
    """

  with_deck(text, () => {
    expect run_night().contains("RESTART 1 of 2 is at MAKE")
    expect read_file("data/LEDGER") == "old\nrecord\n"
  })
}

test "a read-only folder that a step leaves behind stops no job and no night" with scenarios {
  text = """
    job UNPACK
    step S
      extends LEDGER
      run mkdir KIT/DOCS; chmod 555 KIT; add LEDGER unpacked
    """

  with_deck(text, () => {
    first = run_command("deck data")
    expect run_command("deck data --night 2").stderr == ""
    expect first.stdout.contains("KIT is thrown away")
    expect read_file("data/LEDGER") == "old\nunpacked\nunpacked\n"
  })
}

test "however a step locks its folders, the night goes on and leaves no work files" with scenarios {
  lock = "chmod {each("555", "333", "666", "000")} {each(".", "KIT", "KIT/DOCS")}"
  text = """
    job A
    step MAKE
      creates TEMP.T
      run mkdir KIT/DOCS/OLD; {lock}
    step POST
      reads TEMP.T
      extends LEDGER
      run add LEDGER a; mkdir KIT/DOCS/OLD; {lock}; sleep 60; on 1 exit 1
    """

  with_deck(text, () => {
    if each<unix.SignalKind?>(none, :term, :kill) is some(signal) {
      process = start_command("deck data")
      wait(30s)
      process.signal(signal)
      expect process.wait_for_exit(10s) is not none
      expect not process.stdout().contains("weren't removed")
    }

    expect run_night().contains("RESTART 1 of 2 is at MAKE")
    expect read_file("data/LEDGER") == "old\na\n"
    expect work_folders().is_empty()
  })
}

// The folder of a job that's at its first step.
fn first_step_folder(job: Str) -> Text {
  work_folders().first_where(path => path.contains("/{job}.") and path.ends_with("/0.0"))
    else panic("the job isn't running")
}

test "a new file has the permissions that its step left, and an old one keeps its own"
    with scenarios {
  old_mode = each<Int?>(none, 0o600, 0o664, 0o755)
  left = each(0o600, 0o640, 0o644, 0o700, 0o755)
  first = "step S\n{each("creates", "extends")} F\nrun chmod {left.to_radix(8, 3)} F"
  with_deck("job A\n{first}\nstep T\n{each("reads", "extends")} F", () => {
    if old_mode is some(mode) {
      write_file("data/F", "old\n")
      set_mode("data/F", mode)
    }

    _ = run_night()
    expect mode_of("data/F") == (old_mode else left)
  })
}

// Whether anyone but its owner could get from the data folder to this file, and read it.
fn is_exposed(path: Str) -> Bool {
  names = path.split('/').list()
  for depth in 1..=names.size {
    mode = mode_of(names[..depth].join("/")) else panic("the file has gone")
    rights = if depth == names.size { 0o044 } else { 0o011 }
    if mode & rights == 0 { return false }
  }

  true
}

test "a private file's records stay private while a job works on them" with scenarios {
  uses = each("creates LEDGER", "extends LEDGER", "reads LEDGER\ncreates LEDGER")
  with_deck("job A\nstep S\n{uses}\nrun add LEDGER secret; sleep 60", () => {
    set_mode("data/LEDGER", 0o600)
    process = start_command("deck data")
    wait(30s)
    paths = file_paths()
    copies = paths.filter(path => read_file(path)?.ends_with("secret\n") == true)
    expect not copies.is_empty() and is_exposed("data/CARDS")
    expect not copies.any(path => is_exposed(path))
    expect process.wait_for_exit(1m) == 0
  })
}

test "kept work is as private as a step's folder" with scenarios {
  uses = each("creates LEDGER", "extends LEDGER", "creates NEW\nextends LEDGER")
  with_deck("job A\nstep S\n{uses}\nrun add LEDGER secret\nstep T\nreads MISSING", () => {
    _ = run_night(exit_code: 1)
    paths = file_paths().filter(path => path != "deck")
    copies = paths.filter(path => read_file_bytes(path)?.contains("secret\n") == true)
    expect not copies.is_empty() and not copies.any(path => is_exposed(path))
  })
}

test "a last record with no newline is given one before an addition" with scenarios {
  with_deck("job A\nstep S\nextends LEDGER\nrun add LEDGER bob", () => {
    write_file("data/LEDGER", "ann")
    log = run_night()
    expect read_file("data/LEDGER") == "ann\nbob\n"
    expect log.contains(
      "made an addition of 1 record to LEDGER, after a newline was supplied for its last one\n"
    )
  })
}

// Each true is a newline, and each false is a letter.
fn text_of(marks: [Bool], letter: Str) -> Text {
  marks.map(mark => if mark { "\n" } else { letter }).join("")
}

// MAKE copies START into the file, and each later step adds a piece. The last one fails once.
test "extending keeps each old record whole, and adds each new one once" (
  start: List<Bool>,
  pieces: [List<Bool>; 2],
  file_is_temporary: Bool,
) with scenarios {
  file = if file_is_temporary { "TEMP.F" } else { "F" }
  text = """
    job A
    step MAKE
      reads START
      creates {file}
      run copy START {file}
    step ADD0
      reads PIECE0
      extends {file} START
      run copy PIECE0 {file}; copy PIECE0 START
    step ADD1
      reads PIECE1
      extends {file} START
      run copy PIECE1 {file}; copy PIECE1 START; on 1 exit 1
    step KEEP
      reads {file}
      creates KEPT
      run copy {file} KEPT
    """

  before = text_of(start, "a")
  added = [text_of(pieces[0], "b"), text_of(pieces[1], "c")]
  with_deck(text, () => {
    write_file("data/START", before)
    for at, piece in added { write_file("data/PIECE{at}", piece) }
    log = run_night()

    after = read_file("data/START") else panic("the file has gone")
    expect after.lines() == before.lines() + added[0].lines() + added[1].lines()
    expect read_file("data/KEPT") == after
    if added.all(piece => piece.is_empty()) { expect after == before }
    for piece in added {
      count = piece.lines().size.with_noun("record", "records")
      expect log.contains("made an addition of {count} to START")
    }
  })
}

test "a file is only temporary if its name begins with TEMP and a dot" with scenarios {
  with_deck("job A\nstep S\ncreates TEMP TEMPLATE OLD.TEMP.X TEMP.X", () => {
    _ = run_night()
    expect ["TEMP", "TEMPLATE", "OLD.TEMP.X"].all(file => read_file("data/{file}") == "")
    expect read_file("data/TEMP.X") is none
  })
}

test "a repeated step's new code decides what's skipped" with scenarios {
  text = """
    job A
    step CHECK
      creates TEMP.T
      accepts 4
      run on 1 exit 4
    step CLEAN
      skip if CHECK = 4
      extends LEDGER
      run add LEDGER clean
    step WARN
      skip if CHECK = 0
      reads TEMP.T
      extends LEDGER
      run add LEDGER warn; exit 1
    """

  with_deck(text, () => {
    expect run_night().contains("WARN is skipped")
    expect read_file("data/LEDGER") == "old\nclean\n"
  })
}

test "the log says why a step that might be skipped can't be counted on" with scenarios {
  text = """
    job A
    step FIRST
      creates TEMP.T
    step CHECK
      accepts 4
      run on 1 exit 8
    step AGAIN
      skip if CHECK = 4
      creates TEMP.T
    step USE
      skip if CHECK = 2
      reads TEMP.T
    """

  restart = """
    can't restart at CHECK: the later step USE might run, and needs TEMP.T from FIRST, which is gone
    AGAIN creates it too, but isn't sure to run
    RESTART 1 of 2 is at FIRST
    """

  with_deck(text, () => { expect run_night().contains(restart) })
}

test "a job goes back for a file only if some accepted code would leave it lost" with scenarios {
  (code, remake_skip, use_skip, start, record) = each(
    (4, "skip if CHECK > 4", "", "CHECK", "remade"),
    (0, "skip if CHECK = 4", "skip if CHECK = 4", "CHECK", "remade"),
    (4, "skip if CHECK >= 4", "", "SORT", "sorted.2"),
  )

  text = """
    job PAY
    step SORT
      creates TEMP.X
      run add TEMP.X sorted.$ATTEMPT
    step CHECK
      accepts 4
      run on 1 exit 12; exit {code}
    step REMAKE
      {remake_skip}
      creates TEMP.X
      run add TEMP.X remade
    step USE
      {use_skip}
      reads TEMP.X
      creates USED
      run copy TEMP.X USED
    """

  with_deck(text, () => {
    log = run_night()
    expect log.contains("RESTART 1 of 2 is at {start},") and read_file("data/USED") == "{record}\n"
    expect log.contains("REMAKE creates it too, but isn't sure to run") == (start == "SORT")
  })
}

// CHECK fails once. Each of the warnings after it doubles the mixes of codes.
fn deck_with_warnings(count: Int, last_steps: Str) -> Text {
  var text = "job A\nstep FIRST\ncreates TEMP.T\nstep CHECK\nrun on 1 exit 8\n"
  for at in 0..count {
    text.add("step W{at}\naccepts 4\nstep N{at}\nskip if W{at} = 0\n")
  }

  text + last_steps
}

test "past 1,000 mixes of codes the cautious rule is used, and the log says so" with scenarios {
  cautious = """
    can't restart at CHECK: the later step USE is assumed to need TEMP.T from FIRST, which is gone
    that's the cautious rule, since the skips tell apart more than 1,000 mixes of codes
    RESTART 1 of 2 is at FIRST, the latest step that the cautious rule allows
    """

  count = each(9, 10, 60)
  last_steps = "step AGAIN\nskip if W0 > 4\ncreates TEMP.T\nstep USE\nreads TEMP.T"
  with_deck(deck_with_warnings(count, last_steps), () => {
    log = run_night()
    expect log.contains(if count == 9 { "is lost\nRESTART 1 of 2 is at CHECK," } else { cautious })
  })
}

test "skips that can't matter to a lost file don't call for the cautious rule" with scenarios {
  (last_steps, start) = each(
    ("step USE\nreads TEMP.T", "FIRST"),
    ("step AGAIN\ncreates TEMP.T\nstep USE\nskip if W0 = 4\nreads TEMP.T", "CHECK"),
  )

  with_deck(deck_with_warnings(20, last_steps), () => {
    log = run_night()
    expect log.contains("RESTART 1 of 2 is at {start},") and not log.contains("cautious")
  })
}

test "the limit on restarts is for the whole job" with scenarios {
  limit = each(0..=3)
  with_deck("job A\nrestarts {limit}\nstep S\nrun on 1 exit 1\nstep T\nrun on 2 exit 1", () => {
    log = run_night(exit_code: if limit < 2 { 1 } else { 0 })
    expect log.count("RESTART") == min(limit, 2)
    expect log.contains("and has none left") == (limit < 2)
  })
}

// Runs the deck, and returns its log and the whole minutes that it took.
fn timed_night(options: Str = "") -> (Text, Int) {
  began = Clock.monotonic()
  log = run_night(options: options)
  (log, (Clock.monotonic() - began).seconds() / 60)
}

test "jobs that only read a file run at once, as far as there are initiators" with scenarios {
  text = ["A", "B", "C"].map(name => "job {name}\nstep S\nreads CARDS\nrun sleep 60").join("\n")
  with_deck(text, () => {
    (log, minutes) = timed_night()
    expect minutes == 1 and not log.contains("waits")

    (narrow_log, narrow_minutes) = timed_night("--night 2 --initiators 2")
    expect narrow_minutes == 2
    expect narrow_log.count("the job waits for an initiator: 2 of 2 are busy") == 1
  })
}

test "a job keeps its files across a restart, while the others wait" with scenarios {
  text = """
    job POST
    step S
      extends LEDGER
      run add LEDGER post; sleep 60; on 1 exit 1
    job AUDIT
    step S
      reads LEDGER
      creates COPY
      run copy LEDGER COPY; sleep 60
    job ARCHIVE
    step S
      deletes LEDGER
    """

  with_deck(text, () => {
    (log, minutes) = timed_night()
    expect minutes == 3
    expect log.contains("waits for POST, which extends LEDGER, a file that this job reads")
    expect log.contains("waits for AUDIT, which reads LEDGER, a file that this job changes")
    expect read_file("data/COPY") == "old\npost\n" and read_file("data/LEDGER") is none
  })
}

test "jobs that depend on a failed one are held, and run once it's mended" with scenarios {
  text = """
    job ANN
    step S
      extends LEDGER
      run add LEDGER ann; exit 1
    job BOB
    step S
      extends LEDGER
      run add LEDGER bob
    job AUDIT
    step S
      reads LEDGER
      creates COPY
      run copy LEDGER COPY
    job PRINT
    step S
      reads COPY
    """

  with_deck(text, () => {
    log = run_night(exit_code: 1)
    expect log.contains(
      "held: it has to follow ANN, which extends LEDGER, a file that this job reads"
    )
    expect log.contains("held: it has to follow AUDIT, which changes COPY")
    expect log.ends_with("Night 1: 1 of 4 jobs finished.")
    expect read_file("data/LEDGER") == "old\nbob\n"

    write_file("deck", text.replace("; exit 1", ""))
    expect run_night().contains("BOB: finished earlier")
    expect read_file("data/COPY") == "old\nbob\nann\n"
  })
}

test "a second run on the same folder is refused" with scenarios {
  with_deck("job A\nstep S\nextends LEDGER\nrun add LEDGER a; sleep 60", () => {
    first = start_command("deck data")
    wait(30s)
    expect run_command("deck data --night 2")
      == CommandResult { exit_code: 2, stderr: "restart: another run is using that data folder\n" }
    expect first.wait_for_exit(2m) == 0 and read_file("data/LEDGER") == "old\na\n"
  })
}

test "a step that runs out of time fails, and is restarted" with scenarios {
  with_deck("job A\nstep S\nextends LEDGER\ntime 1m\nrun add LEDGER a; on 1 sleep 9000", () => {
    (log, minutes) = timed_night()
    expect minutes == 1 and log.contains("S FAILS: it ran past its time limit of 60s")
    expect read_file("data/LEDGER") == "old\na\n"
  })
}

test "a time limit holds while another job's scratch files are slow to remove" with scenarios {
  text = """
    job LITTER
    step S
      run add SCRATCH x; sleep 20
    job LATE
    restarts 0
    step S
      time 1m
      run sleep 90
    """

  with_deck(text, () => {
    process = start_command("deck data")
    wait(10s)
    set_disk_fault(:stalled(first_step_folder("LITTER")))
    wait(5m)
    set_disk_fault(:ok)
    expect process.wait_for_exit(1m) == 1
    expect process.stdout().contains("0:01:00.0  S FAILS: it ran past its time limit of 60s")
  })
}

// BUSY's commands take 20 s each, so its files hang before each kind of work on them.
test "wherever and whenever one job's files hang, another job keeps its time" with scenarios {
  text = """
    job BUSY
    step MAKE
      creates TEMP.T REPORT
      run mkdir SCRATCH; sleep 20
    step IDLE
    step POST
      reads TEMP.T CARDS
      extends LEDGER
      run mkdir SCRATCH; sleep 20; on 1 exit 1
    job LATE
    restarts 0
    step S
      time 2m
      run sleep 150
    """

  with_deck(text, () => {
    process = start_command("deck data")
    wait(each(10s, 30s, 50s, 70s))
    paths = file_paths() + folder_paths()
    used_by_late = first_step_folder("LATE")
    place =
      each(paths.filter(path => path.starts_with("data/") and not used_by_late.starts_with(path)))
    set_disk_fault(:stalled(place), optional: true)
    wait(5m)
    set_disk_fault(:ok, optional: true)
    expect process.wait_for_exit(2m) == 1

    log = process.stdout()
    expect log.contains("BUSY: finished") and log.contains("0:02:00.0  S FAILS: it ran past")
  })
}

test "a signal stops the jobs and prints the log, and the next run does the rest" with scenarios {
  text = """
    job QUICK
    step S
      extends LEDGER
      run add LEDGER quick
    job SLOW
    step S
      extends LEDGER
      run add LEDGER slow; sleep 60
    job LAST
    step S
      extends LEDGER
      run add LEDGER last
    """

  with_deck(text, () => {
    process = start_command("deck data")
    wait(30s)
    process.signal(:term)
    expect process.wait_for_exit(10s) == 143

    log = process.stdout()
    expect ["QUICK: finished", "SLOW: stopped", "LAST: stopped"].all(line => log.contains(line))
    expect not log.contains("RESTART") and read_file("data/LEDGER") == "old\nquick\n"

    _ = run_night()
    expect read_file("data/LEDGER") == "old\nquick\nslow\nlast\n"
  })
}

test "a signal never leaves a job half saved, and the log says which way it went" with scenarios {
  last_tenth = 100
  tenths = each(0..=last_tenth)
  with_deck("job A\nstep S\nextends LEDGER\ndeletes CARDS\nrun add LEDGER a", () => {
    set_disk_fault(:slow(100ms), optional: true)
    process = start_command("deck data")
    wait(100ms * tenths + 50ms)
    process.signal(:term)
    exit_code = process.wait_for_exit(1m)
    set_disk_fault(:ok, optional: true)
    if tenths == last_tenth { expect exit_code == 0 }  // So every moment was tried.

    if process.stdout().contains("A: finished") {
      expect read_file("data/LEDGER") == "old\na\n" and read_file("data/CARDS") is none
    } else {
      expect read_file("data/LEDGER") == "old\n" and read_file("data/CARDS") == "ann\nbob\n"
      expect not run_night().contains("finished earlier")
    }
  })
}

const two_posting_jobs = """
  job ANN
  step COPY
    reads CARDS
    creates TEMP.T
    extends LEDGER
    deletes CARDS
    run copy CARDS TEMP.T; add LEDGER copied
  step POST
    reads TEMP.T
    extends LEDGER
    creates REPORT
    run copy TEMP.T LEDGER; on 1 exit 1; add REPORT done
  job CAL
  step POST
    extends LEDGER
    run add LEDGER cal
  job DEE
  step POST
    extends OTHER
    run add OTHER dee
  """

test "whatever fails, running the night again adds each record exactly once" with scenarios {
  set_time_limit(120s)
  with_deck(two_posting_jobs, () => {
    _ = simulate(() => run_command("deck data"))

    _ = run_night()
    power_loss()

    // CAL goes first if a fault made ANN give up.
    ledger = read_file("data/LEDGER")
    expect ledger == "old\ncopied\nann\nbob\ncal\n" or ledger == "old\ncal\ncopied\nann\nbob\n"
    expect read_file("data/REPORT") == "done\n" and read_file("data/OTHER") == "dee\n"
    expect read_file("data/CARDS") is none
  })
}

test "the files end up as if the jobs had run in turn, and no step had failed" (
  sketch: model.NightSketch,
) with scenarios {
  (files, finished) =
    model.outcome(sketch, Map.of_pairs([("CARDS", "ann\nbob\n"), ("LEDGER", "old\n")]))
  with_deck(model.deck_text(sketch), () => {
    log = run_night(exit_code: if finished == 3 { 0 } else { 1 })
    expect log.ends_with("Night 1: {finished} of 3 jobs finished.")
    expect read_file("data/CARDS") == files.get("CARDS")
    expect read_file("data/LEDGER") == files.get("LEDGER")
  })
}
