// Runs that are cut short by a signal, a kill, a power cut or a failing disk.
import server/scenarios { power_loss, read_file, run_command, set_disk_fault, start_command, wait }
import ./machine { run_night, with_deck }

test "a signal stops the jobs and prints the log, and the next run does the rest" with scenarios {
  text = """
    job QUICK
    step S
      extends LEDGER
      run add LEDGER quick
    job SLOW
    step S
      extends LEDGER
      run add LEDGER slow; sleep 60
    job LAST
    step S
      extends LEDGER
      run add LEDGER last
    """

  with_deck(text, () => {
    process = start_command("deck data")
    wait(30s)
    process.signal(:term)
    expect process.wait_for_exit(10s) == 143

    log = process.stdout()
    expect ["QUICK: finished", "SLOW: stopped", "LAST: stopped"].all(line => log.contains(line))
    expect not log.contains("RESTART") and read_file("data/LEDGER") == "old\nquick\n"

    _ = run_night()
    expect read_file("data/LEDGER") == "old\nquick\nslow\nlast\n"
  })
}

test "a signal never leaves a job half saved, and the log says which way it went" with scenarios {
  last_tenth = 100
  tenths = each(0..=last_tenth)
  with_deck("job A\nstep S\nextends LEDGER\ndeletes CARDS\nrun add LEDGER a", () => {
    set_disk_fault(:slow(100ms), optional: true)
    process = start_command("deck data")
    wait(100ms * tenths + 50ms)
    process.signal(:term)
    exit_code = process.wait_for_exit(1m)
    set_disk_fault(:ok, optional: true)
    if tenths == last_tenth { expect exit_code == 0 }  // So every moment was tried.

    if process.stdout().contains("A: finished") {
      expect read_file("data/LEDGER") == "old\na\n" and read_file("data/CARDS") is none
    } else {
      expect read_file("data/LEDGER") == "old\n" and read_file("data/CARDS") == "ann\nbob\n"
      expect not run_night().contains("finished earlier")
    }
  })
}

const two_posting_jobs = """
  job ANN
  step COPY
    reads CARDS
    creates TEMP.T
    extends LEDGER
    deletes CARDS
    run copy CARDS TEMP.T; add LEDGER copied
  step POST
    reads TEMP.T
    extends LEDGER
    creates REPORT
    run copy TEMP.T LEDGER; on 1 exit 1; add REPORT done
  job CAL
  step POST
    extends LEDGER
    run add LEDGER cal
  job DEE
  step POST
    extends OTHER
    run add OTHER dee
  """

test "whatever fails, running the night again adds each record exactly once" with scenarios {
  set_time_limit(120s)
  with_deck(two_posting_jobs, () => {
    _ = simulate(() => run_command("deck data"))

    _ = run_night()
    power_loss()

    // CAL goes first if a fault made ANN give up.
    ledger = read_file("data/LEDGER")
    expect ledger == "old\ncopied\nann\nbob\ncal\n" or ledger == "old\ncal\ncopied\nann\nbob\n"
    expect read_file("data/REPORT") == "done\n" and read_file("data/OTHER") == "dee\n"
    expect read_file("data/CARDS") is none
  })
}
