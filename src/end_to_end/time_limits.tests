// A step's time limit, which has to hold even while another job's files are slow.
import server/scenarios { read_file, set_disk_fault, start_command, wait }
import ./machine { file_paths, folder_paths, timed_night, with_deck, work_folders }

// The folder of a job that's at its first step.
fn first_step_folder(job: Str) -> Text {
  work_folders().first_where(path => path.contains("/{job}.") and path.ends_with("/0.0"))
    else panic("the job isn't running")
}

test "a step that runs out of time fails, and is restarted" with scenarios {
  with_deck("job A\nstep S\nextends LEDGER\ntime 1m\nrun add LEDGER a; on 1 sleep 9000", () => {
    (log, minutes) = timed_night()
    expect minutes == 1 and log.contains("S FAILS: it ran past its time limit of 60s")
    expect read_file("data/LEDGER") == "old\na\n"
  })
}

test "a time limit holds while another job's scratch files are slow to remove" with scenarios {
  text = """
    job LITTER
    step S
      run add SCRATCH x; sleep 20
    job LATE
    restarts 0
    step S
      time 1m
      run sleep 90
    """

  with_deck(text, () => {
    process = start_command("deck data")
    wait(10s)
    set_disk_fault(:stalled(first_step_folder("LITTER")))
    wait(5m)
    set_disk_fault(:ok)
    expect process.wait_for_exit(1m) == 1
    expect process.stdout().contains("0:01:00.0  S FAILS: it ran past its time limit of 60s")
  })
}

// BUSY's commands take 20 s each, so its files hang before each kind of work on them.
test "wherever and whenever one job's files hang, another job keeps its time" with scenarios {
  text = """
    job BUSY
    step MAKE
      creates TEMP.T REPORT
      run mkdir SCRATCH; sleep 20
    step IDLE
    step POST
      reads TEMP.T CARDS
      extends LEDGER
      run mkdir SCRATCH; sleep 20; on 1 exit 1
    job LATE
    restarts 0
    step S
      time 2m
      run sleep 150
    """

  with_deck(text, () => {
    process = start_command("deck data")
    wait(each(10s, 30s, 50s, 70s))
    paths = file_paths() + folder_paths()
    used_by_late = first_step_folder("LATE")
    place =
      each(paths.filter(path => path.starts_with("data/") and not used_by_late.starts_with(path)))
    set_disk_fault(:stalled(place), optional: true)
    wait(5m)
    set_disk_fault(:ok, optional: true)
    expect process.wait_for_exit(2m) == 1

    log = process.stdout()
    expect log.contains("BUSY: finished") and log.contains("0:02:00.0  S FAILS: it ran past")
  })
}
