// Changes that are made to the data folder from outside, while a job runs.
import io
import server/scenarios { main_host, read_file, run_command, start_command, wait, write_file }
import ./machine { file_paths, mode_of, on_a_machine, pause_at_each_file_operation, set_mode }

// Runs a scene on a machine that has this deck, and one record in LEDGER.
fn with_ledger(text: Str, scene: fn()) {
  on_a_machine(() => {
    write_file("deck", text)
    write_file("data/LEDGER", "ann\n")
    scene()
  })
}

test "a line that's added by hand while a job runs isn't lost" with scenarios {
  with_ledger(
    "job POST\nstep ADD\nextends LEDGER\nrun add LEDGER bob\nstep S\nrun sleep 60",
    () => {
      process = start_command("deck data")
      wait(30s)
      write_file("data/LEDGER", "ann\ndee\n")
      expect process.wait_for_exit(1m) == 1 and read_file("data/LEDGER") == "ann\ndee\n"

      log = process.stdout()
      expect log.contains("given up: LEDGER has been edited from outside since the job started\n")
      expect log.contains("none of its changes are saved\n") and not log.contains("as they were")

      expect start_command("deck data").wait_for_exit(2m) == 0
      expect read_file("data/LEDGER") == "ann\ndee\nbob\n"
    },
  )
}

table HandEdit | verb: Str | before: Str? | after: Str? {
  added_to     | "edited"  | "ann\n"      | "ann\ndee\n"
  corrected    | "edited"  | "ann\n"      | "amy\n"
  emptied      | "edited"  | "ann\n"      | ""
  made         | "made"    | none         | "dee\n"
  removed      | "removed" | "ann\n"      | none
}

fn set_ledger(contents: Str?) {
  main_host().run_function(() => {
    {
      if contents is some(text) {
        file = io.open_to_write("data/LEDGER")
        file.resize(0)
        file.add(text)
      } else {
        io.remove("data/LEDGER")
      }
    } catch e {
      panic("{e}")
    }
  })
}

// Each step takes a minute, and `uses` are the statements of the second.
fn three_steps(uses: Str, then: Str = "exit 0") -> Text {
  """
    job A
    step BEFORE
      creates REPORT
      run sleep 60
    step USE
      {uses}
      run sleep 60; {then}
    step AFTER
      run sleep 60
    """
}

// Makes the edit at some time in the night, and returns the exit code and the log.
fn run_with_edit(change: HandEdit, at: Duration) -> (Int?, Text) {
  set_ledger(change.before)
  process = start_command("deck data")
  wait(at)
  set_ledger(change.after)
  (process.wait_for_exit(10m), process.stdout())
}

test "no job saves over a change from outside, and no step is blamed for one" with scenarios {
  change = each(HandEdit.all)
  reads = if change.before is none { "" } else { each("", "reads LEDGER\n") }
  uses = "{reads}{each("creates", "extends", "deletes")} LEDGER"
  at = each(30s, 90s, 150s)

  // The step may well fail because of what it was given.
  with_ledger(
    three_steps(uses, then: if at < 2m { each("exit 0", "exit 8") } else { "exit 0" }),
    () => {
      (exit_code, log) = run_with_edit(change, at)
      expect read_file("data/LEDGER") == change.after and read_file("data/REPORT") is none
      expect exit_code == 1 and not log.contains("FAILS")
      expect log.contains("given up: LEDGER has been {change.verb} from outside")
    },
  )
}

test "a step that fails after such a change isn't blamed, even if the file isn't its own"
    with scenarios {
  failing = "step FAIL\nrun sleep 60; exit 8"
  posting = "step ADD\nextends LEDGER"
  with_ledger(each("job A\n{failing}\n{posting}", "job A\n{posting}\n{failing}"), () => {
    (exit_code, log) = run_with_edit(:added_to, 30s)
    expect exit_code == 1 and log.contains("given up: LEDGER has") and not log.contains("FAILS")
  })
}

test "a change to a file that the job leaves alone gives no job up" with scenarios {
  change = each(HandEdit.all)
  (uses, at) = each(
    ("creates OTHER", 30s),
    ("skip if BEFORE = 0\nextends LEDGER", 30s),
    ("skip if BEFORE = 0\ndeletes LEDGER", 90s),
    (if change.before is none { "" } else { "reads LEDGER" }, 90s),
  )

  with_ledger(three_steps(uses), () => {
    expect run_with_edit(change, at).0 == 0
    expect read_file("data/LEDGER") == change.after and read_file("data/REPORT") == ""
  })
}

test "a chmod from outside isn't an edit, and is kept" with scenarios {
  with_ledger(three_steps("extends LEDGER", then: "add LEDGER bob"), () => {
    process = start_command("deck data")
    wait(90s)
    set_mode("data/LEDGER", 0o600)
    expect process.wait_for_exit(10m) == 0 and read_file("data/LEDGER") == "ann\nbob\n"
    expect mode_of("data/LEDGER") == 0o600
  })
}

fn is_being_saved() -> Bool { file_paths().any(path => path.ends_with("/put/LEDGER")) }

test "an edit at any moment until the job's changes are being saved is kept" with scenarios {
  with_ledger("job A\nstep S\nextends LEDGER\nrun add LEDGER bob", () => {
    (result, was_too_late) = pause_at_each_file_operation("deck data", limit: 400, _ => {
      write_file("data/LEDGER", "dee\n{read_file("data/LEDGER") else ""}")
      is_being_saved()
    })

    expect not result.stdout.contains("FAILS")
    if was_too_late == false {
      kept = if result.exit_code == 0 { "dee\nann\nbob\n" } else { "dee\nann\n" }
      expect read_file("data/LEDGER") == kept
    }
  })
}
