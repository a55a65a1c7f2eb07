// What a finished job means for later runs: it's skipped, it may refuse a run, and kept work is
// removed.
import io
import server/scenarios { CommandResult, main_host, read_file, run_command, write_file }
import ./fake_shell { Logbook }
import ./machine {
  expect_refusal, file_paths, kill_at_each_file_operation, on_a_machine, run_night, with_deck,
  witness,
}

with Logbook = fake_shell.Entries {}

// Runs a deck that may well be refused.
fn submit(text: Str, night: Int = 1) -> CommandResult {
  write_file("deck", text)
  run_command("deck data --night {night}")
}

fn too_early(latest: Int) -> Text {
  "a job has finished on night {latest} in that data folder, so earlier nights are refused"
}

const post = """
  job POST
  restarts 1
  step MAKE
  creates F TEMP.T
  accepts 4
  time 90s
  step ADD
  skip if MAKE > 0
  reads F
  extends LEDGER
  deletes OLD
  run add LEDGER post
  """

test "a job finishes once a night" with scenarios {
  with_deck("job A\nstep S\nextends LEDGER\nrun add LEDGER a", () => {
    _ = run_night()
    expect run_night().contains("is skipped: it has already finished on night 1")
    expect read_file("data/LEDGER") == "old\na\n"
    _ = run_night(options: "--night 2")
    expect read_file("data/LEDGER") == "old\na\na\n"
  })
}

test "a deck with a different job of a finished job's name is refused" with scenarios {
  with_deck("job POST\nstep ADD\nextends LEDGER\nrun add LEDGER bob", () => {
    _ = run_night()
    write_file("deck", "job POST\nstep ADD\nextends LEDGER\nrun add LEDGER cy")
    expect run_command("deck data") == CommandResult {
      exit_code: 2,
      stderr: "restart: a different job named POST has already finished on night 1\n",
    }

    _ = run_night(options: "--night 7")
    expect read_file("data/LEDGER") == "old\nbob\ncy\n"
  })
}

test "a finished job is different if any one of its statements is" with scenarios {
  (before, after) = each(
    ("restarts 1", "restarts 3"),
    ("restarts 1", ""),
    ("step ADD", "step PUT"),
    ("step ADD", "step IDLE\nstep ADD"),
    ("F TEMP.T", "F TEMP.U"),
    ("F TEMP.T", "TEMP.T F"),
    ("accepts 4", "accepts 5"),
    ("accepts 4\ntime 90s", "time 90s\naccepts 4"),
    ("time 90s", "time 91s"),
    ("MAKE > 0", "MAKE >= 0"),
    ("reads F", "reads G"),
    ("reads F", "reads F\naccepts 0"),
    ("extends LEDGER", "creates LEDGER"),
    ("deletes OLD", ""),
    ("LEDGER post", "LEDGER  post"),
    ("LEDGER post", "LEDGER post; say #soon"),
    ("LEDGER post", "LEDGER post\nstep LAST"),
  )

  on_a_machine(() => {
    expect submit(post).exit_code == 0
    edited = post.replace(before, after)
    message = "a different job named POST has already finished on night 1"
    expect_refusal(submit(witness + edited), message)
    expect submit(post).stdout.contains("POST: finished earlier")
    expect submit(edited, night: 2).stdout.contains("the job starts")
  })
}

test "a finished job is the same however it's laid out, and wherever it is" with scenarios {
  layout = each("\n\n", "\n# a comment\n", "\n\t  ", " \r\n")
  text = post.replace("\n", layout).replace("F TEMP.T", each("F TEMP.T", " F\tTEMP.T"))
  on_a_machine(() => {
    expect submit("{post}\njob NEXT").exit_code == 0
    result = submit(each(text, witness + text, "{text}\n{witness}"))
    expect result.exit_code == 0 and result.stdout.contains("POST: finished earlier")
    expect read_file("data/LEDGER") == "post\n"
  })
}

test "a refusal names each job that's different" with scenarios {
  on_a_machine(() => {
    expect submit("job A\njob B\njob C").exit_code == 0
    result = submit("job A\nstep S\njob B\njob C\nstep S\n{witness}")
    expect_refusal(result, "different jobs named A, C have already finished on night 1")
  })
}

test "a job that the old program recorded as finished counts as unchanged" with scenarios {
  place = each("finished", "ready")
  on_a_machine(() => {
    main_host().run_function(() => {
      for part in ["put", "remove"] {
        io.make_folders("data/.restart/{place}/1.POST/{part}") catch e { panic("{e}") }
      }
    })

    result = submit(post)
    expect result.exit_code == 0 and result.stdout.contains("POST: finished earlier")
  })
}

test "forgetting --night doesn't run the first night's jobs over the second's files"
    with scenarios {
  report = "job REPORT\nstep S\ncreates TOTALS\nrun add TOTALS"
  on_a_machine(() => {
    expect submit("{report} monday; exit 1").exit_code == 1
    expect submit("{report} tuesday", night: 2).exit_code == 0

    write_file("deck", "{witness}{report} monday")
    expect_refusal(run_command("deck data"), too_early(latest: 2))
    expect read_file("data/TOTALS") == "tuesday\n"
  })
}

type Choice = Int where 0 <= it <= 3

// A run of a deck with one job, which adds its night to LEDGER if it passes.
data Submission { night: Choice, is_second_job: Bool, is_edited: Bool, passes: Bool }

// These are in another order as text.
const nights: List<Int> = [1, 2, 9, 10]

test "whatever is run in whatever order, no night's work lands on a later one's" (
  submissions: [Submission; 6],
) with scenarios {
  on_a_machine(() => {
    var finished = Map<(Int, Text), Text>(), latest = 0, ledger = ""
    for submission in submissions {
      night = nights[submission.night]
      name: Text = if submission.is_second_job { "B.99" } else { "A" }
      code = if submission.passes { 0 } else { 1 }
      command = "add LEDGER {night}; say {submission.is_edited}; exit {code}"
      result = submit("job {name}\nstep S\nextends LEDGER\nrun {command}", night)
      if night < latest {
        expect_refusal(result, too_early(latest))
      } else if finished.get((night, name)) is some(saved) {
        expect result.exit_code == if saved == command { 0 } else { 2 }
      } else if submission.passes {
        expect result.exit_code == 0
        finished[(night, name)] = command
        latest = night
        ledger.add("{night}\n")
      } else {
        expect result.exit_code == 1
      }

      expect (read_file("data/LEDGER") else "") == ledger
    }
  })
}

test "a refusal completes what a killed run was saving, and counts that job" with scenarios {
  (night, message) =
    each((1, too_early(latest: 2)), (2, "a different job named A has already finished on night 2"))

  on_a_machine(() => {
    write_file("deck", "job A\nstep S\ncreates F G")
    kill_at_each_file_operation("deck data --night 2", limit: 300)
    result = submit("job A\nstep S\nrun sign A S", night)
    is_saved = read_file("data/F") is not none
    expect (read_file("data/G") is not none) == is_saved
    if is_saved { expect_refusal(result, message) } else { expect result.exit_code == 0 }
  })
}

// The nights and jobs that have kept work.
fn kept_names() -> List<Text> {
  file_paths().filter_map(path => Text(try path.strip_prefix("data/.restart/kept/"))).sorted()
}

fn failing(name: Str) -> Text { "job {name}\nstep S\nstep T\nrun exit 1\n" }

test "kept work is removed when its job finishes, or any job does on a later night" with scenarios {
  on_a_machine(() => {
    for night in [9, 10, 11] { _ = submit(failing("A") + failing("A.2"), night) }
    expect kept_names() == ["10.A", "10.A.2", "11.A", "11.A.2", "9.A", "9.A.2"]

    expect submit("job A", night: 9).exit_code == 0
    expect kept_names() == ["10.A", "10.A.2", "11.A", "11.A.2", "9.A.2"]

    // These finish at the same time, so each finds the same work to remove.
    expect simulate(only: [], () => submit("job B\njob C\njob D", night: 11)).exit_code == 0
    expect kept_names() == ["11.A", "11.A.2"]
  })
}

test "a kill at any moment leaves kept work just if no job has finished to remove it"
    with scenarios {
  night = each(1, 2)
  on_a_machine(() => {
    _ = submit(failing("A"))
    write_file("deck", "job A\nstep S\ncreates F")
    kill_at_each_file_operation("deck data --night {night}", limit: 300)
    expect submit("", night).exit_code == 0
    expect kept_names() == if read_file("data/F") is none { ["1.A"] } else { [] }
  })
}
