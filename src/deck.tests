const sample = """
  # Every statement is here.
  job PAY
    restarts 1
    step CHECK
      reads CARDS RATES CARDS
      creates TEMP.HOURS
      accepts 4
      time 1m30s
      run grep -v '#' CARDS > TEMP.HOURS

    step POST
      skip if CHECK >= 4
      reads TEMP.HOURS
      extends LEDGER
      deletes TEMP.HOURS
  job IDLE
  """

test "reads every statement" {
  lines = sample.lines()[1..].map(line => Text(line.trim())).filter(line => not line.is_empty())
  check = Step {
    name: "CHECK",
    reads: ["CARDS", "RATES"],
    creates: ["TEMP.HOURS"],
    highest_accepted: 4,
    time_limit: 90s,
    command: "grep -v '#' CARDS > TEMP.HOURS",
    statements: lines[2..8],
  }

  post = Step {
    name: "POST",
    skip_if: [Condition { step: 0, comparison: :at_least, code: 4 }],
    reads: ["TEMP.HOURS"],
    extends: ["LEDGER"],
    deletes: ["TEMP.HOURS"],
    statements: lines[8..13],
  }

  expected = [
    Job { name: "PAY", max_restarts: 1, steps: [check, post], statements: lines[..lines.size - 1] },
    Job { name: "IDLE", statements: ["job IDLE"] },
  ]

  expect parse(sample) == expected
  expect parse("\u{feff}" + sample.replace("\n", "\r\n").replace("    ", "\t")) == expected
}

test "a step's statements leave out its layout, and the job's limit on restarts" {
  step = parse("job A\nstep S\n reads  F\tG\nrestarts 1\n# a comment\nrun a  b")[0].steps[0]
  expect step.statements == ["step S", "reads F G", "run a  b"]
}

fn problem(text: Str) -> Text {
  _ = parse(text) catch e { return "{e.line_number}: {e.problem}" }
  "none"
}

test "says where a mistake is, and what it is" {
  expect problem("step A") == "1: a deck has to begin with a job, as in `job PAYROLL`"
  expect problem("job A\n\njob A") == "3: there's already a job named A"
  expect problem("job A\nreads F") == "2: expected `step` or `restarts`"
  expect problem("job A\nrestarts -1") == "2: expected a number of restarts"
  expect problem("job A\nstep S\nstep S") == "3: A already has a step named S"

  step = "job A\nstep R\nstep S\n"
  expect problem(step + "writes F") == "4: there's no statement named `writes`"
  expect problem(step + "reads") == "4: expected the name of a file"
  expect problem(step + "reads TEMP.X") == "4: no earlier step of this job writes TEMP.X"
  expect problem(step + "creates F\nextends F") == "5: a step can't both create and extend F"
  expect problem(step + "accepts 256") == "4: expected a result code from 0 to 255"
  expect problem(step + "time 0s") == "4: expected a time limit, as in `time 90s`"
  expect problem(step + "run") == "4: expected a shell command"
  expect problem(step + "run a\nrun b") == "5: S already has a command"
  expect problem(step + "skip R > 0") == "4: expected a condition, as in `skip if CHECK > 4`"
  expect problem(step + "skip if S > 0") == "4: no earlier step of this job is named S"
  expect problem(step + "skip if R ~ 0") == "4: expected one of = != < <= > >=, but found `~`"
}

test "a name can't be a path, or another spelling of a file" {
  name = each("../F", "A/B", ".RESTART", "ledger", "Ledger", "9A", "É", "A".repeat(45))
  expect problem("job A\nstep S\nreads {name}").contains("isn't a name")
  expect problem("job {name}").contains("isn't a name")
  expect problem("job {"A".repeat(44)}") == "none"
}

test "a damaged deck is read or refused, without a panic" (position: u16, new_byte: u8?) {
  var input = copy sample.bytes
  index = Int(position) % input.size
  if new_byte is some(byte) { input[index] = byte } else { input.truncate(index) }
  _ = problem(input.utf8_lossy())
}
