import ./deck

const pay = """
  job PAY
  step EDIT
    reads CARDS
    creates HOURS
    extends TRAIL
    accepts 4
  step WARN
    skip if EDIT = 4
    reads RULES
  step SORT
    creates TEMP.SORTED
    deletes OLD
  step RATE
    reads TEMP.SORTED
  step POST
    reads RATES
  """

// What PAY keeps when its last step fails.
fn kept_steps() -> List<KeptStep> {
  steps = deck.parse(pay)[0].steps
  outcomes: List<Outcome> = [:ran(4), :skipped, :ran(0), :ran(0)]
  List.filled_by(outcomes.size, at => {
    step = steps[at]
    KeptStep { name: step.name, statements: step.statements, outcome: outcomes[at], files: [] }
  })
}

// Names the steps that are allowed, and checks that the latest of them is the one taken by default.
fn allowed(text: Str, changed: [Text] = [], kept: [KeptStep] = kept_steps()) -> Text {
  job = deck.parse(text)[0]
  var changes = Changes(), names = List<Text>()
  for file in changed { changes[file] = :edited }
  for at, step in job.steps {
    if judge(job, kept, changes, :at(at)).verdict is :allowed { names.push(step.name) }
  }

  ruling = judge(job, kept, changes, :latest)
  expect ruling.verdict is :allowed and job.steps[ruling.start].name == names.last()
  names.join(" ")
}

test "a step before a safe one may itself be unsafe" {
  expect allowed(pay) == "EDIT WARN SORT POST"
}

test "each step before the restart has to have been kept" {
  expect allowed(pay, kept: []) == "EDIT"
  expect allowed(pay, kept: kept_steps()[..1]) == "EDIT WARN"
  expect allowed(pay, kept: kept_steps()[..3]) == "EDIT WARN SORT"
  expect allowed("{pay}\nstep MORE") == "EDIT WARN SORT POST"
}

test "an edit to a step rules out those after it, even if it was skipped" {
  (before, after, expected) = each(
    ("accepts 4", "accepts 5", "EDIT"),
    ("step EDIT", "step FIRST\nstep EDIT", "FIRST"),
    ("reads RULES", "reads RULES\naccepts 0", "EDIT WARN"),
    ("deletes OLD", "", "EDIT WARN SORT"),
    ("step SORT", "step ORDER", "EDIT WARN ORDER"),
    ("reads RATES", "reads WAGES", "EDIT WARN SORT POST"),
    ("reads RULES", "restarts 9\n\n# a comment\nreads \t RULES", "EDIT WARN SORT POST"),
    ("step POST\n  reads RATES", "", "EDIT WARN SORT"),
  )

  expect allowed(pay.replace(before, after)) == expected
}

test "safety goes by the deck as it is now, and by the kept codes" {
  expect allowed("{pay}\nstep MORE\nreads TEMP.SORTED") == "EDIT WARN SORT"
  expect allowed("{pay}\nstep MORE\nskip if EDIT = 4\nreads TEMP.SORTED") == "EDIT WARN SORT POST"
}

test "a step that ran is stale if a file that it reads, creates or deletes has changed" {
  expect allowed(pay, [each("CARDS", "HOURS")]) == "EDIT"
  expect allowed(pay, ["OLD"]) == "EDIT WARN SORT"
  expect allowed(pay, ["TRAIL", "RULES", "RATES"]) == "EDIT WARN SORT POST"
}

test "an outcome that its step couldn't have had isn't built on" {
  var kept = kept_steps()
  kept[1].outcome = :ran(0)
  expect allowed(pay, kept: kept) == "EDIT WARN"
  kept[0].outcome = each(Outcome.skipped, :ran(5))
  expect allowed(pay, kept: kept) == "EDIT"
}
