import ./deck
import ./workspace { Effect }

// Each step's statements have commas between them, and steps and jobs are numbered from 0.
fn parse_jobs(texts: [Text]) -> List<Job> {
  var text = ""
  for number, job in texts {
    text.add("job J{number}\n")
    for at, step in job.split(';').list() { text.add("step S{at}\n{step.replace(",", "\n")}\n") }
  }

  deck.parse(text)
}

// Every code is 0, and each step has this effect on the files that it extends.
fn run(job: Job, effect: Effect = :extended(1), start: Size = 10) -> List<Flow> {
  var outcomes = List<Outcome>()
  for step in job.steps {
    outcomes.push(if history.skip_reason(step, outcomes) is none { :ran(0) } else { :skipped })
  }

  outputs = job.steps.map(step => {
    step.creates.map(file => Output { file, effect: :created(1) })
      + step.extends.map(file => Output { file, effect, start })
  })

  flows_of(job, outcomes, outputs)
}

// Reruns the last job, after this run has saved the jobs at the positions in `saved`.
fn repeats(texts: [Text], saved: [Int] = []) -> Bool {
  jobs = parse_jobs(texts)
  var tracer = Tracer(jobs)
  for at in saved { tracer.note_saved(run(jobs[at])) }
  job = jobs[jobs.size - 1]
  tracer.find_repeat(job, run(job), Set()) is not none
}

test "a job that adds to a file that it doesn't make afresh repeats its records" {
  expect repeats([
    each(
      "extends F",
      "creates G; extends G F",
      "extends F; reads F, creates F",
      "reads F, creates F; extends F",
      "extends F; reads F, creates TEMP.T; reads TEMP.T, creates F",
      "reads F, creates TEMP.T, deletes F; extends TEMP.T; reads TEMP.T, creates F",
      "reads G; skip if S0 = 0, creates F; extends F",
      "extends F; skip if S0 = 0, deletes F",
    ),
  ])
}

test "a job that leaves no addition for its rerun to add to repeats nothing" {
  expect not repeats([
    each(
      "reads G, creates F",
      "reads F, creates F",
      "creates F; reads G, extends F; extends F",
      "deletes F; extends F",
      "reads G; skip if S0 > 0, creates F; extends F",
      "reads G; skip if S0 = 0, extends F",
      "extends F; creates F",
      "extends F; reads F, creates G, deletes F",
      "creates TEMP.T; reads F, extends TEMP.T; reads TEMP.T, creates F",
    ),
  ])
}

test "adding nothing, or adding to an empty file, repeats nothing" {
  jobs = parse_jobs(["reads G; extends F"])
  tracer = Tracer(jobs)
  expect tracer.find_repeat(jobs[0], run(jobs[0], effect: :ended_and_extended(1)), Set())
    == Repeat { step: "S1", file: "F" }
  expect tracer.find_repeat(jobs[0], run(jobs[0], effect: :extended(0)), Set()) is none
  expect tracer.find_repeat(jobs[0], run(jobs[0], start: 0), Set()) is none
}

test "a file is unextended if each step that extends it was skipped or added nothing" {
  job = parse_jobs(["extends F TEMP.T; skip if S0 = 0, extends F G"])[0]
  expect unextended(job, run(job)) == ["G"]
  expect unextended(job, run(job, effect: :extended(0))) == ["F", "G"]
}

test "a file that another job has made afresh in this run may be added to again" {
  first = each<Text>("creates F", "reads G, creates F", "deletes F")
  texts: List<Text> = [first, "extends F", "extends F"]
  expect repeats(texts) and repeats(texts, saved: [1])
  expect not repeats(texts, saved: [0]) and not repeats(texts, saved: [0, 1])
}

test "records are followed through other jobs' copies, but not their temporary files" {
  expect repeats(["reads F, creates F", "extends F"], saved: [0])
  expect repeats(["reads G, creates H", "reads F, creates G", "reads H, creates F; extends F"])

  texts: List<Text> = ["reads F, creates G", "reads G, creates F", "extends F"]
  expect repeats(texts, saved: [0, 1]) and repeats(texts, saved: [1])
  expect not repeats(
    ["reads F, creates TEMP.T", "creates TEMP.T; reads TEMP.T, creates F", "extends F"],
    saved: [0, 1],
  )
}
