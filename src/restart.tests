import ./deck
import ./jobs { Comparison, Condition }

// Names the restart step for a job with these steps, which are separated by `;`.
fn restart_step(steps: Str, history: [Outcome]) -> Text {
  job = deck.parse("job J\n" + steps.replace("; ", "\nstep ").replace(", ", "\n"))[0]
  job.steps[plan(job, history).start].name
}

const one_done: List<Outcome> = [:ran(0)]
const two_done: List<Outcome> = [:ran(0), :ran(0)]

test "a step with permanent inputs is restarted where it failed" {
  expect restart_step("step A, creates F; B, reads F", one_done) == "B"
  expect restart_step("step A, creates TEMP.T; B, reads TEMP.T; C", two_done) == "C"
  expect restart_step("step A, extends TEMP.T", []) == "A"
}

test "it goes back along a chain of temporary files, as far as a permanent one" {
  job = deck.parse("""
    job J
    step A
      creates F
    step B
      reads F
      creates TEMP.X
    step C
      reads TEMP.X
      creates TEMP.Y
    step D
      reads TEMP.Y
    """)[0]

  obstacles: List<Obstacle> = [
    Obstacle { start: 3, reader: 3, file: "TEMP.Y", writer: 2, need: :sure_to_run },
    Obstacle { start: 2, reader: 2, file: "TEMP.X", writer: 1, need: :sure_to_run },
  ]

  expect plan(job, [:ran(0), :ran(0), :ran(0)]) == Plan { start: 1, obstacles }
}

test "it looks past the failed step" {
  expect restart_step("step A, creates TEMP.T; B; C, reads TEMP.T", one_done) == "A"
}

test "a temporary file that's extended needs its earlier records" {
  expect restart_step("step A, creates TEMP.T; B, extends TEMP.T; C, reads TEMP.T", two_done) == "A"
}

test "a file that will be made afresh isn't needed" {
  expect restart_step("step A, creates TEMP.T; B, creates TEMP.T; C, reads TEMP.T", one_done) == "B"
  expect restart_step("step A, creates TEMP.T; B, deletes TEMP.T; C, extends TEMP.T", one_done)
    == "B"
  expect restart_step("step A, creates TEMP.T; B, deletes TEMP.T", one_done) == "B"
}

test "a step that's sure to be skipped needs nothing, and makes nothing" {
  reader = "step A, creates TEMP.T; B; C, skip if A = 4, reads TEMP.T"
  expect restart_step(reader, [:ran(4)]) == "B"
  expect restart_step(reader, [:ran(0)]) == "A"

  maker = "step A, creates TEMP.T; B; C, skip if A = 4, creates TEMP.T; D, reads TEMP.T"
  expect restart_step(maker, [:ran(4)]) == "A"
  expect restart_step(maker, [:ran(0)]) == "B"
}

test "it doesn't count on the code of a step that will be run again" {
  reader = "step A, creates TEMP.T; B, accepts 4; C, skip if B = 0, reads TEMP.T"
  expect restart_step(reader, one_done) == "A"
  maker = "step A, creates TEMP.T; B, accepts 4; C, skip if B = 4, creates TEMP.T; D, reads TEMP.T"
  expect restart_step(maker, one_done) == "A"
}

test "a skip that tests a step which is sure to be skipped can't go either way" {
  steps = "C, skip if A = 0; D, skip if C > 0, creates TEMP.T; E, reads TEMP.T"
  expect restart_step("step A, creates TEMP.T; B; {steps}", one_done) == "B"
}

test "a skip is settled if every code that its step accepts has the same effect" {
  steps = each(
    "B; C, skip if B = 0, reads TEMP.T",
    "B; C, skip if B = 4, creates TEMP.T; D, reads TEMP.T",
    "B, accepts 4; C, skip if B > 4, creates TEMP.T; D, reads TEMP.T",
  )

  expect restart_step("step A, creates TEMP.T; {steps}", one_done) == "B"
}

test "it works out that skips on a repeated step's code cancel out" {
  steps = each(
    "C, skip if B = 4, creates TEMP.T; D, skip if B = 4, reads TEMP.T",
    "C, skip if B = 4, creates TEMP.T; D, skip if B != 4, creates TEMP.T; E, reads TEMP.T",
  )

  expect restart_step("step A, creates TEMP.T; B, accepts 4; {steps}", one_done) == "B"
}

test "a skip that has nothing to do with the lost file doesn't take it further back" {
  steps = each(
    "C, skip if B = 4; D, creates TEMP.T; E, reads TEMP.T",
    "C, creates TEMP.T; D, skip if B = 4, reads TEMP.T",
    "C, skip if B = 4, creates TEMP.U; D, reads TEMP.U",
    "C, skip if A = 0, skip if B = 4, reads TEMP.T",
  )

  expect restart_step("step A, creates TEMP.T; B, accepts 4; {steps}", one_done) == "B"
}

type Use = nothing | reads | creates | extends | deletes | reads_and_deletes | rewrites
type Pick = Int where 0 <= it <= 5
type SmallCode = Int where 0 <= it <= 2

data SkipSketch { tested: Pick, comparison: Comparison, code: SmallCode }

// A step's use of two temporary files, its skips, and the code that it ended with before the
// failure.
data Sketch { x: Use, y: Use, skips: [SkipSketch?; 2], accepts: SmallCode, code: SmallCode }

fn sketched_step(at: Size, sketch: Sketch) -> Step {
  var step = Step { name: "S{at}", highest_accepted: sketch.accepts }
  for (file, use) in [("TEMP.X", sketch.x), ("TEMP.Y", sketch.y)] {
    if use is :reads | :reads_and_deletes | :rewrites { step.reads.push(file) }
    if use is :creates | :rewrites { step.creates.push(file) }
    if use is :extends { step.extends.push(file) }
    if use is :deletes | :reads_and_deletes { step.deletes.push(file) }
  }

  for drawn in sketch.skips {
    if at > 0 and drawn is some(skip) {
      condition = Condition { step: skip.tested % at, comparison: skip.comparison, code: skip.code }
      step.skip_if.push(condition)
    }
  }

  step
}

fn is_next_skipped(job: Job, history: [Outcome]) -> Bool {
  job.steps[history.size].skip_if.any(condition => is_met(condition, history))
}

// Every way for the job to end after this history, with every code that each step accepts.
fn endings(job: Job, history: List<Outcome>) -> List<List<Outcome>> {
  step = job.steps.get(history.size) else return [history]
  if is_next_skipped(job, history) { return endings(job, history + [:skipped]) }

  var found = List<List<Outcome>>()
  for code in 0..=step.highest_accepted { found.append(endings(job, history + [:ran(code)])) }
  found
}

// Plays the job through, and loses its files just before the step `start`. Returns the first step
// that misses one, with that file and its writer.
fn first_miss(job: Job, future: [Outcome], start: Int) -> (Int, Text, Int)? {
  var writers = Map<Text, Int>()
  for at, step in job.steps {
    if future[at] is :skipped { continue }
    for file in step.reads + step.extends {
      if writers.get(file) is some(writer) and writer < start <= at { return (at, file, writer) }
    }

    for file in step.creates + step.extends { writers[file] = at }
    for file in step.deletes { _ = writers.swap_remove(file) }
  }

  none
}

// The chosen step has to be safe, and each later one ruled out by a miss that can really happen.
fn check_plan(job: Job, history: [Outcome]) {
  chosen = plan(job, history)
  for start in chosen.start..=history.size {
    ways = endings(job, history[..start])
    misses = ways.filter_map(future => first_miss(job, future, start))
    if start == chosen.start {
      expect misses.is_empty()
    } else {
      found = chosen.obstacles[history.size - start]
      expect misses.has((found.reader, found.file, found.writer))
      is_ever_skipped = ways.any(future => future[found.reader] is :skipped)
      expect found.need == if is_ever_skipped { :might_run } else { :sure_to_run }
    }
  }
}

test "it's exactly the latest step from which no future misses a file" (
  sketches: [Sketch; 6],
  failed: Pick,
) {
  steps = List.filled_by(sketches.size, at => sketched_step(at, sketches[at]))
  job = Job { name: "J", steps }
  var history = List<Outcome>()
  for sketch in sketches[..failed] {
    code = min(sketch.code, sketch.accepts)
    history.push(if is_next_skipped(job, history) { :skipped } else { :ran(code) })
  }

  check_plan(job, history)
}

// Drawn skips seldom cancel out, so these are all tried.
test "it's exact for any two skips, on the steps that remake and read a lost file" {
  tests = Comparison.all.flat_map(it => [0, 1, 2].map(code => "{it.symbol} {code}"))
  first = "step A\ncreates TEMP.T\nstep B\naccepts {each(0..=2)}"
  for remake_test in tests {
    for read_test in tests {
      remake = "step C\naccepts 1\nskip if B {remake_test}\ncreates TEMP.T"
      for tested in ["B", "C"] {
        reader = "step D\nskip if {tested} {read_test}\nreads TEMP.T"
        check_plan(deck.parse("job J\n{first}\n{remake}\n{reader}")[0], one_done)
      }
    }
  }
}
