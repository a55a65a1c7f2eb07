import ./deck
import ./jobs { Condition }

// Names the restart step for a job with these steps, which are separated by `;`.
fn restart_step(steps: Str, history: [Outcome]) -> Text {
  job = deck.parse("job J\n" + steps.replace("; ", "\nstep ").replace(", ", "\n"))[0]
  job.steps[plan(job, history).start].name
}

const one_done: List<Outcome> = [:ran(0)]
const two_done: List<Outcome> = [:ran(0), :ran(0)]

test "a step with permanent inputs is restarted where it failed" {
  expect restart_step("step A, creates F; B, reads F", one_done) == "B"
  expect restart_step("step A, creates TEMP.T; B, reads TEMP.T; C", two_done) == "C"
  expect restart_step("step A, extends TEMP.T", []) == "A"
}

test "it goes back along a chain of temporary files, as far as a permanent one" {
  job = deck.parse("""
    job J
    step A
      creates F
    step B
      reads F
      creates TEMP.X
    step C
      reads TEMP.X
      creates TEMP.Y
    step D
      reads TEMP.Y
    """)[0]

  obstacles: List<Obstacle> = [
    Obstacle { start: 3, reader: 3, file: "TEMP.Y", writer: 2 },
    Obstacle { start: 2, reader: 2, file: "TEMP.X", writer: 1 },
  ]

  expect plan(job, [:ran(0), :ran(0), :ran(0)]) == Plan { start: 1, obstacles }
}

test "it looks past the failed step" {
  expect restart_step("step A, creates TEMP.T; B; C, reads TEMP.T", one_done) == "A"
}

test "a temporary file that's extended needs its earlier records" {
  expect restart_step("step A, creates TEMP.T; B, extends TEMP.T; C, reads TEMP.T", two_done) == "A"
}

test "a file that will be made afresh isn't needed" {
  expect restart_step("step A, creates TEMP.T; B, creates TEMP.T; C, reads TEMP.T", one_done) == "B"
  expect restart_step("step A, creates TEMP.T; B, deletes TEMP.T; C, extends TEMP.T", one_done)
    == "B"
  expect restart_step("step A, creates TEMP.T; B, deletes TEMP.T", one_done) == "B"
}

test "a step that's sure to be skipped needs nothing, and makes nothing" {
  reader = "step A, creates TEMP.T; B; C, skip if A = 4, reads TEMP.T"
  expect restart_step(reader, [:ran(4)]) == "B"
  expect restart_step(reader, [:ran(0)]) == "A"

  maker = "step A, creates TEMP.T; B; C, skip if A = 4, creates TEMP.T; D, reads TEMP.T"
  expect restart_step(maker, [:ran(4)]) == "A"
  expect restart_step(maker, [:ran(0)]) == "B"
}

test "it doesn't count on the code of a step that will be run again" {
  expect restart_step("step A, creates TEMP.T; B; C, skip if B = 0, reads TEMP.T", one_done) == "A"
  maker = "step A, creates TEMP.T; B; C, skip if B = 4, creates TEMP.T; D, reads TEMP.T"
  expect restart_step(maker, one_done) == "A"
}

type Use = nothing | reads | creates | extends | deletes | reads_and_deletes | rewrites
type Pick = Int where 0 <= it <= 5

// A step's use of two temporary files, and the earlier step whose code of 1 skips it.
data Sketch { x: Use, y: Use, skipped_by: Pick?, code_is_one: Bool }

fn sketched_step(at: Size, sketch: Sketch) -> Step {
  var step = Step { name: "S{at}" }
  for (file, use) in [("TEMP.X", sketch.x), ("TEMP.Y", sketch.y)] {
    if use is :reads | :reads_and_deletes | :rewrites { step.reads.push(file) }
    if use is :creates | :rewrites { step.creates.push(file) }
    if use is :extends { step.extends.push(file) }
    if use is :deletes | :reads_and_deletes { step.deletes.push(file) }
  }

  if sketch.skipped_by is some(other) and other < at {
    step.skip_if.push(Condition { step: other, comparison: :equal, code: 1 })
  }

  step
}

// Plays the job through with these codes, and loses its files just before the step `start`.
fn misses_a_file(job: Job, ones: [Bool], start: Int) -> Bool {
  var present = Set<Text>(), lost = Set<Text>(), ended_with_one = Set<Int>()
  for at, step in job.steps {
    if at == start { lost = copy present }
    if step.skip_if.any(condition => ended_with_one.has(condition.step)) { continue }
    if (step.reads + step.extends).any(file => lost.has(file)) { return true }
    for file in step.creates + step.extends + step.deletes { _ = lost.swap_remove(file) }
    present.extend(step.creates + step.extends)
    for file in step.deletes { _ = present.swap_remove(file) }
    if ones[at] { _ = ended_with_one.add(at) }
  }

  false
}

// Tries every mix of codes that the steps from `start` on could end with.
fn may_miss_a_file(job: Job, ones: [Bool], start: Int) -> Bool {
  for mix in 0..1 << ones.size {
    mixed =
      List.filled_by(ones.size, at => if at < start { ones[at] } else { (mix >> at) % 2 == 1 })
    if misses_a_file(job, mixed, start) { return true }
  }

  false
}

test "matches a model that tries every future" (sketches: [Sketch; 6], failed: Pick) {
  job = Job { name: "J", steps: List.filled_by(6, at => sketched_step(at, sketches[at])) }
  ones = sketches.map(sketch => sketch.code_is_one)
  var history = List<Outcome>()
  for at in 0..failed {
    is_skipped = skip_reason(job.steps[at], history) is not none
    history.push(if is_skipped { :skipped } else if ones[at] { :ran(1) } else { :ran(0) })
  }

  start = plan(job, history).start
  expect not may_miss_a_file(job, ones, start)

  // A later step is passed over only if it's unsafe, or some skip can't be foreseen from there.
  for later in start + 1..failed + 1 {
    is_uncertain = job.steps.any(step => step.skip_if.any(condition => condition.step >= later))
    expect may_miss_a_file(job, ones, later) or is_uncertain
  }
}
