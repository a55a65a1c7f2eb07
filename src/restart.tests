import ./deck
import ./jobs { Condition }

// Names the restart step for a job with these steps, which are separated by `;`.
fn restart_step(steps: Str, history: [Outcome]) -> Text {
  job = deck.parse("job J\n" + steps.replace("; ", "\nstep ").replace(", ", "\n"))[0]
  job.steps[plan(job, history).start].name
}

const one_done: List<Outcome> = [:ran(0)]
const two_done: List<Outcome> = [:ran(0), :ran(0)]

test "a step with permanent inputs is restarted where it failed" {
  expect restart_step("step A, creates F; B, reads F", one_done) == "B"
  expect restart_step("step A, creates TEMP.T; B, reads TEMP.T; C", two_done) == "C"
  expect restart_step("step A, extends TEMP.T", []) == "A"
}

test "it goes back along a chain of temporary files, as far as a permanent one" {
  job = deck.parse("""
    job J
    step A
      creates F
    step B
      reads F
      creates TEMP.X
    step C
      reads TEMP.X
      creates TEMP.Y
    step D
      reads TEMP.Y
    """)[0]

  obstacles: List<Obstacle> = [
    Obstacle { start: 3, reader: 3, file: "TEMP.Y", writer: 2 },
    Obstacle { start: 2, reader: 2, file: "TEMP.X", writer: 1 },
  ]

  expect plan(job, [:ran(0), :ran(0), :ran(0)]) == Plan { start: 1, obstacles }
}

test "it looks past the failed step" {
  expect restart_step("step A, creates TEMP.T; B; C, reads TEMP.T", one_done) == "A"
}

test "a temporary file that's extended needs its earlier records" {
  expect restart_step("step A, creates TEMP.T; B, extends TEMP.T; C, reads TEMP.T", two_done) == "A"
}

test "a file that will be made afresh isn't needed" {
  expect restart_step("step A, creates TEMP.T; B, creates TEMP.T; C, reads TEMP.T", one_done) == "B"
  expect restart_step("step A, creates TEMP.T; B, deletes TEMP.T; C, extends TEMP.T", one_done)
    == "B"
  expect restart_step("step A, creates TEMP.T; B, deletes TEMP.T", one_done) == "B"
}

test "a step that's sure to be skipped needs nothing, and makes nothing" {
  reader = "step A, creates TEMP.T; B; C, skip if A = 4, reads TEMP.T"
  expect restart_step(reader, [:ran(4)]) == "B"
  expect restart_step(reader, [:ran(0)]) == "A"

  maker = "step A, creates TEMP.T; B; C, skip if A = 4, creates TEMP.T; D, reads TEMP.T"
  expect restart_step(maker, [:ran(4)]) == "A"
  expect restart_step(maker, [:ran(0)]) == "B"
}

test "it doesn't count on the code of a step that will be run again" {
  expect restart_step("step A, creates TEMP.T; B; C, skip if B = 0, reads TEMP.T", one_done) == "A"
  maker = "step A, creates TEMP.T; B; C, skip if B = 4, creates TEMP.T; D, reads TEMP.T"
  expect restart_step(maker, one_done) == "A"
}

test "a skip that tests a step which is sure to be skipped can't go either way" {
  steps = "C, skip if A = 0; D, skip if C > 0, creates TEMP.T; E, reads TEMP.T"
  expect restart_step("step A, creates TEMP.T; B; {steps}", one_done) == "B"
}

test "it works out that skips on a repeated step's code cancel out" {
  steps = each(
    "C, skip if B = 4, creates TEMP.T; D, skip if B = 4, reads TEMP.T",
    "C, skip if B = 4, creates TEMP.T; D, skip if B != 4, creates TEMP.T; E, reads TEMP.T",
  )

  expect restart_step("step A, creates TEMP.T; B, accepts 4; {steps}", one_done) == "B"
}

test "a skip that has nothing to do with the lost file doesn't take it further back" {
  steps = each(
    "C, skip if B = 4; D, creates TEMP.T; E, reads TEMP.T",
    "C, creates TEMP.T; D, skip if B = 4, reads TEMP.T",
    "C, skip if B = 4, creates TEMP.U; D, reads TEMP.U",
    "C, skip if A = 0, skip if B = 4, reads TEMP.T",
  )

  expect restart_step("step A, creates TEMP.T; B, accepts 4; {steps}", one_done) == "B"
}

type Use = nothing | reads | creates | extends | deletes | reads_and_deletes | rewrites
type Pick = Int where 0 <= it <= 5

// A step's use of two temporary files, and the earlier step whose code of 1 skips it.
data Sketch { x: Use, y: Use, skipped_by: Pick?, code_is_one: Bool }

fn sketched_step(at: Size, sketch: Sketch) -> Step {
  var step = Step { name: "S{at}" }
  for (file, use) in [("TEMP.X", sketch.x), ("TEMP.Y", sketch.y)] {
    if use is :reads | :reads_and_deletes | :rewrites { step.reads.push(file) }
    if use is :creates | :rewrites { step.creates.push(file) }
    if use is :extends { step.extends.push(file) }
    if use is :deletes | :reads_and_deletes { step.deletes.push(file) }
  }

  if sketch.skipped_by is some(other) and other < at {
    step.skip_if.push(Condition { step: other, comparison: :equal, code: 1 })
  }

  step
}

// Which steps are skipped, if those in `ones` end with code 1 and the rest with 0.
fn skips_for(job: Job, ones: [Bool]) -> List<Bool> {
  var skips = List<Bool>()
  for step in job.steps {
    skips.push(step.skip_if.any(condition => ones[condition.step] and not skips[condition.step]))
  }

  skips
}

// Plays the job through with these skips, and loses its files just before the step `start`.
fn misses_a_file(job: Job, skips: [Bool], start: Int) -> Bool {
  var present = Set<Text>(), lost = Set<Text>()
  for at, step in job.steps {
    if at == start { lost = copy present }
    if skips[at] { continue }
    if (step.reads + step.extends).any(file => lost.has(file)) { return true }
    for file in step.creates + step.extends + step.deletes { _ = lost.swap_remove(file) }
    present.extend(step.creates + step.extends)
    for file in step.deletes { _ = present.swap_remove(file) }
  }

  false
}

// Every list that differs from `flags` only where `is_free` allows.
fn mixes(flags: [Bool], is_free: fn(Int) -> Bool) -> List<List<Bool>> {
  var found: List<List<Bool>> = [[]]
  for at, flag in flags {
    choices: List<Bool> = if is_free(at) { [false, true] } else { [flag] }
    found = found.flat_map(earlier => choices.map(choice => earlier + [choice]))
  }

  found
}

// Tries every mix of codes that the steps from `start` on could end with.
fn may_miss_a_file(job: Job, ones: [Bool], start: Int) -> Bool {
  mixes(ones, at => at >= start).any(mix => misses_a_file(job, skips_for(job, mix), start))
}

// Whether the step's skip depends on one that a restart at `start` could run again.
fn has_open_skip(job: Job, ones: [Bool], step: Step, start: Int) -> Bool {
  futures = mixes(ones, at => at >= start).map(mix => skips_for(job, mix))
  step.skip_if.any(condition => {
    condition.step >= start and futures.any(skips => not skips[condition.step])
  })
}

fn sketched_failure(sketches: [Sketch], failed: Pick) -> (Job, List<Bool>, List<Outcome>) {
  steps = List.filled_by(sketches.size, at => sketched_step(at, sketches[at]))
  job = Job { name: "J", steps }
  ones = sketches.map(sketch => sketch.code_is_one)
  skips = skips_for(job, ones)
  history: List<Outcome> = List.filled_by(failed, at => if skips[at] {
    :skipped
  } else if ones[at] {
    :ran(1)
  } else {
    :ran(0)
  })

  (job, ones, history)
}

test "matches a model that tries every future" (sketches: [Sketch; 6], failed: Pick) {
  (job, ones, history) = sketched_failure(sketches, failed)
  chosen = plan(job, history)
  expect not may_miss_a_file(job, ones, chosen.start)

  // A later step is passed over only if it's unsafe, or there's an open skip on the step that needs
  // the lost file, or on one that would replace that file first.
  for later in chosen.start + 1..failed + 1 {
    obstacle = chosen.obstacles[failed - later]
    replacers = job.steps[later..obstacle.reader].filter(
      step => (step.creates + step.extends + step.deletes).has(obstacle.file)
    )
    expect may_miss_a_file(job, ones, later)
      or has_open_skip(job, ones, job.steps[obstacle.reader], later)
      or replacers.any(step => has_open_skip(job, ones, step, later))
  }
}

test "it's exactly the latest step that's safe whichever way each open skip goes" (
  sketches: [Sketch; 6],
  failed: Pick,
) {
  (job, ones, history) = sketched_failure(sketches, failed)
  is_safe_from = List.filled_by(failed + 1, start => {
    futures = mixes(skips_for(job, ones), at => has_open_skip(job, ones, job.steps[at], start))
    not futures.any(skips => misses_a_file(job, skips, start))
  })

  expect plan(job, history).start == is_safe_from.find_last_where(it_is => it_is)
}
