// Draws a night's jobs from a seed, and writes their deck for the fake shell.
import random

pub data DrawnNight { jobs: List<DrawnJob>, initiators: Int }

pub data DrawnJob { name: Text, restarts: Int, steps: List<DrawnStep> }

// A step copies what it reads or deletes into each file that it writes, and then adds a record that
// names the job, the step and the attempt. `codes` has its result code on each attempt, and it
// accepts 4.
pub data DrawnStep {
  name: Text,
  reads: List<Text> = [],
  creates: List<Text> = [],
  extends: List<Text> = [],
  deletes: List<Text> = [],
  skips: List<DrawnSkip> = [],
  codes: List<Int>,
  minutes: Int,
}

pub data DrawnSkip { step: Int, symbol: Text, code: Int }

pub const permanent_files: List<Text> = ["CARDS", "LEDGER", "REPORT"]
const temporary_files: List<Text> = ["TEMP.X", "TEMP.Y"]
const symbols: List<Text> = ["=", "!=", "<", "<=", ">", ">="]

pub fn night(seed: u64) -> DrawnNight {
  var rng = random.new(seed), jobs = List<DrawnJob>()
  for number in 0..3 + rng.below(3) { jobs.push(draw_job(edit rng, "J{number}")) }
  DrawnNight { jobs, initiators: 1 + rng.below(3) }
}

// A job uses few of the permanent files, and often only in one way, so that some jobs can overlap.
fn draw_job(edit rng: random.Rng, name: Str) -> DrawnJob {
  var habits = List<(Text, List<Use>)>()
  for file in permanent_files {
    uses: List<Use> = match rng.below(8) {
      0 => [:reads]
      1 | 2 => [:extends]
      3 => [:reads, :creates, :extends, :extends, :deletes, :reads_and_deletes]
      else => continue
    }

    habits.push((file, uses))
  }

  for file in temporary_files {
    habits.push((file, [:reads, :reads, :reads, :creates, :creates, :extends, :reads_and_deletes]))
  }

  var job = DrawnJob { name, restarts: rng.below(5), steps: [] }
  for _ in 0..2 + rng.below(5) { job.steps.push(draw_step(edit rng, job, habits)) }
  job
}

// Three short jobs whose steps never fail, and use the files in any way. A step reads each file
// that it deletes.
pub fn short_night(seed: u64) -> DrawnNight {
  var rng = random.new(seed), jobs = List<DrawnJob>()
  uses: List<Use> = [:reads, :reads, :creates, :creates, :creates, :extends, :reads_and_deletes]
  for number in 0..3 {
    files = (permanent_files + ["TEMP.X"]).filter(_ => rng.below(3) > 0)
    var job = DrawnJob { name: "J{number}", restarts: 0, steps: [] }
    for _ in 0..1 + rng.below(3) {
      step = draw_step(edit rng, job, files.map(file => (copy file, copy uses)))
      job.steps.push(DrawnStep { ..step, codes: [4 * rng.below(2)], minutes: 0 })
    }

    jobs.push(job)
  }

  DrawnNight { jobs, initiators: 3 }
}

type Use = reads | creates | extends | deletes | reads_and_deletes

fn draw_step(edit rng: random.Rng, job: DrawnJob, habits: [(Text, List<Use>)]) -> DrawnStep {
  at = job.steps.size
  codes = List.filled_by(job.restarts + 1, _ => [0, 0, 4, 4, 12][rng.below(5)])
  var step = DrawnStep { name: "S{at}", codes, minutes: rng.below(3) }
  for (file, uses) in habits {
    if rng.below(3) == 0 { continue }

    // A deck can't read a temporary file that no earlier step writes.
    is_new = temporary_files.has(file) and not job.steps.any(other => other.writes().has(file))
    use: Use = if is_new { :creates } else { uses[rng.below(uses.size)] }
    if use is :reads | :reads_and_deletes { step.reads.push(file) }
    if use is :creates { step.creates.push(file) }
    if use is :extends { step.extends.push(file) }
    if use is :deletes | :reads_and_deletes { step.deletes.push(file) }
  }

  for _ in 0..if at == 0 { 0 } else { [0, 0, 0, 0, 1, 1, 2][rng.below(7)] } {
    symbol = symbols[rng.below(symbols.size)]
    step.skips.push(DrawnSkip { step: rng.below(at), symbol, code: 4 * rng.below(2) })
  }

  step
}

pub fn DrawnStep.writes(self) -> List<Text> { @creates + @extends }

// The files that it deletes without declaring that it reads them. These may be missing.
pub fn DrawnStep.sweeps(self) -> List<Text> { @deletes.filter(file => not @reads.has(file)) }

pub fn DrawnSkip.statement(self) -> Text { "skip if S{@step} {@symbol} {@code}" }

pub fn DrawnNight.deck_text(self) -> Text {
  var text = ""
  for job in @jobs {
    text.add("job {job.name}\nrestarts {job.restarts}\n")
    for step in job.steps {
      text.add("step {step.name}\naccepts 4\n")
      for skip in step.skips { text.add("{skip.statement()}\n") }
      for file in step.reads { text.add("reads {file}\n") }
      for file in step.creates { text.add("creates {file}\n") }
      for file in step.extends { text.add("extends {file}\n") }
      for file in step.deletes { text.add("deletes {file}\n") }
      text.add("run {command(job, step)}\n")
    }
  }

  text
}

fn command(job: DrawnJob, step: DrawnStep) -> Text {
  sign_in = "sign {job.name} {step.name}"
  var parts: List<Text> = [sign_in]
  for output in step.writes() {
    for input in step.reads { parts.push("copy {input} {output}") }
    for input in step.sweeps() { parts.push("sweep {input} {output}") }
    parts.push("add {output} {job.name}.{step.name}.$ATTEMPT")
  }

  parts.push("sleep {step.minutes * 60}")
  parts.push(sign_in)
  for at, code in step.codes { parts.push("on {at + 1} exit {code}") }
  parts.join("; ")
}
