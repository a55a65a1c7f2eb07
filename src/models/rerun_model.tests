// A slow, plain model of which reruns are refused, and a look at the harm that the others could do.
import ./drawn { DrawnJob, DrawnNight, DrawnStep }
import ./log_model { Files, Run }

// The job at this position is refused, with any one of these messages.
pub data Refusal { job: Int, messages: List<Text> }

pub fn refusal(night: DrawnNight, finished: [Text], named: [Text]) -> Refusal? {
  for at, job in night.jobs {
    if not (named.has(job.name) and finished.has(job.name)) { continue }
    var reasons = drawn.permanent_files
      .filter(file => builds_on(job, file))
      .map(file => "it would build on its own output in {file}")
    for later in night.jobs[at + 1..] {
      if not reasons.is_empty() or not finished.has(later.name) { continue }
      reasons = drawn.permanent_files
        .filter(file => uses(job, file) and changes(later, named.has(later.name), file))
        .map(file => "the later job {later.name} has changed {file}")
    }

    messages = reasons.map(reason => "--rerun: {job.name} can't be rerun, since {reason}")
    if not messages.is_empty() { return Refusal { job: at, messages } }
  }

  none
}

fn writes(job: DrawnJob, file: Text) -> Bool { job.steps.any(step => step.writes().has(file)) }

fn uses(job: DrawnJob, file: Text) -> Bool {
  job.steps.any(step => (step.reads + step.writes() + step.deletes).has(file))
}

fn changes(job: DrawnJob, is_named: Bool, file: Text) -> Bool {
  writes(job, file) or (not is_named and job.steps.any(step => step.deletes.has(file)))
}

// Every drawn step has a command.
fn builds_on(job: DrawnJob, file: Text) -> Bool {
  var clearers = List<DrawnStep>()
  for step in job.steps {
    counts = clearers.all(earlier => earlier.skips.any(skip => not step.skips.has(skip)))
    if counts and (step.reads + step.extends + step.deletes).has(file) { return writes(job, file) }
    if (step.creates + step.deletes).has(file) { clearers.push(step) }
  }

  false
}

// Judges a rerun by the records themselves, each of which begins with the name of the job that made
// it. The rerun began on the files in `before`.
pub fn does_harm(night: DrawnNight, at: Int, runs: [Run], before: Files) -> Bool {
  job = night.jobs[at]
  var marked = copy before
  for _, edit records in marked {
    for edit record in records {
      if record.starts_with("{job.name}.") { record = "earlier" }
    }
  }

  after = log_model.files_after(job, runs, marked)
  drawn.permanent_files.any(file => {
    (had, has) = (marked.get(file) else [], after.get(file) else [])
    is_from_later = had.any(record => {
      night.jobs[at + 1..].any(later => record.starts_with("{later.name}."))
    })

    has != had and (has.has("earlier") or is_from_later)
  })
}
