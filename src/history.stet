// What follows from a job's history, which has the outcome of each step that's done, in order.
// The next step to run is the one at `history.size`, so a restart just cuts the history short.
import ./jobs { Code, Condition, Job, Step }

pub type Outcome = ran(Code) | skipped

// As on a mainframe, a test of a step that was skipped is false. So is one of a step that isn't
// done yet.
pub fn is_met(condition: Condition, history: [Outcome]) -> Bool {
  some(:ran(code)) = history.get(condition.step) else return false
  condition.holds_for(code)
}

pub spec fn is_skipped(step: Step, history: [Outcome]) -> Bool {
  any condition in step.skip_if { is_met(condition, history) }
}

// Returns a condition that skips the step, if the history meets one.
pub fn skip_reason(step: Step, history: [Outcome]) -> Condition? {
  claim (result is none) == (not is_skipped(step, history))

  step.skip_if.first_where(condition => is_met(condition, history))
}

// Whether the history skips just the steps that its own codes call for.
pub spec fn obeys_skips(job: Job, history: [Outcome]) -> Bool {
  history.size <= job.steps.size and every at in 0..history.size {
    (history[at] is :skipped) == is_skipped(job.steps[at], history[..at])
  }
}

pub spec fn has_only_accepted_codes(job: Job, history: [Outcome]) -> Bool {
  history.size <= job.steps.size and every at, outcome in history {
    if outcome is :ran(code) { code <= job.steps[at].highest_accepted }
  }
}

// Whether the step could have this outcome after this history.
pub fn is_possible(step: Step, history: [Outcome], outcome: Outcome) -> Bool {
  claim result
    == ((outcome is :skipped) == is_skipped(step, history)
      and if outcome is :ran(code) { code <= step.highest_accepted })

  match outcome {
    :skipped => skip_reason(step, history) is not none
    :ran(code) => skip_reason(step, history) is none and code <= step.highest_accepted
  }
}

pub spec fn has_changed(job: Job, history: [Outcome], at: Int, file: Text) -> Bool {
  0 <= at < history.size
    and at < job.steps.size
    and history[at] is :ran(_)
    and job.steps[at].changes(file)
}

// Whether the file is as the step `at` wrote it.
pub spec fn is_written_by(job: Job, history: [Outcome], at: Int, file: Text) -> Bool {
  has_changed(job, history, at, file)
    and job.steps[at].writes(file)
    and every later in at + 1..history.size { not has_changed(job, history, later, file) }
}

// Returns the last step that ran and created, extended or deleted the file.
fn last_change(job: Job, history: [Outcome], file: Text) -> Size? {
  require history.size <= job.steps.size
  claim if result is some(at) { has_changed(job, history, at, file) }
  claim every later in 0..history.size {
    if has_changed(job, history, later, file) { result is some(at) and later <= at }
  }

  for at in reverse 0..history.size {
    if history[at] is :ran(_) and job.steps[at].changes(file) { return at }
  }

  none
}

// Where the next step finds a file: as it was before the job, as a step left it, or nowhere.
pub type Version = original | written_by(Size) | deleted_by(Size)

pub fn current_version(job: Job, history: [Outcome], file: Text) -> Version {
  require history.size <= job.steps.size
  claim every at: Size {
    (result == :written_by(at)) == is_written_by(job, history, at, file)
  }

  claim (result is :original)
    == every at in 0..history.size { not has_changed(job, history, at, file) }

  at = last_change(job, history, file) else return :original
  if job.steps[at].writes(file) { :written_by(at) } else { :deleted_by(at) }
}

// The steps that the file's records come from, in order. A step that extends the file adds to the
// version that was current when it began, which is what `Workspace.prepare` gives it.
spec fn contributors(job: Job, history: [Outcome], file: Text) -> [Int] {
  require history.size <= job.steps.size
  decreases history.size

  :written_by(at) = current_version(job, history, file) else return []
  if job.steps[at].creates.has(file) { [at] } else { contributors(job, history[..at], file) + [at] }
}

// The harm that a repeated step must never do. Wherever a restart has cut the history, a file has a
// step's records once if that step is in the history, and not at all if it was undone or skipped,
// or if a later step has replaced or deleted the file.
pub proof fn a_step_adds_its_records_once(job: Job, history: [Outcome], file: Text, at: Size) {
  require history.size <= job.steps.size
  decreases history.size

  spec is_kept = has_changed(job, history, at, file) and job.steps[at].writes(file)
  spec is_replaced = any later in at + 1..history.size {
    history[later] is :ran(_)
      and (job.steps[later].creates.has(file) or job.steps[later].deletes.has(file))
  }

  claim contributors(job, history, file).count_of(at)
    == if is_kept and not is_replaced { 1 } else { 0 }

  if current_version(job, history, file) is :written_by(last) {
    a_step_adds_its_records_once(job, history[..last], file, at)
  }
}
