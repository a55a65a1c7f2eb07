// Judges the step at which the operator asks to restart a job, given the work that it has kept.
import ./history { Outcome, is_possible }
import ./jobs { Job }
import ./kept_work { KeptStep, history_of }
import ./restart { Obstacle, Plan }
import ./watch { Changes }

// The latest step that's allowed, or the one at this position.
pub type Request = latest | at(Size)

// Why a restart can't come after some step.
pub type Barrier = last_step | not_kept | edited | stale(file: Text)

pub type Verdict = allowed | past_the_barrier | unsafe(Obstacle)

// `start` is the step that was asked for. No restart can come after the step `limit`, and `latest`
// goes back from there to the latest step that's allowed.
pub data Ruling { start: Size, verdict: Verdict, limit: Size, barrier: Barrier, latest: Plan }

// `changes` has the permanent files that have changed since the given-up job started.
pub fn judge(job: Job, kept: [KeptStep], changes: Changes, request: Request) -> Ruling {
  require not job.steps.is_empty()

  history = history_of(kept)
  (limit, barrier) = first_barrier(job, kept, history, changes)
  latest = restart.plan(job, history[..limit])
  start = match request {
    :latest => latest.start
    :at(step) => step
  }

  // A step before a safe one may itself be unsafe.
  verdict: Verdict = if start > limit {
    :past_the_barrier
  } else if start != latest.start and restart.obstacle_to(job, history[..start]) is some(found) {
    :unsafe(found)
  } else {
    :allowed
  }

  Ruling { start, verdict, limit, barrier, latest }
}

fn first_barrier(
  job: Job,
  kept: [KeptStep],
  history: [Outcome],
  changes: Changes,
) -> (Size, Barrier) {
  require not job.steps.is_empty() and history.size == kept.size

  last = job.steps.size - 1
  for at in 0..last {
    step = job.steps[at]
    if at >= kept.size { return (at, :not_kept) }
    if kept[at].statements != step.statements { return (at, :edited) }

    // The same statements can only have had such an outcome, unless the disk has damaged it.
    if not is_possible(step, history[..at], history[at]) { return (at, :not_kept) }
    if history[at] is :skipped { continue }
    if (step.reads + step.creates + step.deletes).first_where(file => changes.has(file))
        is some(file) {
      return (at, :stale(file))
    }
  }

  (last, :last_step)
}
