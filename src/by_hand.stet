// Reads which jobs are named by --restart, and judges the step at which one is to be restarted,
// given the work that it has kept.
import ./history { Outcome, has_only_accepted_codes, is_possible, obeys_skips }
import ./jobs { Job }
import ./kept_work { KeptStep, history_of }
import ./restart { Obstacle, Plan }
import ./watch { Changes }

// The latest step that's allowed, or the one at this position.
pub type Request = latest | at(Size)

// The request for each job that's named.
pub type Requests = Map<Text, Request>

pub data InvalidRequest { problem: Text }

// Each of `options` is JOB or JOB:STEP.
pub fn parse_requests(options: [Text], jobs: [Job]) -> Requests {
  var requests = Requests()
  for option in options {
    (name, step_name) = option.cut(':')
    job = find_job(jobs, name)
    if requests.has(name) { fail InvalidRequest { problem: "{name} is named twice" } }
    requests[name] = if step_name is some(wanted) { :at(find_step(job, wanted)) } else { :latest }
  }

  requests
}

pub fn find_job(jobs: [Job], name: Str) -> read Job {
  jobs.first_where(job => job.name == name)
    else fail InvalidRequest { problem: "the deck has no job named `{name}`" }
}

fn find_step(job: Job, name: Str) -> Size {
  job.steps.find_where(step => step.name == name)
    else fail InvalidRequest { problem: "{job.name} has no step named `{name}`" }
}

// Why a restart can't come after some step.
pub type Barrier = last_step | not_kept | edited | stale(file: Text)

pub type Verdict = allowed | past_the_barrier | unsafe(Obstacle)

// `start` is the step that was asked for. No restart can come after the step `limit`, and `latest`
// goes back from there to the latest step that's allowed.
pub data Ruling { start: Size, verdict: Verdict, limit: Size, barrier: Barrier, latest: Plan }

// Whether the step was kept in this place with these statements, and isn't stale.
pub spec fn is_intact(job: Job, kept: [KeptStep], changes: Changes, at: Int) -> Bool {
  0 <= at < kept.size
    and at < job.steps.size
    and kept[at].statements == job.steps[at].statements
    and (kept[at].outcome is :skipped or every file: Text {
      step = job.steps[at]
      if step.reads.has(file) or step.creates.has(file) or step.deletes.has(file) {
        not changes.has(file)
      }
    })
}

// Whether the steps before `start` can be built on. Their outcomes come from the disk, so those
// have to be ones that the job could have had.
spec fn is_within_reach(
  job: Job,
  kept: [KeptStep],
  history: [Outcome],
  changes: Changes,
  start: Int,
) -> Bool {
  0 <= start < job.steps.size
    and start <= history.size
    and (every at in 0..start { is_intact(job, kept, changes, at) })
    and obeys_skips(job, history[..start])
    and has_only_accepted_codes(job, history[..start])
}

spec fn is_allowed(
  job: Job,
  kept: [KeptStep],
  history: [Outcome],
  changes: Changes,
  start: Int,
) -> Bool {
  is_within_reach(job, kept, history, changes, start) and restart.is_cleared(job, history[..start])
}

// `changes` has the permanent files that have changed since the given-up job started.
pub fn judge(job: Job, kept: [KeptStep], changes: Changes, request: Request) -> Ruling {
  require not job.steps.is_empty()

  spec codes = history_of(kept)

  // The step that's asked for is granted just when it's allowed, and the default is the latest one.
  claim result.start == if request is :at(step) { step } else { result.latest.start }
  claim (result.verdict is :allowed) == is_allowed(job, kept, codes, changes, result.start)
  claim is_allowed(job, kept, codes, changes, result.latest.start)
  claim every later in result.latest.start + 1..job.steps.size {
    not is_allowed(job, kept, codes, changes, later)
  }

  // The harm that it must never do is to build on an edited or stale step, or lead to a lost file.
  claim if result.verdict is :allowed {
    result.start <= kept.size
      and (every at in 0..result.start { is_intact(job, kept, changes, at) })
      and restart.is_safe(job, codes[..result.start])
  }

  // Nor may it turn a choice down for nothing.
  claim if result.verdict is :unsafe(obstacle) {
    result.start <= kept.size and obstacle.is_true(job, codes[..result.start])
  }

  history = history_of(kept)
  (limit, barrier) = first_barrier(job, kept, history, changes)
  latest = restart.plan(job, history[..limit])
  start = match request {
    :latest => latest.start
    :at(step) => step
  }

  // A step before a safe one may itself be unsafe.
  verdict: Verdict = if start > limit {
    :past_the_barrier
  } else if start != latest.start and restart.obstacle_to(job, history[..start]) is some(found) {
    :unsafe(found)
  } else {
    :allowed
  }

  Ruling { start, verdict, limit, barrier, latest }
}

fn first_barrier(
  job: Job,
  kept: [KeptStep],
  history: [Outcome],
  changes: Changes,
) -> (Size, Barrier) {
  require not job.steps.is_empty() and history.size == kept.size
  proved require every at, step in kept { history[at] == step.outcome }
  claim is_within_reach(job, kept, history, changes, result.0)
  claim every later in result.0 + 1..job.steps.size {
    not is_within_reach(job, kept, history, changes, later)
  }

  last = job.steps.size - 1
  for at in 0..last {
    step = job.steps[at]
    if at >= kept.size { return (at, :not_kept) }
    if kept[at].statements != step.statements { return (at, :edited) }

    // The same statements can only have had such an outcome, unless the disk has damaged it.
    if not is_possible(step, history[..at], history[at]) { return (at, :not_kept) }
    if history[at] is :skipped { continue }
    if (step.reads + step.creates + step.deletes).first_where(file => changes.has(file))
        is some(file) {
      return (at, :stale(file))
    }
  }

  (last, :last_step)
}
