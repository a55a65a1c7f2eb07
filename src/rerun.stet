// Reads which jobs are named by --rerun, and decides whether the finished ones may run again.
//
// A file can't show what a command did with its records, so this goes by what the deck declares.
import ./by_hand { InvalidRequest, Requests, find_job }
import ./history { Outcome, current_version, is_skipped, obeys_skips }
import ./jobs { Job, is_temporary }

// Each of `options` is JOB. `requests` has the jobs that are to be restarted.
pub fn parse_names(options: [Text], jobs: [Job], requests: Requests) -> Set<Text> {
  claim if succeeds {
    every name: Text { result.has(name) == options.has(name) }
  }

  claim if succeeds {
    every name in options { not requests.has(name) }
  }

  var names = Set<Text>()
  for name in options {
    _ = find_job(jobs, name)
    if names.has(name) { fail InvalidRequest { problem: "{name} is named twice" } }
    if requests.has(name) {
      fail InvalidRequest { problem: "{name} is also named by --restart" }
    }

    names.add(name)
  }

  names
}

// `job` and `later` are positions in the deck.
pub data Refusal { job: Size, reason: Reason }

pub type Reason = builds_on(file: Text) | changed_by(later: Size, file: Text)

// Whether, with some codes, a step is given a permanent file as it was before the job began, though
// that may be just as the job left it last time.
pub spec fn can_get_its_own_output(job: Job) -> Bool {
  any at, step in job.steps, file: Text {
    step.takes_in(file) and can_leave(job, file) and can_find_unchanged(job, at, file)
  }
}

// Whether the step `at` can run when no step before it has changed the file.
spec fn can_find_unchanged(job: Job, at: Int, file: Text) -> Bool {
  0 <= at < job.steps.size and any history: List<Outcome> {
    history.size == at
      and obeys_skips(job, history)
      and not is_skipped(job.steps[at], history)
      and current_version(job, history, file) is :original
  }
}

// Whether the job could take in, replace or delete a permanent file as `later` left it.
pub spec fn can_reach_the_output_of(job: Job, later: Job) -> Bool {
  any step in job.steps, file: Text { step.uses(file) and can_leave(later, file) }
}

spec fn can_leave(job: Job, file: Text) -> Bool {
  not is_temporary(file) and any step in job.steps { step.writes(file) }
}

// Gives the first job that's refused, and its first reason. `finished` says which of the jobs have
// finished on this night.
pub fn refusal(jobs: [Job], finished: [Bool], named: Set<Text>) -> Refusal? {
  require finished.size == jobs.size
  claim if result is none {
    every at, job in jobs {
      if named.has(job.name) and finished[at] {
        not can_get_its_own_output(job) and every later in at + 1..jobs.size {
          if finished[later] { not can_reach_the_output_of(job, jobs[later]) }
        }
      }
    }
  }

  for at, job in jobs {
    if not named.has(job.name) or not finished[at] { continue }
    if own_output(job) is some(file) { return Refusal { job: at, reason: :builds_on(file) } }

    used = Set.of(job.permanent_files())
    for later in at + 1..jobs.size {
      if finished[later] and changed_file(jobs[later], named, used) is some(file) {
        return Refusal { job: at, reason: :changed_by(later, file) }
      }
    }
  }

  none
}

// Finds a permanent file that the job creates or extends, and may take in before it has cleared it.
fn own_output(job: Job) -> Text? {
  claim if result is none { not can_get_its_own_output(job) }

  outputs = Set.of(job.steps.flat_map(step => step.creates + step.extends))
  prove every file: Text {
    if can_leave(job, file) { outputs.has(file) }
  }

  for at, step in job.steps {
    invariant every done in 0..at, file: Text {
      if job.steps[done].takes_in(file) and can_leave(job, file) {
        not can_find_unchanged(job, done, file)
      }
    }

    files = step.files()
    prove every file: Text {
      if step.takes_in(file) { files.has(file) }
    }

    for index, file in files {
      invariant every done in files[..index] {
        if step.takes_in(done) and can_leave(job, done) { not can_find_unchanged(job, at, done) }
      }

      if is_temporary(file) or not outputs.has(file) or not step.takes_in(file) { continue }
      if not is_cleared_before(job, at, file) { return file }
    }
  }

  none
}

// Whether an earlier step creates or deletes the file, and has no `skip if` that this one lacks.
fn is_cleared_before(job: Job, at: Size, file: Text) -> Bool {
  require at < job.steps.size
  claim if result { not can_find_unchanged(job, at, file) }

  job.steps[..at].any(earlier => {
    (earlier.creates.has(file) or earlier.deletes.has(file))
      and earlier.skip_if.all(condition => job.steps[at].skip_if.has(condition))
  })
}

// Finds one of the `used` files that `later` changes. If it's rerun too, it will delete its files
// again, so those don't count.
fn changed_file(later: Job, named: Set<Text>, used: Set<Text>) -> Text? {
  claim if result is none {
    every step in later.steps, file in used { not step.writes(file) }
  }

  for step in later.steps {
    if step.creates.first_where(file => used.has(file)) is some(file) { return file }
    if step.extends.first_where(file => used.has(file)) is some(file) { return file }
    if step.deletes.first_where(file => used.has(file)) is some(file)
        and not named.has(later.name) {
      return file
    }
  }

  none
}

pub fn Refusal.explain(self, jobs: [Job]) -> Text {
  why = match @reason {
    :builds_on(file) => "it would build on its own output in {file}"
    :changed_by(later, file) => "the later job {jobs[later].name} has changed {file}"
  }

  "{jobs[@job].name} can't be rerun, since {why}"
}
