// The harm that a rerun must never do.
import ./history { Outcome, current_version, is_skipped, obeys_skips }
import ./jobs { Job, is_temporary }

// Whether, with some codes, a step is given a permanent file as it was before the job began, though
// that may be just as the job left it last time.
pub spec fn can_get_its_own_output(job: Job) -> Bool {
  any history: List<Outcome>, file: Text {
    obeys_skips(job, history)
      and history.size < job.steps.size
      and not is_skipped(job.steps[history.size], history)
      and job.steps[history.size].takes_in(file)
      and current_version(job, history, file) is :original
      and can_leave(job, file)
  }
}

// Whether the job could take in, replace or delete a permanent file as `later` left it.
pub spec fn can_reach_the_output_of(job: Job, later: Job) -> Bool {
  any step in job.steps, file: Text { step.uses(file) and can_leave(later, file) }
}

spec fn can_leave(job: Job, file: Text) -> Bool {
  not is_temporary(file) and any step in job.steps { step.writes(file) }
}
