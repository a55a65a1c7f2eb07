// Decides how each job is to begin, from the operator's options and the jobs that have finished.
import ./by_hand { Request, Requests }
import ./jobs { Job }

pub type Beginning =
  | first_step
  | by_hand(Request)  // It goes on from its kept work.
  | rerun             // It has finished on this night, and runs again from its first step.
  | skipped           // It has finished on this night, and doesn't run.

// `finished` says which of the jobs have finished on this night. `requests` has those that are
// named by --restart, and `reruns` those that are named by --rerun.
pub fn choose(
  jobs: [Job],
  finished: [Bool],
  requests: Requests,
  reruns: Set<Text>,
) -> List<Beginning> {
  require finished.size == jobs.size
  claim result.size == jobs.size and every at, job in jobs {
    match result[at] {
      :first_step => not finished[at] and (not requests.has(job.name) or job.steps.is_empty())
      :by_hand(request) =>
        not finished[at] and requests.get(job.name) == request and not job.steps.is_empty()
      :rerun => finished[at] and reruns.has(job.name)
      :skipped => finished[at] and not reruns.has(job.name)
    }
  }

  List.filled_by(jobs.size, at => {
    job = jobs[at]
    if finished[at] {
      if reruns.has(job.name) { Beginning.rerun } else { :skipped }
    } else if requests.get(job.name) is some(request) and not job.steps.is_empty() {
      :by_hand(request)
    } else {
      :first_step
    }
  })
}
