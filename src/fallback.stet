// Works out how far back a failed job has to go, whether it's restarted now or by hand later.
import ./background { compute_in_background }
import ./history { Outcome }
import ./job_log { JobLog }
import ./jobs { Job }
import ./restart { Plan }
import ./wording { explain_obstacle }

// Finds the latest safe step after this history, and logs why no later one will do. `lost` is from
// `Workspace.lose_temporary_files`. The caller does that, since a job that's given up has to keep
// its work straight afterwards, and this search may be long.
pub fn choose(job: Job, history: List<Outcome>, lost: [Text], edit log: JobLog) -> Plan {
  require history.size < job.steps.size
  claim result == restart.plan(job, history)

  for file in lost { log.detail("the temporary file {file} is lost") }
  plan = compute_in_background(history, done => restart.plan(job, done))
  for obstacle in plan.obstacles { explain_obstacle(job, obstacle, edit log) }
  plan
}
