// Chooses the step from which a failed job is restarted.
//
// A failure loses all of the job's temporary files. Its permanent files can be put back as they
// were before any step, so they never stand in the way.
import ./history { Outcome, current_version, skip_reason }
import ./jobs { Job, Step, is_temporary }

// Why a restart can't begin at the step `start`: `reader` may need a file that's gone, which
// `writer` wrote before `start`.
pub data Obstacle { start: Size, reader: Size, file: Text, writer: Size }

// `obstacles` has one for each step that was passed over, from the failed step backward.
pub data Plan { start: Size, obstacles: List<Obstacle> }

// Returns the latest safe restart for a job that failed in the step after this history.
pub fn plan(job: Job, history: [Outcome]) -> Plan {
  require history.size < job.steps.size

  var obstacles = List<Obstacle>()
  for start in reverse 1..history.size + 1 {
    obstacle = find_obstacle(job, history[..start]) else return Plan { start, obstacles }
    obstacles.push(obstacle)
  }

  Plan { start: 0, obstacles }
}

// Looks at every step that's still to come after `kept`, even those past the one that failed.
fn find_obstacle(job: Job, kept: [Outcome]) -> Obstacle? {
  require kept.size <= job.steps.size

  for reader in kept.size..job.steps.size {
    step = job.steps[reader]
    if skip_reason(step, kept) is not none { continue }
    for file in step.inputs() {
      if lost_writer(job, kept, reader, file) is some(writer) {
        return Obstacle { start: kept.size, reader, file, writer }
      }
    }
  }

  none
}

// Returns the step that wrote the file, if `reader` could be left with that lost version of it.
fn lost_writer(job: Job, kept: [Outcome], reader: Size, file: Text) -> Size? {
  require kept.size <= reader <= job.steps.size

  if not is_temporary(file) { return none }
  :written_by(writer) = current_version(job, kept, file) else return none
  for between in kept.size..reader {
    step = job.steps[between]
    if step.changes(file) and is_sure_to_run(step, kept) { return none }
  }

  writer
}

// A step that's run again may end with another code, so a test of it could go either way.
fn is_sure_to_run(step: Step, kept: [Outcome]) -> Bool {
  step.skip_if.all(condition => condition.step < kept.size) and skip_reason(step, kept) is none
}
