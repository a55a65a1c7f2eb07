// Chooses the step from which a failed job is restarted.
//
// A failure loses all of the job's temporary files. Its permanent files can be put back as they
// were before any step, so they never stand in the way.
import ./history {
  Outcome, current_version, is_met, is_skipped, is_written_by, obeys_skips, skip_reason,
}
import ./jobs { Condition, Job, Step, is_temporary }

// Why a restart can't begin at the step `start`: `reader` may need a file that's gone, which
// `writer` wrote before `start`.
pub data Obstacle { start: Size, reader: Size, file: Text, writer: Size }

// `obstacles` has one for each step that was passed over, from the failed step backward.
pub data Plan { start: Size, obstacles: List<Obstacle> }

// Whether `reader` may be left with the version of the file that `writer` wrote in the kept
// history.
spec fn is_obstacle(job: Job, kept: [Outcome], reader: Int, file: Text, writer: Int) -> Bool {
  kept.size <= reader < job.steps.size
    and not is_skipped(job.steps[reader], kept)
    and (job.steps[reader].reads.has(file) or job.steps[reader].extends.has(file))
    and is_lost(job, kept, reader, file, writer)
}

spec fn is_lost(job: Job, kept: [Outcome], reader: Int, file: Text, writer: Int) -> Bool {
  require reader <= job.steps.size

  is_temporary(file)
    and is_written_by(job, kept, writer, file)
    and every between in kept.size..reader {
      not (job.steps[between].changes(file) and cannot_be_skipped(job, job.steps[between], kept))
    }
}

spec fn cannot_be_skipped(job: Job, step: Step, kept: [Outcome]) -> Bool {
  every condition in step.skip_if {
    if condition.step < kept.size {
      not is_met(condition, kept)
    } else {
      condition.step < job.steps.size and is_skipped(job.steps[condition.step], kept)
    }
  }
}

pub spec fn is_safe(job: Job, kept: [Outcome]) -> Bool {
  every reader: Size, file: Text, writer: Size { not is_obstacle(job, kept, reader, file, writer) }
}

// Returns the latest safe restart for a job that failed in the step after this history.
pub fn plan(job: Job, history: [Outcome]) -> Plan {
  require history.size < job.steps.size
  claim result.start <= history.size and is_safe(job, history[..result.start])

  // Every later step is ruled out, by an obstacle that's really there.
  claim result.obstacles.size == history.size - result.start
  claim every at, found in result.obstacles {
    found.start == history.size - at
      and is_obstacle(job, history[..found.start], found.reader, found.file, found.writer)
  }

  var obstacles = List<Obstacle>()
  for start in reverse 1..history.size + 1 {
    obstacle = find_obstacle(job, history[..start]) else return Plan { start, obstacles }
    obstacles.push(obstacle)
  }

  Plan { start: 0, obstacles }
}

// Looks at every step that's still to come after `kept`, even those past the one that failed.
fn find_obstacle(job: Job, kept: [Outcome]) -> Obstacle? {
  require kept.size <= job.steps.size
  claim if result is none { is_safe(job, kept) }
  claim if result is some(found) {
    found.start == kept.size and is_obstacle(job, kept, found.reader, found.file, found.writer)
  }

  for reader in kept.size..job.steps.size {
    step = job.steps[reader]
    if skip_reason(step, kept) is not none { continue }
    for file in step.inputs() {
      if lost_writer(job, kept, reader, file) is some(writer) {
        return Obstacle { start: kept.size, reader, file, writer }
      }
    }
  }

  none
}

// Returns the step that wrote the file, if `reader` could be left with that lost version of it.
fn lost_writer(job: Job, kept: [Outcome], reader: Size, file: Text) -> Size? {
  require kept.size <= reader <= job.steps.size
  claim every writer: Size {
    (result == writer) == is_lost(job, kept, reader, file, writer)
  }

  if not is_temporary(file) { return none }
  :written_by(writer) = current_version(job, kept, file) else return none
  for between in kept.size..reader {
    step = job.steps[between]
    if step.changes(file) and is_sure_to_run(job, step, kept) { return none }
  }

  writer
}

fn is_sure_to_run(job: Job, step: Step, kept: [Outcome]) -> Bool {
  claim result == cannot_be_skipped(job, step, kept)

  step.skip_if.all(condition => is_settled(job, condition, kept))
    and skip_reason(step, kept) is none
}

// A step that's run again may end with another code, so a test of it could go either way. But one
// that the kept codes skip isn't run again, and a test of it is false.
pub fn is_settled(job: Job, condition: Condition, kept: [Outcome]) -> Bool {
  condition.step < kept.size
    or (job.steps.get(condition.step) is some(tested) and skip_reason(tested, kept) is not none)
}

// Whether the next step would read or extend a temporary file as it was before the step `start`.
pub spec fn needs_a_file_from_before(job: Job, history: [Outcome], start: Int) -> Bool {
  require history.size < job.steps.size

  step = job.steps[history.size]
  any file: Text, writer: Size {
    is_temporary(file)
      and (step.reads.has(file) or step.extends.has(file))
      and writer < start
      and is_written_by(job, history, writer, file)
  }
}

pub proof fn a_safe_start_stays_safe(job: Job, history: [Outcome], start: Size) {
  require start <= history.size < job.steps.size and is_safe(job, history[..start])
  require obeys_skips(job, history) and not is_skipped(job.steps[history.size], history)
  claim not needs_a_file_from_before(job, history, start)
}

// The harm that a restart must never do. Take any way that the job could go on from the chosen
// step, whatever codes its steps end with. If a step runs and reads or extends a temporary file,
// it gets one that was written since the restart.
pub proof fn no_step_is_left_with_a_lost_file(
  job: Job,
  history: [Outcome],
  rerun: [Outcome],
  reader: Size,
  file: Text,
  writer: Size,
) {
  require history.size < job.steps.size and rerun.size <= job.steps.size

  spec start = plan(job, history).start

  require start <= reader < rerun.size and rerun[..start] == history[..start]
  require every at in start..rerun.size {
    (rerun[at] is :skipped) == (skip_reason(job.steps[at], rerun[..at]) is not none)
  }

  require rerun[reader] is :ran(_) and is_temporary(file)
  require job.steps[reader].reads.has(file) or job.steps[reader].extends.has(file)

  claim if current_version(job, rerun[..reader], file) == :written_by(writer) { writer >= start }
}

// The other harm is to go back for nothing. Take a step that was passed over, and any way that the
// job could have gone on from it. The obstacle's reader would have run, and been left with the lost
// file. That leaves out an obstacle whose reader, or a step that would change its file first, tests
// the code of a step that may be run again. Skips on any other steps make no difference.
pub proof fn a_later_restart_would_miss_a_file(
  job: Job,
  history: [Outcome],
  found: Obstacle,
  rerun: [Outcome],
) {
  require history.size < job.steps.size and plan(job, history).obstacles.has(found)
  require obeys_skips(job, rerun)
  require found.start <= history.size and found.start <= found.reader < rerun.size
  require rerun[..found.start] == history[..found.start]
  require every at in found.start..=found.reader {
    if at == found.reader or job.steps[at].changes(found.file) {
      every condition in job.steps[at].skip_if {
        condition.step < found.start
          or (condition.step < at and is_skipped(job.steps[condition.step], history[..found.start]))
      }
    }
  }

  spec reader = job.steps[found.reader]

  claim rerun[found.reader] is :ran(_)
  claim is_temporary(found.file)
    and (reader.reads.has(found.file) or reader.extends.has(found.file))
  claim found.writer < found.start
    and is_written_by(job, rerun[..found.reader], found.writer, found.file)
}
