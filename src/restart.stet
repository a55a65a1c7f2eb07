// Chooses the step from which a failed job is restarted.
//
// A failure loses all of the job's temporary files. Its permanent files can be put back as they
// were before any step, so they never stand in the way.
import ./futures { Effects, Futures, are_effects, has_too_many_mixes, is_way_on }
import ./history {
  Outcome, current_version, has_only_accepted_codes, is_met, is_skipped, is_written_by, obeys_skips,
  skip_reason,
}
import ./jobs { Condition, Job, Step, is_temporary }

// Why a restart can't begin at the step `start`: `reader` may need a file that's gone, which
// `writer` wrote before `start`.
pub data Obstacle { start: Size, reader: Size, file: Text, writer: Size, need: Need }

// Whether the reader runs in every way of going on, or in some. A need is `assumed` by the cautious
// rule, when there are too many mixes of codes to try.
pub type Need = sure_to_run | might_run | assumed

// `obstacles` has one for each step that was passed over, from the failed step backward.
pub data Plan { start: Size, obstacles: List<Obstacle> }

// Whether the job can go on from `kept` to `way`, and then run a step that needs the file as
// `writer` left it before the restart.
spec fn misses(job: Job, kept: [Outcome], way: [Outcome], file: Text, writer: Int) -> Bool {
  is_way_on(job, kept, way)
    and way.size < job.steps.size
    and not is_skipped(job.steps[way.size], way)
    and (job.steps[way.size].reads.has(file) or job.steps[way.size].extends.has(file))
    and is_temporary(file)
    and writer < kept.size
    and is_written_by(job, way, writer, file)
}

pub spec fn is_safe(job: Job, kept: [Outcome]) -> Bool {
  every way: List<Outcome>, file: Text, writer: Size { not misses(job, kept, way, file, writer) }
}

spec fn can_miss(job: Job, kept: [Outcome], reader: Int, file: Text, writer: Int) -> Bool {
  any way: List<Outcome> { way.size == reader and misses(job, kept, way, file, writer) }
}

spec fn can_be_skipped(job: Job, kept: [Outcome], at: Int) -> Bool {
  0 <= at < job.steps.size and any way: List<Outcome> {
    way.size == at and is_way_on(job, kept, way) and is_skipped(job.steps[at], way)
  }
}

// Whether all that the obstacle says is so.
pub spec fn Obstacle.is_true(self, job: Job, kept: [Outcome]) -> Bool {
  @start == kept.size
    and is_obstacle(job, kept, @reader, @file, @writer)
    and if @need is :assumed {
      has_too_many_mixes(job, kept)
    } else {
      can_miss(job, kept, @reader, @file, @writer)
        and (@need is :might_run) == can_be_skipped(job, kept, @reader)
    }
}

// The cautious rule, which takes each skip that tests a step still to run to go either way, by
// itself. It finds every real miss, and some that no codes lead to.
spec fn is_obstacle(job: Job, kept: [Outcome], reader: Int, file: Text, writer: Int) -> Bool {
  kept.size <= reader < job.steps.size
    and not is_skipped(job.steps[reader], kept)
    and (job.steps[reader].reads.has(file) or job.steps[reader].extends.has(file))
    and is_lost(job, kept, reader, file, writer)
}

spec fn is_lost(job: Job, kept: [Outcome], reader: Int, file: Text, writer: Int) -> Bool {
  require reader <= job.steps.size

  is_temporary(file)
    and is_written_by(job, kept, writer, file)
    and every between in kept.size..reader {
      not (job.steps[between].changes(file) and cannot_be_skipped(job, job.steps[between], kept))
    }
}

spec fn cannot_be_skipped(job: Job, step: Step, kept: [Outcome]) -> Bool {
  every condition in step.skip_if {
    if condition.step < kept.size {
      not is_met(condition, kept)
    } else {
      condition.step < job.steps.size and is_skipped(job.steps[condition.step], kept)
    }
  }
}

// Whether a restart may begin at the step after `kept`. It's then safe, and a safe one is only
// turned down by the cautious rule.
pub spec fn is_cleared(job: Job, kept: [Outcome]) -> Bool {
  kept.size <= job.steps.size and (kept.is_empty() or obstacle_to(job, kept) is none)
}

// Returns the latest safe restart for a job that failed in the step after this history.
pub fn plan(job: Job, history: [Outcome]) -> Plan {
  require history.size < job.steps.size
  claim result.start <= history.size and is_safe(job, history[..result.start])

  // Every later step is ruled out, by an obstacle that's really there.
  claim result.obstacles.size == history.size - result.start
  claim every at, found in result.obstacles {
    found.start == history.size - at and found.is_true(job, history[..found.start])
  }

  // So a job that was restarted at some step never goes back before it.
  claim is_cleared(job, history[..result.start])
  claim every later in result.start + 1..=history.size { not is_cleared(job, history[..later]) }

  effects = futures.effects(job)
  var obstacles = List<Obstacle>()
  for start in reverse 1..history.size + 1 {
    obstacle = find_obstacle(job, history[..start], effects) else return Plan { start, obstacles }
    obstacles.push(obstacle)
  }

  Plan { start: 0, obstacles }
}

// Says why a restart can't begin at the step after `kept`, if it can't.
pub fn obstacle_to(job: Job, kept: [Outcome]) -> Obstacle? {
  require kept.size <= job.steps.size
  claim if result is some(found) { found.is_true(job, kept) } else { is_safe(job, kept) }

  find_obstacle(job, kept, futures.effects(job))
}

// Looks at every step that's still to come after `kept`, even those past the one that failed.
fn find_obstacle(job: Job, kept: [Outcome], effects: [Effects]) -> Obstacle? {
  require kept.size <= job.steps.size
  proved require are_effects(job, effects)
  claim if result is some(found) { found.is_true(job, kept) } else { is_safe(job, kept) }

  var ahead = Futures(job, kept)
  for reader in kept.size..job.steps.size {
    invariant every way: List<Outcome>, file: Text, writer: Size {
      if way.size < reader { not misses(job, kept, way, file, writer) }
    }

    step = job.steps[reader]
    proof the_cautious_rule_finds_every_miss(job, kept, reader)
    if skip_reason(step, kept) is not none { continue }
    inputs = step.temporary_files_taken_in()
    for index, file in inputs {
      invariant every done in inputs[..index], writer: Size {
        not can_miss(job, kept, reader, done, writer)
      }

      // Only what the cautious rule suspects has to be looked into.
      writer = lost_writer(job, kept, reader, file) else continue
      need: Need = if is_unavoidable(job, kept, reader, file) {
        proof an_unavoidable_miss_happens(job, kept, reader, file, writer)
        :sure_to_run
      } else if ahead.reach(job, kept, reader, effects) {
        real_need(job, kept, ahead, file) else continue
      } else {
        :assumed
      }

      return Obstacle { start: kept.size, reader, file, writer, need }
    }
  }

  none
}

// Whether no code can keep `reader` from running, or let a step change the file first.
fn is_unavoidable(job: Job, kept: [Outcome], reader: Size, file: Text) -> Bool {
  require kept.size <= reader < job.steps.size
  claim result
    == (cannot_be_skipped(job, job.steps[reader], kept) and every at in kept.size..reader {
      if job.steps[at].changes(file) { is_skipped(job.steps[at], kept) }
    })

  is_sure_to_run(job, job.steps[reader], kept)
    and changers(job, kept, reader, file).all(at => skip_reason(job.steps[at], kept) is not none)
}

// The steps that could change the file between the restart and `reader`.
fn changers(job: Job, kept: [Outcome], reader: Size, file: Text) -> List<Size> {
  require kept.size <= reader <= job.steps.size
  claim every at: Size {
    result.has(at) == (kept.size <= at < reader and job.steps[at].changes(file))
  }

  var found = List<Size>()
  for at in kept.size..reader {
    if job.steps[at].changes(file) { found.push(at) }
  }

  found
}

// Returns none if no way on runs the next step with the file as `kept` left it.
fn real_need(job: Job, kept: [Outcome], ahead: Futures, file: Text) -> Need? {
  proved require ahead.follow(job, kept)
  claim every writer: Size {
    if is_obstacle(job, kept, ahead.next_step, file, writer) {
      (result is not none) == can_miss(job, kept, ahead.next_step, file, writer)
    }
  }

  claim if result is some(need) {
    need == if can_be_skipped(job, kept, ahead.next_step) { :might_run } else { :sure_to_run }
  }

  reader = ahead.next_step
  others = changers(job, kept, reader, file)
  prove every way: List<Outcome>, writer: Size {
    if way.size == reader
        and is_way_on(job, kept, way)
        and is_obstacle(job, kept, reader, file, writer) {
      misses(job, kept, way, file, writer)
        == (not is_skipped(job.steps[reader], way) and every at in others { way[at] is :skipped })
    }
  }

  if not ahead.mixes.any(skips => not skips[reader] and others.all(at => skips[at])) { return none }

  if ahead.mixes.any(skips => skips[reader]) { :might_run } else { :sure_to_run }
}

// Returns the step that wrote the file, if `reader` could be left with that lost version of it.
fn lost_writer(job: Job, kept: [Outcome], reader: Size, file: Text) -> Size? {
  require kept.size <= reader <= job.steps.size
  claim every writer: Size {
    (result == writer) == is_lost(job, kept, reader, file, writer)
  }

  if not is_temporary(file) { return none }
  :written_by(writer) = current_version(job, kept, file) else return none
  for between in kept.size..reader {
    step = job.steps[between]
    if step.changes(file) and is_sure_to_run(job, step, kept) { return none }
  }

  writer
}

pub fn is_sure_to_run(job: Job, step: Step, kept: [Outcome]) -> Bool {
  claim result == cannot_be_skipped(job, step, kept)

  step.skip_if.all(condition => is_settled(job, condition, kept))
    and skip_reason(step, kept) is none
}

// A step that's run again may end with another code, so a test of it could go either way. But one
// that the kept codes skip isn't run again, and a test of it is false.
fn is_settled(job: Job, condition: Condition, kept: [Outcome]) -> Bool {
  condition.step < kept.size
    or (job.steps.get(condition.step) is some(tested) and skip_reason(tested, kept) is not none)
}

// Whether the next step would read or extend a temporary file as it was before the step `start`.
pub spec fn needs_a_file_from_before(job: Job, history: [Outcome], start: Int) -> Bool {
  require history.size < job.steps.size

  step = job.steps[history.size]
  any file: Text, writer: Size {
    is_temporary(file)
      and (step.reads.has(file) or step.extends.has(file))
      and writer < start
      and is_written_by(job, history, writer, file)
  }
}

pub proof fn a_safe_start_stays_safe(job: Job, history: [Outcome], start: Size) {
  require start <= history.size < job.steps.size and is_safe(job, history[..start])
  require obeys_skips(job, history) and has_only_accepted_codes(job, history)
  require not is_skipped(job.steps[history.size], history)
  claim not needs_a_file_from_before(job, history, start)
}

proof fn the_cautious_rule_finds_every_miss(job: Job, kept: [Outcome], reader: Size) {
  claim every file: Text, writer: Size {
    if can_miss(job, kept, reader, file, writer) { is_obstacle(job, kept, reader, file, writer) }
  }
}

proof fn an_unavoidable_miss_happens(
  job: Job,
  kept: [Outcome],
  reader: Size,
  file: Text,
  writer: Size,
) {
  require is_obstacle(job, kept, reader, file, writer) and is_unavoidable(job, kept, reader, file)
  claim can_miss(job, kept, reader, file, writer) and not can_be_skipped(job, kept, reader)

  futures.a_way_goes_on(job, kept, reader)
}

// The harm that a restart must never do. Take any way that the job could go on from the chosen
// step, whatever codes its steps pass with. If a step runs and reads or extends a temporary file,
// it gets one that was written since the restart.
pub proof fn no_step_is_left_with_a_lost_file(
  job: Job,
  history: [Outcome],
  way: [Outcome],
  reader: Size,
  file: Text,
  writer: Size,
) {
  require history.size < job.steps.size and way.size <= job.steps.size

  spec start = plan(job, history).start

  require start <= reader < way.size and way[..start] == history[..start]
  require every at in start..way.size {
    (way[at] is :skipped) == (skip_reason(job.steps[at], way[..at]) is not none)
      and if way[at] is :ran(code) { code <= job.steps[at].highest_accepted }
  }

  require way[reader] is :ran(_) and is_temporary(file)
  require job.steps[reader].reads.has(file) or job.steps[reader].extends.has(file)

  claim if current_version(job, way[..reader], file) == :written_by(writer) { writer >= start }
}
