// Decides when each job may start. Jobs that clash over a file take turns in the deck's order, so
// a job only ever waits for earlier ones, and none can wait in a circle.
import ./footprint { Clash, Footprint, are_apart, covers }
import ./jobs { Job, is_temporary }

// How many jobs may run at once. On a mainframe, each running job has an initiator.
pub type Initiators = Int where it >= 1

pub type State = waiting | running | finished | unfinished

pub type Board { footprints: List<Footprint>, states: List<State>, free_initiators: Int }
  claim @footprints.size == @states.size

  // A running job clashes with no earlier one that's still running or waiting.
  claim every job in 0..@states.size {
    every other in 0..job {
      if @states[job] is :running and @states[other] is :waiting | :running {
        are_apart(@footprints[job], @footprints[other])
      }
    }
  }

pub type Answer =
  | started
  | wait_for_job(other: Size, Clash)
  | wait_for_initiator
  | held_by(other: Size, Clash)  // It depends on a job that didn't finish, so it mustn't run.

pub spec fn Board.is_for(self, jobs: [Job]) -> Bool {
  @footprints.size == jobs.size and every at in 0..jobs.size { covers(@footprints[at], jobs[at]) }
}

pub fn Board.new(jobs: [Job], initiators: Initiators) -> Board {
  claim result.is_for(jobs)

  Board {
    footprints: jobs.map(job => footprint.of(job)),
    states: List.filled(jobs.size, State.waiting),
    free_initiators: initiators,
  }
}

// Starts a waiting job, or says why not. It takes all of its files at once, and keeps them until
// it ends, even across restarts.
pub fn Board.try_start(edit self, job: Size) -> Answer {
  require job < @states.size and @states[job] is :waiting
  claim identical(@footprints, old @footprints)
  claim (result is :started) == (@states[job] is :running)
  claim every other in 0..@states.size { other == job or @states[other] == (old @states)[other] }

  // A job only waits for a job that's really in its way.
  claim if result is :wait_for_job(other, _) {
    other < job and not @has_ended(other) and not are_apart(@footprints[job], @footprints[other])
  }

  // The nearest job comes first, since it's likely to be the last of them to end.
  for other in reverse 0..job {
    if not @has_ended(other)
        and footprint.find_clash(@footprints[job], @footprints[other]) is some(clash) {
      return :wait_for_job(other, clash)
    }
  }

  for other in 0..job {
    if @states[other] is :unfinished
        and footprint.find_dependency(@footprints[job], @footprints[other]) is some(clash) {
      return :held_by(other, clash)
    }
  }

  if not @has_free_initiator() { return :wait_for_initiator }
  @free_initiators -= 1
  @states[job] = :running
  :started
}

// Ends a job, whether or not it has started.
pub fn Board.end(edit self, job: Size, has_finished: Bool) {
  claim identical(@footprints, old @footprints)
  claim every other in 0..@states.size { other == job or @states[other] == (old @states)[other] }

  if @states[job] is :running { @free_initiators += 1 }
  @states[job] = if has_finished { :finished } else { :unfinished }
}

pub fn Board.has_ended(self, job: Size) -> Bool { @states[job] is :finished | :unfinished }

pub fn Board.has_free_initiator(self) -> Bool { @free_initiators > 0 }

// The harm that the board must never allow, in terms of what the steps declare: if a running job
// changes a permanent file, no other running job uses it.
pub proof fn a_changed_file_is_never_shared(
  board: Board,
  jobs: [Job],
  changer: Size,
  other: Size,
  file: Text,
) {
  require board.is_for(jobs) and changer < jobs.size and other < jobs.size and changer != other
  require board.states[changer] is :running and board.states[other] is :running
  require not is_temporary(file)
  require any step in jobs[changer].steps {
    step.creates.has(file) or step.extends.has(file) or step.deletes.has(file)
  }

  claim every step in jobs[other].steps {
    not (step.reads.has(file)
      or step.creates.has(file)
      or step.extends.has(file)
      or step.deletes.has(file))
  }
}
