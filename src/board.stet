// Decides when each job may start. Jobs that clash over a file take turns in the deck's order, so
// a job only ever waits for earlier ones, and none can wait in a circle.
import ./footprint { Clash, Footprint }
import ./jobs { Job }

// How many jobs may run at once. On a mainframe, each running job has an initiator.
pub type Initiators = Int where it >= 1

pub type State = waiting | running | finished | unfinished

pub type Board { footprints: List<Footprint>, states: List<State>, free_initiators: Int }

pub type Answer =
  | started
  | wait_for_job(other: Size, Clash)
  | wait_for_initiator
  | held_by(other: Size, Clash)  // It depends on a job that didn't finish, so it mustn't run.

pub fn Board.new(jobs: [Job], initiators: Initiators) -> Board {
  Board {
    footprints: jobs.map(job => footprint.of(job)),
    states: List.filled(jobs.size, State.waiting),
    free_initiators: initiators,
  }
}

// Starts a waiting job, or says why not. It takes all of its files at once, and keeps them until
// it ends, even across restarts.
pub fn Board.try_start(edit self, job: Size) -> Answer {
  require job < @states.size and @states[job] is :waiting

  // The nearest job comes first, since it's likely to be the last of them to end.
  for other in reverse 0..job {
    if not @has_ended(other)
        and footprint.find_clash(@footprints[job], @footprints[other]) is some(clash) {
      return :wait_for_job(other, clash)
    }
  }

  for other in 0..job {
    if @states[other] is :unfinished
        and footprint.find_dependency(@footprints[job], @footprints[other]) is some(clash) {
      return :held_by(other, clash)
    }
  }

  if not @has_free_initiator() { return :wait_for_initiator }
  @free_initiators -= 1
  @states[job] = :running
  :started
}

// Ends a job, whether or not it has started.
pub fn Board.end(edit self, job: Size, has_finished: Bool) {
  if @states[job] is :running { @free_initiators += 1 }
  @states[job] = if has_finished { :finished } else { :unfinished }
}

pub fn Board.has_ended(self, job: Size) -> Bool { @states[job] is :finished | :unfinished }

pub fn Board.has_free_initiator(self) -> Bool { @free_initiators > 0 }
