// Decides when each job may start. Jobs that clash over a file take turns in the deck's order, so
// a job only ever waits for earlier ones, and none can wait in a circle.
import ./footprint { Clash, Footprint, access_to, are_apart, are_independent, describes }
import ./jobs { Job, is_temporary }

// How many jobs may run at once. On a mainframe, each running job has an initiator.
pub type Initiators = Int where it >= 1

pub type State = waiting | running | finished | unfinished

pub type Board {
  footprints: List<Footprint>,
  states: List<State>,
  initiators: Initiators,
  busy_initiators: Int = 0,
}
  claim @footprints.size == @states.size

  // Each running job has an initiator, and there are only so many.
  claim @busy_initiators == @states.count(state => state is :running)
  claim @busy_initiators <= @initiators

  // A running job clashes with no earlier one that's still running or waiting.
  claim every job in 0..@states.size {
    every other in 0..job {
      if @states[job] is :running and @states[other] is :waiting | :running {
        are_apart(@footprints[job], @footprints[other])
      }
    }
  }

pub type Answer =
  | started
  | wait_for_job(other: Size, Clash)
  | wait_for_initiator
  | held_by(other: Size, Clash)  // It depends on a job that didn't finish, so it mustn't run.

pub spec fn Board.is_for(self, jobs: [Job]) -> Bool {
  @footprints.size == jobs.size
    and every at in 0..jobs.size { describes(@footprints[at], jobs[at].steps) }
}

// Whether the job has to let `other` end first.
spec fn Board.is_behind(self, job: Int, other: Int) -> Bool {
  0 <= other < job < @states.size
    and @states[other] is :waiting | :running
    and not are_apart(@footprints[job], @footprints[other])
}

// Whether the job needs `other` to have finished, which has ended without doing so.
spec fn Board.is_let_down(self, job: Int, other: Int) -> Bool {
  0 <= other < job < @states.size
    and @states[other] is :unfinished
    and not are_independent(@footprints[job], @footprints[other])
}

pub fn Board.new(jobs: [Job], initiators: Initiators) -> Board {
  claim result.is_for(jobs) and result.initiators == initiators
  claim every state in result.states { state is :waiting }

  Board {
    footprints: jobs.map(job => footprint.of(job)),
    states: List.filled(jobs.size, State.waiting),
    initiators,
  }
}

// Starts a waiting job, or says why not. It takes all of its files at once, and keeps them until
// it ends, even across restarts.
pub fn Board.try_start(edit self, job: Size) -> Answer {
  require job < @states.size and @states[job] is :waiting
  claim identical(@footprints, old @footprints) and @initiators == old @initiators
  claim @states
    == if result is :started { (old @states).with_item_at(job, :running) } else { old @states }

  spec is_in_line = any other in 0..job { (old self).is_behind(job, other) }
  spec is_held = any other in 0..job { (old self).is_let_down(job, other) }
  spec is_full = (old @states).count(state => state is :running) == old @initiators

  // Each answer is given just when it's called for, and names a job and a file that are the cause.
  claim match result {
    :wait_for_job(other, clash) => @is_behind(job, other)
      and clash.is_between(@footprints[job], @footprints[other])
      and not (clash.mine == :reads and clash.theirs == :reads)
    :held_by(other, clash) => not is_in_line
      and @is_let_down(job, other)
      and clash.is_between(@footprints[job], @footprints[other])
      and (clash.mine != clash.theirs or clash.mine == :changes)
    :wait_for_initiator => not is_in_line and not is_held and is_full
    :started => not is_in_line and not is_held and not is_full
  }

  // The nearest job comes first, since it's likely to be the last of them to end.
  for other in reverse 0..job {
    if not @has_ended(other)
        and footprint.find_clash(@footprints[job], @footprints[other]) is some(clash) {
      return :wait_for_job(other, clash)
    }
  }

  for other in 0..job {
    if @states[other] is :unfinished
        and footprint.find_dependency(@footprints[job], @footprints[other]) is some(clash) {
      return :held_by(other, clash)
    }
  }

  if not @has_free_initiator() { return :wait_for_initiator }
  @busy_initiators += 1
  @states[job] = :running
  :started
}

// Ends a job, whether or not it has started.
pub fn Board.end(edit self, job: Size, has_finished: Bool) {
  require job < @states.size
  claim identical(@footprints, old @footprints) and @initiators == old @initiators
  claim @states
    == (old @states).with_item_at(job, if has_finished { :finished } else { :unfinished })

  if @states[job] is :running { @busy_initiators -= 1 }
  @states[job] = if has_finished { :finished } else { :unfinished }
}

pub fn Board.has_ended(self, job: Size) -> Bool {
  claim result == (@states[job] is not :waiting | :running)

  @states[job] is :finished | :unfinished
}

pub fn Board.has_free_initiator(self) -> Bool {
  claim result == (@states.count(state => state is :running) < @initiators)

  @busy_initiators < @initiators
}

// The harm that the board must never allow, in terms of what the steps declare: if a running job
// changes a permanent file, no other running job uses it.
pub proof fn a_changed_file_is_never_shared(
  board: Board,
  jobs: [Job],
  changer: Size,
  other: Size,
  file: Text,
) {
  require board.is_for(jobs) and changer < jobs.size and other < jobs.size and changer != other
  require board.states[changer] is :running and board.states[other] is :running
  require not is_temporary(file)
  require any step in jobs[changer].steps {
    step.creates.has(file) or step.extends.has(file) or step.deletes.has(file)
  }

  claim every step in jobs[other].steps {
    not (step.reads.has(file)
      or step.creates.has(file)
      or step.extends.has(file)
      or step.deletes.has(file))
  }
}

spec fn Board.after_trying(self, job: Size) -> (Board, Answer) {
  require job < @states.size and @states[job] is :waiting

  var board = self
  answer = board.try_start(job)
  (board, answer)
}

// The night must never stall. If no job is running, the first one that's left doesn't wait.
pub proof fn an_idle_board_makes_progress(board: Board, first: Size) {
  require first < board.states.size and board.states[first] is :waiting
  require every job in 0..first { board.has_ended(job) }
  require every state in board.states { state is not :running }

  claim board.after_trying(first).1 is :started | :held_by(_, _)
}

// No job may work on stale data. If an earlier job was to change a permanent file that this one
// reads, this one only starts once that job has finished.
pub proof fn a_job_never_reads_a_stale_file(
  board: Board,
  jobs: [Job],
  changer: Size,
  reader: Size,
  file: Text,
) {
  require board.is_for(jobs) and changer < reader < jobs.size and not is_temporary(file)
  require board.states[reader] is :waiting
  require any step in jobs[reader].steps { step.reads.has(file) }
  require any step in jobs[changer].steps {
    step.creates.has(file) or step.extends.has(file) or step.deletes.has(file)
  }

  claim if board.after_trying(reader).1 is :started { board.states[changer] is :finished }
}
