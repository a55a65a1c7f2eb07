// Work on one job's files can take long, and so can choosing its restart step. Meanwhile the other
// jobs' output has to be read, and their time limits kept.
import cores

// Runs work on files, and lets the other jobs go on. Fails with Interrupted if the run is stopped.
pub fn in_background<R: Owned, E>(work: concurrent fn() -> R fails E) -> R
    fails E | cores.Interrupted {
  cores.without_blocking(work)
}

// Returns `compute(input)`, and lets the other jobs go on. This is a map of one item because a
// proof can follow `cores.map`, but not `cores.compute`.
pub inline fn compute_in_background<T: Copy + Owned, R: Copy + Owned>(
  input: T,
  compute: concurrent fn(T) -> R,
) -> R {
  cores.map([input], item => compute(item))[0]
}
