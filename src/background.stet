// Work on one job's files can take long. Meanwhile the other jobs' output has to be read, and their
// time limits kept.
import cores

// Runs work on files, and lets the other jobs go on. Fails with Interrupted if the run is stopped.
pub fn in_background<R: Owned, E>(work: concurrent fn() -> R fails E) -> R
    fails E | cores.Interrupted {
  cores.without_blocking(work)
}
