// How a whole job uses the permanent files, which decides which jobs get in each other's way.
import ./jobs { Job, is_temporary }

pub table Access | verb: Str {
  reads          | "reads"
  extends        | "extends"
  changes        | "changes"
}

// `reads` and `extends` are for a file with which the job does nothing else.
pub type Footprint = Map<Text, Access>

// Steps that may be skipped count too, since nobody knows beforehand.
pub fn of(job: Job) -> Footprint {
  var footprint = Footprint()
  for step in job.steps {
    add(edit footprint, step.reads, :reads)
    add(edit footprint, step.extends, :extends)
    add(edit footprint, step.creates, :changes)
    add(edit footprint, step.deletes, :changes)
  }

  footprint
}

fn add(edit footprint: Footprint, files: [Text], access: Access) {
  for file in files {
    if is_temporary(file) { continue }
    is_mixed = footprint.get(file) is some(known) and known != access
    footprint[file] = if is_mixed { :changes } else { access }
  }
}

// A file that two jobs use, and how each of them does.
pub data Clash { file: Text, mine: Access, theirs: Access }

// Finds a file that keeps two jobs from running at the same time.
pub fn find_clash(mine: Footprint, theirs: Footprint) -> Clash? {
  for file, access in mine {
    if theirs.get(file) is some(other) and (access != :reads or other != :reads) {
      return Clash { file, mine: access, theirs: other }
    }
  }

  none
}

// Finds a file that keeps a job from going ahead of another. Two jobs that only extend a file can
// go in either order, since neither looks at its records.
pub fn find_dependency(mine: Footprint, theirs: Footprint) -> Clash? {
  for file, access in mine {
    if theirs.get(file) is some(other) and (access != other or access == :changes) {
      return Clash { file, mine: access, theirs: other }
    }
  }

  none
}
