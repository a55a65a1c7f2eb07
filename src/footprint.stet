// How a whole job uses the permanent files, which decides which jobs get in each other's way.
import ./jobs { Job, Step, is_temporary }

pub table Access | verb: Str {
  reads          | "reads"
  extends        | "extends"
  changes        | "changes"
}

// `reads` and `extends` are for a file with which the job does nothing else.
pub type Footprint = Map<Text, Access>

// Whether the footprint has every permanent file that the job uses, and shows those it changes.
pub spec fn covers(footprint: Footprint, job: Job) -> Bool {
  every step in job.steps { covers_step(footprint, step) }
}

spec fn covers_step(footprint: Footprint, step: Step) -> Bool {
  every file: Text {
    if not is_temporary(file) {
      (if step.reads.has(file) { footprint.has(file) })
        and (if step.changes(file) { footprint.get(file) is some(:extends | :changes) })
    }
  }
}

// Whether neither changes a file that the other uses.
pub spec fn are_apart(mine: Footprint, theirs: Footprint) -> Bool {
  every file, access in mine {
    if theirs.get(file) is some(other) { access == :reads and other == :reads }
  }
}

// Steps that may be skipped count too, since nobody knows beforehand.
pub fn of(job: Job) -> Footprint {
  claim covers(result, job)

  var footprint = Footprint()
  for step in job.steps {
    add(edit footprint, step.reads, :reads)
    add(edit footprint, step.extends, :extends)
    add(edit footprint, step.creates, :changes)
    add(edit footprint, step.deletes, :changes)
  }

  footprint
}

spec fn merged(known: Access?, access: Access) -> Access? {
  if known is none or known == access { access } else { :changes }
}

fn add(edit footprint: Footprint, files: [Text], access: Access) {
  claim every file: Text {
    footprint.get(file)
      == if files.has(file) and not is_temporary(file) {
        merged((old footprint).get(file), access)
      } else {
        (old footprint).get(file)
      }
  }

  for file in files {
    if is_temporary(file) { continue }
    is_mixed = footprint.get(file) is some(known) and known != access
    footprint[file] = if is_mixed { :changes } else { access }
  }
}

// A file that two jobs use, and how each of them does.
pub data Clash { file: Text, mine: Access, theirs: Access }

// Finds a file that keeps two jobs from running at the same time.
pub fn find_clash(mine: Footprint, theirs: Footprint) -> Clash? {
  claim (result is none) == are_apart(mine, theirs)

  for file, access in mine {
    if theirs.get(file) is some(other) and (access != :reads or other != :reads) {
      return Clash { file, mine: access, theirs: other }
    }
  }

  none
}

// Finds a file that keeps a job from going ahead of another. Two jobs that only extend a file can
// go in either order, since neither looks at its records.
pub fn find_dependency(mine: Footprint, theirs: Footprint) -> Clash? {
  for file, access in mine {
    if theirs.get(file) is some(other) and (access != other or access == :changes) {
      return Clash { file, mine: access, theirs: other }
    }
  }

  none
}
