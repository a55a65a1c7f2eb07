// How a whole job uses the permanent files, which decides which jobs get in each other's way.
import ./jobs { Job, Step, is_temporary }

pub table Access | verb: Str {
  reads          | "reads"
  extends        | "extends"
  changes        | "changes"
}

// `reads` and `extends` are for a file with which the job does nothing else.
pub type Footprint = Map<Text, Access>

// How the steps use a file, going by what they declare.
pub spec fn access_to(steps: [Step], file: Text) -> Access? {
  is_read = any step in steps { step.reads.has(file) }
  is_extended = any step in steps { step.extends.has(file) }
  is_replaced = any step in steps { step.creates.has(file) or step.deletes.has(file) }

  if is_temporary(file) { return none }
  if is_replaced or (is_read and is_extended) { return :changes }
  if is_extended { :extends } else if is_read { :reads } else { none }
}

pub spec fn describes(footprint: Footprint, steps: [Step]) -> Bool {
  every file: Text { footprint.get(file) == access_to(steps, file) }
}

// Whether neither changes a file that the other uses.
pub spec fn are_apart(mine: Footprint, theirs: Footprint) -> Bool {
  every file, access in mine {
    if theirs.get(file) is some(other) { access == :reads and other == :reads }
  }
}

// Whether each file that they share is only read by both, or only extended by both.
pub spec fn are_independent(mine: Footprint, theirs: Footprint) -> Bool {
  every file, access in mine {
    if theirs.get(file) is some(other) {
      (access == :reads and other == :reads) or (access == :extends and other == :extends)
    }
  }
}

// Steps that may be skipped count too, since nobody knows beforehand.
pub fn of(job: Job) -> Footprint {
  claim describes(result, job.steps)

  var footprint = Footprint()
  for step in job.steps {
    add(edit footprint, step.reads, :reads)
    add(edit footprint, step.extends, :extends)
    add(edit footprint, step.creates, :changes)
    add(edit footprint, step.deletes, :changes)
  }

  footprint
}

spec fn merged(known: Access?, access: Access) -> Access? {
  if known is none or known == access { access } else { :changes }
}

fn add(edit footprint: Footprint, files: [Text], access: Access) {
  claim every file: Text {
    footprint.get(file)
      == if files.has(file) and not is_temporary(file) {
        merged((old footprint).get(file), access)
      } else {
        (old footprint).get(file)
      }
  }

  for file in files {
    if is_temporary(file) { continue }
    is_mixed = footprint.get(file) is some(known) and known != access
    footprint[file] = if is_mixed { :changes } else { access }
  }
}

// A file that two jobs use, and how each of them does.
pub data Clash { file: Text, mine: Access, theirs: Access }

pub spec fn Clash.is_between(self, mine: Footprint, theirs: Footprint) -> Bool {
  mine.get(@file) == @mine and theirs.get(@file) == @theirs
}

// Finds a file that keeps two jobs from running at the same time.
pub fn find_clash(mine: Footprint, theirs: Footprint) -> Clash? {
  claim (result is none) == are_apart(mine, theirs)
  claim if result is some(clash) {
    clash.is_between(mine, theirs) and not (clash.mine == :reads and clash.theirs == :reads)
  }

  for file, access in mine {
    if theirs.get(file) is some(other) and (access != :reads or other != :reads) {
      return Clash { file, mine: access, theirs: other }
    }
  }

  none
}

// Finds a file that keeps a job from going ahead of another. Two jobs that only extend a file can
// go in either order, since neither looks at its records.
pub fn find_dependency(mine: Footprint, theirs: Footprint) -> Clash? {
  claim (result is none) == are_independent(mine, theirs)
  claim if result is some(clash) {
    clash.is_between(mine, theirs) and (clash.mine != clash.theirs or clash.mine == :changes)
  }

  for file, access in mine {
    if theirs.get(file) is some(other) and (access != other or access == :changes) {
      return Clash { file, mine: access, theirs: other }
    }
  }

  none
}
