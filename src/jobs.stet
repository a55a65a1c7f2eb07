// What a deck declares: jobs, their steps, and the files that each step uses.

// A step's result code, which is its command's exit code.
pub type Code = Int where 0 <= it <= 255

// `statements` has the deck's lines for the job, without their layout. They say which job it is.
pub data Job {
  name: Text,
  max_restarts: Size = 2,
  steps: List<Step> = [],
  statements: List<Text> = [],
}

// `statements` has those of the job's that describe this step.
pub data Step {
  name: Text,
  reads: List<Text> = [],
  creates: List<Text> = [],
  extends: List<Text> = [],
  deletes: List<Text> = [],
  skip_if: List<Condition> = [],
  highest_accepted: Code = 0,
  command: Text? = none,
  time_limit: Duration = forever,
  statements: List<Text> = [],
}

// A test of an earlier step's result code. `step` is that step's position in the job.
pub data Condition { step: Size, comparison: Comparison, code: Code }

pub table Comparison | symbol: Str {
  equal              | "="
  not_equal          | "!="
  below              | "<"
  at_most            | "<="
  above              | ">"
  at_least           | ">="
}

pub fn Condition.holds_for(self, code: Code) -> Bool {
  match @comparison {
    :equal => code == @code
    :not_equal => code != @code
    :below => code < @code
    :at_most => code <= @code
    :above => code > @code
    :at_least => code >= @code
  }
}

// A temporary file belongs to one job, and lasts until that job ends or fails.
pub fn is_temporary(file: Str) -> Bool { file.starts_with("TEMP.") }

// Every permanent file that the job's steps declare, once each.
pub fn Job.permanent_files(self) -> List<Text> {
  claim every file in result { not is_temporary(file) }
  claim every step in @steps, file: Text {
    if step.uses(file) and not is_temporary(file) { result.has(file) }
  }

  Set.of(@steps.flat_map(step => step.files())).keys().filter(file => not is_temporary(file))
}

// Every file that the step declares, once each.
pub fn Step.files(self) -> List<Text> { Set.of(@reads + @creates + @extends + @deletes).keys() }

// Whether the step is given the file's records, if there's such a file.
pub fn Step.takes_in(self, file: Text) -> Bool {
  @reads.has(file)
    or @extends.has(file)
    or (@deletes.has(file) and @command is not none and not is_temporary(file))
}

// Lists the temporary files that the step takes in, and so may need after a restart.
pub fn Step.temporary_files_taken_in(self) -> List<Text> {
  claim every file: Text { result.has(file) == (is_temporary(file) and @takes_in(file)) }

  @reads.filter(file => is_temporary(file))
    + @extends.filter(file => is_temporary(file) and not @reads.has(file))
}

// Whether the step leaves a new version of the file.
pub fn Step.writes(self, file: Text) -> Bool {
  (@creates.has(file) or @extends.has(file)) and not @deletes.has(file)
}

// Whether the step creates, extends or deletes the file.
pub fn Step.changes(self, file: Text) -> Bool {
  @creates.has(file) or @extends.has(file) or @deletes.has(file)
}

// Whether the step declares the file in any way.
pub spec fn Step.uses(self, file: Text) -> Bool { @reads.has(file) or @changes(file) }
