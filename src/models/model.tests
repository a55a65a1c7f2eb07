// A slow, plain model of a night: the jobs run one at a time in the deck's order, and no step ever
// fails. Whatever fails and is restarted in the real program, its files have to end up the same.

pub type Files = Map<Text, Text>
pub type Use = nothing | reads | creates | extends | deletes | reads_and_deletes
pub type Attempt = Int where 1 <= it <= 3
pub type Seconds = Int where 0 <= it <= 3

// A step copies what it reads into each file that it writes, and tries the same with what it only
// deletes. Then it adds a record of its own. It's skipped, if it's `optional`, when the step before
// it warns.
pub data StepSketch {
  uses: [Use; 4],
  warns: Bool,
  optional: Bool,
  fails_on: Attempt?,
  takes: Seconds,
}

pub type NightSketch = [[StepSketch; 4]; 3]

const file_names: List<Text> = ["CARDS", "LEDGER", "TEMP.X", "TEMP.Y"]

// The files that a step uses in one of these ways. The first step of a job makes the temporary
// files, since a deck can't read one that nothing writes.
fn files_used(step: StepSketch, at: Int, ways: [Use]) -> List<Text> {
  var found = List<Text>()
  for index, file in file_names {
    use: Use = if at == 0 and file.starts_with("TEMP.") { :creates } else { step.uses[index] }
    if ways.has(use) { found.push(file) }
  }

  found
}

const reading: List<Use> = [:reads, :reads_and_deletes]
const writing: List<Use> = [:creates, :extends]
const deleting: List<Use> = [:deletes, :reads_and_deletes]

pub fn deck_text(night: NightSketch) -> Text {
  var text = ""
  for number, job in night {
    text.add("job J{number}\nrestarts 3\n")
    for at, step in job {
      text.add("step S{at}\naccepts 4\n")
      if step.optional and at > 0 { text.add("skip if S{at - 1} = 4\n") }
      for file in files_used(step, at, reading) { text.add("reads {file}\n") }
      for file in files_used(step, at, [:creates]) { text.add("creates {file}\n") }
      for file in files_used(step, at, [:extends]) { text.add("extends {file}\n") }
      for file in files_used(step, at, deleting) { text.add("deletes {file}\n") }

      text.add("run sleep {step.takes}; ")
      for output in files_used(step, at, writing) {
        for input in files_used(step, at, reading) { text.add("copy {input} {output}; ") }
        for input in files_used(step, at, [:deletes]) { text.add("sweep {input} {output}; ") }
        text.add("add {output} J{number}.S{at}; ")
      }

      if step.fails_on is some(attempt) { text.add("on {attempt} exit 12; ") }
      text.add(if step.warns { "exit 4\n" } else { "exit 0\n" })
    }
  }

  text
}

// Returns the permanent files after the night, and the number of jobs that finish.
pub fn outcome(night: NightSketch, take before: Files) -> (Files, Int) {
  var files = before, unfinished = List<Int>()
  for number, job in night {
    is_held = unfinished.any(other => not can_go_ahead(job, night[other]))
    if not is_held and run_job(number, job, files) is some(after) {
      files = after
    } else {
      unfinished.push(number)
    }
  }

  (files, night.size - unfinished.size)
}

fn can_go_ahead(job: [StepSketch], other: [StepSketch]) -> Bool {
  [0, 1].all(index => {
    mine = job.map(step => step.uses[index]).filter(use => use != :nothing)
    theirs = other.map(step => step.uses[index]).filter(use => use != :nothing)
    both = mine + theirs
    mine.is_empty()
      or theirs.is_empty()
      or both.all(use => use == :reads)
      or both.all(use => use == :extends)
  })
}

// Returns none if a step reads a file that isn't there.
fn run_job(number: Int, job: [StepSketch], before: Files) -> Files? {
  var files = copy before, has_warned = false
  for at, step in job {
    if step.optional and has_warned {
      has_warned = false
      continue
    }

    var records = ""
    for input in files_used(step, at, reading) { records.add(try files.get(input)) }
    for input in files_used(step, at, [:deletes]) {
      if not input.starts_with("TEMP.") and files.get(input) is some(text) { records.add(text) }
    }

    records.add("J{number}.S{at}\n")
    for file in files_used(step, at, [:creates]) { files[file] = records }
    for file in files_used(step, at, [:extends]) { files.get_or_insert(file, "").add(records) }
    for file in files_used(step, at, deleting) { _ = files.swap_remove(file) }
    has_warned = step.warns
  }

  files.retain((file, _) => not file.starts_with("TEMP."))
  files
}
