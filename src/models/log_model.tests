// A slow, plain model of a drawn night, with its failures and restarts. The jobs run one at a time
// in the deck's order. It gives the files, and every line of the log but for waits and holds.
//
// Nothing is ever undone here. The files are worked out afresh from the runs that are kept.
import ./drawn { DrawnJob, DrawnNight, DrawnSkip, DrawnStep }

// The records of each file.
pub type Files = Map<Text, List<Text>>

pub table Ending | label: Str {
  finished       | "finished"
  given_up       | "given up"
  held           | "held"
}

pub data Story { ending: Ending, lines: List<Text> }

// A step that was skipped has no code. One that's restored was kept by an earlier run of the job.
pub data Run { attempt: Int, code: Int?, is_restored: Bool = false }

// Returns the permanent files after the night, and each job's story.
pub fn outcome(night: DrawnNight, take before: Files) -> (Files, List<Story>) {
  var files = before, stories = List<Story>()
  for job in night.jobs {
    var is_held = false
    for other, story in stories {
      if story.ending != :finished and not reasons_to_hold(job, night.jobs[other]).is_empty() {
        is_held = true
      }
    }

    var kept = List<Run>()
    stories.push(
      if is_held { Story { ending: :held, lines: [] } } else { play(job, edit kept, edit files) }
    )
  }

  (files, stories)
}

// The log's word for how a job uses a file.
fn verb(job: DrawnJob, file: Text) -> Text? {
  reads = job.steps.any(step => step.reads.has(file))
  extends = job.steps.any(step => step.extends.has(file))
  replaces = job.steps.any(step => (step.creates + step.deletes).has(file))
  if replaces or (reads and extends) { return "changes" }
  if reads { "reads" } else if extends { "extends" } else { none }
}

// Describes each file that both jobs use, unless both use it in the same one of the harmless ways.
fn reasons(job: DrawnJob, other: DrawnJob, harmless: [Text]) -> List<Text> {
  drawn.permanent_files.filter_map(file => {
    mine = try verb(job, file)
    theirs = try verb(other, file)
    if mine == theirs and harmless.has(mine) { return none }
    "{other.name}, which {theirs} {file}, a file that this job {mine}"
  })
}

pub fn reasons_to_wait(job: DrawnJob, other: DrawnJob) -> List<Text> {
  reasons(job, other, ["reads"])
}

pub fn reasons_to_hold(job: DrawnJob, other: DrawnJob) -> List<Text> {
  reasons(job, other, ["reads", "extends"])
}

// Runs the rest of the job after `kept`, and changes the files if it finishes.
pub fn play(job: DrawnJob, edit kept: List<Run>, edit files: Files) -> Story {
  var lines: List<Text> = ["the job starts"], attempt = 1
  while job.steps.get(kept.size) is some(step) {
    if step.skips.first_where(skip => is_met(skip, kept)) is some(skip) {
      cause = "S{skip.step} ended with code {kept[skip.step].code else panic("it was skipped")}"
      lines.push("{step.name} is skipped: it says `{skip.statement()}`, and {cause}")
      kept.push(Run { attempt, code: none })
      continue
    }

    given = files_after(job, kept, files)
    if step.reads.first_where(file => not given.has(file)) is some(file) {
      return given_up(job, lines, kept, attempt, "{step.name} reads {file}, which doesn't exist")
    }

    code = step.codes[attempt - 1]
    lines.push("{step.name} starts")
    if code <= 4 {
      lines.push("{step.name} ends with code {code}")
      lines.append(outputs(step, given).map(output => "made {output}"))
      lines.append(step.deletes.map(file => "deleted {file}"))
      kept.push(Run { attempt, code })
      continue
    }

    lines.push("{step.name} FAILS: it ended with code {code}, and the highest it accepts is 4")
    if attempt > job.restarts {
      limit = job.restarts.with_noun("restart", "restarts")
      return given_up(job, lines, kept, attempt, "it's allowed {limit}, and has none left")
    }

    lines.append(losses(job, kept, attempt))
    start = choose_restart(job, kept, edit lines)
    choice = "S{start}, the latest step from which no lost file is needed"
    lines.push("RESTART {attempt} of {job.restarts} is at {choice}")
    lines.append(undo_lines(job, kept, start, files))
    kept.truncate(start)
    attempt += 1
  }

  files = files_after(job, kept, files)
  files.retain((file, _) => drawn.permanent_files.has(file))
  Story { ending: :finished, lines: lines + ["the job finishes, and its changes are saved"] }
}

fn given_up(job: DrawnJob, lines: List<Text>, kept: [Run], attempt: Int, reason: Str) -> Story {
  var last: List<Text> = [
    "the job is given up: {reason}",
    "its permanent files are as they were before it started",
    "it keeps {kept.size.with_noun("step", "steps")} from before S{kept.size}",
  ]

  last.append(losses(job, kept, attempt))
  start = choose_restart(job, kept, edit last)
  last.push(
    "the latest safe step is S{start}, so use --restart {job.name}:S{start} once it's mended"
  )

  Story { ending: :given_up, lines: lines + last }
}

// The temporary files from an earlier attempt or run were lost when it failed.
fn losses(job: DrawnJob, kept: [Run], attempt: Int) -> List<Text> {
  temporary_files(job, kept)
    .filter(((_, writer)) => kept[writer].attempt == attempt and not kept[writer].is_restored)
    .map(((file, _)) => "the temporary file {file} is lost")
}

fn is_met(skip: DrawnSkip, kept: [Run]) -> Bool {
  code = kept.get(skip.step)?.code else return false
  if skip.symbol == "!=" { return code != skip.code }
  skip.symbol.contains(if code < skip.code { "<" } else if code > skip.code { ">" } else { "=" })
}

pub fn files_after(job: DrawnJob, kept: [Run], before: Files) -> Files {
  var files = copy before
  for at, run in kept {
    if run.code is none { continue }
    step = job.steps[at]
    var records = copied_records(step, files)
    records.push("{job.name}.{step.name}.{run.attempt}")
    for file in step.creates { files[file] = records }
    for file in step.extends { files.get_or_insert(file, []).extend(records) }
    for file in step.deletes { _ = files.swap_remove(file) }
  }

  files
}

fn copied_records(step: DrawnStep, given: Files) -> List<Text> {
  (step.reads + step.sweeps().filter(file => given.has(file))).flat_map(file => copy given[file])
}

fn outputs(step: DrawnStep, given: Files) -> List<Text> {
  records = (copied_records(step, given).size + 1).with_noun("record", "records")
  step.creates.map(file => "a new {file} of {records}")
    + step.extends.map(file => "an addition of {records} to {file}")
}

// The temporary files that these runs leave, with the step that wrote each, oldest first.
fn temporary_files(job: DrawnJob, kept: [Run]) -> List<(Text, Int)> {
  var found = List<(Text, Int)>()
  for at, run in kept {
    if run.code is none { continue }
    step = job.steps[at]
    found.retain(((file, _)) => not (step.writes() + step.deletes).has(file))
    for file in step.writes() {
      if not drawn.permanent_files.has(file) { found.push((file, at)) }
    }
  }

  found
}

// Tries each step from the failed one backward, and explains those that it passes over.
fn choose_restart(job: DrawnJob, kept: [Run], edit lines: List<Text>) -> Int {
  var start = kept.size
  while objection(job, kept[..start]) is some(explanation) {
    lines.extend(explanation)
    start -= 1
  }

  start
}

// Plays on from these runs in every way, a step at a time, until one needs a file that's lost.
pub fn objection(job: DrawnJob, kept: [Run]) -> List<Text>? {
  var ways: List<List<Run>> = [kept]
  for at in kept.size..job.steps.size {
    step = job.steps[at]
    running = ways.filter(way => not step.skips.any(skip => is_met(skip, way)))
    for file in step.reads + step.extends {
      (_, writer) =
        temporary_files(job, kept).first_where(((name, _)) => name == file) else continue
      if not running.any(way => temporary_files(job, way).has((file, writer))) { continue }
      who = if at == kept.size { "it" } else { "the later step {step.name}" }
      needs = if running.size < ways.size { "might run, and needs" } else { "needs" }
      first = "can't restart at S{kept.size}: {who} {needs} {file} from S{writer}, which is gone"
      makers = job.steps[kept.size..at].filter(other => other.creates.has(file))
      return [first] + makers.map(other => "{other.name} creates it too, but isn't sure to run")
    }

    ways = ways.flat_map(way => next_runs(step, way).map(run => way + [run]))
  }

  none
}

// A drawn skip compares with 0 or 4, so 2 stands for the codes between. The attempt doesn't matter.
fn next_runs(step: DrawnStep, way: [Run]) -> List<Run> {
  if step.skips.any(skip => is_met(skip, way)) { return [Run { attempt: 0, code: none }] }
  [0, 2, 4].map(code => Run { attempt: 0, code })
}

// The step that failed is the one after `kept`. It hasn't deleted anything.
fn undo_lines(job: DrawnJob, kept: [Run], start: Int, before: Files) -> List<Text> {
  var lines = List<Text>()
  for at in reverse start..kept.size + 1 {
    has_failed = at == kept.size
    if not has_failed and kept[at].code is none { continue }
    step = job.steps[at]
    lines.push("undo {step.name}")
    for output in outputs(step, files_after(job, kept[..at], before)) {
      lines.push("take back {output}")
    }

    for file in step.deletes {
      if not has_failed and drawn.permanent_files.has(file) {
        lines.push("take back the deletion of {file}")
      }
    }
  }

  lines
}
