// A slow, plain model of a night that's run several times, with mends, restarts by hand and reruns.
//
// It keeps no records for a given-up job. A kept step is just worked out again, on the files as
// they are when the job is restarted.
import random
import ./drawn { DrawnJob, DrawnNight, DrawnStep }
import ./log_model { Files, Run }
import ./rerun_model

// `editions` tells apart the versions of each file that exists.
pub data World {
  files: Files,
  editions: Map<Text, Int> = Map(),
  last_edition: Int = 0,
  kept: Map<Text, Kept> = Map(),
  finished: List<Text> = [],
}

// `editions` is from when the job started.
pub data Kept { steps: List<DrawnStep>, runs: List<Run>, editions: Map<Text, Int> }

pub type Choice = unnamed | latest | at(Int) | rerun

// A job's part of the log has this label, says each of `remarks`, and ends with `last_lines`.
pub data Expected { label: Text, remarks: List<Text> = [], last_lines: List<Text> = [] }

pub fn World.new(take files: Files) -> World {
  var world = World { files }
  for file in drawn.permanent_files { world.note_change(file) }
  world
}

pub fn World.note_change(edit self, file: Text) {
  @last_edition += 1
  if @files.has(file) { @editions[file] = @last_edition } else { _ = @editions.swap_remove(file) }
}

// Tries README.md's three rules for a restart by hand, in its order. Returns the words for one
// that's broken.
fn World.fault(self, job: DrawnJob, start: Int) -> Text? {
  if start == 0 { return none }
  kept = @kept.get(job.name) else return "after S0: it wasn't kept"
  for at in 0..start {
    step = job.steps[at]
    if at >= kept.runs.size { return "after S{at}: it wasn't kept" }
    if kept.steps[at] != step { return "after S{at}: it has been edited" }
    if kept.runs[at].code is none { continue }
    for file in step.reads + step.creates + step.deletes {
      if @editions.get(file) != kept.editions.get(file) {
        return "after S{at}: it's stale, as {file} has been"
      }
    }
  }

  (try log_model.objection(job, kept.runs[..start]))[0]
}

pub fn World.refusal(self, night: DrawnNight, choices: [Choice]) -> rerun_model.Refusal? {
  var named = List<Text>()
  for at, choice in choices {
    if choice is :rerun { named.push(night.jobs[at].name) }
  }

  rerun_model.refusal(night, @finished, named)
}

pub fn World.run_night(edit self, night: DrawnNight, choices: [Choice]) -> List<Expected> {
  var results = List<Expected>()
  var unfinished = List<DrawnJob>()
  for at, job in night.jobs {
    is_held = unfinished.any(other => not log_model.reasons_to_hold(job, other).is_empty())
    has_finished = @finished.has(job.name)
    result = if has_finished and choices[at] is not :rerun {
      Expected { label: "finished earlier" }
    } else if is_held {
      Expected { label: "held" }
    } else if has_finished {
      @rerun_job(night, at)
    } else {
      @run_job(job, choices[at])
    }

    if not result.label.starts_with("finished") { unfinished.push(job) }
    results.push(result)
  }

  results
}

fn World.rerun_job(edit self, night: DrawnNight, at: Int) -> Expected {
  job = night.jobs[at]
  before = copy @files
  var runs = List<Run>()
  story = log_model.play(job, edit runs, edit @files)
  var lines = copy story.lines[1..]
  if lines.find_where(line => line.starts_with("it keeps")) is some(keeping) {
    lines.truncate(keeping)
    lines.push("its earlier finish still stands, so a later run skips it unless it's rerun")
  } else {
    if rerun_model.does_harm(night, at, runs, before) {
      panic("a rerun has doubled or lost records")
    }

    @save(job, runs)
  }

  remarks: List<Text> = ["the job is being rerun: it had already finished on night 1"]
  Expected { label: story.ending.label, remarks, last_lines: lines }
}

fn World.save(edit self, job: DrawnJob, runs: [Run]) {
  @finished.push(job.name)
  for at, step in job.steps {
    if runs[at].code is none { continue }
    for file in step.writes() + step.deletes { @note_change(file) }
  }
}

fn World.run_job(edit self, job: DrawnJob, choice: Choice) -> Expected {
  var latest = job.steps.size - 1
  while @fault(job, latest) is not none { latest -= 1 }
  start = match choice {
    :unnamed | :rerun => 0
    :latest => latest
    :at(step) => step
  }

  if @fault(job, start) is some(reason) {
    advice = "the latest step that's allowed is S{latest}, so use --restart {job.name}:S{latest}"
    return Expected { label: "rejected", remarks: [reason], last_lines: [advice] }
  }

  var remarks = List<Text>(), runs = List<Run>()
  if choice is :latest | :at(_) { remarks.push("RESTART by hand is at S{start},") }
  if choice is :latest {
    for later in start + 1..job.steps.size {
      remarks.push(@fault(job, later) else panic("allowed"))
    }
  }

  for at in 0..start {
    run = @kept[job.name].runs[at]
    runs.push(Run { ..run, is_restored: true })
    ending = if run.code is some(code) { "ended with code {code}" } else { "was skipped" }
    remarks.push("keep S{at}, which {ending}")
  }

  story = log_model.play(job, edit runs, edit @files)
  if story.ending == :finished {
    @save(job, runs)
  } else {
    @kept[job.name] = Kept { steps: job.steps, runs, editions: @editions }
  }

  Expected { label: story.ending.label, remarks, last_lines: story.lines[1..] }
}

// Mends most of the steps that failed, and edits a few others. Returns the operator's choices.
pub fn World.mend(self, edit night: DrawnNight, edit rng: random.Rng) -> List<Choice> {
  for edit job in night.jobs {
    if @finished.has(job.name) { continue }
    job.restarts = rng.below(job.restarts + 1)
    failed = @kept.get(job.name)?.runs.size
    for at, edit step in job.steps {
      if at == failed and rng.below(4) > 0 { step.codes.fill(4 * rng.below(2)) }
      if rng.below(12) == 0 { step.minutes += 1 }
    }
  }

  night.jobs.map(job => match rng.below(6) {
    0 => Choice.unnamed
    1 | 2 => :latest
    else => :at(rng.below(job.steps.size))
  })
}
