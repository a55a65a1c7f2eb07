// A slow, plain model of a night that's run several times, with mends, restarts by hand and reruns.
//
// It keeps no records for a given-up job. A kept step is just worked out again, on the files as
// they are when the job is restarted.
import random
import ./drawn { DrawnJob, DrawnNight, DrawnStep }
import ./log_model { Files, Run }
import ./rerun_model { Finish, Marks }

// `editions` tells apart the versions of each file that exists. `finishes` has each job that has
// been saved, in order, and `marks` says where their added records really are.
pub data World {
  files: Files,
  editions: Map<Text, Int> = Map(),
  last_edition: Int = 0,
  kept: Map<Text, Kept> = Map(),
  finished: List<Text> = [],
  finishes: List<Finish> = [],
  marks: Marks = [],
}

// `editions` is from when the job started.
pub data Kept { steps: List<DrawnStep>, runs: List<Run>, editions: Map<Text, Int> }

pub type Choice = unnamed | latest | at(Int) | rerun

// A job's part of the log has this label, says each of `remarks`, and ends with `last_lines`.
pub data Expected { label: Text, remarks: List<Text> = [], last_lines: List<Text> = [] }

pub fn World.new(take files: Files) -> World {
  var world = World { files }
  for file in drawn.permanent_files { world.note_change(file) }
  world
}

pub fn World.note_change(edit self, file: Text) {
  @last_edition += 1
  if @files.has(file) { @editions[file] = @last_edition } else { _ = @editions.swap_remove(file) }
  @marks.retain(((marked, _)) => @files.has(marked))
}

// Gives the ticket's three rules, in its order. Returns the words for one that's broken.
fn World.fault(self, job: DrawnJob, start: Int) -> Text? {
  if start == 0 { return none }
  kept = @kept.get(job.name) else return "after S0: it wasn't kept"
  for at in 0..start {
    step = job.steps[at]
    if at >= kept.runs.size { return "after S{at}: it wasn't kept" }
    if kept.steps[at] != step { return "after S{at}: it has been edited" }
    if kept.runs[at].code is none { continue }
    for file in step.reads + step.creates + step.deletes {
      if @editions.get(file) != kept.editions.get(file) {
        return "after S{at}: it's stale, as {file} has been"
      }
    }
  }

  (try log_model.objection(job, kept.runs[..start]))[0]
}

pub fn World.run_night(edit self, night: DrawnNight, choices: [Choice]) -> List<Expected> {
  var results = List<Expected>()
  var unfinished = List<DrawnJob>()
  first_finish = @finishes.size
  for at, job in night.jobs {
    is_held = unfinished.any(other => not log_model.reasons_to_hold(job, other).is_empty())
    has_finished = @finished.has(job.name)
    result = if has_finished and choices[at] is not :rerun {
      Expected { label: "finished earlier" }
    } else if is_held {
      Expected { label: "held" }
    } else if has_finished {
      @rerun_job(night, job, first_finish)
    } else {
      @run_job(job, choices[at])
    }

    if not result.label.starts_with("finished") { unfinished.push(job) }
    results.push(result)
  }

  results
}

// The finishes from `first_finish` on are this run's.
fn World.rerun_job(edit self, night: DrawnNight, job: DrawnJob, first_finish: Int) -> Expected {
  var runs = List<Run>(), files = copy @files
  story = log_model.play(job, edit runs, edit files)
  var lines = copy story.lines[1..]
  remarks: List<Text> = ["the job is being rerun: it had already finished on night 1"]
  if lines.find_where(line => line.starts_with("it keeps")) is some(keeping) {
    lines.truncate(keeping)
  } else {
    finish = Finish { job, runs, before: @files }
    var suspects = rerun_model.suspects(night, job, @finishes)
    for other in @finishes[first_finish..] { _ = rerun_model.follow(other, "new", edit suspects) }
    (step, file) = rerun_model.follow(finish, "new", edit suspects) else {
      @files = files
      @save(finish)
      return Expected { label: "finished", remarks, last_lines: lines }
    }

    _ = lines.pop()
    reason = "{step} adds to {file}, which may still have the records from its earlier finish"
    lines.push("the job is given up: {reason}")
    lines.push("none of its changes are saved, so that no record is added twice")
  }

  lines.push("its earlier finish still stands, so a later run skips it unless it's rerun")
  Expected { label: "given up", remarks, last_lines: lines }
}

fn World.save(edit self, finish: Finish) {
  // The harm that must never happen, judged by where the records really are.
  repeat = rerun_model.follow(finish, "new", edit @marks)
  if repeat is not none { panic("a job has added to its own earlier records") }
  for edit mark in @marks {
    if mark.1 == "new" { mark.1 = finish.job.name }
  }

  @finished.push(finish.job.name)
  @finishes.push(finish)
  for at, step in finish.job.steps {
    if finish.runs[at].code is none { continue }
    for file in step.writes() + step.deletes { @note_change(file) }
  }
}

fn World.run_job(edit self, job: DrawnJob, choice: Choice) -> Expected {
  var latest = job.steps.size - 1
  while @fault(job, latest) is not none { latest -= 1 }
  start = match choice {
    :unnamed | :rerun => 0
    :latest => latest
    :at(step) => step
  }

  if @fault(job, start) is some(reason) {
    advice = "the latest step that's allowed is S{latest}, so use --restart {job.name}:S{latest}"
    return Expected { label: "rejected", remarks: [reason], last_lines: [advice] }
  }

  var remarks = List<Text>(), runs = List<Run>()
  if choice is :latest | :at(_) { remarks.push("RESTART by hand is at S{start},") }
  if choice is :latest {
    for later in start + 1..job.steps.size {
      remarks.push(@fault(job, later) else panic("allowed"))
    }
  }

  for at in 0..start {
    run = @kept[job.name].runs[at]
    runs.push(Run { ..run, is_restored: true })
    ending = if run.code is some(code) { "ended with code {code}" } else { "was skipped" }
    remarks.push("keep S{at}, which {ending}")
  }

  before = copy @files
  story = log_model.play(job, edit runs, edit @files)
  if story.ending == :finished {
    @save(Finish { job, runs, before })
  } else {
    @kept[job.name] = Kept { steps: job.steps, runs, editions: @editions }
  }

  Expected { label: story.ending.label, remarks, last_lines: story.lines[1..] }
}

// Mends most of the steps that failed, and edits a few others. Returns the operator's choices.
pub fn World.mend(self, edit night: DrawnNight, edit rng: random.Rng) -> List<Choice> {
  for edit job in night.jobs {
    if @finished.has(job.name) { continue }
    job.restarts = rng.below(job.restarts + 1)
    failed = @kept.get(job.name)?.runs.size
    for at, edit step in job.steps {
      if at == failed and rng.below(4) > 0 { step.codes.fill(4 * rng.below(2)) }
      if rng.below(12) == 0 { step.minutes += 1 }
    }
  }

  night.jobs.map(job => match rng.below(6) {
    0 => Choice.unnamed
    1 | 2 => :latest
    else => :at(rng.below(job.steps.size))
  })
}
