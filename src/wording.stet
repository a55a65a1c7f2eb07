// Puts into words, for a job's log, what its steps did and why it goes back as far as it does.
import ./futures { max_mixes }
import ./history { Outcome }
import ./job_log { JobLog }
import ./jobs { Code, Condition, Job, Step, is_temporary }
import ./restart { Obstacle, Plan }
import ./shell
import ./workspace { Output }

// Says why the step after this history is skipped.
pub fn explain_skip(job: Job, history: [Outcome], condition: Condition, edit log: JobLog) {
  :ran(code) = history[condition.step] else panic("only a step that ran meets a condition")
  skipped = job.steps[history.size].name
  tested = job.steps[condition.step].name
  rule = "skip if {tested} {condition.comparison.symbol} {condition.code}"
  log.note("{skipped} is skipped: it says `{rule}`, and {tested} ended with code {code}")
}

pub fn quote_command(run: shell.Run, edit log: JobLog) {
  if run.omitted_bytes > 0 {
    log.detail("(the first {run.omitted_bytes} bytes are left out)")
  }

  for line in run.printed.utf8_lossy().lines() { log.detail("| {line}") }
}

pub fn explain_pass(step: Step, code: Code, outputs: [Output], edit log: JobLog) {
  log.note("{step.name} ends with code {code}")
  for output in outputs { log.detail("made {describe(output)}") }
  for file in step.deletes { log.detail("deleted {file}") }
}

pub fn explain_obstacle(job: Job, obstacle: Obstacle, edit log: JobLog) {
  reader = job.steps[obstacle.reader]
  who = if obstacle.reader == obstacle.start { "it" } else { "the later step {reader.name}" }
  needs = match obstacle.need {
    :sure_to_run => "needs"
    :might_run => "might run, and needs"
    :assumed => "is assumed to need"
  }

  file = "{obstacle.file} from {job.steps[obstacle.writer].name}"
  log.detail(
    "can't restart at {job.steps[obstacle.start].name}: {who} {needs} {file}, which is gone"
  )

  if obstacle.need is :assumed {
    mixes = "more than {max_mixes.with_commas()} mixes of codes"
    log.detail("  that's the cautious rule, since the skips tell apart {mixes}")
    return
  }

  // A step that was sure to run and replace the file would have removed the obstacle.
  for step in job.steps[obstacle.start..obstacle.reader] {
    if step.creates.has(obstacle.file) {
      log.detail("  {step.name} creates it too, but isn't sure to run")
    }
  }
}

// `number` counts the job's restarts, including this one.
pub fn explain_restart(job: Job, plan: Plan, number: Size, edit log: JobLog) {
  rule = if plan.obstacles.any(obstacle => obstacle.need is :assumed) {
    "that the cautious rule allows"
  } else {
    "from which no lost file is needed"
  }

  choice = "{job.steps[plan.start].name}, the latest step {rule}"
  log.note("RESTART {number} of {job.max_restarts} is at {choice}")
}

// A step has only deleted its files if it has passed.
pub fn explain_undo(step: Step, outputs: [Output], has_passed: Bool, edit log: JobLog) {
  log.detail("undo {step.name}")
  for output in outputs { log.detail("  take back {describe(output)}") }
  if has_passed {
    for file in step.deletes.filter(file => not is_temporary(file)) {
      log.detail("  take back the deletion of {file}")
    }
  }
}

pub fn describe(output: Output) -> Text {
  match output.effect {
    :created(count) => "a new {output.file} of {count.with_noun("record", "records")}"
    :extended(count) => {
      newline = if output.got_newline {
        ", after a newline was supplied for its last one"
      } else {
        ""
      }

      "an addition of {count.with_noun("record", "records")} to {output.file}{newline}"
    }
    :overwritten | :removed => "the damage to {output.file}"
  }
}
