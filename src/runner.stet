// Runs one job's steps, and explains them in its log.
import ./history { Outcome, skip_reason }
import ./job_log { JobLog }
import ./jobs { Code, Condition, Job }
import ./shell
import ./workspace { MissingInput, Output, Workspace }

// Why a job can't finish.
pub data GivenUp { reason: Text }

// Runs the job in its workspace, and returns the outcome of every step. `data_path` is the path of
// the workspace's data folder.
pub fn run_steps(workspace: Workspace, data_path: Path, edit log: JobLog) -> List<Outcome> {
  job = workspace.job
  var history = List<Outcome>()
  while job.steps.get(history.size) is some(step) {
    if skip_reason(step, history) is some(condition) {
      log.note("{step.name} is skipped: {explain_skip(job, history, condition)}")
      history.push(:skipped)
      continue
    }

    workspace.prepare(history) catch MissingInput(missing) {
      fail GivenUp { reason: "{step.name} reads {missing.file}, which doesn't exist" }
    }

    log.note("{step.name} starts")
    exit = run_command(workspace, data_path, history.size, 1, edit log)
    outputs = workspace.outputs(history)
    match judge(exit, step.highest_accepted, outputs) {
      :passed(code) => {
        log.note("{step.name} ends with code {code}")
        report_files(workspace, history.size, outputs, edit log)
        history.push(:ran(code))
      }
      :failed(reason) => {
        log.note("{step.name} FAILS: {reason}")
        fail GivenUp { reason: "{step.name} failed" }
      }
    }
  }

  history
}

fn explain_skip(job: Job, history: [Outcome], condition: Condition) -> Text {
  :ran(code) = history[condition.step] else panic("only a step that ran meets a condition")
  tested = job.steps[condition.step].name
  rule = "skip if {tested} {condition.comparison.symbol} {condition.code}"
  "it says `{rule}`, and {tested} ended with code {code}"
}

// A step with no command just creates and deletes its files.
fn run_command(
  workspace: Workspace,
  data_path: Path,
  at: Size,
  attempt: Int,
  edit log: JobLog,
) -> shell.Exit {
  command = workspace.job.steps[at].command else return :code(0)
  folder = data_path.inside(workspace.step_folder(at)) else panic("a job's name is a file name")
  run = shell.run(command, folder, attempt)
  if run.omitted_bytes > 0 {
    log.detail("(the first {run.omitted_bytes} bytes are left out)")
  }

  for line in run.printed.utf8_lossy().lines() { log.detail("| {line}") }
  run.exit
}

type Verdict = passed(Code) | failed(reason: Text)

fn judge(exit: shell.Exit, highest_accepted: Code, outputs: [Output]) -> Verdict {
  code = match exit {
    :code(code) => code
    :abend(reason) => return :failed(reason)
  }

  if code > highest_accepted {
    return :failed("it ended with code {code}, and the highest it accepts is {highest_accepted}")
  }

  for output in outputs {
    match output.effect {
      :created(_) | :extended(_) => {}
      :overwritten => return :failed("it overwrote {output.file}, which it may only extend")
      :removed => return :failed("it didn't leave a file named {output.file}")
    }
  }

  :passed(code)
}

fn report_files(workspace: Workspace, at: Size, outputs: [Output], edit log: JobLog) {
  for output in outputs { log.detail("made {describe(output)}") }
  for file in workspace.job.steps[at].deletes { log.detail("deleted {file}") }
  for name in workspace.tidy(at) { log.detail("{name} is thrown away, since it isn't declared") }
}

fn describe(output: Output) -> Text {
  match output.effect {
    :created(count) => "a new {output.file} of {count.with_noun("record", "records")}"
    :extended(count) => "an addition of {count.with_noun("record", "records")} to {output.file}"
    :overwritten | :removed => "the damage to {output.file}"
  }
}
