// Runs one job's steps, and restarts it when one fails.
import tasks
import ./background { in_background }
import ./fallback
import ./history { Outcome, has_only_accepted_codes, is_skipped, obeys_skips, skip_reason }
import ./job_log { JobLog }
import ./jobs { Code, Job }
import ./kept_work { Work }
import ./restart
import ./shell
import ./watch { Watch }
import ./wording
import ./workspace { MissingInput, Output, Workspace }

// Why a job can't finish. `done` has the steps before the one that's at fault.
pub data GivenUp { reason: Text, done: Work }

pub data Stopped {}

// `outputs` has what each step in the history wrote, and then what a step that just failed did.
// `restarted_at` is the step of the latest restart. The temporary files from before it are lost.
type Progress {
  history: List<Outcome>,
  outputs: List<List<Output>>,
  restarts: Size = 0,
  restarted_at: ProofOnly<Size>,
}

fn Progress.given_up(self, watch: Watch, reason: Str) -> GivenUp {
  GivenUp { reason, done: Work { watch, history: @history, outputs: @outputs[..@history.size] } }
}

// Whether the job could have had this history, and may be restarted after it.
pub spec fn can_go_on(job: Job, history: [Outcome]) -> Bool {
  obeys_skips(job, history)
    and has_only_accepted_codes(job, history)
    and restart.is_cleared(job, history)
    and restart.is_safe(job, history)
}

// Runs the rest of the job after the `kept` work, which is in its workspace, and returns the
// work of every step. `data_path` is the path of the workspace's data folder.
pub fn run_steps(edit workspace: Workspace, kept: Work, data_path: Path, edit log: JobLog) -> Work {
  proved require can_go_on(workspace.job, kept.history)

  // No kept step is run again, even after a failure.
  claim before run_step(_, _, _, progress, _) { progress.history.starts_with(kept.history) }
  claim if succeeds { result.history.starts_with(kept.history) }

  // However often the job has been restarted, no step is run that needs a lost file.
  claim before run_step(_, _, _, progress, _) {
    not restart.needs_a_file_from_before(old workspace.job, progress.history, progress.restarted_at)
  }

  // Each call but the last is a restart, and one that's over the limit gives the job up.
  claim before go_back(_, _, progress, _) {
    go_back.calls.size == progress.restarts <= old workspace.job.max_restarts
  }

  // Every step has either passed or been skipped, as the codes that were kept call for.
  claim if succeeds {
    result.history.size == workspace.job.steps.size
      and obeys_skips(workspace.job, result.history)
      and has_only_accepted_codes(workspace.job, result.history)
  }

  job = workspace.job
  watch = kept.watch
  var progress = Progress {
    history: kept.history,
    outputs: kept.outputs,
    restarted_at: proof_only(kept.history.size),
  }

  while job.steps.get(progress.history.size) is some(step) {
    // Each failure so far has used one restart.
    invariant go_back.calls.size == progress.restarts <= job.max_restarts
    invariant progress.history.starts_with(kept.history)
    invariant obeys_skips(job, progress.history) and has_only_accepted_codes(job, progress.history)
    invariant progress.restarted_at <= progress.history.size
      and restart.is_safe(job, progress.history[..progress.restarted_at])

    if skip_reason(step, progress.history) is some(condition) {
      wording.explain_skip(job, progress.history, condition, edit log)
      progress.history.push(:skipped)
      progress.outputs.push([])
      continue
    }

    proof restart.a_safe_start_stays_safe(job, progress.history, progress.restarted_at)
    match run_step(workspace, watch, data_path, edit progress, edit log) {
      :passed(code) => {
        at = progress.history.size
        wording.explain_pass(step, code, progress.outputs[at], edit log)
        for name in in_background(() => workspace.tidy(at)) {
          log.detail("{name} is thrown away, since it isn't declared")
        }

        progress.history.push(:ran(code))
      }
      :failed(reason) => {
        log.note("{step.name} FAILS: {reason}")
        go_back(edit workspace, watch, edit progress, edit log)
      }
    }
  }

  Work { watch, history: progress.history, outputs: progress.outputs }
}

fn run_step(
  workspace: Workspace,
  watch: Watch,
  data_path: Path,
  edit progress: Progress,
  edit log: JobLog,
) -> Verdict {
  require progress.history.size < workspace.job.steps.size

  // The command runs once, in the folder that has just been set up from the history.
  claim before shell.run(_, folder, _, _) {
    shell.run never called
      and (any Workspace.prepare(_, history) returned _ { history == old progress.history })
      and data_path.inside(workspace.step_folder(old progress.history.size)) is some(expected)
      and folder.display() == expected.display()
  }

  at = progress.history.size
  step = workspace.job.steps[at]

  // A restart wouldn't help, since no step that ran has made the file.
  in_background(() => workspace.prepare(progress.history)) catch MissingInput(missing) {
    in_background(() => watch.check_all(workspace, progress.history))
    fail progress.given_up(watch, "{step.name} reads {missing.file}, which doesn't exist")
  }

  log.note("{step.name} starts")
  exit = run_command(workspace, data_path, at, progress.restarts + 1, edit log)

  // A command that was stopped from outside hasn't failed, so it mustn't be restarted.
  if tasks.is_canceled() { fail Stopped {} }
  progress.outputs.push(in_background(() => workspace.outputs(progress.history)))
  verdict = judge(exit, step.highest_accepted, progress.outputs[at])

  // A change from outside can spoil what was seen of the step's files, and no step is blamed for
  // one.
  in_background(() => match verdict {
    :passed(_) => watch.check(workspace, progress.history, step.files())
    :failed(_) => watch.check_all(workspace, progress.history)
  })

  verdict
}

// After a failure, undoes the job as far as its latest safe step.
fn go_back(edit workspace: Workspace, watch: Watch, edit progress: Progress, edit log: JobLog) {
  require progress.history.size < workspace.job.steps.size
  claim if succeeds {
    old progress.restarts + 1 == progress.restarts <= workspace.job.max_restarts
  }

  claim if fails GivenUp(_) { old progress.restarts >= workspace.job.max_restarts }

  claim if succeeds { progress.restarted_at == progress.history.size }
  claim if succeeds {
    progress.history
      == (old progress.history)[..restart.plan(workspace.job, old progress.history).start]
  }

  job = workspace.job
  if progress.restarts >= job.max_restarts {
    limit = job.max_restarts.with_noun("restart", "restarts")
    fail progress.given_up(watch, "it's allowed {limit}, and has none left")
  }

  lost = in_background(() => workspace.lose_temporary_files(progress.history))
  plan = fallback.choose(job, progress.history, lost, edit log)
  progress.restarts += 1
  wording.explain_restart(job, plan, progress.restarts, edit log)

  for at in reverse plan.start..progress.outputs.size {
    if progress.history.get(at) is some(:skipped) { continue }
    workspace.undo(at)
    has_passed = at < progress.history.size
    wording.explain_undo(job.steps[at], progress.outputs[at], has_passed, edit log)
  }

  progress.history.truncate(plan.start)
  progress.outputs.truncate(plan.start)
  progress.restarted_at = proof_only(plan.start)
}

// A step with no command just creates and deletes its files.
fn run_command(
  workspace: Workspace,
  data_path: Path,
  at: Size,
  attempt: Int,
  edit log: JobLog,
) -> shell.Exit {
  step = workspace.job.steps[at]
  command = step.command else return :code(0)
  folder = data_path.inside(workspace.step_folder(at)) else panic("a job's name is a file name")
  run = shell.run(command, folder, attempt, step.time_limit)
  wording.quote_command(run, edit log)
  run.exit
}

type Verdict = passed(Code) | failed(reason: Text)

fn judge(exit: shell.Exit, highest_accepted: Code, outputs: [Output]) -> Verdict {
  spec is_undamaged = every output in outputs { output.effect is :created(_) | :extended(_) }

  claim every code: Code {
    (result == :passed(code)) == (exit == :code(code) and code <= highest_accepted and is_undamaged)
  }

  code = match exit {
    :code(code) => code
    :abend(reason) => return :failed(reason)
  }

  if code > highest_accepted {
    return :failed("it ended with code {code}, and the highest it accepts is {highest_accepted}")
  }

  for output in outputs {
    match output.effect {
      :created(_) | :extended(_) => {}
      :overwritten => return :failed("it overwrote {output.file}, which it may only extend")
      :removed => return :failed("it didn't leave a file named {output.file}")
    }
  }

  :passed(code)
}
