// Sets a given-up job's work aside, takes it up again at the step that the operator chose, and
// explains both in the job's log.
import io
import ./background { compute_in_background, in_background }
import ./by_hand { Request, Ruling }
import ./fallback
import ./job_log { JobLog }
import ./jobs { Job }
import ./kept_work { KeptStep, Work, history_of }
import ./layout { Night }
import ./runner
import ./watch { Changes, Watch }
import ./wording { describe, explain_obstacle }
import ./workspace { Workspace }

// Keeps the work, and says where the job could be restarted. If keeping it fails, the job has only
// lost its chance of a restart by hand, so the others go on.
pub fn set_aside(workspace: Workspace, night: Night, work: Work, edit log: JobLog) {
  lost = as_cleanup(() => in_background(() => {
    files = workspace.lose_temporary_files(work.history)
    kept_work.keep(workspace, night, work)
    files
  })) catch e {
    log.detail("keeping its work fails: {e}")
    return
  }

  job = workspace.job
  count = work.history.size
  log.detail("it keeps {count.with_noun("step", "steps")} from before {job.steps[count].name}")
  plan = fallback.choose(job, work.history, lost, edit log)
  log.detail("the latest safe step is {with_option(job, plan.start)} once it's mended")
}

// Restores the steps before the chosen one. Returns none if the choice is wrong.
pub fn take_up(
  workspace: Workspace,
  watch: Watch,
  night: Night,
  request: Request,
  edit log: JobLog,
) -> Work? {
  require not workspace.job.steps.is_empty()
  claim if succeeds and result is some(work) { runner.can_go_on(workspace.job, work.history) }

  // It builds on no step that's been edited, or whose files were found to have changed.
  claim if succeeds and result is some(work) {
    any find_kept(_, given, _, _, _) returned found {
      given == watch and every at, outcome in work.history {
        by_hand.is_intact(workspace.job, found.0, found.1, at) and outcome == found.0[at].outcome
      }
    }
  }

  // It follows the ruling, so a right choice is never turned down.
  claim if succeeds {
    any find_kept returned found {
      ruling = by_hand.judge(workspace.job, found.0, found.1, request)
      if result is some(work) {
        ruling.verdict is :allowed and work.history.size == ruling.start
      } else {
        ruling.verdict is not :allowed
      }
    }
  }

  job = workspace.job
  (kept, changes) = find_kept(workspace, watch, night, request, edit log)
  ruling = compute_in_background(request, asked => by_hand.judge(job, kept, changes, asked))
  if ruling.verdict is not :allowed {
    explain_rejection(job, kept, changes, ruling, edit log)
    return none
  }

  explain_choice(job, kept, changes, ruling, edit log)
  steps = kept[..ruling.start]
  outputs = in_background(() => kept_work.restore(workspace, night, steps))
  for at, step in steps {
    log.detail(match step.outcome {
      :ran(code) => "keep {step.name}, which ended with code {code}"
      :skipped => "keep {step.name}, which was skipped"
    })

    for output in outputs[at] { log.detail("  keep {describe(output)}") }
  }

  for step in kept[ruling.start..] { log.detail("take back the kept step {step.name}") }

  Work { watch, history: history_of(steps), outputs }
}

// Returns the kept steps, and what has changed since the job that kept them started.
fn find_kept(
  workspace: Workspace,
  watch: Watch,
  night: Night,
  request: Request,
  edit log: JobLog,
) -> (List<KeptStep>, Changes) {
  found = in_background(() => kept_work.find(workspace, night)) catch io.Error(e) {
    if request != :at(0) { fail e }  // The first step is always allowed.
    log.detail("its kept work can't be read: {e}")
    none
  }

  contents = found else return ([], Changes())
  (contents.steps, watch.changes_since(contents.watch))
}

fn explain_rejection(
  job: Job,
  kept: [KeptStep],
  changes: Changes,
  ruling: Ruling,
  edit log: JobLog,
) {
  log.note("the job is rejected: {job.steps[ruling.start].name} is a wrong choice of restart step")
  if ruling.verdict is :unsafe(obstacle) {
    explain_obstacle(job, obstacle, edit log)
  } else {
    explain_barrier(job, kept, changes, ruling, edit log)
  }

  log.detail("the latest step that's allowed is {with_option(job, ruling.latest.start)}")
}

fn explain_choice(job: Job, kept: [KeptStep], changes: Changes, ruling: Ruling, edit log: JobLog) {
  explain_barrier(job, kept, changes, ruling, edit log)
  for obstacle in ruling.latest.obstacles { explain_obstacle(job, obstacle, edit log) }

  latest = "the latest step that's allowed"
  remark = if ruling.start == ruling.latest.start {
    latest
  } else {
    "though {latest} is {job.steps[ruling.latest.start].name}"
  }

  log.note("RESTART by hand is at {job.steps[ruling.start].name}, {remark}")
}

fn explain_barrier(job: Job, kept: [KeptStep], changes: Changes, ruling: Ruling, edit log: JobLog) {
  step = job.steps[ruling.limit]
  reason: Text = match ruling.barrier {
    :last_step => "it's the job's last step"
    :not_kept => "it wasn't kept on this night"
    :edited =>
      "it has been edited, and {first_edit(kept[ruling.limit].statements, step.statements)}"
    :stale(file) => {
      "it's stale, as {file} has been {changes[file].name} since the given-up job started"
    }
  }

  log.detail("can't restart after {step.name}: {reason}")
}

// Describes the first place at which two different lists of statements differ.
fn first_edit(before: [Text], after: [Text]) -> Text {
  for at, statement in before {
    other = after.get(at) else return "no longer says `{statement}`"
    if other != statement { return "says `{other}` where it said `{statement}`" }
  }

  "now also says `{after[before.size]}`"
}

expect first_edit(["a", "b"], ["a", "c", "b"]) == "says `c` where it said `b`"
expect first_edit(["a", "b"], ["a"]) == "no longer says `b`"
expect first_edit(["a"], ["a", "b"]) == "now also says `b`"

fn with_option(job: Job, step: Size) -> Text {
  name = job.steps[step].name
  "{name}, so use --restart {job.name}:{name}"
}
