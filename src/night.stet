// Runs a deck's jobs, each in a task of its own, and writes the final log.
import cores
import io
import tasks
import ./background { in_background }
import ./beginning { Beginning }
import ./board { Board, Initiators }
import ./data_folder
import ./footprint { Clash }
import ./job_log { JobLog }
import ./jobs { Job }
import ./kept_work { Work }
import ./layout { Night }
import ./resume
import ./runner { GivenUp, Stopped }
import ./watch { ChangedOutside, Watch }
import ./workspace { Workspace }

shared port Schedule = Board { try_start, end, has_ended, has_free_initiator }

const job_ended = tasks.Notify.new()

// Where and how the jobs run. `data_path` is the path of `data`.
pub data Shift { data: read io.Folder, data_path: Path, night: Night, initiators: Initiators }

table Ending | label: Str         | is_finished: Bool {
  finished   | "finished"         | true
  earlier    | "finished earlier" | true
  given_up   | "given up"         | false
  rejected   | "rejected"         | false
  held       | "held"             | false
  stopped    | "stopped"          | false
}

data JobReport { log: JobLog, ending: Ending = :stopped }

// `trouble` is a failure of the data folder that stopped every job.
pub data Report { log: Text, all_finished: Bool, trouble: io.Error? }

// `beginnings` says how each of the jobs is to begin.
pub fn run(shift: Shift, jobs: [Job], beginnings: [Beginning]) -> Report {
  require beginnings.size == jobs.size
  claim before run_jobs(given_shift, given_jobs, given_beginnings, _) {
    given_shift.night == shift.night and given_jobs == jobs and given_beginnings == beginnings
  }

  began = Clock.monotonic()
  var reports = jobs.map(_ => JobReport { log: JobLog(began) })
  trouble: io.Error? = {
    run_jobs(shift, jobs, beginnings, edit reports)
    none
  } catch e {
    e
  }

  all_finished = reports.all(report => report.ending.is_finished)
  Report { log: final_log(shift.night, jobs, reports), all_finished, trouble }
}

// A job that fails here cancels the others, and never lets go of its files.
fn run_jobs(shift: Shift, jobs: [Job], beginnings: [Beginning], edit reports: [JobReport]) {
  require beginnings.size == jobs.size and reports.size == jobs.size
  claim never uses files except [take_turn]
  claim never uses programs except [take_turn]

  // Each job begins as was decided, and one that's to be skipped takes no turn.
  claim before take_turn(_, _, at, beginning, _) {
    beginning == beginnings[at] and beginning is not :skipped
  }

  with Schedule = Board(jobs, shift.initiators) {
    for at, beginning in beginnings {
      edit report = reports[at]
      already = "already finished on night {shift.night}"
      match beginning {
        :first_step | :by_hand(_) => {}
        :rerun => report.log.note("the job is being rerun: it had {already}")
        :skipped => {
          report.log.note("the job is skipped: it has {already}")
          report.ending = :earlier
          Schedule.end(at, true)
        }
      }
    }

    tasks.each(edit reports, (at, report) => {
      if beginnings[at] is not :skipped {
        report.ending = take_turn(shift, jobs, at, beginnings[at], edit report.log)
      }
    })
  }
}

fn take_turn(
  shift: Shift,
  jobs: [Job],
  at: Size,
  beginning: Beginning,
  edit log: JobLog,
) -> Ending {
  // A job runs its commands and touches files only while the board has it running.
  claim never uses files except [run_job]
  claim never uses programs except [run_job]
  claim before run_job(_, job, _, _) {
    job == jobs[at] and last Schedule.try_start(at) returned :started and Schedule.end never called
  }

  // It's ended once it has stopped doing so, and as finished only if its changes are saved.
  claim before Schedule.end(job, has_finished) {
    job == at
      and has_finished == (data_folder.commit returned _)
      and (run_job never called or run_job returned _)
  }

  claim before run_job(_, _, given, _) { given == beginning }
  claim if succeeds { Schedule.end called }
  claim run_job.calls.size <= 1

  ending =
    wait_for_turn(shift, jobs, at, edit log) else run_job(shift, jobs[at], beginning, edit log)
  if beginning is :rerun and not ending.is_finished {
    log.detail("its earlier finish still stands, so a later run skips it unless it's rerun")
  }

  Schedule.end(at, ending.is_finished)
  job_ended.wake_all()
  ending
}

// Returns none once the job has started, or else how it has ended without starting.
fn wait_for_turn(shift: Shift, jobs: [Job], at: Size, edit log: JobLog) -> Ending? {
  while not tasks.is_canceled() {
    match Schedule.try_start(at) {
      :started => return none
      :wait_for_job(other, clash) => {
        log.note("the job waits for {explain_clash(jobs[other], clash)}")
        _ = job_ended.wait_until(() => Schedule.has_ended(other))
      }
      :wait_for_initiator => {
        log.note(
          "the job waits for an initiator: {shift.initiators} of {shift.initiators} are busy"
        )
        _ = job_ended.wait_until(() => Schedule.has_free_initiator())
      }
      :held_by(other, clash) => {
        log.note("the job is held: it has to follow {explain_clash(jobs[other], clash)}")
        log.detail("{jobs[other].name} didn't finish, so this job is skipped until it has")
        return :held
      }
    }
  }

  log.note("the job is stopped before it starts")
  :stopped
}

fn explain_clash(other: Job, clash: Clash) -> Text {
  "{other.name}, which {clash.theirs.verb} {clash.file}, a file that this job {clash.mine.verb}"
}

fn run_job(shift: Shift, job: Job, beginning: Beginning, edit log: JobLog) -> Ending {
  // The job is saved at most once, from a whole draft of the history that its steps ended with.
  claim before data_folder.draft(_, history) {
    any runner.run_steps returned work { work.history == history }
  }

  claim before data_folder.commit(workspace, night) {
    workspace.job == job
      and night == shift.night
      and data_folder.draft returned _
      and data_folder.commit never called
  }

  // Its files are watched from before its first step, and pass a last look once the draft is done.
  claim before Watch.begin(_) { runner.run_steps never called }
  claim before data_folder.commit(_, _) {
    after data_folder.draft(_, history) returned _ { Watch.check_all(history: history) returned _ }
  }

  // A wrong choice of restart step runs no step, and a right one goes on from what was restored.
  claim before resume.take_up(_, _, night, request, _) {
    night == shift.night and beginning == :by_hand(request)
  }

  claim before runner.run_steps(_, kept, _, _) {
    if beginning is :by_hand(_) {
      any resume.take_up returned some(work) { work.history == kept.history }
    } else {
      kept.history.is_empty()
    }
  }

  // A rerun keeps no work.
  claim if beginning is :rerun { resume.set_aside never called }

  var workspace = Workspace(shift.data, job)
  log.note("the job starts")
  result = work_on(edit workspace, shift, beginning, edit log)
  ending: Ending = match result {
    :rejected => return :rejected  // It has made no work files.
    _ if tasks.is_canceled() => {
      log.note("the job is stopped, along with the whole run")
      log.detail(result.aftermath())
      :stopped
    }
    :drafted => {
      save_changes(workspace, shift.night, beginning, edit log)
      :finished
    }
    :stuck(reason, _) | :changed_outside(reason) | :broken_off(reason) => {
      log.note("the job is given up: {reason}")
      log.detail(result.aftermath())
      if result is :stuck(_, done) and beginning is not :rerun {
        resume.set_aside(workspace, shift.night, done, edit log)
      }

      :given_up
    }
  }

  clear_work_files(workspace, edit log)
  ending
}

// How far a job has got, before anything is saved or kept.
type WorkResult =
  | drafted                          // Its changes are ready to save.
  | rejected                         // The operator chose a wrong restart step.
  | stuck(reason: Text, done: Work)  // It can't get past the step after those that are done.
  | changed_outside(reason: Text)
  | broken_off(reason: Text)

// What's to be said of the job's files, if it isn't saved.
fn WorkResult.aftermath(self) -> Str {
  if self is :changed_outside(_) { return "none of its changes are saved" }
  "its permanent files are as they were before it started"
}

// Runs the job's steps, and drafts its changes. This changes no permanent file.
fn work_on(
  edit workspace: Workspace,
  shift: Shift,
  beginning: Beginning,
  edit log: JobLog,
) -> WorkResult {
  {
    watch = in_background(() => Watch.begin(workspace))
    kept = if beginning is :by_hand(request) {
      resume.take_up(workspace, watch, shift.night, request, edit log) else return :rejected
    } else {
      Work { watch, history: [], outputs: [] }
    }

    done = runner.run_steps(edit workspace, kept, shift.data_path, edit log)
    in_background(() => data_folder.draft(workspace, done.history))
    in_background(() => watch.check_all(workspace, done.history))
    WorkResult.drafted
  } catch e {
    match e {
      GivenUp(given_up) => :stuck(given_up.reason, given_up.done)
      ChangedOutside(outside) =>
        :changed_outside("{outside.changes.join(" and ")} from outside since the job started")
      io.Error(error) => :broken_off("{error}")
      Stopped(_) | cores.Interrupted(_) => :broken_off("the run was stopped")
    }
  }
}

fn save_changes(workspace: Workspace, night: Night, beginning: Beginning, edit log: JobLog) {
  tasks.uncanceled(forever, () => {
    in_background(() => data_folder.commit(workspace, night)) catch cores.Interrupted(_) {
      panic("nothing interrupts a save")
    }
  }) catch e {
    log.note("saving the job's changes fails, which stops the whole run: {e}")
    otherwise = if beginning is :rerun {
      "leave its earlier finish as it was"
    } else {
      "run this job again"
    }

    log.detail("the next run will either save them all or {otherwise}")
    fail e
  }

  log.note("the job finishes, and its changes are saved")
  as_cleanup(() => in_background(() => kept_work.remove_spent_by(workspace, night))) catch e {
    log.detail("old kept work wasn't removed: {e}")
  }
}

fn clear_work_files(workspace: Workspace, edit log: JobLog) {
  as_cleanup(() => in_background(() => workspace.clear())) catch e {
    log.detail("its work files weren't removed: {e}")
  }
}

fn final_log(night: Night, jobs: [Job], reports: [JobReport]) -> Text {
  var text = ""
  for at, report in reports {
    text.add("{jobs[at].name}: {report.ending.label}\n{report.log.text}\n")
  }

  finished = reports.count(report => report.ending.is_finished)
  text
    + "Night {night}: {finished.with_commas()} of {jobs.size.with_noun("job", "jobs")} finished.\n"
}
