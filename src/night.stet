// Runs a deck's jobs, and writes the final log.
import io
import ./data_folder { Night }
import ./job_log { JobLog }
import ./jobs { Job }
import ./runner { GivenUp }
import ./workspace { Workspace }

// Where and how the jobs run. `data_path` is the path of `data`.
pub data Shift { data: read io.Folder, data_path: Path, night: Night }

table Ending | label: Str         | is_finished: Bool {
  finished   | "finished"         | true
  earlier    | "finished earlier" | true
  given_up   | "given up"         | false
  stopped    | "stopped"          | false
}

data JobReport { log: JobLog, ending: Ending = :stopped }

// `trouble` is a failure of the data folder that stopped every job.
pub data Report { log: Text, all_finished: Bool, trouble: io.Error? }

pub fn run(shift: Shift, jobs: [Job]) -> Report {
  began = Clock.monotonic()
  var reports = jobs.map(_ => JobReport { log: JobLog(began) })
  trouble: io.Error? = {
    for at, job in jobs {
      reports[at].ending = run_job(shift, job, edit reports[at].log)
    }

    none
  } catch e {
    e
  }

  all_finished = reports.all(report => report.ending.is_finished)
  Report { log: final_log(shift.night, jobs, reports), all_finished, trouble }
}

fn run_job(shift: Shift, job: Job, edit log: JobLog) -> Ending {
  if data_folder.has_finished(shift.data, shift.night, job) {
    log.note("is skipped: it has already finished on night {shift.night}")
    return :earlier
  }

  workspace = Workspace { data: shift.data, job }
  log.note("the job starts")
  problem: Text? = {
    history = runner.run_steps(workspace, shift.data_path, edit log)
    data_folder.draft(workspace, history)
    none
  } catch e {
    match e {
      GivenUp(given_up) => given_up.reason
      io.Error(error) => "{error}"
    }
  }

  if problem is some(reason) {
    log.note("the job is given up: {reason}")
    log.detail("its permanent files are left as they were before it started")
  } else {
    data_folder.commit(workspace, shift.night)
    log.note("the job finishes, and its changes are saved")
  }

  workspace.clear() catch e { log.detail("its work files couldn't be removed: {e}") }
  if problem is none { :finished } else { :given_up }
}

fn final_log(night: Night, jobs: [Job], reports: [JobReport]) -> Text {
  var text = ""
  for at, report in reports {
    text.add("{jobs[at].name}: {report.ending.label}\n{report.log.text}\n")
  }

  finished = reports.count(report => report.ending.is_finished)
  text + "Night {night}: {finished} of {jobs.size.with_noun("job", "jobs")} finished.\n"
}
