// restart DECK DATA
import cli
import io
import sockets
import system
import unix
import ./background { in_background }
import ./beginning
import ./board { Initiators }
import ./by_hand
import ./data_folder
import ./deck
import ./finishes { is_known_unfinished }
import ./kept_work
import ./layout { Night }
import ./night { Shift }
import ./rerun

const stop_signals: List<unix.SignalKind> = [:int, :term, :hup]
const time_to_stop = 30s  // how long the jobs get to clean up after one of those

const exit_unfinished: u8 = 1
const exit_not_started: u8 = 2
const exit_trouble: u8 = 3

// Runs a deck of batch jobs, and restarts each one that fails from its latest safe step.
data Options {
  deck: cli.File,  // the file that declares the jobs
  data: cli.File,  // the folder of permanent files
  night: Night = 1,  // a job that has finished on this night is skipped, unless it's rerun
  initiators: Initiators = 32,  // how many jobs may run at once
  restart: List<Text>,  // restart a given-up job at that step, or the latest that's allowed
  rerun: List<Text>,  // run a job again, though it has finished on this night
}

Options is cli.Cli {
  deck as "DECK", data as "DATA", restart as "--restart JOB[:STEP]", rerun as "--rerun JOB"
}

// Once jobs are running, removing one's files never holds up the others.
claim before io.Folder.remove_tree(_, _, _) inside in_background, data_folder.recover { true }

fn report_error(exit_code: u8, message: Str) -> u8 {
  io.report(exit_code, "restart: {system.unquoted_line(message)}")
}

fn run(options: Options) -> u8 {
  // No job starts until this run has the lock, and has completed what a killed run was saving.
  claim before data_folder.recover(_) { io.Folder.lock returned _ }
  claim before night.run(_, _, _) { data_folder.recover returned _ }

  // A refused run starts no job, and a save that was completed just now counts toward a refusal.
  claim before finishes.refusal(_, _, _) { data_folder.recover returned _ }
  claim before night.run(shift, jobs, _) {
    finishes.refusal(night: shift.night, jobs: jobs) returned none
  }

  claim if finishes.refusal returned some(_) { succeeds and result == 2 }
  claim if rerun.refusal returned some(_) { succeeds and result == 2 and night.run never called }

  // The jobs to rerun are just those that the operator named, and none is also to be restarted.
  claim before beginning.choose(_, _, requests, reruns) {
    every name: Text {
      reruns.has(name) == options.rerun.has(name) and not (reruns.has(name) and requests.has(name))
    }
  }

  claim before night.run(_, jobs, beginnings) {
    any beginning.choose(given, _, _, _) returned chosen { given == jobs and chosen == beginnings }
  }

  // A job that has finished on this night only runs again if it's named, and then as a rerun.
  claim before night.run(shift, jobs, beginnings) {
    beginnings.size == jobs.size and every at, job in jobs {
      match beginnings[at] {
        :first_step | :by_hand(_) => is_known_unfinished(shift.night, job)
        :rerun => options.rerun.has(job.name)
        :skipped => not options.rerun.has(job.name)
      }
    }
  }

  // A rerun never builds on its job's earlier output, or touches what a later finished job wrote.
  claim before night.run(shift, jobs, _) {
    every at, job in jobs {
      if options.rerun.has(job.name) and not is_known_unfinished(shift.night, job) {
        not rerun.can_get_its_own_output(job) and every later in at + 1..jobs.size {
          is_known_unfinished(shift.night, jobs[later])
            or not rerun.can_reach_the_output_of(job, jobs[later])
        }
      }
    }
  }

  jobs = deck.parse(io.read_text(options.deck.path())) catch deck.InvalidDeck(e) {
    return report_error(exit_not_started, "line {e.line_number} of the deck: {e.problem}")
  }

  requests = by_hand.parse_requests(options.restart, jobs) catch e {
    return report_error(exit_not_started, "--restart: {e.problem}")
  }

  reruns = rerun.parse_names(options.rerun, jobs, requests) catch e {
    return report_error(exit_not_started, "--rerun: {e.problem}")
  }

  data = io.Folder.open_or_create(options.data.path())
  _lock = data.lock(wait: 0s) catch io.Error { reason: :busy, .. } {
    return report_error(exit_not_started, "another run is using that data folder")
  }

  data_folder.recover(data)
  kept_work.remove_all_spent(data)
  if finishes.refusal(data, options.night, jobs) is some(reason) {
    return report_error(exit_not_started, reason)
  }

  finished = finishes.find(data, options.night, jobs)
  if rerun.refusal(jobs, finished, reruns) is some(refusal) {
    return report_error(exit_not_started, "--rerun: {refusal.explain(jobs)}")
  }

  beginnings = beginning.choose(jobs, finished, requests, reruns)
  shift = Shift {
    data,
    data_path: options.data.path(),
    night: options.night,
    initiators: options.initiators,
  }

  (report, signal) =
    sockets.until_signal(stop_signals, time_to_stop, () => night.run(shift, jobs, beginnings))
  io.write_stdout(report.log) catch e { return report_error(exit_trouble, "the log is lost: {e}") }
  if signal is some(received) { Signals.exit_with_signal(received) }
  if report.trouble is some(error) {
    return report_error(exit_trouble, "{error}. Mend that, and then run the same night again")
  }

  if report.all_finished { 0 } else { exit_unfinished }
}

fn main() -> u8 {
  options = cli.read<Options>("restart") catch e { return cli.report(e) }
  run(options) catch e { report_error(exit_not_started, "{e}") }
}
