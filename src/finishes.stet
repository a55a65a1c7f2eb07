// Reads the records of which jobs have finished on which nights, and refuses a run that goes
// against them.
//
// A record is the folder that's left of a job's draft once it's saved. Its file `fingerprint` tells
// the job from another of the same name.
import codec
import io
import sha256
import ./jobs { Job }
import ./layout { Night, finished_folder, latest_night, night_and_job }

// A rerun's record gets a name of its own, so nothing ever touches that of an earlier finish. No
// job has a plus sign in its name.
pub fn record_name(night: Night, job: Job, earlier_finishes: Size) -> Text {
  name = night_and_job(night, job)
  if earlier_finishes == 0 { name } else { "{name}+{earlier_finishes}" }
}

fn record_path(night: Night, job: Job, earlier_finishes: Size = 0) -> Text {
  "{finished_folder}/{record_name(night, job, earlier_finishes)}"
}

pub fn has_finished(data: io.Folder, night: Night, job: Job) -> Bool {
  data.exists(record_path(night, job))
}

pub spec fn is_known_unfinished(night: Night, job: Job) -> Bool {
  has_finished(night: night, job: job) returned false
}

// Says of each job whether it has finished on this night.
pub fn find(data: io.Folder, night: Night, jobs: [Job]) -> List<Bool> {
  claim if succeeds {
    result.size == jobs.size
      and every at, job in jobs { result[at] or is_known_unfinished(night, job) }
  }

  jobs.map(job => has_finished(data, night, job))
}

// How often the job has finished on this night.
pub fn count(data: io.Folder, night: Night, job: Job) -> Size {
  var found: Size = 0
  while data.exists(record_path(night, job, found)) { found += 1 }
  found
}

// A digest stands for the statements, since a deck may be more private than the data folder.
pub fn fingerprint(job: Job) -> Text { codec.hex(sha256.sha256(job.statements.join("\n"))) }

// Whether a different job of this name has finished on this night. Earlier versions of this program
// saved no fingerprint, so their jobs count as unchanged.
fn is_name_taken(data: io.Folder, night: Night, job: Job) -> Bool {
  path = "{record_path(night, job)}/fingerprint"
  saved = data.read_text(path) catch io.Error { reason: :missing, .. } { return false }
  saved != fingerprint(job)
}

// Says why these jobs mustn't be run on this night, if there's a reason. `data_folder.recover` has
// to come first.
pub fn refusal(data: io.Folder, night: Night, jobs: [Job]) -> Text? {
  if latest_night(data.list_names(finished_folder)) is some(latest) and latest > night {
    return "a job has finished on night {latest} in that data folder, so earlier nights are refused"
  }

  names = jobs.filter(job => is_name_taken(data, night, job)).map(job => copy job.name)
  match names {
    [] => none
    [name] => "a different job named {name} has already finished on night {night}"
    else => "different jobs named {names.join(", ")} have already finished on night {night}"
  }
}
