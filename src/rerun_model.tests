// A slow, plain model of which jobs' added records are in which files.
import ./drawn { DrawnJob, DrawnNight }
import ./log_model { Files, Run }

// Each pair is a file, and a job whose added records are in it.
pub type Marks = List<(Text, Text)>

// A job that has run to its end, on the files in `before`.
pub data Finish { job: DrawnJob, runs: List<Run>, before: Files }

// Moves the marks as the steps moved the records, and marks what they added with `label`. Returns
// the first step that added to a file with a mark of its own job, and that file.
pub fn follow(finish: Finish, label: Text, edit marks: Marks) -> (Text, Text)? {
  var repeat: (Text, Text)? = none
  for at, step in finish.job.steps {
    if finish.runs[at].code is none { continue }
    given = log_model.files_after(finish.job, finish.runs[..at], finish.before)
    copied = marks.filter(((file, _)) => step.reads.has(file)).map(((_, job)) => copy job)
    marks.retain(((file, _)) => {
      not (step.creates + step.deletes).has(file)
        and (given.has(file) or not step.extends.has(file))
    })

    for file in step.extends {
      if repeat is none and marks.has((file, finish.job.name)) { repeat = (step.name, file) }
      marks.push((file, label))
    }

    for file in step.writes() {
      for job in copied { _ = marks.push_unique((file, job)) }
    }
  }

  marks.retain(((file, _)) => drawn.permanent_files.has(file))
  repeat
}

// Where the program has to suspect the job's additions to be as a run begins, going by the deck.
// `finishes` has all of the night's.
pub fn suspects(night: DrawnNight, job: DrawnJob, finishes: [Finish]) -> Marks {
  var files = List<Text>()
  for at, step in job.steps {
    is_copying = step.reads.any(file => files.has(file))
    if step.skips.is_empty() {
      files.retain(file => not (step.creates + step.deletes).has(file))
    }

    for file in step.writes() {
      is_extended = step.extends.has(file)
        and (not drawn.permanent_files.has(file) or has_extended(finishes, job, file))
      if is_copying or is_extended { files.push(file) }
    }
  }

  var places = files.map(file => place(job, file))
  for _ in night.jobs.flat_map(other => copy other.steps) {
    for other in night.jobs {
      for step in other.steps {
        if not step.reads.any(file => places.has(place(other, file))) { continue }
        for file in step.writes() { _ = places.push_unique(place(other, file)) }
      }
    }
  }

  drawn.permanent_files.filter(file => places.has(file)).map(file => (copy file, copy job.name))
}

fn place(job: DrawnJob, file: Text) -> Text {
  if drawn.permanent_files.has(file) { file } else { "{job.name}/{file}" }
}

fn has_extended(finishes: [Finish], job: DrawnJob, file: Text) -> Bool {
  for finish in finishes {
    if finish.job.name != job.name { continue }
    for at, run in finish.runs {
      if run.code is not none and job.steps[at].extends.has(file) { return true }
    }
  }

  false
}
