// Checks when a drawn night's jobs ran. The log says when the scheduler had each one running, and
// the fake shell says when their commands really ran. Times are in whole minutes.
import ./drawn { DrawnNight }
import ./log_model

pub data Line { minute: Int, text: Text }

// One job's part of the log. `delays` has its waits and its hold, and `lines` has the rest.
pub data Part { heading: Text, delays: List<Line>, lines: List<Line> }

pub fn parse_part(text: Str) -> Part {
  var lines = List<Line>(), minute = 0
  for line in text.lines()[1..] {
    // A detail has no time of its own.
    if line[2..6].split(':').filter_map(number => number.to_int()) is [hours, minutes] {
      minute = hours * 60 + minutes
    }

    lines.push(Line { minute, text: line[13..].trim() })
  }

  start = lines.find_where(line => line.text == "the job starts") else lines.size
  Part { heading: text.lines()[0], delays: lines[..start], lines: lines[start..] }
}

fn Part.ended(self) -> Int {
  (@delays + @lines).last()?.minute else panic("the part is empty")
}

// Whether the job ran from `from` or earlier until `to` or later.
fn Part.runs_through(self, from: Int, to: Int) -> Bool {
  @lines.first() is some(start) and start.minute <= from and to <= @ended()
}

// Every minute before a job starts or is held has to be explained, and each reason has to be true.
pub fn check_delays(night: DrawnNight, parts: [Part]) {
  for at, part in parts {
    lines = part.delays + part.lines
    expect lines[0].minute == 0

    wait_count = part.delays.size - if part.lines.is_empty() { 2 } else { 0 }
    for index in 0..wait_count {
      check_wait(night, parts, at, lines[index], lines[index + 1].minute)
    }

    if part.lines.is_empty() { check_hold(night, parts, at, lines[wait_count..]) }
  }
}

fn check_wait(night: DrawnNight, parts: [Part], at: Int, wait: Line, until: Int) {
  limit = night.initiators
  if wait.text == "the job waits for an initiator: {limit} of {limit} are busy" {
    expect parts.count(part => part.runs_through(wait.minute, wait.minute)) >= limit
    for minute in wait.minute..until {
      expect parts.count(part => part.runs_through(minute, minute + 1)) == limit
    }

    return
  }

  cause = night.jobs[..at].find_where(other => {
    reasons = log_model.reasons_to_wait(night.jobs[at], other)
    reasons.any(reason => wait.text == "the job waits for {reason}")
  })

  expect cause is some(other) and parts[other].ended() == until
}

fn check_hold(night: DrawnNight, parts: [Part], at: Int, lines: [Line]) {
  cause = night.jobs[..at].find_where(other => {
    reasons = log_model.reasons_to_hold(night.jobs[at], other)
    reasons.any(reason => lines[0].text == "the job is held: it has to follow {reason}")
      and lines[1].text == "{other.name} didn't finish, so this job is skipped until it has"
  })

  expect cause is some(other) and not parts[other].heading.ends_with("finished")
}

// A command has begun or is about to exit.
pub data Sighting { minute: Int, job: Text, step: Text }

// `seen` is in the order that things happened, so it tells apart those of the same minute.
pub fn check_commands(night: DrawnNight, parts: [Part], seen: [Sighting]) {
  // The commands are those in the log, so each ran while the scheduler had its job running.
  for at, job in night.jobs {
    logged = parts[at].lines.filter_map(line => {
      [step, "starts" | "ends" | "FAILS:", ..] = line.text.words().list() else return none
      Sighting { minute: line.minute, job: job.name, step }
    })

    expect seen.filter(sighting => sighting.job == job.name) == logged
  }

  // A job that clashes with an earlier one only begins after that one's last command.
  for at, job in night.jobs {
    first = seen.find_where(sighting => sighting.job == job.name) else continue
    for other in night.jobs[..at] {
      if log_model.reasons_to_wait(job, other).is_empty() { continue }
      expect seen[first..].all(sighting => sighting.job != other.name)
    }
  }

  for now in 0..seen.size {
    in_progress = night.jobs.count(job => {
      seen[..now + 1].any(sighting => sighting.job == job.name)
        and seen[now..].any(sighting => sighting.job == job.name)
    })

    expect in_progress <= night.initiators
  }
}
