// These tests run the real main on drawn nights, and read the whole log.
import sim
import unix
import server/scenarios { power_loss, read_file, run_command, start_command, wait, write_file }
import ./drawn { DrawnNight }
import ./fake_shell { Logbook }
import ./log_model { Files, Story }
import ./main
import ./timeline { Sighting }

with Logbook = fake_shell.Entries {}

fn first_files() -> Files {
  var files = Files()
  files["CARDS"] = ["ann", "bob"]
  files["LEDGER"] = ["old"]
  files
}

// Runs a scene on a machine that has the night's deck and the first files.
fn with_night(night: DrawnNight, scene: fn()) {
  scenarios.run(main.main, autostart: false, other_programs: _ => fake_shell.run(), () => {
    write_file("deck", night.deck_text())
    for file, records in first_files() { write_file("data/{file}", records.join("\n") + "\n") }
    scene()
  })
}

fn saved_files() -> Files {
  var files = Files()
  for file in drawn.permanent_files {
    if read_file("data/{file}") is some(text) { files[file] = text.lines().map(line => Text(line)) }
  }

  files
}

// Runs the night, and checks its files, its log and the times of its commands.
fn run_and_check(night: DrawnNight) {
  (files, stories) = log_model.outcome(night, first_files())
  finished = stories.count(story => story.ending == :finished)

  began = Clock.monotonic()
  result = run_command("deck data --initiators {night.initiators}")
  sections = result.stdout.split_text("\n\n").list()
  expect sections.size == stories.size + 1

  parts = sections[..stories.size].map(section => timeline.parse_part(section))
  for at, story in stories {
    expect parts[at].lines.map(line => line.text) == story.lines
    expect parts[at].heading == "{night.jobs[at].name}: {story.ending.label}"
  }

  expect sections.last() == "Night 1: {finished} of {stories.size} jobs finished.\n"
  expect result.stderr == "" and result.exit_code == if finished == stories.size { 0 } else { 1 }
  expect saved_files() == files

  seen = Logbook.all().map(entry => {
    Sighting { minute: (entry.time - began).seconds() / 60, job: entry.job, step: entry.step }
  })

  timeline.check_commands(night, parts, seen)
  timeline.check_delays(night, parts)
}

test "a night matches the model, and its log explains every wait" (seed: u64) with scenarios {
  night = drawn.night(seed)
  with_night(night, () => run_and_check(night))
}

test "a night matches the model in any order of its tasks" (seed: u64) with scenarios {
  night = drawn.night(seed)
  with_night(night, () => {
    sim.set_max_delay(10ms)  // So the delays of a whole night add up to less than a minute.
    simulate(only: [], () => run_and_check(night))
  })
}

// After a run that was cut short, the files have to be those of the jobs that count as finished,
// and running the night again has to give the files of one that went smoothly.
fn check_recovery(night: DrawnNight) {
  write_file("no_jobs", "")
  expect run_command("no_jobs data").exit_code == 0
  recovered = saved_files()

  log = run_command("deck data --initiators {night.initiators}").stdout
  power_loss()
  expect saved_files() == log_model.outcome(night, first_files()).0

  finished = night.jobs.filter(job => log.contains("{job.name}: finished earlier"))
  expect recovered == log_model.outcome(DrawnNight { ..night, jobs: finished }, first_files()).0
}

test "a night that's stopped at any minute adds no record twice" (seed: u64, minute: u8)
    with scenarios {
  night = drawn.night(seed)
  with_night(night, () => {
    process = start_command("deck data --initiators {night.initiators}")
    wait(1m * (Int(minute) % 12) + 30s)
    process.signal(each(unix.SignalKind.kill, :term))
    expect process.wait_for_exit(1m) is not none
    check_recovery(night)
  })
}

// A command that's killed alone is a failure that the drawn codes don't have, so it changes which
// attempt is kept. main.tests tries that, and disk failures, on a deck whose files don't show it.
test "a crash or a power cut as it writes adds no record twice" (seed: u64) with scenarios {
  set_time_limit(120s)
  night = drawn.night(seed)
  with_night(night, () => {
    _ = simulate(
      only: [:crash, :power_loss],
      except: [:process_crash],
      () => run_command("deck data --initiators {night.initiators}"),
    )
    check_recovery(night)
  })
}

// Whether a step has ended well twice, with different codes.
fn has_a_changed_code(story: Story) -> Bool {
  story.lines.any(
    line => line.ends_with("ends with code 0") and story.lines.has(line.replace("code 0", "code 4"))
  )
}

test "the drawn nights have every kind of event" {
  var stories = List<Story>()
  for seed in 0..200 {
    stories.append(log_model.outcome(drawn.night(u64(seed)), first_files()).1)
  }

  events = [
    "is skipped",
    "RESTART 3 of",
    "the later step",
    "might run",
    "creates it too",
    "take back an addition",
    "take back the deletion",
    "has none left",
    "doesn't exist",
  ]
  for event in events {
    expect stories.any(story => story.lines.any(line => line.contains(event)))
  }

  expect stories.any(story => story.ending == :held)
  expect stories.any(story => story.ending == :finished and has_a_changed_code(story))
}
