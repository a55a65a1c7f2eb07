// These tests run the real main on drawn nights, and read the whole log.
import sim
import server/scenarios { read_file, run_command, write_file }
import ./drawn { DrawnNight }
import ./fake_shell { Logbook }
import ./log_model { Files, Story }
import ./main
import ./timeline { Sighting }

with Logbook = fake_shell.Entries {}

fn first_files() -> Files {
  var files = Files()
  files["CARDS"] = ["ann", "bob"]
  files["LEDGER"] = ["old"]
  files
}

// Runs a scene on a machine that has the night's deck and the first files.
fn with_night(night: DrawnNight, scene: fn()) {
  scenarios.run(main.main, autostart: false, other_programs: _ => fake_shell.run(), () => {
    write_file("deck", night.deck_text())
    for file, records in first_files() { write_file("data/{file}", records.join("\n") + "\n") }
    scene()
  })
}

fn expect_files(expected: Files) {
  for file in drawn.permanent_files {
    expect read_file("data/{file}") == expected.get(file).map(records => records.join("\n") + "\n")
  }
}

// Runs the night, and checks its files, its log and the times of its commands.
fn run_and_check(night: DrawnNight) {
  (files, stories) = log_model.outcome(night, first_files())
  finished = stories.count(story => story.ending == :finished)

  began = Clock.monotonic()
  result = run_command("deck data --initiators {night.initiators}")
  sections = result.stdout.split_text("\n\n").list()
  expect sections.size == stories.size + 1

  parts = sections[..stories.size].map(section => timeline.parse_part(section))
  for at, story in stories {
    expect parts[at].lines.map(line => line.text) == story.lines
    expect parts[at].heading == "{night.jobs[at].name}: {story.ending.label}"
  }

  expect sections.last() == "Night 1: {finished} of {stories.size} jobs finished.\n"
  expect result.stderr == "" and result.exit_code == if finished == stories.size { 0 } else { 1 }
  expect_files(files)

  seen = Logbook.all().map(entry => {
    Sighting { minute: (entry.time - began).seconds() / 60, job: entry.job, step: entry.step }
  })

  timeline.check_commands(night, parts, seen)
  timeline.check_delays(night, parts)
}

test "a night matches the model, and its log explains every wait" (seed: u64) with scenarios {
  night = drawn.night(seed)
  with_night(night, () => run_and_check(night))
}

test "so it does in any order of its tasks" (seed: u64) with scenarios {
  night = drawn.night(seed)
  with_night(night, () => {
    sim.set_max_delay(10ms)  // So the delays of a whole night add up to less than a minute.
    simulate(only: [], () => run_and_check(night))
  })
}

// Whether a step has ended well twice, with different codes.
fn has_a_changed_code(story: Story) -> Bool {
  story.lines.any(
    line => line.ends_with("ends with code 0") and story.lines.has(line.replace("code 0", "code 4"))
  )
}

test "the drawn nights have every kind of event" {
  var stories = List<Story>()
  for seed in 0..200 {
    stories.append(log_model.outcome(drawn.night(u64(seed)), first_files()).1)
  }

  events = [
    "is skipped",
    "RESTART 3 of",
    "the later step",
    "might run",
    "creates it too",
    "take back an addition",
    "take back the deletion",
    "has none left",
    "doesn't exist",
  ]
  for event in events {
    expect stories.any(story => story.lines.any(line => line.contains(event)))
  }

  expect stories.any(story => story.ending == :held)
  expect stories.any(story => story.ending == :finished and has_a_changed_code(story))
}
