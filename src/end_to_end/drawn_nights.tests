// Drawn nights, whose files and whole logs are compared with the models'. In all of them, a command
// that fails or is killed goes on writing, which mustn't change any later try or run.
import random
import sim
import unix
import server/scenarios {
  CommandResult, power_loss, read_file, remove_file, run_command, start_command, wait, write_file,
}
import /src/models/drawn { DrawnNight }
import /src/models/log_model { Files, Story }
import /src/models/resume_model { Choice, Expected, World }
import /src/models/timeline { Sighting }
import ./fake_shell { Logbook }
import ./machine { on_a_machine }

with Logbook = fake_shell.Entries {}

fn first_files() -> Files {
  var files = Files()
  files["CARDS"] = ["ann", "bob"]
  files["LEDGER"] = ["old"]
  files
}

// Runs a scene on a machine that has the night's deck and the first files.
fn with_night(night: DrawnNight, scene: fn()) {
  on_a_machine(has_leftovers: true, () => {
    write_file("deck", night.deck_text())
    for file, records in first_files() { write_file("data/{file}", records.join("\n") + "\n") }
    scene()
  })
}

fn saved_files() -> Files {
  var files = Files()
  for file in drawn.permanent_files {
    if read_file("data/{file}") is some(text) { files[file] = text.lines().map(line => Text(line)) }
  }

  files
}

// Runs the night, and checks its files, its log and the times of its commands.
fn run_and_check(night: DrawnNight) {
  (files, stories) = log_model.outcome(night, first_files())
  finished = stories.count(story => story.ending == :finished)

  began = Clock.monotonic()
  result = run_command("deck data --initiators {night.initiators}")
  sections = result.stdout.split_text("\n\n").list()
  expect sections.size == stories.size + 1

  parts = sections[..stories.size].map(section => timeline.parse_part(section))
  for at, story in stories {
    expect parts[at].lines.map(line => line.text) == story.lines
    expect parts[at].heading == "{night.jobs[at].name}: {story.ending.label}"
  }

  expect sections.last() == "Night 1: {finished} of {stories.size} jobs finished.\n"
  expect result.stderr == "" and result.exit_code == if finished == stories.size { 0 } else { 1 }
  expect saved_files() == files

  seen = Logbook.all().map(entry => {
    Sighting { minute: (entry.time - began).seconds() / 60, job: entry.job, step: entry.step }
  })

  timeline.check_commands(night, parts, seen)
  timeline.check_delays(night, parts)
}

test "a night matches the model, and its log explains every wait" (seed: u64) with scenarios {
  night = drawn.night(seed)
  with_night(night, () => run_and_check(night))
}

test "a night matches the model in any order of its tasks" (seed: u64) with scenarios {
  night = drawn.night(seed)
  with_night(night, () => {
    sim.set_max_delay(10ms)  // So the delays of a whole night add up to less than a minute.
    simulate(only: [], () => run_and_check(night))
  })
}

// After a run that was cut short, the files have to be those of the jobs that count as finished,
// and running the night again has to give the files of one that went smoothly.
fn check_recovery(night: DrawnNight) {
  write_file("no_jobs", "")
  expect run_command("no_jobs data").exit_code == 0
  recovered = saved_files()

  log = run_command("deck data --initiators {night.initiators}").stdout
  power_loss()
  expect saved_files() == log_model.outcome(night, first_files()).0

  finished = night.jobs.filter(job => log.contains("{job.name}: finished earlier"))
  expect recovered == log_model.outcome(DrawnNight { ..night, jobs: finished }, first_files()).0
}

test "a night that's stopped at any minute adds no record twice" (seed: u64, minute: u8)
    with scenarios {
  night = drawn.night(seed)
  with_night(night, () => {
    process = start_command("deck data --initiators {night.initiators}")
    wait(1m * (Int(minute) % 12) + 30s)
    process.signal(each(unix.SignalKind.kill, :term))
    expect process.wait_for_exit(1m) is not none
    check_recovery(night)
  })
}

// A command that's killed alone is a failure that the drawn codes don't have, so it changes which
// attempt is kept. stops_and_crashes.tests tries that, and disk failures, on a deck whose files
// don't show it.
test "a crash or a power cut as it writes adds no record twice" (seed: u64) with scenarios {
  set_time_limit(120s)
  night = drawn.night(seed)
  with_night(night, () => {
    _ = simulate(
      only: [:crash, :power_loss],
      except: [:process_crash],
      () => run_command("deck data --initiators {night.initiators}"),
    )
    check_recovery(night)
  })
}

// Whether a step has ended well twice, with different codes.
fn has_a_changed_code(story: Story) -> Bool {
  story.lines.any(
    line => line.ends_with("ends with code 0") and story.lines.has(line.replace("code 0", "code 4"))
  )
}

test "the drawn nights have every kind of event" {
  var stories = List<Story>()
  for seed in 0..200 {
    stories.append(log_model.outcome(drawn.night(u64(seed)), first_files()).1)
  }

  events = [
    "is skipped",
    "RESTART 3 of",
    "the later step",
    "might run",
    "creates it too",
    "take back an addition",
    "take back the deletion",
    "has none left",
    "doesn't exist",
  ]
  for event in events {
    expect stories.any(story => story.lines.any(line => line.contains(event)))
  }

  expect stories.any(story => story.ending == :held)
  expect stories.any(story => story.ending == :finished and has_a_changed_code(story))
}

// What happens before a run and in it, by the model. `edits` has the files that are changed by
// hand. The operator first tries the choices in `refused`, each of which gets one of its messages.
data Round {
  night: DrawnNight,
  edits: List<(Text, List<Text>?)>,
  refused: List<(List<Choice>, List<Text>)>,
  choices: List<Choice>,
  expected: List<Expected>,
  files: Files,
}

fn draw_rounds(take first: DrawnNight, seed: u64, has_reruns: Bool = false) -> List<Round> {
  var night = first, world = World(first_files()), rng = random.new(~seed)
  var rounds = List<Round>()
  for number in 0..4 {
    var edits = List<(Text, List<Text>?)>()
    for file in drawn.permanent_files {
      match rng.below(12) {
        0 => _ = world.files.swap_remove(file)
        1 | 2 | 3 => world.files.get_or_insert(file, []).push("hand.{number}")
        else => continue
      }

      world.note_change(file)
      edits.push((file, world.files.get(file)))
    }

    var choices = world.mend(edit night, edit rng)
    for edit choice in choices {
      if has_reruns and rng.below(3) > 0 { choice = :rerun }
    }

    var refused = List<(List<Choice>, List<Text>)>()
    while world.refusal(night, choices) is some(refusal) {
      refused.push((choices, refusal.messages))
      choices[refusal.job] = :unnamed
    }

    expected = world.run_night(night, choices)
    rounds.push(Round { night, edits, refused, choices, expected, files: world.files })
  }

  rounds
}

fn run_with(night: DrawnNight, choices: [Choice]) -> CommandResult {
  var options = "--initiators {night.initiators}"
  for at, choice in choices {
    if choice is :latest { options.add(" --restart J{at}") }
    if choice is :at(step) { options.add(" --restart J{at}:S{step}") }
    if choice is :rerun { options.add(" --rerun J{at}") }
  }

  run_command("deck data {options}")
}

fn run_round(round: Round) {
  for (file, contents) in round.edits {
    if contents is some(records) {
      write_file("data/{file}", records.join("\n") + "\n")
    } else {
      remove_file("data/{file}")
    }
  }

  write_file("deck", round.night.deck_text())
  signed_before = Logbook.all().size
  for (choices, messages) in round.refused {
    refusal = run_with(round.night, choices)
    expect refusal.exit_code == 2 and refusal.stdout == ""
    expect messages.any(message => refusal.stderr == "restart: {message}\n")
  }

  result = run_with(round.night, round.choices)
  signed = Logbook.all()[signed_before..]
  sections = result.stdout.split_text("\n\n").list()
  for at, expected in round.expected {
    part = timeline.parse_part(sections[at])
    expect part.heading == "J{at}: {expected.label}"
    expect part.lines.map(line => line.text).last_items(expected.last_lines.size)
      == expected.last_lines
    for remark in expected.remarks { expect sections[at].contains(remark) }

    // Each command signs as it begins and as it ends.
    started = expected.last_lines.filter_map(line => line.strip_suffix(" starts"))
    expect signed.filter(entry => entry.job == "J{at}").map(entry => entry.step)
      == started.flat_map(step => [Text(step), Text(step)])
  }

  all_finished = round.expected.all(expected => expected.label.starts_with("finished"))
  expect result.stderr == "" and result.exit_code == if all_finished { 0 } else { 1 }
  expect saved_files() == round.files
}

test "mends, hand edits and restarts by hand, in any mix, match the model" (seed: u64)
    with scenarios {
  set_time_limit(120s)
  rounds = draw_rounds(drawn.night(seed), seed)
  with_night(rounds[0].night, () => {
    for round in rounds { run_round(round) }
  })
}

test "the drawn restarts by hand have every kind of event" {
  var results = List<Expected>()
  for seed in 0..100 {
    results.append(draw_rounds(drawn.night(u64(seed)), u64(seed)).flat_map(round => round.expected))
  }

  for label in ["finished", "given up", "rejected"] {
    remarks = results.filter(result => result.label == label).flat_map(result => result.remarks)
    for event in ["wasn't kept", "it has been edited", "it's stale", "which is gone"] {
      expect remarks.any(remark => remark.contains(event))
    }

    expect remarks.has("keep S1, which was skipped") == (label != "rejected")
  }
}

test "reruns among those, in any mix, match the model" (seed: u64) with scenarios {
  set_time_limit(120s)
  rounds = draw_rounds(each(drawn.night(seed), drawn.short_night(seed)), seed, has_reruns: true)
  with_night(rounds[0].night, () => {
    for round in rounds { run_round(round) }
  })
}

// The model itself checks that no saved rerun doubles or loses records. A drawn step's
// codes don't depend on its files, so rerun_option.tests has the rerun that uses up its restarts.
test "the drawn reruns have every kind of event" {
  set_time_limit(120s)
  var reruns = List<Expected>(), refusals = List<Text>()
  for seed in 0..1000 {
    nights = [drawn.night(u64(seed)), drawn.short_night(u64(seed))]
    rounds = nights.flat_map(night => draw_rounds(night, u64(seed), has_reruns: true))
    refusals.append(rounds.flat_map(round => round.refused.flat_map(refused => copy refused.1)))
    results = rounds.flat_map(round => round.expected)
    reruns.append(results.filter(result => result.remarks.any(remark => remark.contains("rerun"))))
  }

  for reason in ["its own output", "the later job"] {
    expect refusals.any(message => message.contains(reason))
  }

  for (label, event) in [
    ("finished", "RESTART 1 of"),
    ("finished", "records to LEDGER"),
    ("given up", "doesn't exist"),
  ] {
    expect reruns.any(rerun => {
      rerun.label == label and rerun.last_lines.any(line => line.contains(event))
    })
  }
}

// This knows no rule for reruns. The same commands on the same inputs have nothing to correct, so
// any difference is a record that has been doubled or lost.
test "with no input corrected, reruns leave the files as the night left them" (seed: u64)
    with scenarios {
  set_time_limit(120s)
  night = drawn.short_night(seed)
  with_night(night, () => {
    write_file("data/REPORT", "blank\n")
    _ = run_command("deck data")
    files = saved_files()
    for job in night.jobs {
      _ = run_command("deck data --rerun {job.name}")
      expect saved_files() == files
    }

    for second in 0..night.jobs.size {
      for first in 0..second {
        log = run_command("deck data --rerun J{first} --rerun J{second}").stdout

        // Then the first may have made a file again that the second was to delete.
        if log.contains("its earlier finish still stands") { return }
        expect saved_files() == files
      }
    }
  })
}
