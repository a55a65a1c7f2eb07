// The simulated machine on which tests run the real main, with the fake shell for its commands.
import file_details
import sim
import system
import server/scenarios { CommandResult, main_host, run_command, write_file }
import /src/main
import ./fake_shell { Logbook }

// Runs a scene on a machine with an empty disk. With `has_leftovers`, each command that fails or is
// killed goes on writing.
pub fn on_a_machine(has_leftovers: Bool = false, scene: fn()) {
  scenarios.run(
    main.main,
    autostart: false,
    other_programs: _ => if has_leftovers {
      fake_shell.run_with_leftovers()
    } else {
      fake_shell.run()
    },
    scene,
  )
}

// Runs a scene on a machine that has this deck, and a data folder with CARDS and LEDGER.
pub fn with_deck(text: Str, scene: fn()) {
  on_a_machine(() => {
    write_file("deck", text)
    write_file("data/CARDS", "ann\nbob\n")
    write_file("data/LEDGER", "old\n")
    scene()
  })
}

// Runs the machine's deck, and returns its log without the times and the indentation.
pub fn run_night(exit_code: Int = 0, options: Str = "") -> Text {
  result = run_command("deck data {options}")
  expect result.stderr == "" and result.exit_code == exit_code
  lines = result.stdout.lines().map(line => if line.starts_with("  ") { line[13..] } else { line })
  lines.map(line => line.trim()).join("\n")
}

// Makes this the machine's deck, and runs it as `run_night` does.
pub fn run_deck(text: Str, exit_code: Int, options: Str = "") -> Text {
  write_file("deck", text)
  run_night(exit_code, options)
}

// Runs the machine's deck, and returns its log and the whole minutes that it took.
pub fn timed_night(options: Str = "") -> (Text, Int) {
  began = Clock.monotonic()
  log = run_night(options: options)
  (log, (Clock.monotonic() - began).seconds() / 60)
}

// This job is added to decks that should be refused, to show if any job starts.
pub const witness = "job WITNESS\nstep S\nrun sign WITNESS S\n"

pub fn expect_refusal(result: CommandResult, message: Str) {
  expect result == CommandResult { exit_code: 2, stderr: "restart: {message}\n" }
  expect Logbook.all().is_empty()
}

// Runs the command, and calls `interfere` with its process just before one of its file operations.
// The test is repeated for each of those, and there have to be fewer than `limit`. The second
// result is none if the command ended first.
pub fn pause_at_each_file_operation<R>(
  command: Str,
  limit: Int,
  interfere: concurrent fn(Int) -> R,
) -> (CommandResult, R?) {
  operation = each(1..=limit)
  results = sim.pause_at_file_operation(operation, 5m, () => run_command(command), interfere)
  if operation == limit { expect results.1 is none }  // So every moment was tried.
  results
}

pub fn kill_at_each_file_operation(command: Str, limit: Int) {
  _ = pause_at_each_file_operation(command, limit, process => sim.kill(process))
}

pub fn file_paths() -> List<Text> { main_host().edit_disk(disk => disk.files.keys()) }

pub fn folder_paths() -> List<Text> { main_host().edit_disk(disk => disk.folders.keys()) }

pub fn work_folders() -> List<Text> {
  folder_paths().filter(path => path.starts_with("data/.restart/work/"))
}

pub fn set_mode(path: Str, mode: Int) {
  main_host().run_function(() => {
    file_details.chmod(system.any_path(path), mode) catch e { panic("{e}") }
  })
}

pub fn mode_of(path: Str) -> Int? {
  main_host().run_function(() => {
    found = file_details.metadata(system.any_path(path), false) catch e { panic("{e}") }
    found?.mode
  })
}
