// Stands in for /bin/sh on the simulated machine. A line has commands with `;` between them:
//
//     add FILE RECORD    copy FROM TO    clear FILE    say WORD    sleep SECONDS    exit CODE
//     mkdir FOLDER       sweep FROM TO   chmod MODE FILE
//
// `on N` in front of a command keeps it to the job's Nth attempt. `copy` adds to the end of TO, and
// so does `sweep`, unless FROM is missing.
// `$ATTEMPT` is the only variable. `sign JOB STEP` writes in the logbook, which a test can read.
import file_details
import io
import system
import tasks

pub data Entry { time: MonotonicTime, job: Text, step: Text }

// `haunted` has the folders of each job's commands that have begun, and haven't ended well.
pub data Entries { entries: List<Entry> = [], haunted: List<(Text, Text)> = [] }

fn Entries.sign(edit self, take entry: Entry) { @entries.push(entry) }

fn Entries.all(self) -> List<Entry> { @entries }

// Returns the job's folders that were haunted already.
fn Entries.haunt(edit self, take job: Text, take folder: Text) -> List<Text> {
  earlier = @haunted.filter(place => place.0 == job).map(place => copy place.1)
  @haunted.push((job, folder))
  earlier
}

fn Entries.leave(edit self, folder: Text) {
  _ = @haunted.remove(@haunted.find_last_where(place => place.1 == folder) else panic("not there"))
}

pub shared port Logbook = Entries { sign, all, haunt, leave }

// Runs a drawn command. One that fails or is killed leaves a process behind for good. Whenever a
// later command of its job begins, that adds a record to each file at its own folder's path.
pub fn run_with_leftovers() -> u8 {
  line = Env.args().last() else panic("the shell needs a line")
  job = line.words().get(1) else panic("a drawn command signs first")
  folder = io.real_path(".") catch _ { return 99 }
  for old in Logbook.haunt(job, folder) {
    add_to_each(system.any_path(old)) catch _ {}  // The folder may be gone.
  }

  code = run()
  if code <= 4 { Logbook.leave(folder) }
  code
}

fn add_to_each(folder: Path) {
  for name in io.list_names(folder) {
    io.open_to_write("{folder}/{name}", durable: false).add("leftover\n")
  }
}

pub fn run() -> u8 {
  line = Env.args().last() else panic("the shell needs a line")
  for command in line.replace("$ATTEMPT", attempt()).split(';') {
    exit = run_command(command.words().list()) catch _ { 99 }
    if exit is some(code) { return code }
  }

  0
}

fn run_command(words: [Str]) -> u8? {
  match words {
    ["on", wanted, ..] => if attempt() == wanted { return run_command(words[2..]) }
    ["add", file, record] => add(file, "{record}\n")
    ["copy", from, to] => add(to, io.read_text("./{from}"))
    ["sweep", from, to] => if io.exists("./{from}") { add(to, io.read_text("./{from}")) }
    ["clear", file] => io.save("./{file}", "", durable: false)
    ["mkdir", folder] => io.make_folders(system.any_path(folder), durable: false)
    ["chmod", mode, file] => file_details.chmod(system.any_path(file), octal(mode))
    ["say", word] => Console.print(word)
    ["sign", job, step] => Logbook.sign(Entry { time: Clock.monotonic(), job, step })
    ["sleep", seconds] => _ = tasks.sleep(1s * number(seconds))
    ["exit", code] => return u8(number(code))
    else => panic("the fake shell has no such command")
  }

  none
}

fn attempt() -> Text { "{Env.get("ATTEMPT") else ""}" }

fn number(word: Str) -> Int { word.to_int() else panic("expected a number") }

fn octal(word: Str) -> Int { word.parse_digits(8) else panic("expected a mode") }

fn add(file: Str, records: Str) { io.open_to_write("./{file}", durable: false).add(records) }
