// Reads a deck, the text file that declares the jobs. README.md describes its statements.
import time
import ./jobs { Code, Comparison, Condition, Job, Step, is_temporary }

const max_name_bytes = 44  // A mainframe's limit on the name of a data set.
const name_characters = ascii_set("ABCDEFGHIJKLMNOPQRSTUVWXYZ0123456789._-")

pub data InvalidDeck { line_number: Int, problem: Text }

type Mistake { problem: Text }

pub fn parse(text: Str) -> List<Job> {
  var deck = List<Job>()
  for index, line in text.trim_prefix("\u{feff}").lines() {
    statement = line.trim()
    keyword = statement.words().first() else continue
    if keyword.starts_with("#") { continue }

    operands = statement.trim_prefix(keyword).trim()
    add_statement(edit deck, keyword, operands) catch e {
      fail InvalidDeck { line_number: index + 1, problem: e.problem }
    }

    edit job = deck[deck.size - 1]
    words = without_layout(keyword, operands)
    job.statements.push(words)

    // `restarts` may come among a step's lines, but it's about the whole job.
    if keyword != "job" and keyword != "restarts" {
      job.steps[job.steps.size - 1].statements.push(words)
    }
  }

  deck
}

// The spaces between words only matter to the shell.
fn without_layout(keyword: Str, operands: Str) -> Text {
  if keyword == "run" { "run {operands}" } else { "{keyword} {operands.words().list().join(" ")}" }
}

fn mistake(problem: Str) -> Mistake { Mistake { problem } }

fn add_statement(edit deck: List<Job>, keyword: Str, operands: Str) {
  if keyword == "job" {
    name = parse_name(operands)
    if deck.any(job => job.name == name) { fail mistake("there's already a job named {name}") }
    deck.push(Job { name })
    return
  }

  if deck.is_empty() {
    fail mistake("a deck has to begin with a job, as in `job PAYROLL`")
  }

  edit job = deck[deck.size - 1]
  match keyword {
    "restarts" => job.max_restarts = parse_count(operands)
    "step" => {
      name = parse_name(operands)
      if job.steps.any(step => step.name == name) {
        fail mistake("{job.name} already has a step named {name}")
      }

      job.steps.push(Step { name })
    }
    else => {
      var step = job.steps.pop() else fail mistake("expected `step` or `restarts`")
      add_to_step(edit step, job.steps, keyword, operands)
      job.steps.push(step)
    }
  }
}

fn add_to_step(edit step: Step, earlier: [Step], keyword: Str, operands: Str) {
  match keyword {
    "reads" => add_files(edit step.reads, operands)
    "creates" => add_files(edit step.creates, operands)
    "extends" => add_files(edit step.extends, operands)
    "deletes" => add_files(edit step.deletes, operands)
    "skip" => step.skip_if.push(parse_condition(operands, earlier))
    "accepts" => step.highest_accepted = parse_code(operands)
    "time" => step.time_limit = parse_time_limit(operands)
    "run" => {
      if step.command is not none { fail mistake("{step.name} already has a command") }
      if operands.is_empty() or operands.has(0) { fail mistake("expected a shell command") }
      step.command = operands
    }
    else => fail mistake("there's no statement named `{keyword}`")
  }

  check_files(step, earlier)
}

fn check_files(step: Step, earlier: [Step]) {
  if step.creates.first_where(file => step.extends.has(file)) is some(file) {
    fail mistake("a step can't both create and extend {file}")
  }

  for file in step.reads {
    if is_temporary(file) and not earlier.any(other => other.writes(file)) {
      fail mistake("no earlier step of this job writes {file}")
    }
  }
}

fn add_files(edit files: List<Text>, operands: Str) {
  if operands.is_empty() { fail mistake("expected the name of a file") }
  for word in operands.words() { files.push_unique(parse_name(word)) }
}

fn parse_condition(operands: Str, earlier: [Step]) -> Condition {
  ["if", name, symbol, code] =
    operands.words().list() else fail mistake("expected a condition, as in `skip if CHECK > 4`")

  step = earlier.find_where(other => other.name == name)
    else fail mistake("no earlier step of this job is named {name}")
  comparison = Comparison.all.first_where(known => known.symbol == symbol)
    else fail mistake("expected one of = != < <= > >=, but found `{symbol}`")
  Condition { step, comparison, code: parse_code(code) }
}

// Names become file names. Allowing only capitals means that no two can be the same file, even on
// a disk that ignores case.
fn parse_name(word: Str) -> Text {
  is_name = 1 <= word.size <= max_name_bytes
    and word[0].is_letter()
    and word.skip(0, name_characters) == word.size
  if not is_name {
    fail mistake(
      "`{word}` isn't a name: use a capital, and then up to 43 capitals, digits or . _ -"
    )
  }

  word
}

fn parse_code(word: Str) -> Code {
  number = word.parse_digits(10) else fail mistake("expected a result code from 0 to 255")
  Code.of(number) else fail mistake("expected a result code from 0 to 255")
}

fn parse_time_limit(text: Str) -> Duration {
  if time.parse_duration(text) is some(limit) and limit > 0s { return limit }
  fail mistake("expected a time limit, as in `time 90s`")
}

fn parse_count(word: Str) -> Size {
  number = word.parse_digits(10) else fail mistake("expected a number of restarts")
  Size.of(number) else fail mistake("that's too many restarts")
}
