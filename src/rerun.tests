import ./deck

// Each step's statements have commas between them, and steps and jobs are numbered from 0.
fn parse_jobs(texts: [Text]) -> List<Job> {
  var text = ""
  for number, job in texts {
    text.add("job J{number}\n")
    for at, step in job.split(';').list() { text.add("step S{at}\n{step.replace(",", "\n")}\n") }
  }

  deck.parse(text)
}

// Every job has finished, and those at the positions in `named` are to be rerun.
fn judge(texts: [Text], named: [Int] = [0]) -> Refusal? {
  refusal(parse_jobs(texts), texts.map(_ => true), Set.of(named.map(at => "J{at}")))
}

test "a job builds on a file that it writes and takes in" {
  text = each<Text>(
    "extends F",
    "reads F, creates F",
    "creates G; extends G F",
    "reads F, creates TEMP.T; reads TEMP.T, creates F",
    "creates G; skip if S0 = 0, creates F; reads F G",
    "deletes F, run true; creates F",
    "creates F, deletes F, run true",
    "extends F; creates F",
    "extends F; deletes F",
    "reads G; skip if S0 > 0, creates F; extends F",
    "reads G; skip if S0 > 0, deletes F; skip if S0 >= 1, extends F",
    "reads G; skip if S0 = 1, skip if S0 = 2, creates F; skip if S0 = 1, reads F",
    "reads G; reads G; skip if S0 = 1, creates F; skip if S1 = 1, reads F",
  )

  expect judge([text]) == Refusal { job: 0, reason: :builds_on("F") }
}

test "a job doesn't build on a file that it has surely cleared, doesn't write or doesn't take in" {
  text = each<Text>(
    "",
    "reads G, creates F",
    "reads F, creates G, deletes F",
    "deletes F, run true",
    "creates F, deletes F",
    "creates F; extends F; reads F, creates F; deletes F, run true",
    "deletes F; extends F",
    "reads G; skip if S0 > 0, creates F; skip if S0 > 0, extends F",
    "reads G; skip if S0 = 1, deletes F; skip if S0 = 2, skip if S0 = 01, extends F",
    "extends TEMP.T; reads TEMP.T, creates F",
  )

  expect judge([text]) is none
}

test "a later job's change to a file counts, unless it only deletes it and is rerun too" {
  first = each<Text>("reads F", "creates F", "deletes F", "creates F; extends F")
  (later, counts, counts_if_named) = each<(Text, Bool, Bool)>(
    ("reads F", false, false),
    ("creates G", false, false),
    ("deletes F", true, false),
    ("reads F, creates G; deletes F, run true", true, false),
    ("creates F", true, true),
    ("extends F", true, true),
    ("creates F; deletes F", true, true),
    ("reads G; skip if S0 = 0, extends F, deletes F", true, true),
  )

  texts: List<Text> = [first, "reads F", later]
  changed = Refusal { job: 0, reason: :changed_by(2, "F") }
  expect judge(texts) == if counts { changed } else { none }
  expect judge(texts, named: [0, 2]) == if counts_if_named { changed } else { none }
}

test "earlier jobs, unfinished ones and temporary files don't count" {
  expect judge(["creates F", "creates F"], named: [1]) is none
  expect judge(["creates TEMP.T", "creates TEMP.T"]) is none

  jobs = parse_jobs(["creates F", "extends F"])
  finished = each<List<Bool>>([true, false], [false, false])
  expect refusal(jobs, finished, Set.of(["J0", "J1"])) is none
}

test "a refusal gives the first job in the deck, and its first reason" {
  texts: List<Text> = ["reads F", "reads G, extends H", "creates G", "creates G F"]
  expect judge(texts, named: [2, 1, 0]) == Refusal { job: 0, reason: :changed_by(3, "F") }
  expect judge(texts, named: [2, 1]) == Refusal { job: 1, reason: :builds_on("H") }
}
