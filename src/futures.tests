import ./deck

// Counts the mixes that the whole job's skips tell apart, or returns none if there are too many.
fn count_mixes(steps: Str, kept: [Outcome] = []) -> Int? {
  job = deck.parse("job J\n" + steps.replace("; ", "\nstep ").replace(", ", "\n"))[0]
  var futures = Futures(job, kept)
  if futures.reach(job, kept, job.steps.size, effects(job)) { futures.mixes.size } else { none }
}

test "codes that skip the same steps are one mix" {
  expect count_mixes("step A, accepts 255; B, accepts 255") == 1
  expect count_mixes("step A, accepts 4; B, skip if A > 4") == 1
  expect count_mixes("step A, accepts 255; B, skip if A = 4; C, skip if A != 4") == 2
  expect count_mixes("step A, accepts 255; B, skip if A = 4; C, skip if A > 4") == 3
  expect count_mixes("step A, accepts 1; B, accepts 1; C, skip if A = 1, skip if B = 1") == 2
}

test "a step that's kept or skipped has no more codes to mix" {
  steps = "step A, accepts 1; B, accepts 1, skip if A = 1; C, skip if B = 1"
  expect count_mixes(steps) == 3
  expect count_mixes(steps, [:ran(0)]) == 2
  expect count_mixes(steps, [:ran(1)]) == 1
}

// A job with a step for each number, which has that many codes that are all told apart.
fn with_codes(counts: [Int]) -> Text {
  var steps = "step FIRST"
  for at, count in counts {
    steps.add("; S{at}, accepts {count - 1}")
    for code in 1..count { steps.add("; S{at}.{code}, skip if S{at} = {code}") }
  }

  steps
}

test "up to 1,000 mixes are followed" {
  expect count_mixes(with_codes([10, 10, 10])) == 1000
  expect count_mixes(with_codes([7, 11, 13])) is none
  expect count_mixes(with_codes(List.filled(100, 2))) is none
}
