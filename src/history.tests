import ./deck

test "each comparison has the earlier step's code on its left" {
  (symbol, expected) = each(
    ("=", [false, true, false]),
    ("!=", [true, false, true]),
    ("<", [true, false, false]),
    ("<=", [true, true, false]),
    (">", [false, false, true]),
    (">=", [false, true, true]),
  )

  step = deck.parse("job J\nstep A\nstep B\nskip if A {symbol} 4")[0].steps[1]
  codes: List<Code> = [3, 4, 5]
  expect codes.map(code => skip_reason(step, [:ran(code)]) is not none) == expected
  expect skip_reason(step, [:skipped]) is none
}

test "any one condition is enough to skip a step" {
  step = deck.parse("job J\nstep A\nstep B\nstep C\nskip if A > 0\nskip if B > 0")[0].steps[2]
  expect skip_reason(step, [:ran(0), :ran(0)]) is none
  expect skip_reason(step, [:ran(1), :ran(0)])?.step == 0
  expect skip_reason(step, [:skipped, :ran(1)])?.step == 1
}

test "a file is as the last step that ran and changed it left it" {
  job = deck.parse("job J\nstep A\ncreates F\nstep B\nextends F\nstep C\nreads F\ndeletes F")[0]
  expect current_version(job, [], "F") == :original
  expect current_version(job, [:ran(0), :ran(0)], "F") == :written_by(1)
  expect current_version(job, [:ran(0), :skipped], "F") == :written_by(0)
  expect current_version(job, [:ran(0), :ran(0), :ran(0)], "F") == :deleted_by(2)
  expect current_version(job, [:ran(0), :ran(0), :ran(0)], "G") == :original
}
