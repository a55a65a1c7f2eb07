import ./deck

// Makes a board with a job of one step for each of these declarations.
fn board_of(declarations: [Text], initiators: Initiators = 9) -> Board {
  text = List.filled_by(declarations.size, at => "job J{at}\nstep S\n{declarations[at]}").join("\n")
  Board(deck.parse(text), initiators)
}

const verbs: List<Text> = ["reads", "extends", "creates", "deletes"]

test "two jobs share a file only if both just read it" {
  first = verbs[each(0..4)]
  second = verbs[each(0..4)]
  var board = board_of(["{first} F", "{second} F"])
  expect board.try_start(0) == :started
  if first == "reads" and second == "reads" {
    expect board.try_start(1) == :started
  } else {
    expect board.try_start(1) is :wait_for_job(0, Clash { file: "F", .. })
    board.end(0, has_finished: true)
    expect board.try_start(1) == :started
  }
}

test "temporary files of the same name are different files" {
  var board = board_of(["creates TEMP.T", "creates TEMP.T"])
  expect board.try_start(0) == :started and board.try_start(1) == :started
}

test "a reader doesn't overtake a writer that's waiting" {
  var board = board_of(["reads F", "creates F", "reads F"])
  expect board.try_start(0) == :started
  expect board.try_start(2) is :wait_for_job(1, _)
}

test "an unfinished job holds the later ones, unless both just read or just extend" {
  first = verbs[each(0..4)]
  second = verbs[each(0..4)]
  var board = board_of(["{first} F", "{second} F"])
  board.end(0, has_finished: false)
  if first == second and first is "reads" | "extends" {
    expect board.try_start(1) == :started
  } else {
    expect board.try_start(1) is :held_by(0, Clash { file: "F", .. })
  }
}

test "a job that reads and extends a file depends on its records" {
  var board = board_of(["extends F", "reads F\nextends F"])
  board.end(0, has_finished: false)
  expect board.try_start(1) is :held_by(0, _)
}

test "only a job that ran frees an initiator" {
  var board = board_of(["", "", ""], initiators: 1)
  expect board.try_start(0) == :started
  board.end(1, has_finished: true)
  expect board.try_start(2) == :wait_for_initiator
  board.end(0, has_finished: false)
  expect board.try_start(2) == :started
}
