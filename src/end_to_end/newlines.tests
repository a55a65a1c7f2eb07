// Extending a file whose last record has no newline.
import server/scenarios { read_file, write_file }
import ./machine { run_night, with_deck }

test "a last record with no newline is given one before an addition" with scenarios {
  with_deck("job A\nstep S\nextends LEDGER\nrun add LEDGER bob", () => {
    write_file("data/LEDGER", "ann")
    log = run_night()
    expect read_file("data/LEDGER") == "ann\nbob\n"
    expect log.contains(
      "made an addition of 1 record to LEDGER, after a newline was supplied for its last one\n"
    )
  })
}

// Each true is a newline, and each false is a letter.
fn text_of(marks: [Bool], letter: Str) -> Text {
  marks.map(mark => if mark { "\n" } else { letter }).join("")
}

// MAKE copies START into the file, and each later step adds a piece. The last one fails once.
test "extending keeps each old record whole, and adds each new one once" (
  start: List<Bool>,
  pieces: [List<Bool>; 2],
  file_is_temporary: Bool,
) with scenarios {
  file = if file_is_temporary { "TEMP.F" } else { "F" }
  text = """
    job A
    step MAKE
      reads START
      creates {file}
      run copy START {file}
    step ADD0
      reads PIECE0
      extends {file} START
      run copy PIECE0 {file}; copy PIECE0 START
    step ADD1
      reads PIECE1
      extends {file} START
      run copy PIECE1 {file}; copy PIECE1 START; on 1 exit 1
    step KEEP
      reads {file}
      creates KEPT
      run copy {file} KEPT
    """

  before = text_of(start, "a")
  added = [text_of(pieces[0], "b"), text_of(pieces[1], "c")]
  with_deck(text, () => {
    write_file("data/START", before)
    for at, piece in added { write_file("data/PIECE{at}", piece) }
    log = run_night()

    after = read_file("data/START") else panic("the file has gone")
    expect after.lines() == before.lines() + added[0].lines() + added[1].lines()
    expect read_file("data/KEPT") == after
    if added.all(piece => piece.is_empty()) { expect after == before }
    for piece in added {
      count = piece.lines().size.with_noun("record", "records")
      expect log.contains("made an addition of {count} to START")
    }
  })
}
