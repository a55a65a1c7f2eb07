// The permissions of saved files, work files and kept work, and folders that a step has locked.
import unix
import server/scenarios { read_file, read_file_bytes, run_command, start_command, wait, write_file }
import ./machine { file_paths, mode_of, run_night, set_mode, with_deck, work_folders }

test "a read-only folder that a step leaves behind stops no job and no night" with scenarios {
  text = """
    job UNPACK
    step S
      extends LEDGER
      run mkdir KIT/DOCS; chmod 555 KIT; add LEDGER unpacked
    """

  with_deck(text, () => {
    first = run_command("deck data")
    expect run_command("deck data --night 2").stderr == ""
    expect first.stdout.contains("KIT is thrown away")
    expect read_file("data/LEDGER") == "old\nunpacked\nunpacked\n"
  })
}

test "however a step locks its folders, the night goes on and leaves no work files" with scenarios {
  lock = "chmod {each("555", "333", "666", "000")} {each(".", "KIT", "KIT/DOCS")}"
  text = """
    job A
    step MAKE
      creates TEMP.T
      run mkdir KIT/DOCS/OLD; {lock}
    step POST
      reads TEMP.T
      extends LEDGER
      run add LEDGER a; mkdir KIT/DOCS/OLD; {lock}; sleep 60; on 1 exit 1
    """

  with_deck(text, () => {
    if each<unix.SignalKind?>(none, :term, :kill) is some(signal) {
      process = start_command("deck data")
      wait(30s)
      process.signal(signal)
      expect process.wait_for_exit(10s) is not none
      expect not process.stdout().contains("weren't removed")
    }

    expect run_night().contains("RESTART 1 of 2 is at MAKE")
    expect read_file("data/LEDGER") == "old\na\n"
    expect work_folders().is_empty()
  })
}

test "a new file has the permissions that its step left, and an old one keeps its own"
    with scenarios {
  old_mode = each<Int?>(none, 0o600, 0o664, 0o755)
  left = each(0o600, 0o640, 0o644, 0o700, 0o755)
  first = "step S\n{each("creates", "extends")} F\nrun chmod {left.to_radix(8, 3)} F"
  with_deck("job A\n{first}\nstep T\n{each("reads", "extends")} F", () => {
    if old_mode is some(mode) {
      write_file("data/F", "old\n")
      set_mode("data/F", mode)
    }

    _ = run_night()
    expect mode_of("data/F") == (old_mode else left)
  })
}

// Whether anyone but its owner could get from the data folder to this file, and read it.
fn is_exposed(path: Str) -> Bool {
  names = path.split('/').list()
  for depth in 1..=names.size {
    mode = mode_of(names[..depth].join("/")) else panic("the file has gone")
    rights = if depth == names.size { 0o044 } else { 0o011 }
    if mode & rights == 0 { return false }
  }

  true
}

test "a private file's records stay private while a job works on them" with scenarios {
  uses = each("creates LEDGER", "extends LEDGER", "reads LEDGER\ncreates LEDGER")
  with_deck("job A\nstep S\n{uses}\nrun add LEDGER secret; sleep 60", () => {
    set_mode("data/LEDGER", 0o600)
    process = start_command("deck data")
    wait(30s)
    paths = file_paths()
    copies = paths.filter(path => read_file(path)?.ends_with("secret\n") == true)
    expect not copies.is_empty() and is_exposed("data/CARDS")
    expect not copies.any(path => is_exposed(path))
    expect process.wait_for_exit(1m) == 0
  })
}

test "kept work is as private as a step's folder" with scenarios {
  uses = each("creates LEDGER", "extends LEDGER", "creates NEW\nextends LEDGER")
  with_deck("job A\nstep S\n{uses}\nrun add LEDGER secret\nstep T\nreads MISSING", () => {
    _ = run_night(exit_code: 1)
    paths = file_paths().filter(path => path != "deck")
    copies = paths.filter(path => read_file_bytes(path)?.contains("secret\n") == true)
    expect not copies.is_empty() and not copies.any(path => is_exposed(path))
  })
}
