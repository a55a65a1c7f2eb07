import system { FakeDisk }
import ./deck

with Fs, Disk, FileInfo, FileControl = FakeDisk.new()

// Gives the test a job with these steps, and a data folder in which F has one record.
fn with_workspace(steps: Str, work: fn(Workspace)) {
  data = io.Folder.open_or_create("data")
  data.save("F", "old\n")
  job = deck.parse("job J\n{steps}")[0]
  work(Workspace(data, job))
}

test "a step gets the files that it declares, and no others" {
  with_workspace("step A\nreads F\ncreates G\nextends H\ndeletes I", workspace => {
    data = workspace.data
    for file in ["G", "I", "OTHER"] { data.save(file, "stale\n") }
    workspace.prepare([])

    folder = workspace.step_folder(0)
    files = data.list_names(folder).map(name => "{name}={data.read_text("{folder}/{name}")}")
    expect files == ["F=old\n", "G=", "H="]

    data.save("{folder}/STRAY", "")
    expect workspace.tidy(0) == ["STRAY"]
    expect data.list_names(folder) == ["G", "H"]
  })
}

test "a command gets each permanent file that its step deletes, as the steps before it left it" {
  steps =
    "step A\ncreates G TEMP.T\ndeletes H\nstep B\ncreates I\ndeletes F G H I J TEMP.T\nrun true"
  with_workspace(steps, workspace => {
    data = workspace.data
    for file in ["G", "H", "I"] { data.save(file, "stale\n") }
    workspace.prepare([])
    for file in ["G", "TEMP.T"] { data.save(workspace.copy_of(0, file), "new\n") }
    workspace.prepare([:ran(0)])

    folder = workspace.step_folder(1)
    files = data.list_names(folder).map(name => "{name}={data.read_text("{folder}/{name}")}")
    expect files == ["F=old\n", "G=new\n", "I=stale\n"]

    data.remove("{folder}/F")
    expect workspace.outputs([:ran(0)]).is_empty() and workspace.tidy(1).is_empty()
  })
}

test "a step can't read a file that's missing or deleted" {
  with_workspace("step A\nreads G\ndeletes F\nstep B\nreads F", workspace => {
    expect workspace.prepare([]) fails MissingInput { file: "G" }
    expect workspace.prepare([:ran(0)]) fails MissingInput { file: "F" }
    workspace.prepare([:skipped])
  })
}

test "an extended file has to keep its old records" {
  (contents, effect, start) = each(
    ("old\n", Effect.extended(0), 4),
    ("old\na\nb", Effect.extended(2), 4),
    ("new\na\n", Effect.overwritten, 0),
    ("ol", Effect.overwritten, 0),
  )

  with_workspace("step A\nextends F", workspace => {
    workspace.prepare([])
    workspace.data.save("{workspace.step_folder(0)}/F", contents)
    expect workspace.outputs([]) == [Output { file: "F", effect, start }]

    workspace.data.remove("{workspace.step_folder(0)}/F")
    expect workspace.outputs([]) == [Output { file: "F", effect: :removed }]
  })
}

test "a newline that was supplied has to stay, unless nothing is added" {
  (contents, effect, start, got_newline, kept) = each(
    ("old\n", Effect.extended(0), 3, false, "old"),
    ("old", Effect.extended(0), 3, false, "old"),
    ("old\na\nb", Effect.extended(2), 4, true, "old\na\nb"),
    ("old\n\n", Effect.extended(1), 4, true, "old\n\n"),
    ("older\n", Effect.overwritten, 0, false, "older\n"),
  )

  with_workspace("step A\nextends F", workspace => {
    data = workspace.data
    data.save("F", "old")
    mode = each(0o644, 0o444)
    file_details.set_metadata(data, "F", mode: mode)
    workspace.prepare([])

    path = workspace.copy_of(0, "F")
    expect data.read_text(path) == "old\n" and data.read_text("F") == "old"
    data.stage(path, contents, at: "NEW")
    data.rename("NEW", path)
    expect workspace.outputs([]) == [Output { file: "F", effect, start, got_newline }]
    expect data.read_text(path) == kept
    expect file_details.metadata_in(data, path)?.mode == mode
  })
}

test "a file that's only read, or read and created, is given no newline" {
  with_workspace("step A\nreads F\n{each("", "creates F")}", workspace => {
    workspace.data.save("F", "old")
    workspace.prepare([])
    _ = workspace.outputs([])
    expect workspace.data.read_text(workspace.copy_of(0, "F")) == "old"
  })
}

test "one changed byte is found anywhere in a large extended file" {
  size = 1_000_000
  with_workspace("step A\nextends F", workspace => {
    var records = List.filled(size, u8('\n'))
    workspace.data.save("F", records)
    workspace.prepare([])

    records[each(0, size / 2, size - 1)] = 'x'
    workspace.data.save(workspace.copy_of(0, "F"), records)
    expect workspace.outputs([]) == [Output { file: "F", effect: :overwritten }]
  })
}

test "a step that's undone starts again from the same records, in another folder" {
  with_workspace("step A\nextends F\nstep B\nextends F", first => {
    var workspace = copy first
    data = workspace.data
    workspace.prepare([])
    data.save("{workspace.step_folder(0)}/F", "old\na\n")
    workspace.prepare([:ran(0)])
    data.save("{workspace.step_folder(1)}/F", "old\na\nb\n")

    workspace.undo(1)
    workspace.prepare([:ran(0)])
    expect data.read_text("{workspace.step_folder(1)}/F") == "old\na\n"
    expect data.read_text("F") == "old\n" and not data.exists(first.step_folder(1))
  })
}
