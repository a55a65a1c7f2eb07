import file_details
import system { FakeDisk }
import ./data_folder
import ./deck

with Fs, Disk, FileInfo, FileControl = FakeDisk.new()

const steps = """
  job J
  step MAKE
    creates NEW TEMP.T
  step IDLE
    extends F
  step ADD
    extends F NEW
  step FAIL
  """

// Keeps the work of the job's first three steps, in which ADD adds `addition` to both of its files.
// Then it gives the test an empty workspace.
fn with_kept_work(before: Str?, addition: Str, then: fn(Workspace)) {
  data = io.Folder.open_or_create("data")
  data_folder.recover(data)
  if before is some(text) { data.save("F", text) }
  job = deck.parse(steps)[0]
  workspace = Workspace(data, job)
  watch = Watch.begin(workspace)

  workspace.prepare([])
  data.open_to_write(workspace.copy_of(0, "NEW")).add("made")
  data.open_to_write(workspace.copy_of(0, "TEMP.T")).add("scratch")
  made = workspace.outputs([])

  workspace.prepare([:ran(4), :skipped])
  for file in ["F", "NEW"] { data.open_to_write(workspace.copy_of(2, file)).add(addition) }
  file_details.set_metadata(data, workspace.copy_of(2, "NEW"), mode: 0o500)
  added = workspace.outputs([:ran(4), :skipped])

  history: List<Outcome> = [:ran(4), :skipped, :ran(0)]
  keep(workspace, 1, Work { watch, history, outputs: [made, [], added] })
  workspace.clear()
  then(workspace)
}

fn kept_steps(workspace: Workspace) -> List<KeptStep> {
  (find(workspace, 1) else panic("nothing was kept")).steps
}

test "kept work has its steps' codes and permanent files, and is only found on its night" {
  with_kept_work("old\n", "a\n", workspace => {
    expect find(workspace, 2) is none
    kept = kept_steps(workspace)
    expect history_of(kept) == [:ran(4), :skipped, :ran(0)]
    expect kept[2].statements == ["step ADD", "extends F NEW"]

    data = workspace.data
    saved = data.read(kept_path(1, workspace.job))
    expect not saved.contains("scratch") and not saved.contains("old\n")

    outputs = restore(workspace, 1, kept)
    expect outputs.map(step => step.map(output => (output.effect, output.got_newline)))
      == [[(:created(1), false)], [], [(:extended(1), false), (:extended(1), true)]]
    expect data.list_names(workspace.step_folder(0)) == ["NEW"]
    expect data.read_text(workspace.copy_of(0, "NEW")) == "made"
    expect data.read_text(workspace.copy_of(2, "NEW")) == "made\na\n"
    expect file_details.metadata_in(data, workspace.copy_of(2, "NEW"))?.mode == 0o500
  })
}

test "a kept addition goes after whatever the file holds now, with each record whole" {
  addition = each("", "a\nb\n", "a", "\n")
  now = each<Str?>(none, "", "x\ny\n", "x")
  with_kept_work(each<Str?>(none, "", "old\n", "old"), addition, workspace => {
    data = workspace.data
    if now is some(text) { data.save("F", text) } else { data.remove("F") }
    _ = restore(workspace, 1, kept_steps(workspace))

    newline = if now == "x" and not addition.is_empty() { "\n" } else { "" }
    expect data.read_text(workspace.copy_of(2, "F")) == "{now else ""}{newline}{addition}"
  })
}

test "kept work that's been cut short isn't taken for none, or for less" {
  with_kept_work("old\n", "a\n", workspace => {
    file = workspace.data.open_to_write(kept_path(1, workspace.job))
    for size in reverse 0..file.size() {
      file.resize(size)
      expect find(workspace, 1) fails io.Error { reason: :invalid, .. }
    }
  })
}
