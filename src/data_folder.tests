import system { FakeDisk }
import ./deck
import ./jobs { Job }

with Fs, Disk, FileInfo, FileControl = FakeDisk.new()

fn open_data() -> io.Folder {
  data = io.Folder.open_or_create("data")
  recover(data)
  data
}

fn sample_job() -> Job {
  deck.parse("job J\nstep A\nextends LEDGER\ncreates REPORT TEMP.T\ndeletes CARDS")[0]
}

fn finish_job(data: io.Folder) {
  job = sample_job()
  workspace = Workspace(data, job)
  workspace.prepare([])
  data.save("{workspace.step_folder(0)}/LEDGER", "old\nnew\n", durable: false)
  draft(workspace, [:ran(0)])
  commit(workspace, 1)
}

fn contents(data: io.Folder) -> List<Text> {
  names = data.list_names().filter(name => name != ".restart")
  names.map(name => "{name}={data.read_text(name)}")
}

test "after a power cut, a job has finished with all of its changes, or has made none" {
  changes = each(0..=60)
  first = open_data()
  first.save("CARDS", "card\n")
  first.save("LEDGER", "old\n")

  Disk.power_loss_after = changes
  was_cut_off = {
    finish_job(first)
    false
  } catch _ {
    true
  }

  if changes == 60 { expect not was_cut_off }  // So every change was tried.
  Disk.restart(each(0..6))

  data = open_data()
  if finishes.has_finished(data, 1, sample_job()) {
    expect contents(data) == ["LEDGER=old\nnew\n", "REPORT="]
  } else {
    expect was_cut_off and contents(data) == ["CARDS=card\n", "LEDGER=old\n"]
  }

  expect not finishes.has_finished(data, 2, sample_job()) and not data.exists(work_folder)
}

test "after a power cut, a job that's saved again has finished, with all of that or none" {
  changes = each(0..=60)
  earlier_finishes = each(1, 2)
  first = open_data()
  for _ in 0..earlier_finishes { finish_job(first) }
  first.save("CARDS", "card\n")
  first.save("LEDGER", "old\n")
  first.remove("REPORT")

  Disk.power_loss_after = changes
  was_cut_off = {
    finish_job(first)
    false
  } catch _ {
    true
  }

  if changes == 60 { expect not was_cut_off }  // So every change was tried.
  Disk.restart(each(0..6))

  data = open_data()
  expect finishes.has_finished(data, 1, sample_job())
    and finishes.refusal(data, 1, [sample_job()]) is none
  if finishes.count(data, 1, sample_job()) == earlier_finishes + 1 {
    expect contents(data) == ["LEDGER=old\nnew\n", "REPORT="]
  } else {
    expect was_cut_off and contents(data) == ["CARDS=card\n", "LEDGER=old\n"]
  }
}

test "a folder in a file's place is found before anything has changed" {
  data = open_data()
  folder = each("CARDS", "REPORT")
  data.make_folders(folder)
  expect finish_job(data) fails io.Error { reason: :not_file, .. }
  expect open_data().list_names() == [".restart", folder]
}
