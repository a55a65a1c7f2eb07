// The folder of permanent files, and the one way that they're changed.
//
// A finished job's changes are gathered in a draft, which has a folder `put` of new versions and a
// folder `remove` that names the files to delete. Renaming the draft into `ready` is the moment
// that the job counts as finished. Its changes are then applied, by this run or the next, and the
// emptied draft moves to `finished`, where finishes.stet reads it.
import io
import ./finishes
import ./history { Outcome, current_version }
import ./jobs { is_temporary }
import ./layout { Night, finished_folder, kept_folder, ready_folder, work_folder }
import ./permissions { owner_reads }
import ./workspace { Workspace, abandon }

// Completes the changes of a run that was killed, and throws away its unfinished jobs. The caller
// has to hold the folder's lock.
pub fn recover(data: io.Folder) {
  claim if succeeds {
    any io.Folder.list_names(_, folder) returned names {
      folder == ready_folder and every name in names { apply(name: name) returned _ }
    }
  }

  data.make_folders(ready_folder)
  data.make_folders(finished_folder)
  data.make_folders(kept_folder)
  names = data.list_names(ready_folder)
  for at, name in names {
    invariant every done in names[..at] { apply(name: done) returned _ }

    apply(data, name)
  }

  abandon(data, work_folder)
}

// Gathers the changes of a job whose steps are all done. This changes no permanent file.
pub fn draft(workspace: Workspace, history: [Outcome]) {
  require history.size <= workspace.job.steps.size
  claim before draft_file(_, given, file) { given == history and not is_temporary(file) }

  // The draft is synced once it has every permanent file that a step changes.
  claim if succeeds {
    io.Folder.sync_tree(path: workspace.draft_folder()) returned _
  }

  claim before draft_file(_, _, _) { io.Folder.sync_tree never called }
  claim before io.Folder.sync_tree(_, _) {
    every step in workspace.job.steps, file: Text {
      if step.changes(file) and not is_temporary(file) { draft_file(file: file) returned _ }
    }
  }

  data = workspace.data
  folder = workspace.draft_folder()
  data.make_folders("{folder}/put", durable: false)
  data.make_folders("{folder}/remove", durable: false)
  data.save("{folder}/fingerprint", finishes.fingerprint(workspace.job), durable: false)

  for file in workspace.job.permanent_files() { draft_file(workspace, history, file) }

  data.sync_tree(folder)
}

fn draft_file(workspace: Workspace, history: [Outcome], file: Text) {
  require history.size <= workspace.job.steps.size

  spec version = current_version(workspace.job, history, file)

  // The new version comes from the last step in the history that changed the file, and no other.
  claim before io.Folder.open(_, path) {
    version is :written_by(step) and path == workspace.copy_of(step, file)
  }

  claim if succeeds {
    (io.Folder.stage_with returned _) == (version is :written_by(_))
      and (io.Folder.save returned _) == (version is :deleted_by(_))
  }

  data = workspace.data
  folder = workspace.draft_folder()
  match current_version(workspace.job, history, file) {
    :original => {}
    :written_by(step) => {
      check_replaceable(data, file)

      // Staging gives the new version the old one's permissions. `mode` is for a file that's new.
      source = data.open(workspace.copy_of(step, file))
      mode = permissions.of(source) | owner_reads  // A draft has to be opened to be synced.
      data.stage_with(file, at: "{folder}/put/{file}", mode: mode, durable: false, add => {
        source.read_with(chunk => add(chunk))
      })
    }
    :deleted_by(_) => {
      check_replaceable(data, file)
      data.save("{folder}/remove/{file}", [], durable: false)
    }
  }
}

// It's too late to find a folder or a link in the way once the draft is ready.
fn check_replaceable(data: io.Folder, file: Str) {
  if data.stat(file) is some(stat) and stat.kind != :file { fail data.error(file, :not_file) }
}

// Makes the job's draft permanent. If this fails, the files may be half changed until `recover`
// has run, so no other job may start.
pub fn commit(workspace: Workspace, night: Night) {
  claim never uses files except [finishes.count, io.Folder.rename, apply]
  claim before apply(_, name) {
    (any finishes.count returned count {
      name == finishes.record_name(night, workspace.job, count)
    })
      and any io.Folder.rename(_, from, to, _, _) returned _ {
        from == workspace.draft_folder() and to == "{ready_folder}/{name}"
      }
  }

  claim if succeeds { apply returned _ }

  name =
    finishes.record_name(night, workspace.job, finishes.count(workspace.data, night, workspace.job))
  workspace.data.rename(workspace.draft_folder(), "{ready_folder}/{name}")
  apply(workspace.data, name)
}

// This is safe to repeat from any point.
fn apply(data: io.Folder, name: Str) {
  // A file is replaced whole, and is never added to, so doing this again can't add records again.
  claim never uses files except [files.read, io.Folder.rename, io.Folder.remove, io.Folder.sync]
  claim before io.Folder.rename(_, _, _, durable, _) {
    durable and io.Folder.sync(path: ready_folder) returned _
  }

  claim before io.Folder.remove(_, _, durable) {
    durable and io.Folder.sync(path: ready_folder) returned _
  }

  folder = "{ready_folder}/{name}"

  // An earlier run may have been killed before its rename was on the disk.
  data.sync(ready_folder)
  for file in data.list_names("{folder}/put") { data.rename("{folder}/put/{file}", file) }
  for file in data.list_names("{folder}/remove") { data.remove(file) }
  data.sync()
  data.rename(folder, "{finished_folder}/{name}")
}
