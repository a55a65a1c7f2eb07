// The folder of permanent files, and the one way that they're changed.
//
// A finished job's changes are gathered in a draft, which has a folder `put` of new versions and a
// folder `remove` that names the files to delete. Renaming the draft into `ready` is the moment
// that the job counts as finished. Its changes are then applied, by this run or the next, and the
// emptied draft moves to `finished`, where it keeps the job from being run twice in one night.
import io
import ./history { Outcome, current_version }
import ./jobs { Job, is_temporary }
import ./workspace { Workspace, work_folder }

const ready_folder = ".restart/ready"
const finished_folder = ".restart/finished"

pub type Night = Int where it >= 1

// Completes the changes of a run that was killed, and throws away its unfinished jobs. The caller
// has to hold the folder's lock.
pub fn recover(data: io.Folder) {
  data.make_folders(ready_folder)
  data.make_folders(finished_folder)
  for name in data.list_names(ready_folder) { apply(data, name) }
  data.remove_tree(work_folder, durable: false)
}

fn draft_name(night: Night, job: Job) -> Text { "{night}.{job.name}" }

pub fn has_finished(data: io.Folder, night: Night, job: Job) -> Bool {
  data.exists("{finished_folder}/{draft_name(night, job)}")
}

// Gathers the changes of a job whose steps are all done. This changes no permanent file.
pub fn draft(workspace: Workspace, history: [Outcome]) {
  data = workspace.data
  folder = workspace.draft_folder()
  data.make_folders("{folder}/put", durable: false)
  data.make_folders("{folder}/remove", durable: false)
  for file in workspace.job.files().filter(file => not is_temporary(file)) {
    match current_version(workspace.job, history, file) {
      :original => {}
      :written_by(step) => {
        check_replaceable(data, file)

        // Staging a copy gives the new version the old one's permissions.
        version = data.open(workspace.copy_of(step, file))
        data.stage_with(file, at: "{folder}/put/{file}", durable: false, add => {
          version.read_with(chunk => add(chunk))
        })
      }
      :deleted_by(_) => {
        check_replaceable(data, file)
        data.save("{folder}/remove/{file}", [], durable: false)
      }
    }
  }

  data.sync_tree(folder)
}

// It's too late to find a folder or a link in the way once the draft is ready.
fn check_replaceable(data: io.Folder, file: Str) {
  if data.stat(file) is some(stat) and stat.kind != :file { fail data.error(file, :not_file) }
}

// Makes the job's draft permanent. If this fails, the files may be half changed until `recover`
// has run, so no other job may start.
pub fn commit(workspace: Workspace, night: Night) {
  name = draft_name(night, workspace.job)
  workspace.data.rename(workspace.draft_folder(), "{ready_folder}/{name}")
  apply(workspace.data, name)
}

// This is safe to repeat from any point.
fn apply(data: io.Folder, name: Str) {
  folder = "{ready_folder}/{name}"

  // An earlier run may have been killed before its rename was on the disk.
  data.sync(ready_folder)
  for file in data.list_names("{folder}/put") { data.rename("{folder}/put/{file}", file) }
  for file in data.list_names("{folder}/remove") { data.remove(file) }
  data.sync()
  data.rename(folder, "{finished_folder}/{name}")
}
