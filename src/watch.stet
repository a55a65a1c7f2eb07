// Notices when a file that a job would replace or delete is changed from outside. Other jobs can't
// be the cause, since the job holds its files from start to end.
//
// Comparing two runs' watches also tells what has changed between them, whoever was the cause.
import bytes { Bytes }
import file_details
import io
import system { FileTime }
import ./history { Outcome, current_version }
import ./jobs { Job }
import ./restart
import ./workspace { Workspace }

// How each permanent file that a step declares was, when the job started.
pub type Watch { at_start: Map<Text, Sighting> }

pub Watch is Bytes

data Sighting { metadata: Metadata? }

// The part of a file's metadata that tells whether it has been edited. It's saved with kept work.
data Metadata {
  device: Int,
  inode: Int,
  size: Int,
  modified: FileTime,
  changed: FileTime,
  mode: Int,
  user: Int,
  group: Int,
  links: Int,
}

pub type Change = edited | made | removed

// What has happened to each file that has changed.
pub type Changes = Map<Text, Change>

// Each of `changes` is a clause, such as "LEDGER has been edited".
pub data ChangedOutside { changes: List<Text> }

pub fn Watch.begin(workspace: Workspace) -> Watch {
  files = workspace.job.permanent_files()
  Watch { at_start: Map.of(files, file => (copy file, look_at(workspace.data, file))) }
}

// What has happened between the starts of two watches, to the files that both have.
pub fn Watch.changes_since(self, earlier: Watch) -> Changes {
  var changes = Changes()
  for file, now in @at_start {
    before = earlier.at_start.get(file) else continue
    if change_between(before, now) is some(change) { changes[file] = change }
  }

  changes
}

fn look_at(data: io.Folder, file: Str) -> Sighting {
  found = file_details.metadata_in(data, file) else return Sighting { metadata: none }
  metadata = Metadata {
    device: found.device,
    inode: found.inode,
    size: found.size,
    modified: found.modified,
    changed: found.changed,
    mode: found.mode,
    user: found.user,
    group: found.group,
    links: found.links,
  }

  Sighting { metadata }
}

// Fails if any of these files has been changed from outside, and the job would save over that.
pub fn Watch.check(self, workspace: Workspace, history: [Outcome], files: [Text]) {
  var changes = List<Text>()
  for file in files {
    before = @at_start.get(file) else continue
    change = change_between(before, look_at(workspace.data, file)) else continue
    if would_change(workspace.job, history, file) { changes.push("{file} has been {change.name}") }
  }

  if not changes.is_empty() { fail ChangedOutside { changes } }
}

pub fn Watch.check_all(self, workspace: Workspace, history: [Outcome]) {
  @check(workspace, history, @at_start.keys())
}

// A step that may yet be skipped doesn't count until it runs.
fn would_change(job: Job, history: [Outcome], file: Text) -> Bool {
  current_version(job, history, file) is not :original or job.steps[history.size..].any(step => {
    step.changes(file) and restart.is_sure_to_run(job, step, history)
  })
}

fn change_between(before: Sighting, after: Sighting) -> Change? {
  match (before.metadata, after.metadata) {
    (none, none) => none
    (none, some(_)) => :made
    (some(_), none) => :removed
    (some(first), some(second)) => if is_edited(first, second) { :edited } else { none }
  }
}

fn is_edited(before: Metadata, after: Metadata) -> Bool {
  if (before.device, before.inode) != (after.device, after.inode) { return true }
  if (before.size, before.modified) != (after.size, after.modified) { return true }

  // An edit can put `modified` back, but not `changed`. A chmod, a chown or a new link moves that
  // too, and loses nothing.
  before.changed != after.changed
    and (before.mode, before.user, before.group, before.links)
      == (after.mode, after.user, after.group, after.links)
}
