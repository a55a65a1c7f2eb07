// Keeps the good steps of a job that's given up, so that a later run can go on from them, and
// removes them once no run would.
//
// All of a job's kept work is in one file, so it's replaced or removed whole. That file has the
// records that each step wrote, then a Contents that describes them, and then its position.
import bytes { Bytes }
import io
import ./history { Outcome }
import ./jobs { Job, is_temporary }
import ./layout { Night, finished_folder, kept_folder, latest_night, night_and_job, night_of }
import ./permissions { Permissions, private_file }
import ./watch { Watch }
import ./workspace { Output, Workspace }

const position_bytes = 8

// What a job has done since `watch` began. `outputs` has what each step in the history wrote.
pub data Work { watch: Watch, history: List<Outcome>, outputs: List<List<Output>> }

pub data Contents { watch: Watch, steps: List<KeptStep> }

pub Contents is Bytes { is_saved = true }

pub data KeptStep { name: Text, statements: List<Text>, outcome: Outcome, files: List<Piece> }

// Where the records are that a step wrote to a permanent file. If it extended the file, they're
// just the addition, which can go after whatever the file holds later.
pub data Piece { file: Text, mode: Permissions, at: Size, size: Size }

pub fn history_of(steps: [KeptStep]) -> List<Outcome> {
  claim result.size == steps.size and every at, step in steps { result[at] == step.outcome }

  steps.map(step => step.outcome)
}

fn kept_path(night: Night, job: Job) -> Text { "{kept_folder}/{night_and_job(night, job)}" }

// Saves the work, in place of any that the job has kept on this night.
pub fn keep(workspace: Workspace, night: Night, work: Work) {
  data = workspace.data
  data.save_with(workspace.kept_draft(), mode: private_file, durable: false, add => {
    var steps = List<KeptStep>(), position: Size = 0
    for at, outcome in work.history {
      var pieces = List<Piece>()
      for output in work.outputs[at] {
        if is_temporary(output.file) { continue }
        source = data.open(workspace.copy_of(at, output.file))
        mode = permissions.of(source)
        var size: Size = 0
        source.read_with(at: output.start, chunk => {
          add(chunk)
          size += chunk.size
        })

        pieces.push(Piece { file: output.file, mode, at: position, size })
        position += size
      }

      step = workspace.job.steps[at]
      steps.push(KeptStep { name: step.name, statements: step.statements, outcome, files: pieces })
    }

    add(bytes.encode(Contents { watch: work.watch, steps }))
    add(u64(position).be_bytes())
  })

  data.rename(workspace.kept_draft(), kept_path(night, workspace.job))
}

// Returns none if the job has kept nothing on this night.
pub fn find(workspace: Workspace, night: Night) -> Contents? {
  path = kept_path(night, workspace.job)
  file = workspace.data.open(path) catch io.Error { reason: :missing, .. } { return none }
  contents = read_contents(file) else fail file.error(:invalid)
  contents
}

fn read_contents(file: io.File) -> Contents? {
  end = try Size.of(file.size() - position_bytes)
  last_bytes = try file.read_exact(end, position_bytes)
  position = try Size.of(try last_bytes.be64(0))
  if position > end { return none }
  bytes.try_decode<Contents>(try file.read_exact(position, end - position))
}

// Sets up an empty workspace as if these steps had just run on the files as they are now, but had
// left no temporary file. Returns what each one wrote. The kept work stays as it is.
pub fn restore(workspace: Workspace, night: Night, steps: [KeptStep]) -> List<List<Output>> {
  history = history_of(steps)
  var outputs = List<List<Output>>()
  for at, step in steps {
    outputs.push(step.files.map(piece => {
      kept = workspace.data.open(kept_path(night, workspace.job))
      workspace.restore(history[..at], piece.file, piece.mode, own_copy => {
        kept.read_with(at: piece.at, max_bytes: piece.size, chunk => own_copy.add(chunk))
      })
    }))
  }

  outputs
}

// Removes the work that's of no more use, now that this job has been saved.
pub fn remove_spent_by(workspace: Workspace, night: Night) {
  remove_spent(workspace.data, [night_and_job(night, workspace.job)])
}

// Does the same for every job that has finished, in case an earlier run didn't get to it.
pub fn remove_all_spent(data: io.Folder) { remove_spent(data, data.list_names(finished_folder)) }

// Removes the work that these finished jobs have kept, and all that was kept on earlier nights.
fn remove_spent(data: io.Folder, finished: [Text]) {
  latest = latest_night(finished) else return
  names = Set.of(finished)
  for name in data.list_names(kept_folder) {
    if names.has(name) or (night_of(name) is some(night) and night < latest) {
      data.remove("{kept_folder}/{name}", durable: false)
    }
  }
}
