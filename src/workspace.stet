// A job's private files. Each step runs in a folder of its own, on copies of the files that it
// declares, and what it writes stays there. So undoing a step is just removing its folder.
import io
import ./history { Outcome, current_version }
import ./jobs { Job, is_temporary }

// Where the workspaces are, inside the data folder.
pub const work_folder = ".restart/work"

pub data Workspace { data: read io.Folder, job: read Job }

pub data MissingInput { file: Text }

// What a step did to a file that it creates or extends.
pub data Output { file: Text, effect: Effect }

pub type Effect =
  | created(records: Int)
  | extended(records: Int)
  | overwritten  // It was to be extended, but it no longer begins with its old records.
  | removed      // It's no longer an ordinary file.

fn Workspace.job_folder(self) -> Text { "{work_folder}/{@job.name}" }

pub fn Workspace.step_folder(self, step: Size) -> Text { "{@job_folder()}/{step}" }

pub fn Workspace.draft_folder(self) -> Text { "{@job_folder()}/draft" }

// Returns the path of the file as the history has left it, or none if there's no such file.
fn Workspace.locate(self, history: [Outcome], file: Text) -> Text? {
  match current_version(@job, history, file) {
    :written_by(step) => "{@step_folder(step)}/{file}"
    :deleted_by(_) => none
    :original => if not is_temporary(file) and @data.exists(file) { file } else { none }
  }
}

// Sets up the next step's folder. A file that it creates starts empty, unless it reads it too, and
// so does one that it extends and that doesn't exist yet.
pub fn Workspace.prepare(self, history: [Outcome]) {
  step = @job.steps[history.size]
  folder = @step_folder(history.size)
  @data.make_folders(folder, durable: false)
  for file in step.files() {
    if step.inputs().has(file) and @locate(history, file) is some(source) {
      @data.copy_file(source, "{folder}/{file}", durable: false)
    } else if step.reads.has(file) {
      fail MissingInput { file }
    } else if step.creates.has(file) or step.extends.has(file) {
      @data.save("{folder}/{file}", [], durable: false)
    }
  }
}

// Looks at what the next step has written, once its command has ended.
pub fn Workspace.outputs(self, history: [Outcome]) -> List<Output> {
  step = @job.steps[history.size]
  step.files()
    .filter(file => step.writes(file))
    .map(file => { Output { file, effect: @effect_on(history, file) } })
}

fn Workspace.effect_on(self, history: [Outcome], file: Text) -> Effect {
  path = "{@step_folder(history.size)}/{file}"
  if @data.stat(path)?.kind != :file { return :removed }

  written = @data.open(path)
  if @job.steps[history.size].creates.has(file) { return :created(count_records(written, 0)) }

  source = @locate(history, file) else return :extended(count_records(written, 0))
  old_size = shared_start(written, @data.open(source)) else return :overwritten
  :extended(count_records(written, old_size))
}

// Returns the size of `start`, if the file begins with all of it.
fn shared_start(file: io.File, start: io.File) -> Size? {
  var size: Size = 0, matches = true
  start.read_with(chunk => {
    matches = matches and file.read_exact(size, chunk.size) == chunk
    size += chunk.size
  })

  if matches { size } else { none }
}

// A record is a line. The last one counts even if it was cut short.
fn count_records(file: io.File, from: Size) -> Int {
  var whole = 0, is_mid_record = false
  file.read_with(at: from, chunk => {
    whole += chunk.count(byte => byte == '\n')
    if chunk.last() is some(byte) { is_mid_record = byte != '\n' }
  })

  if is_mid_record { whole + 1 } else { whole }
}

// Removes all but a step's outputs from its folder. Returns the names that it didn't declare.
pub fn Workspace.tidy(self, at: Size) -> List<Text> {
  step = @job.steps[at]
  extras = @data.list_names(@step_folder(at)).filter(name => not step.writes(name))
  for name in extras {
    @data.remove_tree("{@step_folder(at)}/{name}", durable: false)
  }

  extras.filter(name => not step.files().has(name))
}

// Removes every temporary file that the history has written. Returns those that were still in use.
pub fn Workspace.lose_temporary_files(self, history: [Outcome]) -> List<Text> {
  var lost = List<Text>()
  for at in 0..history.size {
    for file in @job.steps[at].files().filter(file => is_temporary(file)) {
      path = "{@step_folder(at)}/{file}"
      if not @data.exists(path) { continue }
      @data.remove(path, durable: false)
      if current_version(@job, history, file) == :written_by(at) { lost.push(file) }
    }
  }

  lost
}

pub fn Workspace.undo(self, step: Size) { @data.remove_tree(@step_folder(step), durable: false) }

pub fn Workspace.clear(self) { @data.remove_tree(@job_folder(), durable: false) }
