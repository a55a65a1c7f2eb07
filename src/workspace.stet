// A job's private files. Each step runs in a folder of its own, on copies of the files that it
// declares, and what it writes stays there. So undoing a step is just removing its folder.
//
// A process can outlive its step, if the helper that tracks it is killed. So no folder's path is
// ever used again, by a later try or a later run.
import clock { random_id }
import file_details
import io
import ./background { in_background }
import ./history { Outcome, current_version }
import ./jobs { Job, is_temporary }
import ./layout { work_folder }
import ./permissions { Permissions, owner_writes, private_folder }

// `id` tells it from the job's workspaces in other runs. `undone` counts each step's undone tries.
pub type Workspace {
  pub readonly data: read io.Folder,
  pub readonly job: read Job,
  id: Int,
  undone: Map<Size, Int> = Map(),
}

pub fn Workspace.new(data: io.Folder, job: Job) -> Workspace {
  Workspace { data, job, id: random_id(Int.max_value()) }
}

pub data MissingInput { file: Text }

// What a step did to a file that it creates or extends. Its own records begin at the byte `start`
// of its copy, after any that it was given to add to. `got_newline` says that the last of those had
// no newline, so one was supplied before the addition.
pub data Output { file: Text, effect: Effect, start: Size = 0, got_newline: Bool = false }

pub type Effect =
  | created(records: Int)
  | extended(records: Int)
  | overwritten  // It was to be extended, but it no longer begins with its old records.
  | removed      // It's no longer an ordinary file.

fn Workspace.job_folder(self) -> Text { "{work_folder}/{@job.name}.{@id.hex(16)}" }

pub fn Workspace.step_folder(self, step: Size) -> Text {
  "{@job_folder()}/{step}.{@undone.get(step) else 0}"
}

// The path of a step's own copy of a file.
pub fn Workspace.copy_of(self, step: Size, file: Text) -> Text { "{@step_folder(step)}/{file}" }

pub fn Workspace.draft_folder(self) -> Text { "{@job_folder()}/draft" }

pub fn Workspace.kept_draft(self) -> Text { "{@job_folder()}/kept" }

// Returns the path of the file as the history has left it, or none if there's no such file.
fn Workspace.locate(self, history: [Outcome], file: Text) -> Text? {
  match current_version(@job, history, file) {
    :written_by(step) => @copy_of(step, file)
    :deleted_by(_) => none
    :original => if not is_temporary(file) and @data.exists(file) { file } else { none }
  }
}

// Whether `path` is where the history has left the file. An undone step's copy never is.
spec fn Workspace.is_current(self, history: [Outcome], file: Text, path: Str) -> Bool {
  match current_version(@job, history, file) {
    :written_by(step) => step < history.size and path == @copy_of(step, file)
    :deleted_by(_) => false
    :original => not is_temporary(file) and path == file
  }
}

// Whether the file is known not to exist.
spec fn Workspace.is_absent(self, history: [Outcome], file: Text) -> Bool {
  match current_version(@job, history, file) {
    :written_by(_) => false
    :deleted_by(_) => true
    :original => is_temporary(file) or io.Folder.exists(path: file) returned false
  }
}

// Only the step's own folder is private, so that several users can share a data folder.
fn Workspace.make_step_folder(self, step: Size) {
  claim never uses files except [io.Folder.make_folders]

  @data.make_folders(@job_folder(), durable: false)
  @data.make_folders(@step_folder(step), mode: private_folder, durable: false)
}

// Sets up the next step's folder. It's private, since any of its files may be.
pub fn Workspace.prepare(self, history: [Outcome]) {
  require history.size < @job.steps.size
  claim never uses files except [io.Folder.make_folders, Workspace.prepare_file]
  claim before Workspace.prepare_file(_, given, _) { given == history }
  claim if succeeds {
    every file: Text {
      if @job.steps[history.size].uses(file) { Workspace.prepare_file(file: file) returned _ }
    }
  }

  @make_step_folder(history.size)
  files = @job.steps[history.size].files()
  prove every file: Text {
    if @job.steps[history.size].uses(file) { files.has(file) }
  }

  for file in files { @prepare_file(history, file) }
}

// A file that the step creates starts empty, unless it takes it in too, and so does one that it
// extends and that doesn't exist yet.
fn Workspace.prepare_file(self, history: [Outcome], file: Text) {
  require history.size < @job.steps.size
  claim never uses files except [files.read, io.Folder.copy_file, io.Folder.save, end_last_record]

  spec own_copy = @copy_of(history.size, file)
  spec is_extended = @job.steps[history.size].extends.has(file)

  // The copy of a file that the step extends is replaced by the current version, or is emptied if
  // there's none. So nothing is left of what an earlier try added.
  claim if succeeds and is_extended { io.Folder.copy_file returned _ or io.Folder.save returned _ }
  claim before io.Folder.copy_file(_, from, to, _) {
    to == own_copy and @is_current(history, file, from) and @job.steps[history.size].takes_in(file)
  }

  claim before io.Folder.save(_, to, records, _, _) {
    to == own_copy and records.is_empty() and if is_extended { @is_absent(history, file) }
  }

  claim before end_last_record(_, path) { is_extended and path == own_copy }

  // The step gets every file that it takes in, so none is deleted without its command having it.
  claim if succeeds and @job.steps[history.size].takes_in(file) {
    io.Folder.copy_file returned _ or @is_absent(history, file)
  }

  step = @job.steps[history.size]
  if step.takes_in(file) and @copy_in(history, file) { return }
  if step.reads.has(file) { fail MissingInput { file } }
  if step.creates.has(file) or step.extends.has(file) { @start_empty(history.size, file) }
}

// Gives the next step a copy of the file as the history has left it, ready to add to if the step
// extends it. Returns false if there's no such file.
fn Workspace.copy_in(self, history: [Outcome], file: Text) -> Bool {
  source = @locate(history, file) else return false
  path = @copy_of(history.size, file)
  @data.copy_file(source, path, durable: false)
  if @job.steps[history.size].extends.has(file) { end_last_record(@data, path) }
  true
}

fn Workspace.start_empty(self, step: Size, file: Text) {
  @data.save(@copy_of(step, file), [], durable: false)
}

// Makes the next step's copy of a file that it writes, without running it. `add_records` stands in
// for its command.
pub fn Workspace.restore(
  self,
  history: [Outcome],
  file: Text,
  mode: Permissions,
  add_records: fn(io.File) fails io.Error,
) -> Output {
  @make_step_folder(history.size)
  is_extended = @job.steps[history.size].extends.has(file)
  if not (is_extended and @copy_in(history, file)) { @start_empty(history.size, file) }

  path = @copy_of(history.size, file)
  edit_copy(@data, path, own_copy => add_records(own_copy))
  file_details.set_metadata(@data, path, mode: mode)
  output = @output(history, file)
  if output.effect is :overwritten | :removed { fail @data.error(file, :changed) }
  output
}

// Supplies a missing final newline, so that what a command adds begins a record of its own.
fn end_last_record(data: io.Folder, path: Str) {
  if ends_mid_record(data.open(path)) { edit_copy(data, path, file => file.add("\n")) }
}

// Changes a step's copy of a file, even if it's read-only.
fn edit_copy(data: io.Folder, path: Str, change: fn(io.File) fails io.Error) {
  mode = file_details.metadata_of(data.open(path)).mode
  file_details.set_metadata(data, path, mode: mode | owner_writes)
  change(data.open_to_write(path, durable: false))
  file_details.set_metadata(data, path, mode: mode)
}

fn ends_mid_record(file: io.File) -> Bool {
  size = file.size()
  size > 0 and file.read_exact(size - 1, 1) is not some(['\n'])
}

// Looks at what the next step has written, once its command has ended. The command may have locked
// its own folder, so that's unlocked first. A file that got a newline and no records is put back.
pub fn Workspace.outputs(self, history: [Outcome]) -> List<Output> {
  _ = unlock(@data, @step_folder(history.size))
  step = @job.steps[history.size]
  step.files().filter(file => step.writes(file)).map(file => @output(history, file))
}

fn Workspace.output(self, history: [Outcome], file: Text) -> Output {
  path = @copy_of(history.size, file)
  if @data.stat(path)?.kind != :file { return Output { file, effect: :removed } }

  written = @data.open(path)
  if @job.steps[history.size].creates.has(file) {
    return Output { file, effect: :created(count_records(written, 0)) }
  }

  source = @locate(history, file) else return addition(file, written, 0)
  start = @data.open(source)
  old_size = shared_start(written, start) else return Output { file, effect: :overwritten }
  if not ends_mid_record(start) { return addition(file, written, old_size) }
  if written.read_exact(old_size, 1) is some([byte]) and byte != '\n' {
    return Output { file, effect: :overwritten }
  }

  added = count_records(written, old_size + 1)
  if added > 0 {
    return Output { file, effect: :extended(added), start: old_size + 1, got_newline: true }
  }

  edit_copy(@data, path, own_copy => own_copy.resize(old_size))
  Output { file, effect: :extended(0), start: old_size }
}

fn addition(file: Text, written: io.File, start: Size) -> Output {
  Output { file, effect: :extended(count_records(written, start)), start }
}

// Returns the size of `start`, if the file begins with all of it.
fn shared_start(file: io.File, start: io.File) -> Size? {
  var size: Size = 0, matches = true
  start.read_with(chunk => {
    matches = matches and file.read_exact(size, chunk.size) == chunk
    size += chunk.size
  })

  if matches { size } else { none }
}

// A record is a line. The last one counts even if it was cut short.
fn count_records(file: io.File, from: Size) -> Int {
  var whole = 0, is_mid_record = false
  file.read_with(at: from, chunk => {
    whole += chunk.count(byte => byte == '\n')
    if chunk.last() is some(byte) { is_mid_record = byte != '\n' }
  })

  if is_mid_record { whole + 1 } else { whole }
}

// Removes all but a step's outputs from its folder. Returns the names that it didn't declare.
pub fn Workspace.tidy(self, at: Size) -> List<Text> {
  step = @job.steps[at]
  extras = @data.list_names(@step_folder(at)).filter(name => not step.writes(name))
  for name in extras { discard(@data, "{@step_folder(at)}/{name}") }

  extras.filter(name => not step.files().has(name))
}

// Removes every temporary file that the history has written. Returns those that were still in use.
pub fn Workspace.lose_temporary_files(self, history: [Outcome]) -> List<Text> {
  var lost = List<Text>()
  for at in 0..history.size {
    for file in @job.steps[at].files().filter(file => is_temporary(file)) {
      path = @copy_of(at, file)
      if not @data.exists(path) { continue }
      @data.remove(path, durable: false)
      if current_version(@job, history, file) == :written_by(at) { lost.push(file) }
    }
  }

  lost
}

// The step's next try gets another folder.
pub fn Workspace.undo(edit self, step: Size) {
  folder = @step_folder(step)
  @undone.increment(step)
  in_background(() => abandon(@data, folder))
}

pub fn Workspace.clear(self) { discard(@data, @job_folder()) }

// Removes work that nothing will use again. If a leftover process keeps making files there, the
// rest is left for a later run to remove.
pub fn abandon(data: io.Folder, path: Str) {
  discard(data, path) catch io.Error { reason: :not_empty, .. } {}
}

// Removes whatever a command has left at this path, even if it has locked folders there, as
// unpacking an archive can.
fn discard(data: io.Folder, path: Str) {
  data.remove_tree(path, durable: false) catch io.Error { reason: :denied, .. } {
    if unlock(data, path) { _ = data.walk(path, below => unlock(data, "{path}/{below}")) }
    data.remove_tree(path, durable: false)
  }
}

// Gives the owner all rights to a folder. Returns false if there's no folder at that path.
fn unlock(data: io.Folder, path: Str) -> Bool {
  found = file_details.metadata_in(data, path) else return false
  if found.kind != :folder { return false }
  if found.mode & private_folder != private_folder {
    file_details.set_metadata(data, path, mode: private_folder)
  }

  true
}
