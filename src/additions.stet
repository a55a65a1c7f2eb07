// Keeps a rerun from adding a job's records to a file that may still have those it added before.
//
// Records can't be told apart by their bytes, since a command may sort or edit them. So this goes
// by what steps declare: whatever a step reads may end up in each file that it writes.
import ./history { Outcome }
import ./jobs { Job, Step, is_temporary }
import ./workspace { Output }

// How one step moves records. It drops the old contents of the files in `clears`, and adds records
// to those in `extends`.
pub data Flow {
  step: Text,
  reads: List<Text>,
  writes: List<Text>,
  extends: List<Text>,
  clears: List<Text>,
}

// Names a file across the whole deck, in which each job has temporary files of its own.
fn full_name(job: Job, file: Text) -> Text {
  if is_temporary(file) { "{job.name}'s {file}" } else { file }
}

// A step can also add to a file by reading it and creating it.
fn may_extend(step: Step) -> List<Text> { step.inputs().filter(file => step.writes(file)) }

fn declared_flow(job: Job, step: Step) -> Flow {
  Flow {
    step: step.name,
    reads: step.reads.map(file => full_name(job, file)),
    writes: step.files().filter(file => step.writes(file)).map(file => full_name(job, file)),
    extends: may_extend(step).map(file => full_name(job, file)),
    clears: (step.creates + step.deletes).map(file => full_name(job, file)),
  }
}

// What the job's steps really did. `outputs` has what each step in the history wrote.
pub fn flows_of(job: Job, history: [Outcome], outputs: [List<Output>]) -> List<Flow> {
  var flows = List<Flow>()
  for at, outcome in history {
    if outcome is :skipped { continue }
    var flow = declared_flow(job, job.steps[at])
    for output in outputs[at] {
      name = full_name(job, output.file)
      flow.clears.retain(file => file != name)
      if (output.grown_from else output.start) == 0 { flow.clears.push(name) }
      if output.effect is :extended(0) | :created(_) and output.grown_from is none {
        flow.extends.retain(file => file != name)
      }
    }

    flows.push(flow)
  }

  flows
}

// The permanent files that the job may extend, but to which these steps added nothing.
pub fn unextended(job: Job, flows: [Flow]) -> List<Text> {
  extended = Set.of(flows.flat_map(flow => copy flow.extends))
  declared = Set.of(job.steps.flat_map(step => may_extend(step)))
  declared.keys().filter(file => not is_temporary(file) and not extended.has(file))
}

// `holders` has the files that may have some records before the step, and then after it.
fn Flow.carry(self, edit holders: Set<Text>) {
  is_carrying = @reads.any(file => holders.has(file))
  for file in @clears { holders.swap_remove(file) }
  if is_carrying { holders.extend(@writes) }
}

// The files in which an earlier finish of the job may have left its additions.
fn left_by(job: Job, never_extended: Set<Text>) -> Set<Text> {
  var holders = Set<Text>()
  for step in job.steps {
    var flow = declared_flow(job, step)
    if not step.skip_if.is_empty() { flow.clears.clear() }
    flow.carry(edit holders)
    holders.extend(flow.extends.filter(file => not never_extended.has(file)))
  }

  holders
}

// `declared` has every step in the deck, and `readers` has the positions of those that read each
// file. `saved` has the steps that this run has saved, in order.
pub type Tracer { declared: List<Flow>, readers: Map<Text, List<Size>>, saved: List<Flow> = [] }

pub fn Tracer.new(jobs: [Job]) -> Tracer {
  declared = jobs.flat_map(job => job.steps.map(step => declared_flow(job, step)))
  var readers = Map<Text, List<Size>>()
  for at, flow in declared {
    for file in flow.reads { readers.get_or_insert(file, []).push(at) }
  }

  Tracer { declared, readers }
}

pub fn Tracer.note_saved(edit self, flows: [Flow]) { @saved.extend(flows) }

// Adds the files that earlier runs may have copied the records to, with their jobs in any order.
fn Tracer.spread(self, edit holders: Set<Text>) {
  var followed = 0
  while followed < holders.size {
    if @readers.get(holders.key_at(followed)) is some(readers) {
      for at in readers { holders.extend(@declared[at].writes) }
    }

    followed += 1
  }
}

// The step has added to a file that may still have what its job added before.
pub data Repeat { step: Text, file: Text }

// `flows` has what the steps of the job's rerun did, and `never_extended` has the files to which no
// earlier finish added anything.
pub fn Tracer.find_repeat(self, job: Job, flows: [Flow], never_extended: Set<Text>) -> Repeat? {
  var holders = left_by(job, never_extended)
  if holders.is_empty() { return none }
  @spread(edit holders)
  for flow in @saved { flow.carry(edit holders) }
  for flow in flows {
    if flow.extends.first_where(file => holders.has(file) and not flow.clears.has(file))
        is some(file) {
      return Repeat { step: flow.step, file }
    }

    flow.carry(edit holders)
  }

  none
}
