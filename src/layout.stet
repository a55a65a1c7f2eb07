// What this program keeps in a data folder beside the permanent files, and how it's named.
import ./jobs { Job }

// Workspaces of the jobs that are running.
pub const work_folder = ".restart/work"

// Drafts of the jobs that count as finished, but whose changes are still being applied.
pub const ready_folder = ".restart/ready"

// What's left of those drafts afterwards, which is the record that their jobs have finished.
pub const finished_folder = ".restart/finished"

// The work of jobs that were given up.
pub const kept_folder = ".restart/kept"

// A job finishes once a night, and nights are numbered.
pub type Night = Int where it >= 1

// A job's finish and its kept work both go by this name, such as 2.PAYROLL.
pub fn night_and_job(night: Night, job: Job) -> Text { "{night}.{job.name}" }

// Returns none for a name that some other program has left.
pub fn night_of(name: Str) -> Int? { name.cut('.').0.to_int() }

pub fn latest_night(names: [Text]) -> Int? { names.filter_map(name => night_of(name)).max() }
