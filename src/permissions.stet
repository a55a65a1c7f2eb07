// The permissions of files and folders.
import file_details
import io

const all_rights = 0o777

// The rights to read, write and run, without such bits as set-group-id.
pub type Permissions = Int where 0 <= it <= all_rights

pub const owner_reads = 0o400
pub const owner_writes = 0o200

// These give the owner all the rights that are needed, and anyone else none.
pub const private_file = 0o600
pub const private_folder = 0o700

pub fn of(file: io.File) -> Permissions { file_details.metadata_of(file).mode & all_rights }
