// What a pass over the folders records.
import io
import ./checkpoints { Checkpoint, Flaw }
import ./lock_files { LockFile }
import ./names
import ./queues { Queue }
import ./results { ResultsFile }

pub data CheckpointFile { name: Text, path: Text, checkpoint: Checkpoint }
  where names.fits(name, checkpoint.job.candidate.n)

// Returns none for a damaged checkpoint.
pub fn CheckpointFile.iteration(self) -> u32? {
  if @checkpoint.condition is :valid(iteration) { iteration } else { none }
}

pub data UnidentifiedFile { path: Text, flaw: Flaw }

// What one pass saw directly in one folder.
pub data FolderScan {
  checkpoints: List<CheckpointFile> = [],
  unidentified: List<UnidentifiedFile> = [],
  lock_files: List<LockFile> = [],
  results: List<ResultsFile> = [],
  queue: Queue? = none,
  errors: List<io.Error> = [],

  // These are apart from `errors`, since a .pid file mustn't change a job in the folders below.
  pid_errors: List<io.Error> = [],
}

pub fn FolderScan.add_error(edit self, error: io.Error) {
  // A running job renames and removes its files at any time.
  if error.reason is not :missing { @errors.push(error) }
}

pub fn FolderScan.add_pid_error(edit self, error: io.Error) {
  if error.reason is not :missing { @pid_errors.push(error) }
}

pub fn FolderScan.all_errors(self) -> List<io.Error> { @errors + @pid_errors }

// A checkpoint of an unknown version may be valid and advancing, just as an unreadable one may.
pub fn FolderScan.is_complete(self) -> Bool {
  @errors.is_empty()
    and @pid_errors.is_empty()
    and @unidentified.all(file => file.flaw is not :unsupported_version)
}

// The folders in which a pass saw anything, by path.
pub type Pass = Map<Text, FolderScan>

// The links that may hide more folders are kept apart, so that they can't change a job's state.
pub data PassResult { folders: Pass, skipped_links: List<Text> }

// What may have kept a pass from a folder of which it has no record.
pub fn errors_above(pass: Pass, folder: Str) -> List<io.Error> {
  var errors = List<io.Error>()
  for above, seen in pass {
    if not seen.errors.is_empty() and is_below(folder, above) { errors.extend(seen.errors) }
  }

  errors
}

// Compares paths as a pass spells them. A root may end in a slash, and "." adds no prefix.
fn is_below(folder: Str, above: Str) -> Bool {
  above == "." or folder.starts_with("{above.trim_suffix("/")}/")
}
