// One pass over the folders. It records what's there, and judges no job.
import io
import system
import ./checkpoints { Checkpoint, Flaw }
import ./locks { Device, FileId, HeldLock, LockList }
import ./names

pub data CheckpointFile { name: Text, path: Text, checkpoint: Checkpoint }

// Returns none for a damaged checkpoint.
pub fn CheckpointFile.iteration(self) -> u32? {
  if @checkpoint.condition is :valid(iteration) { iteration } else { none }
}

pub data UnidentifiedFile { path: Text, flaw: Flaw }

// A file that's locked, or is named like a lock file. With no holders, it's a leftover.
pub data LockFile { name: Text, holders: List<HeldLock> }

// What one pass saw directly in one folder.
pub data FolderScan {
  checkpoints: List<CheckpointFile> = [],
  unidentified: List<UnidentifiedFile> = [],
  lock_files: List<LockFile> = [],
  errors: List<io.Error> = [],
}

// The folders in which a pass saw anything, by path.
pub type Pass = Map<Text, FolderScan>

type Scanner { lock_list: LockList, visited: Set<FileId> = Set(), folders: Pass = Map() }

fn id_of(stat: system.Stat) -> FileId {
  FileId { device: Device.of_stat(stat.device), inode: u64.wrap(stat.inode) }
}

fn FolderScan.add_error(edit self, error: io.Error) {
  // A running job renames and removes its files at any time.
  if error.reason is not :missing { @errors.push(error) }
}

fn FolderScan.add_contents(edit self, folder: io.Folder, name: Str) {
  path = folder.name_of(name)
  match checkpoints.examine(folder.open(name)) {
    :checkpoint(checkpoint) => @checkpoints.push(CheckpointFile { name, path, checkpoint })
    :unidentified(flaw) => @unidentified.push(UnidentifiedFile { path, flaw })
    :other => if names.looks_like_checkpoint(name) {
      @unidentified.push(UnidentifiedFile { path, flaw: :no_header })
    }
  }
}

fn Scanner.scan_file(self, folder: io.Folder, name: Str, stat: system.Stat, edit seen: FolderScan) {
  holders = @lock_list.locks_on(id_of(stat))
  is_lock_file = names.looks_like_lock(name)
  if is_lock_file or not holders.is_empty() { seen.lock_files.push(LockFile { name, holders }) }

  // A lock file isn't even opened.
  if not is_lock_file { seen.add_contents(folder, name) }
}

fn Scanner.scan_entry(
  self,
  folder: io.Folder,
  name: Str,
  edit seen: FolderScan,
  edit subfolders: List<Text>,
) {
  stat = folder.stat(name) else return
  match stat.kind {
    :file => @scan_file(folder, name, stat, edit seen)
    :folder => subfolders.push(name)
    // Links aren't followed, but this one may hide a held lock or a checkpoint.
    :link if names.looks_like_lock(name) or names.looks_like_checkpoint(name) =>
      fail folder.error(name, :link)
    else => {}
  }
}

fn Scanner.scan_subfolder(edit self, parent: io.Folder, name: Str) {
  @scan_tree(parent.subfolder(name)) catch error {
    @folders.get_or_insert(parent.name_of(name), FolderScan {}).add_error(error)
  }
}

fn Scanner.scan_tree(edit self, folder: io.Folder) fails io.Error {
  // A folder that's reached twice isn't a duplicate of itself.
  stat = folder.stat() else fail folder.error("", :missing)
  if @visited.has(id_of(stat)) { return }
  @visited.add(id_of(stat))

  var seen = FolderScan {}
  holders = @lock_list.locks_on(id_of(stat))
  if not holders.is_empty() { seen.lock_files.push(LockFile { name: ".", holders }) }

  // Each name is looked up by itself, so that one bad entry, such as a dead mount, hides no others.
  var subfolders = List<Text>()
  for name in folder.list_names() {
    @scan_entry(folder, name, edit seen, edit subfolders) catch error { seen.add_error(error) }
  }

  if seen != FolderScan {} { @folders[folder.name] = seen }
  for name in subfolders { @scan_subfolder(folder, name) }
}

// Fails if the lock list or one of the roots can't be read. Errors below a root are recorded.
pub fn make_pass(roots: [io.Folder]) -> Pass {
  var scanner = Scanner { lock_list: locks.read_list() }
  for root in roots { scanner.scan_tree(root) }
  scanner.folders
}
