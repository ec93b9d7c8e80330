// One pass over the folders. It records what's there, and judges no job.
import io
import system
import unix { FileInfo }
import ./checkpoints { Checkpoint, Flaw }
import ./locks { Device, FileId, HeldLock, LockList }
import ./names

pub data CheckpointFile { name: Text, path: Text, checkpoint: Checkpoint }

// Returns none for a damaged checkpoint.
pub fn CheckpointFile.iteration(self) -> u32? {
  if @checkpoint.condition is :valid(iteration) { iteration } else { none }
}

pub data UnidentifiedFile { path: Text, flaw: Flaw }

// A file that's locked, or is named like a lock file. With no holders, it's a leftover.
pub data LockFile { name: Text, holders: List<HeldLock> }

// What one pass saw directly in one folder.
pub data FolderScan {
  checkpoints: List<CheckpointFile> = [],
  unidentified: List<UnidentifiedFile> = [],
  lock_files: List<LockFile> = [],
  errors: List<io.Error> = [],
}

// A checkpoint of an unknown version may be valid and advancing, just as an unreadable one may.
pub fn FolderScan.is_complete(self) -> Bool {
  @errors.is_empty() and @unidentified.all(file => file.flaw is not :unsupported_version)
}

// The folders in which a pass saw anything, by path.
pub type Pass = Map<Text, FolderScan>

fn FolderScan.add_error(edit self, error: io.Error) {
  // A running job renames and removes its files at any time.
  if error.reason is not :missing { @errors.push(error) }
}

fn id_of(stat: system.Stat) -> FileId {
  FileId { device: Device.of_stat(stat.device), inode: u64.wrap(stat.inode) }
}

// The scan of one folder, while it's under way.
type Visit {
  folder: read io.Folder,
  lock_list: read LockList,
  mount_device: Device?,
  seen: FolderScan = FolderScan {},
  subfolders: List<Text> = [],
}

// The names that the lock list may have for a file in this folder.
fn Visit.ids_of(self, stat: system.Stat) -> List<FileId> {
  id = id_of(stat)
  if @mount_device is some(device) { [id, FileId { ..id, device }] } else { [id] }
}

fn Visit.note_locks(edit self, name: Str, stat: system.Stat) {
  holders = @lock_list.locks_on(@ids_of(stat))
  if names.looks_like_lock(name) or not holders.is_empty() {
    @seen.lock_files.push(LockFile { name, holders })
  }
}

fn Visit.note_contents(edit self, name: Str) {
  path = @folder.name_of(name)
  match checkpoints.examine(@folder.open(name)) {
    :checkpoint(checkpoint) => @seen.checkpoints.push(CheckpointFile { name, path, checkpoint })
    :unidentified(flaw) => @seen.unidentified.push(UnidentifiedFile { path, flaw })
    :other => if names.looks_like_checkpoint(name) {
      @seen.unidentified.push(UnidentifiedFile { path, flaw: :no_header })
    }
  }
}

fn Visit.note_entry(edit self, name: Str) {
  stat = @folder.stat(name) else return
  match stat.kind {
    :file => {
      @note_locks(name, stat)

      // A lock file isn't even opened.
      if names.looks_like_lock(name) { return }
      if @ids_of(stat).any(id => @lock_list.leased.has(id)) { fail @folder.error(name, :busy) }
      @note_contents(name)
    }
    :folder => {
      // A lock on any other subfolder is only for the jobs inside it.
      if names.looks_like_lock(name) { @note_locks(name, stat) }
      @subfolders.push(name)
    }
    // Links aren't followed, but this one may hide a held lock or a checkpoint.
    :link => if names.looks_like_lock(name) or names.looks_like_checkpoint(name) {
      fail @folder.error(name, :link)
    }
    :pipe | :socket | :char_device | :block_device | :unknown => @note_locks(name, stat)
  }
}

type Scanner {
  lock_list: LockList,
  mounts: locks.Mounts,
  visited: Set<FileId> = Set(),
  folders: Pass = Map(),
}

fn Scanner.mount_device_of(self, folder: io.Folder) -> Device? {
  match FileInfo.id_of(folder.handle) {
    :ok(identity) => @mounts.get(identity.mount)
    :unsupported => none  // before Linux 5.8
    :failed(reason) => fail folder.error("", reason)
  }
}

fn Scanner.scan_tree(edit self, folder: io.Folder) fails io.Error {
  // A folder that's reached twice isn't a duplicate of itself.
  stat = folder.stat() else fail folder.error("", :missing)
  if @visited.has(id_of(stat)) { return }
  @visited.add(id_of(stat))

  var visit = Visit { folder, lock_list: @lock_list, mount_device: @mount_device_of(folder) }
  visit.note_locks(".", stat)

  // Each name is looked up by itself, so that one bad entry, such as a dead mount, hides no others.
  for name in folder.list_names() {
    visit.note_entry(name) catch error { visit.seen.add_error(error) }
  }

  Visit { seen, subfolders, .. } = take visit
  if seen != FolderScan {} { @folders[folder.name] = seen }
  for name in subfolders {
    @scan_tree(folder.subfolder(name)) catch error {
      @folders.get_or_insert(folder.name_of(name), FolderScan {}).add_error(error)
    }
  }
}

// Fails if the lock list or one of the roots can't be read. Errors below a root are recorded.
pub fn make_pass(roots: [io.Folder]) -> Pass {
  var scanner = Scanner { lock_list: locks.read_list(), mounts: locks.read_mounts() }
  for root in roots { scanner.scan_tree(root) }
  scanner.folders
}
