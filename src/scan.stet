// One pass over the folders. It records what's there, and judges no job.
import file_details
import io
import system
import unix { FileInfo }
import ./checkpoints
import ./corrections
import ./locks { Device, FileId, HeldLock, LockList }
import ./names
import ./open_files { DeletedLock }
import ./passes { CheckpointFile, FolderScan, LockFile, Pass, PassResult, UnidentifiedFile }
import ./processes { InnerIds, PidUse }
import ./queues
import ./results

fn id_of(stat: system.Stat) -> FileId {
  FileId { device: Device.of_stat(stat.device), inode: u64.wrap(stat.inode) }
}

// The scan of one folder, while it's under way.
type Visit {
  folder: read io.Folder,
  own_stat: system.Stat,
  lock_list: read LockList,
  inner_ids: read InnerIds,
  mount_device: Device?,
  reads_lines: Bool,
  seen: FolderScan = FolderScan {},
  subfolders: List<Text> = [],
  links: List<Text> = [],
}

// The names that the lock list may have for a file in this folder.
fn Visit.ids_of(self, stat: system.Stat) -> List<FileId> {
  id = id_of(stat)
  if @mount_device is some(device) { [id, FileId { ..id, device }] } else { [id] }
}

fn Visit.note_locks(edit self, name: Str, stat: system.Stat) {
  holders = @lock_list.locks_on(@ids_of(stat))
  if names.looks_like_lock(name) or not holders.is_empty() {
    @seen.lock_files.push(LockFile { name, holders })
  }
}

// Opening a file would break its write lease.
fn Visit.open(self, name: Str, stat: system.Stat) -> io.File {
  claim if succeeds { result.name == @folder.name_of(name) }

  if @ids_of(stat).any(id => @lock_list.leased.has(id)) { fail @folder.error(name, :busy) }
  @folder.open(name)
}

fn Visit.read_pid_file(self, name: Str, stat: system.Stat) -> PidUse {
  file = @open(name, stat)
  id = processes.read_id(file) else return :unused
  processes.use_of(id, file.stat(), @own_stat, @inner_ids)
}

// Only a .pid file that isn't locked is even opened.
fn Visit.note_lock_file(edit self, name: Str, stat: system.Stat) {
  holders = @lock_list.locks_on(@ids_of(stat))
  var pid_use = PidUse.unused
  if names.is_pid_file(name) and holders.is_empty() {
    pid_use = @read_pid_file(name, stat) catch error {
      @seen.add_pid_error(error)
      return
    }
  }

  @seen.lock_files.push(LockFile { name, holders, pid_use })
}

fn Visit.note_contents(edit self, name: Str, stat: system.Stat) {
  path = @folder.name_of(name)
  file = @open(name, stat)
  match checkpoints.examine(file) {
    :checkpoint(checkpoint) => if names.fits(name, checkpoint.job.candidate.n) {
      @seen.checkpoints.push(CheckpointFile { name, path, checkpoint })
    } else {
      // The checksum leaves out the candidate, so only the name can show this damage.
      @seen.unidentified.push(UnidentifiedFile { path, flaw: :misnamed })
    }
    :unidentified(flaw) => @seen.unidentified.push(UnidentifiedFile { path, flaw })
    :other => if names.looks_like_checkpoint(name) {
      @seen.unidentified.push(UnidentifiedFile { path, flaw: :no_header })
    }
  }

  if not @reads_lines { return }
  if name == queues.file_name { @seen.queue = queues.read_file(file) }
  if results.format_of(name) is some(format) { @seen.results.push(results.read_file(file, format)) }
}

// A file with this name could change a job's state or its advice.
fn may_affect_jobs(name: Str) -> Bool {
  names.looks_like_lock(name)
    or names.looks_like_checkpoint(name)
    or results.format_of(name) is not none
    or name == queues.file_name
}

fn Visit.note_entry(edit self, name: Str) {
  // No file that the list shows as leased is opened, and no lock file but an unlocked .pid file.
  claim before io.Folder.open(_, opened) {
    opened == name
      and last io.Folder.stat(_, name) returned some(stat)
      and (every id in old @lock_list.leased { not is_same_file(id, stat, old @mount_device) })
      and if names.looks_like_lock(name) {
        name.ends_with(".pid") and every lock in old @lock_list.held {
          not is_same_file(lock.file, stat, old @mount_device)
        }
      }
  }

  // Every other regular file is examined, whatever its name.
  claim if succeeds {
    any io.Folder.stat(_, asked) returned stat {
      asked == name
        and (stat?.kind != :file
          or names.looks_like_lock(name)
          or any checkpoints.examine(file) returned _ { file.name == @folder.name_of(name) })
    }
  }

  // No .pid file is passed over, unless it's locked.
  claim if succeeds and name.ends_with(".pid") and names.looks_like_lock(name) {
    any io.Folder.stat(_, asked) returned found {
      asked == name
        and if found is some(stat) and stat.kind is :file {
          Visit.read_pid_file(_, name, _) called
            or any lock in old @lock_list.held { is_same_file(lock.file, stat, old @mount_device) }
        }
    }
  }

  stat = @folder.stat(name) else return
  match stat.kind {
    :file if names.looks_like_lock(name) => @note_lock_file(name, stat)
    :file => {
      @note_locks(name, stat)
      @note_contents(name, stat)
    }
    :folder => {
      // A lock on any other subfolder is only for the jobs inside it.
      if names.looks_like_lock(name) { @note_locks(name, stat) }
      @subfolders.push(name)
    }
    :link => if may_affect_jobs(name) {
      // Links aren't followed, so this one leaves part of the folder unread.
      fail @folder.error(name, :link)
    } else {
      @links.push(@folder.name_of(name))
    }
    :pipe | :socket | :char_device | :block_device | :unknown => @note_locks(name, stat)
  }
}

// The lock list names a file by its inode, and either its own device or its mount's.
spec fn is_same_file(id: FileId, stat: system.Stat, mount_device: Device?) -> Bool {
  id.inode == u64.wrap(stat.inode)
    and (id.device == Device.of_stat(stat.device) or mount_device == id.device)
}

spec fn has_holder(seen: FolderScan, name: Str, lock: HeldLock) -> Bool {
  any file in seen.lock_files { file.name == name and file.holders.has(lock) }
}

// A lookup of this name found the file that the lock is on.
spec fn was_found_locked(name: Str, lock: HeldLock, mount_device: Device?) -> Bool {
  any io.Folder.stat(_, asked) returned some(stat) {
    asked == name
      and is_same_file(lock.file, stat, mount_device)
      and stat.kind is not :link
      and (stat.kind is not :folder or names.looks_like_lock(name))
  }
}

// Returns what's directly in the folder, the names of its subfolders and the paths of its links.
fn scan_folder(
  folder: io.Folder,
  own_stat: system.Stat,
  lock_list: LockList,
  inner_ids: InnerIds,
  mount_device: Device?,
  reads_lines: Bool,
) -> (FolderScan, List<Text>, List<Text>) {
  // A file's holders are just the locks that the list has on that file, whatever it's named.
  claim if succeeds {
    every name: Text {
      every lock: HeldLock {
        has_holder(result.0, name, lock)
          == (lock_list.held.has(lock)
            and (was_found_locked(name, lock, mount_device)
              or (name == "." and is_same_file(lock.file, own_stat, mount_device))))
      }
    }
  }

  // Each checkpoint is one that `examine` found, under the name and path that it was read from.
  claim if succeeds {
    every kept in result.0.checkpoints {
      kept.path == folder.name_of(kept.name)
        and any checkpoints.examine(file) returned :checkpoint(found) {
          file.name == kept.path and found == kept.checkpoint
        }
    }
  }

  // One is only left out if it's named for another exponent, and then it's listed apart.
  claim if succeeds {
    every checkpoints.examine(file) returned contents {
      if contents is :checkpoint(found) {
        result.0.checkpoints.any(kept => kept.path == file.name and kept.checkpoint == found)
          or (result.0.unidentified.any(each => each.path == file.name and each.flaw is :misnamed)
            and any name: Text {
              folder.name_of(name) == file.name
                and names.is_named_for_another(name, found.job.candidate.n)
            })
      }
    }
  }

  // What's found of each .pid file's process is kept, and no other file is given one.
  claim if succeeds {
    every processes.use_of(_, _, _, _) returned found {
      result.0.lock_files.any(file => file.pid_use == found)
    }
  }

  claim if succeeds {
    every file in result.0.lock_files {
      file.pid_use is :unused or (file.name.ends_with(".pid") and file.holders.size == 0)
    }
  }

  // A failure to read one is recorded, unless it has gone.
  claim if succeeds {
    every Visit.read_pid_file(_, _, _) failed error {
      error.reason is :missing or result.0.pid_errors.has(error)
    }
  }

  // No name is passed over, and a failure is only forgotten if its file has gone.
  claim if succeeds {
    any io.Folder.list_names(_, _) returned listed {
      every name in listed { Visit.note_entry(_, name) called }
    }
  }

  claim if succeeds {
    every Visit.note_entry(_, _) failed error {
      error.reason is :missing or result.0.errors.has(error)
    }
  }

  // Nor is a checkpoint whose job can't be told, which may be of an unknown version.
  claim if succeeds {
    every checkpoints.examine(_) returned contents {
      if contents is :unidentified(flaw) { result.0.unidentified.any(file => file.flaw == flaw) }
    }
  }

  var visit = Visit { folder, own_stat, lock_list, inner_ids, mount_device, reads_lines }
  visit.note_locks(".", own_stat)

  // Each name is looked up by itself, so that one bad entry, such as a dead mount, hides no others.
  listed = folder.list_names()
  for done, name in listed {
    invariant every earlier in listed[..done] { Visit.note_entry(_, earlier) called }
    invariant identical(visit.folder, folder)
    invariant every kept in visit.seen.checkpoints {
      kept.path == folder.name_of(kept.name)
        and any checkpoints.examine(file) returned :checkpoint(found) {
          file.name == kept.path and found == kept.checkpoint
        }
    }

    invariant every processes.use_of(_, _, _, _) returned found {
      visit.seen.lock_files.any(file => file.pid_use == found)
    }

    invariant identical(visit.lock_list, lock_list) and visit.mount_device == mount_device
    invariant every each: Text {
      every lock: HeldLock {
        has_holder(visit.seen, each, lock)
          == (lock_list.held.has(lock)
            and (was_found_locked(each, lock, mount_device)
              or (each == "." and is_same_file(lock.file, own_stat, mount_device))))
      }
    }

    visit.note_entry(name) catch error { visit.seen.add_error(error) }
  }

  Visit { seen, subfolders, links, .. } = take visit
  (seen, subfolders, links)
}

// A deleted file's lock counts as if it still had its name in its folder.
fn counts_for(deleted: DeletedLock, folder: system.Stat) -> Bool {
  deleted.folder.is_same_file(folder)
    and (not deleted.is_folder or names.looks_like_lock(deleted.name))
}

// Each file has an entry of its own, even if several had the same name.
fn deleted_lock_files(
  deleted: [DeletedLock],
  folder: system.Stat,
  lock_list: LockList,
) -> List<LockFile> {
  files = deleted.filter(each => counts_for(each, folder)).map(each => (each.name, each.file))
  Set.of(files)
    .map(((name, file)) => LockFile { name, holders: lock_list.locks_on([file]), is_deleted: true })
}

type Scanner {
  lock_list: LockList,
  inner_ids: InnerIds,
  deleted_locks: List<DeletedLock>,
  mounts: locks.Mounts,
  reads_lines: Bool,
  visited: Set<FileId> = Set(),
  folders: Pass = Map(),
  links: List<Text> = [],
}

fn Scanner.mount_device_of(self, folder: io.Folder) -> Device? {
  match FileInfo.id_of(folder.handle) {
    :ok(identity) => @mounts.get(identity.mount)
    :unsupported => none  // before Linux 5.8
    :failed(reason) => fail folder.error("", reason)
  }
}

fn Scanner.scan_tree(edit self, folder: io.Folder) fails io.Error {
  // A folder that's reached twice isn't a duplicate of itself.
  stat = folder.stat() else fail folder.error("", :missing)
  if @visited.has(id_of(stat)) { return }
  @visited.add(id_of(stat))

  (listed, subfolders, links) =
    scan_folder(folder, stat, @lock_list, @inner_ids, @mount_device_of(folder), @reads_lines)
  lock_files = listed.lock_files + deleted_lock_files(@deleted_locks, stat, @lock_list)
  seen = FolderScan { ..listed, lock_files }
  if seen != FolderScan {} { @folders[folder.name] = seen }
  @links.extend(links)
  for name in subfolders {
    @scan_tree(folder.subfolder(name)) catch error {
      @folders.get_or_insert(folder.name_of(name), FolderScan {}).add_error(error)
    }
  }
}

// The target is only looked up. With the dot, that stops short of any file that isn't a folder.
fn may_hide_folder(link: Str, visited: Set<FileId>) -> Bool {
  target = io.stat(system.any_path("{link}/.")) catch error { return not is_link_loop(link, error) }
  target is some(stat) and not visited.has(id_of(stat))
}

// A path that's too long fails just as a loop does, but then the link itself can't be looked up.
fn is_link_loop(link: Str, error: io.Error) -> Bool {
  own = file_details.metadata(system.any_path(link), follow: false) catch _ { return false }
  error.reason is :invalid and own is not none
}

// Fails without the lock list, the mount table or readlink. Any error in a folder is recorded.
// Without `reads_lines`, queues and results are opened like any file, but their lines aren't read.
pub fn make_pass(roots: [Path], reads_lines: Bool = true) -> PassResult {
  claim if succeeds { corrections.invents_no_job(result.folders) }

  listed = locks.read_list()
  descriptors = open_files.all_locked_descriptors()
  alive = Set.of(listed.held.filter_map(lock => lock.process))
    .filter(id => processes.is_another_live_process(id))
  var scanner = Scanner {
    lock_list: listed.with_holders(descriptors.map(descriptor => descriptor.lock), alive),
    inner_ids: processes.read_inner_ids(),
    deleted_locks: open_files.deleted_locks(descriptors),
    mounts: locks.read_mounts(),
    reads_lines,
  }

  for root in roots {
    scanner.scan_tree(io.Folder.open_to_read(root)) catch error {
      // Unlike a subfolder, a root is missed if it has gone.
      scanner.folders.get_or_insert(error.path, FolderScan {}).errors.push(error)
    }
  }

  corrections.rule_out_copies(edit scanner.folders)
  skipped_links = scanner.links.filter(link => may_hide_folder(link, scanner.visited))
  PassResult { folders: corrections.reassign_damaged(scanner.folders), skipped_links }
}
