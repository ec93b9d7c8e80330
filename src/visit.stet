// Records what's directly in one folder.
import io
import system
import unix { FileInfo }
import ./checkpoints
import ./lock_files { Hold, Holders, LockFile }
import ./locks { Device, FileId, Holder, Locks }
import ./names
import ./open_files { DeletedLock }
import ./passes { CheckpointFile, FolderScan, UnidentifiedFile }
import ./processes { InnerIds }
import ./queues
import ./results

// What's the same for every folder in one pass.
pub data Context {
  locks: Locks,
  inner_ids: InnerIds,
  deleted_locks: List<DeletedLock>,
  mounts: locks.Mounts,
  reads_lines: Bool,
}

// What's in a folder, with the names of its subfolders and the paths of its links.
pub data Listing {
  seen: FolderScan = FolderScan {},
  subfolders: List<Text> = [],
  links: List<Text> = [],
}

// The scan of one folder, while it's under way.
type Visit {
  folder: read io.Folder,
  own_stat: system.Stat,
  mount_device: Device?,
  context: read Context,
  seen: FolderScan = FolderScan {},
  subfolders: List<Text> = [],
  links: List<Text> = [],
}

// The names that the lock list may have for a file in this folder.
fn Visit.ids_of(self, stat: system.Stat) -> List<FileId> {
  id = FileId.of_stat(stat)
  if @mount_device is some(device) { [id, FileId { ..id, device }] } else { [id] }
}

// Opening a file would break its write lease.
fn Visit.open(self, name: Str, stat: system.Stat) -> io.File {
  claim if succeeds { result.name == @folder.name_of(name) }

  if @ids_of(stat).any(id => @context.locks.leased.has(id)) { fail @folder.error(name, :busy) }
  @folder.open(name)
}

fn Visit.read_pid_file(self, name: Str, stat: system.Stat) -> Hold {
  file = @open(name, stat)
  id = processes.read_id(file) else return :leftover
  processes.use_of(id, file.stat(), @own_stat, @context.inner_ids)
}

// Records any kind of file that's locked, or is named like a lock file. Only a .pid file that isn't
// locked is even opened.
fn Visit.note_lock(edit self, name: Str, stat: system.Stat) {
  claim every each: Text {
    every holder: Holder {
      has_holder(@seen, each, holder)
        == (has_holder(old @seen, each, holder)
          or (each == name
            and @context.locks.holders.has(holder)
            and is_same_file(holder.file, stat, @mount_device)))
    }
  }

  if Holders.of(@context.locks.holders_of(@ids_of(stat))) is some(holders) {
    @seen.lock_files.push(LockFile { name, hold: :locked(holders) })
  } else if stat.kind is :file and names.is_pid_file(name) {
    hold = @read_pid_file(name, stat) catch error { return @seen.add_pid_error(error) }
    @seen.lock_files.push(LockFile { name, hold })
  } else if names.looks_like_lock(name) {
    @seen.lock_files.push(LockFile { name, hold: :leftover })
  }
}

fn Visit.note_checkpoint(edit self, name: Str, file: io.File) {
  path = @folder.name_of(name)
  match checkpoints.examine(file) {
    :checkpoint(checkpoint) => if names.fits(name, checkpoint.job.candidate.n) {
      @seen.checkpoints.push(CheckpointFile { name, path, checkpoint })
    } else {
      // The checksum leaves out the candidate, so only the name can show this damage.
      @seen.unidentified.push(UnidentifiedFile { path, flaw: :misnamed })
    }
    :unidentified(flaw) => @seen.unidentified.push(UnidentifiedFile { path, flaw })
    :other => if names.looks_like_checkpoint(name) {
      @seen.unidentified.push(UnidentifiedFile { path, flaw: :no_header })
    }
  }
}

fn Visit.note_queue_or_results(edit self, name: Str, file: io.File) {
  if name == queues.file_name { @seen.queue = queues.read_file(file) }
  if results.format_of(name) is some(format) { @seen.results.push(results.read_file(file, format)) }
}

// A file with this name could change a job's state or its advice.
fn may_affect_jobs(name: Str) -> Bool {
  names.looks_like_lock(name)
    or names.looks_like_checkpoint(name)
    or results.format_of(name) is not none
    or name == queues.file_name
}

fn Visit.note_entry(edit self, name: Str) {
  // No file that the list shows as leased is opened, and no lock file but an unlocked .pid file.
  claim before io.Folder.open(_, opened) {
    opened == name
      and last io.Folder.stat(_, name) returned some(stat)
      and (every id in old @context.locks.leased { not is_same_file(id, stat, old @mount_device) })
      and if names.looks_like_lock(name) {
        name.ends_with(".pid") and every holder in old @context.locks.holders {
          not is_same_file(holder.file, stat, old @mount_device)
        }
      }
  }

  // Every other regular file is examined, whatever its name.
  claim if succeeds {
    any io.Folder.stat(_, asked) returned stat {
      asked == name
        and (stat?.kind != :file
          or names.looks_like_lock(name)
          or any checkpoints.examine(file) returned _ { file.name == @folder.name_of(name) })
    }
  }

  // No .pid file is passed over, unless it's locked.
  claim if succeeds and name.ends_with(".pid") and names.looks_like_lock(name) {
    any io.Folder.stat(_, asked) returned found {
      asked == name
        and if found is some(stat) and stat.kind is :file {
          Visit.read_pid_file(_, name, _) called or any holder in old @context.locks.holders {
            is_same_file(holder.file, stat, old @mount_device)
          }
        }
    }
  }

  stat = @folder.stat(name) else return
  match stat.kind {
    :file if names.looks_like_lock(name) => @note_lock(name, stat)
    :file => {
      @note_lock(name, stat)
      file = @open(name, stat)
      @note_checkpoint(name, file)
      if @context.reads_lines { @note_queue_or_results(name, file) }
    }
    :folder => {
      // A lock on any other subfolder is only for the jobs inside it.
      if names.looks_like_lock(name) { @note_lock(name, stat) }
      @subfolders.push(name)
    }
    :link => if may_affect_jobs(name) {
      // Links aren't followed, so this one leaves part of the folder unread.
      fail @folder.error(name, :link)
    } else {
      @links.push(@folder.name_of(name))
    }
    :pipe | :socket | :char_device | :block_device | :unknown => @note_lock(name, stat)
  }
}

// The lock list names a file by its inode, and either its own device or its mount's.
spec fn is_same_file(id: FileId, stat: system.Stat, mount_device: Device?) -> Bool {
  id.inode == u64.wrap(stat.inode)
    and (id.device == Device.of_stat(stat.device) or mount_device == id.device)
}

spec fn has_holder(seen: FolderScan, name: Str, holder: Holder) -> Bool {
  any file in seen.lock_files {
    file.name == name and file.hold is :locked(holders) and holders.has(holder)
  }
}

// Only a .pid file is taken to name a process.
spec fn suits_its_name(file: LockFile) -> Bool {
  file.hold is :locked(_) | :leftover
    or (file.hold is :in_use(_) | :in_doubt(_) and file.name.ends_with(".pid"))
}

// A lookup of this name found the file that the lock is on.
spec fn was_found_locked(name: Str, holder: Holder, mount_device: Device?) -> Bool {
  any io.Folder.stat(_, asked) returned some(stat) {
    asked == name
      and is_same_file(holder.file, stat, mount_device)
      and stat.kind is not :link
      and (stat.kind is not :folder or names.looks_like_lock(name))
  }
}

fn scan_entries(
  folder: io.Folder,
  own_stat: system.Stat,
  mount_device: Device?,
  context: Context,
) -> Listing {
  // A file's holders are just those that were found for that file, whatever it's named.
  claim if succeeds {
    every name: Text {
      every holder: Holder {
        has_holder(result.seen, name, holder)
          == (context.locks.holders.has(holder)
            and (was_found_locked(name, holder, mount_device)
              or (name == "." and is_same_file(holder.file, own_stat, mount_device))))
      }
    }
  }

  // Each checkpoint is one that `examine` found, under the name and path that it was read from.
  claim if succeeds {
    every kept in result.seen.checkpoints {
      kept.path == folder.name_of(kept.name)
        and any checkpoints.examine(file) returned :checkpoint(found) {
          file.name == kept.path and found == kept.checkpoint
        }
    }
  }

  // One is only left out if it's named for another exponent, and then it's listed apart.
  claim if succeeds {
    every checkpoints.examine(file) returned contents {
      if contents is :checkpoint(found) {
        result.seen.checkpoints.any(kept => kept.path == file.name and kept.checkpoint == found)
          or (result.seen.unidentified.any(
            each => each.path == file.name and each.flaw is :misnamed
          )
            and any name: Text {
              folder.name_of(name) == file.name
                and names.is_named_for_another(name, found.job.candidate.n)
            })
      }
    }
  }

  // What's found of each .pid file's process is kept, and no other file is given one.
  claim if succeeds {
    every processes.use_of(_, _, _, _) returned found {
      result.seen.lock_files.any(file => file.hold == found)
    }
  }

  claim if succeeds {
    every file in result.seen.lock_files { suits_its_name(file) }
  }

  // A failure to read one is recorded, unless it has gone.
  claim if succeeds {
    every Visit.read_pid_file(_, _, _) failed error {
      error.reason is :missing or result.seen.pid_errors.has(error)
    }
  }

  // No name is passed over, and a failure is only forgotten if its file has gone.
  claim if succeeds {
    any io.Folder.list_names(_, _) returned listed {
      every name in listed { Visit.note_entry(_, name) called }
    }
  }

  claim if succeeds {
    every Visit.note_entry(_, _) failed error {
      error.reason is :missing or result.seen.errors.has(error)
    }
  }

  // Nor is a checkpoint whose job can't be told, which may be of an unknown version.
  claim if succeeds {
    every checkpoints.examine(_) returned contents {
      if contents is :unidentified(flaw) { result.seen.unidentified.any(file => file.flaw == flaw) }
    }
  }

  var visit = Visit { folder, own_stat, mount_device, context }
  visit.note_lock(".", own_stat)

  // Each name is looked up by itself, so that one bad entry, such as a dead mount, hides no others.
  listed = folder.list_names()
  for done, name in listed {
    invariant every earlier in listed[..done] { Visit.note_entry(_, earlier) called }
    invariant identical(visit.folder, folder)
    invariant every kept in visit.seen.checkpoints {
      kept.path == folder.name_of(kept.name)
        and any checkpoints.examine(file) returned :checkpoint(found) {
          file.name == kept.path and found == kept.checkpoint
        }
    }

    invariant every processes.use_of(_, _, _, _) returned found {
      visit.seen.lock_files.any(file => file.hold == found)
    }

    invariant every file in visit.seen.lock_files { suits_its_name(file) }
    invariant identical(visit.context, context) and visit.mount_device == mount_device
    invariant every each: Text {
      every holder: Holder {
        has_holder(visit.seen, each, holder)
          == (context.locks.holders.has(holder)
            and (was_found_locked(each, holder, mount_device)
              or (each == "." and is_same_file(holder.file, own_stat, mount_device))))
      }
    }

    visit.note_entry(name) catch error { visit.seen.add_error(error) }
  }

  Visit { seen, subfolders, links, .. } = take visit
  Listing { seen, subfolders, links }
}

// A deleted file's lock counts as if it still had its name in its folder.
fn counts_for(deleted: DeletedLock, folder: system.Stat) -> Bool {
  deleted.folder.is_same_file(folder)
    and (not deleted.is_folder or names.looks_like_lock(deleted.name))
}

// Each file has an entry of its own, even if several had the same name.
fn deleted_lock_files(folder: system.Stat, context: Context) -> List<LockFile> {
  deleted = context.deleted_locks.filter(each => counts_for(each, folder))
  Set.of(deleted.map(each => (each.name, each.file))).map(((name, file)) => {
    holders =
      Holders.of(context.locks.holders_of([file])) else panic("an open file showed its lock")
    LockFile { name, hold: :deleted_but_locked(holders) }
  })
}

fn mount_device_of(folder: io.Folder, mounts: locks.Mounts) -> Device? {
  match FileInfo.id_of(folder.handle) {
    :ok(identity) => mounts.get(identity.mount)
    :unsupported => none  // before Linux 5.8
    :failed(reason) => fail folder.error("", reason)
  }
}

pub fn scan_folder(folder: io.Folder, own_stat: system.Stat, context: Context) -> Listing {
  var listing = scan_entries(folder, own_stat, mount_device_of(folder, context.mounts), context)
  listing.seen.lock_files.append(deleted_lock_files(own_stat, context))
  listing
}
