// Decides whether a job is being worked on in one folder, from what the two passes saw there.
import ./checkpoints { Checkpoint }
import ./jobs { Job }
import ./lock_files { LockFile, LockState }
import ./names
import ./passes { CheckpointFile, FolderScan }
import ./queues { Turn }

// A job that's in several folders takes the first of these that it has in any of them. Only a
// whole job can be finished.
pub type Activity = running | unknown | stalled | queued | abandoned | finished

pub table Verdict | activity: Activity | reason: Str {
  advanced        | :running           | "a checkpoint advanced"
  started         | :running           | "it saved its first valid checkpoint"
  stuck           | :stalled           | "a lock is held, but no checkpoint advanced"
  waiting         | :queued            | "a lock is held, and other work comes first"
  idle            | :abandoned         | "no lock is held, and no checkpoint advanced"
  lock_gone       | :unknown           | "only the first pass saw a lock for it"
  lock_in_doubt   | :unknown           | "its .pid file may be in use, or a leftover"
  changed         | :unknown           | "its checkpoints changed without advancing"
  unreadable      | :unknown           | "part of the folder couldn't be read"
  behind_another  | :unknown           | "its queue lists it, and another job is running there"
}

// The checkpoints that the first pass saw, in any folder. If one turns up under another name, it
// may only have been moved or copied, so it's no sign of work.
pub type Known = Set<Checkpoint>

// One folder, as the two passes saw it. It's busy if any job is running there.
pub data Observation {
  first: read FolderScan,
  second: read FolderScan,
  known: read Known,
  is_busy: Bool,
}

type Progress = advanced | first_saved | unreadable | changed | unchanged

// The whole rule for one copy of a job. The first row that fits decides.
table verdict_of(
  has_let_go: Bool,
  progress: Progress,
  lock: LockState,
  turn: Turn,
  is_busy: Bool,
) -> Verdict {
  true | _            | _         | _                | _    => :lock_gone
  _    | :advanced    | _         | _                | _    => :advanced
  _    | :unreadable  | _         | _                | _    => :unreadable
  _    | :changed     | _         | _                | _    => :changed
  _    | _            | :in_doubt | _                | _    => :lock_in_doubt
  _    | :first_saved | :held     | _                | _    => :started
  _    | :first_saved | :free     | _                | _    => :changed
  _    | :unchanged   | :held     | :later           | _    => :waiting
  _    | :unchanged   | :held     | _                | _    => :stuck
  _    | :unchanged   | :free     | :first or :later | true => :behind_another
  _    | :unchanged   | :free     | _                | _    => :idle
}

pub fn files_of(job: Job, folder: FolderScan) -> List<CheckpointFile> {
  folder.checkpoints.filter(file => file.checkpoint.job == job)
}

// A lock that's named after a numbered checkpoint is for that job. Any other is for the folder.
fn covers(lock: LockFile, job: Job, folder: FolderScan) -> Bool {
  stem = names.stem(lock.name)
  not names.is_numbered(stem)
    or folder.checkpoints.all(file => names.stem(file.name) != stem)
    or folder.checkpoints.any(file => file.checkpoint.job == job and names.stem(file.name) == stem)
}

pub fn lock_files_of(job: Job, folder: FolderScan) -> List<LockFile> {
  claim lock_files.state_of(result, _ => true) == lock_by_the_rules(job, folder)

  folder.lock_files.filter(lock => covers(lock, job, folder))
}

fn lock_state(job: Job, folder: FolderScan) -> LockState {
  claim result == lock_by_the_rules(job, folder)

  lock_files.state_of(folder.lock_files, lock => covers(lock, job, folder))
}

// The job's lock was stronger in the first pass than it is `now`, so its program may have quit.
fn has_let_go(job: Job, first: FolderScan, now: LockState) -> Bool {
  match now {
    :held => false
    :in_doubt => lock_state(job, first) is :held
    :free => lock_state(job, first) is not :free
  }
}

fn is_ahead(file: CheckpointFile, other: CheckpointFile) -> Bool {
  file.iteration() is some(ahead) and other.iteration() is some(behind) and ahead > behind
}

// Comparing by name notices a restarted job that's still behind an old backup.
fn is_ahead_of_namesake(file: CheckpointFile, earlier: [CheckpointFile]) -> Bool {
  earlier.any(then => then.name == file.name and is_ahead(file, then))
}

// The second pass saw this checkpoint of the job, and the first didn't see it anywhere.
pub spec fn is_new(file: CheckpointFile, job: Job, second: FolderScan, known: Known) -> Bool {
  file.checkpoint.job == job and second.checkpoints.has(file) and not known.has(file.checkpoint)
}

fn unseen_files(job: Job, second: FolderScan, known: Known) -> List<CheckpointFile> {
  second.checkpoints.filter(file => file.checkpoint.job == job and not known.has(file.checkpoint))
}

// The checkpoints that show how far a running copy has got. Its folder may also hold old backups
// that are further on, which it may have renamed as it saved.
pub fn new_saves(
  job: Job,
  first: FolderScan,
  second: FolderScan,
  known: Known,
) -> List<CheckpointFile> {
  claim every file in result { is_new(file, job, second, known) }

  // A job that saves over its checkpoint always gets the credit.
  claim every now in second.checkpoints {
    every then in first.checkpoints {
      if is_new(now, job, second, known)
          and then.name == now.name
          and then.checkpoint.job == job
          and is_ahead(now, then) {
        result.has(now)
      }
    }
  }

  earlier = files_of(job, first)
  unseen = unseen_files(job, second, known)
  in_place = unseen.filter(now => is_ahead_of_namesake(now, earlier))

  // A new name is weaker evidence, since the file may have been copied in, or unreadable before.
  if in_place.is_empty() and first.is_complete() { return unseen }

  // If p9941.bu advanced, the job saved p9941 too, whatever had that name before.
  unseen.filter(
    now => is_ahead_of_namesake(now, earlier)
      or in_place.any(backup => names.stem(backup.name) == now.name)
  )
}

fn progress_of(job: Job, first: FolderScan, second: FolderScan, known: Known) -> Progress {
  spec is_new_best = was_read_in_full(first)
    and was_read_in_full(second)
    and passed_them_all(job, first, second, known)
  claim (result is :unchanged) == stood_still(job, first, second)
  claim (result is :first_saved) == (is_new_best and not has_valid_checkpoint(job, first))
  claim if result is not :unchanged {
    (result is :advanced)
      == (advanced_in_place(job, first, second, known)
        or (is_new_best and has_valid_checkpoint(job, first)))
  }

  earlier = files_of(job, first)
  later = files_of(job, second)
  is_complete = first.is_complete() and second.is_complete()
  if is_complete and later == earlier { return :unchanged }

  unseen = unseen_files(job, second, known)
  if unseen.any(now => is_ahead_of_namesake(now, earlier)) { return :advanced }

  // A file that looks new or gone may only have been unreadable.
  if not is_complete { return :unreadable }

  valid = earlier.filter(then => then.iteration() is not none)
  has_new_best =
    unseen.any(now => now.iteration() is not none and valid.all(then => is_ahead(now, then)))
  if not has_new_best { :changed } else if valid.is_empty() { :first_saved } else { :advanced }
}

pub spec fn no_lock_is_held(folder: FolderScan) -> Bool {
  every lock in folder.lock_files { lock.hold is :leftover | :in_doubt(_) }
}

spec fn no_lock_is_in_doubt(folder: FolderScan) -> Bool {
  every lock in folder.lock_files { lock.hold is not :in_doubt(_) }
}

pub spec fn got_further(job: Job, first: FolderScan, second: FolderScan) -> Bool {
  any now in second.checkpoints {
    any then in first.checkpoints {
      now.checkpoint.job == job
        and then.checkpoint.job == job
        and now.checkpoint.condition is :valid(ahead)
        and then.checkpoint.condition is :valid(behind)
        and ahead > behind
    }
  }
}

spec fn was_read_in_full(folder: FolderScan) -> Bool {
  folder.errors.size == 0
    and folder.pid_errors.size == 0
    and every file in folder.unidentified { file.flaw != :unsupported_version }
}

pub spec fn stood_still(job: Job, first: FolderScan, second: FolderScan) -> Bool {
  was_read_in_full(first)
    and was_read_in_full(second)
    and first.checkpoints.filter(file => file.checkpoint.job == job)
      == second.checkpoints.filter(file => file.checkpoint.job == job)
}

// Only a lock whose name begins with p and a digit can be for single jobs.
spec fn is_numbered(lock: LockFile) -> Bool { lock.name.bytes is ['p', '0'..='9', ..] }

// Every lock that may be held is numbered, and named after another job's checkpoint and none of
// this job's.
pub spec fn only_others_are_locked(job: Job, folder: FolderScan) -> Bool {
  every lock in folder.lock_files {
    if lock.hold is not :leftover {
      is_numbered(lock)
        and (any file in folder.checkpoints { names.stem(file.name) == names.stem(lock.name) })
        and every file in folder.checkpoints {
          if file.checkpoint.job == job { names.stem(file.name) != names.stem(lock.name) }
        }
    }
  }
}

// The lock isn't both numbered and named after other jobs' checkpoints alone.
spec fn is_for(lock: LockFile, job: Job, folder: FolderScan) -> Bool {
  stem = names.stem(lock.name)
  if is_numbered(lock) and any file in folder.checkpoints { names.stem(file.name) == stem } {
    any file in folder.checkpoints { file.checkpoint.job == job and names.stem(file.name) == stem }
  }
}

pub spec fn lock_by_the_rules(job: Job, folder: FolderScan) -> LockState {
  is_held = any lock in folder.lock_files {
    lock.hold is :locked(_) | :deleted_but_locked(_) | :in_use(_) and is_for(lock, job, folder)
  }

  is_in_doubt = any lock in folder.lock_files {
    lock.hold is :in_doubt(_) and is_for(lock, job, folder)
  }

  if is_held { :held } else if is_in_doubt { :in_doubt } else { :free }
}

spec fn has_valid_checkpoint(job: Job, folder: FolderScan) -> Bool {
  any file in folder.checkpoints {
    file.checkpoint.job == job and file.checkpoint.condition is :valid(_)
  }
}

// A new, valid checkpoint is further on than the one that had its name.
spec fn advanced_in_place(job: Job, first: FolderScan, second: FolderScan, known: Known) -> Bool {
  any now in second.checkpoints {
    any then in first.checkpoints {
      now.name == then.name
        and not known.has(now.checkpoint)
        and now.checkpoint.job == job
        and then.checkpoint.job == job
        and now.checkpoint.condition is :valid(ahead)
        and then.checkpoint.condition is :valid(behind)
        and ahead > behind
    }
  }
}

// A new, valid checkpoint is further on than all that were valid before, if there were any.
spec fn passed_them_all(job: Job, first: FolderScan, second: FolderScan, known: Known) -> Bool {
  any now in second.checkpoints {
    now.checkpoint.job == job
      and now.checkpoint.condition is :valid(ahead)
      and not known.has(now.checkpoint)
      and every then in first.checkpoints {
        if then.checkpoint.job == job and then.checkpoint.condition is :valid(behind) {
          ahead > behind
        }
      }
  }
}

// The table of states in README.md, leaving aside whether other jobs are running.
pub spec fn activity_by_the_rules(
  job: Job,
  first: FolderScan,
  second: FolderScan,
  known: Known,
) -> Activity {
  then = lock_by_the_rules(job, first)
  now = lock_by_the_rules(job, second)
  if then is :held and now is not :held { return :unknown }
  if then is not :free and now is :free { return :unknown }
  if stood_still(job, first, second) {
    if now is :free { return :abandoned }
    if now is :in_doubt { return :unknown }
    return if queues.is_waiting(job, second.queue) { :queued } else { :stalled }
  }

  has_new_best = was_read_in_full(first)
    and was_read_in_full(second)
    and passed_them_all(job, first, second, known)
    and (now is :held or has_valid_checkpoint(job, first))
  if has_new_best or advanced_in_place(job, first, second, known) { :running } else { :unknown }
}

pub spec fn any_job_runs(first: FolderScan, second: FolderScan, known: Known) -> Bool {
  any job: Job { activity_by_the_rules(job, first, second, known) is :running }
}

// If the job has no checkpoint in the folder, the lock can only be one for the whole folder.
pub spec fn is_listed_under_lock(job: Job, folder: FolderScan) -> Bool {
  queues.is_listed(job, folder.queue) and lock_by_the_rules(job, folder) is not :free
}

// A program that's running one job may go on to any in its queue, even if it locks nothing.
pub spec fn is_listed_beside_running_job(job: Job, folder: Observation) -> Bool {
  queues.is_listed(job, folder.second.queue) and folder.is_busy
}

pub fn Observation.judge(self, job: Job) -> Verdict {
  // A job is only unknown if it meets none of the rules for the other states. Another job's
  // progress only ever turns abandoned into unknown.
  spec alone = activity_by_the_rules(job, @first, @second, @known)
  spec if_idle = if is_listed_beside_running_job(job, self) { Activity.unknown } else { :abandoned }
  claim result.activity == if alone is :abandoned { if_idle } else { alone }

  // With no lock that's really held, a job isn't stalled or queued, and only progress makes it
  // running.
  claim if no_lock_is_held(@second) { result.activity is not (:stalled | :queued) }
  claim if no_lock_is_held(@second) and result.activity is :running {
    got_further(job, @first, @second)
  }

  // Whatever is locked, it takes a new checkpoint to be running.
  claim if result.activity is :running {
    any now in @second.checkpoints {
      is_new(now, job, @second, @known) and now.checkpoint.condition is :valid(_)
    }
  }

  // A job is only abandoned if nothing speaks against that, and leftover lock files don't.
  claim if result.activity is :abandoned {
    stood_still(job, @first, @second)
      and only_others_are_locked(job, @first)
      and only_others_are_locked(job, @second)
  }

  claim if stood_still(job, @first, @second)
      and no_lock_is_held(@first)
      and no_lock_is_held(@second)
      and no_lock_is_in_doubt(@first)
      and no_lock_is_in_doubt(@second) {
    result.activity == if_idle
  }

  lock = lock_state(job, @second)
  progress = progress_of(job, @first, @second, @known)
  turn = @second.queue?.turn_of(job) else :unlisted
  verdict_of(has_let_go(job, @first, lock), progress, lock, turn, @is_busy)
}

// The folder may be going to work on the job, even if it has no checkpoint of it.
pub fn Observation.awaits(self, job: Job) -> Bool {
  claim result == (is_listed_under_lock(job, @second) or is_listed_beside_running_job(job, self))

  @second.queue?.lists(job) == true and (@is_busy or lock_state(job, @second) is not :free)
}

pub fn observe(first: FolderScan, second: FolderScan, known: Known) -> Observation {
  claim identical(result, Observation {
    first,
    second,
    known,
    is_busy: any_job_runs(first, second, known),
  })

  // Whether a job is running doesn't depend on the others, so each can be judged as if alone.
  alone = Observation { first, second, known, is_busy: false }
  unseen = second.checkpoints.filter(file => not known.has(file.checkpoint))
  is_busy = Set.of(unseen.map(file => file.checkpoint.job))
    .any(job => alone.judge(job).activity is :running)
  Observation { ..alone, is_busy }
}
