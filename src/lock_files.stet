// Whether a lock file is held, and by whom.
import ./locks { Holder }

// A file that's locked, or is named like a lock file.
pub data LockFile { name: Text, hold: Hold }

// Only a .pid file that isn't locked can be in use or in doubt. It's in doubt if the process that
// it names is alive, and nothing shows whether that process wrote it.
pub type Hold =
  | locked(Holders)
  | deleted_but_locked(Holders)
  | in_use(process: Int)
  | in_doubt(process: Int)
  | leftover

pub type Holders = List<Holder> where it.size > 0

// What lock files come to, for judging a job.
pub type LockState = held | in_doubt | free

fn LockFile.state(self) -> LockState {
  match @hold {
    :locked(_) | :deleted_but_locked(_) | :in_use(_) => :held
    :in_doubt(_) => :in_doubt
    :leftover => :free
  }
}

// The strongest state among the files that count. `counts` may be slow, so it's asked last.
pub fn state_of(files: [LockFile], counts: fn(LockFile) -> Bool) -> LockState {
  if files.any(file => file.state() is :held and counts(file)) { return :held }
  if files.any(file => file.state() is :in_doubt and counts(file)) { :in_doubt } else { :free }
}

// The processes that are known to hold or use the file.
pub fn LockFile.users(self) -> List<Int> {
  match @hold {
    :locked(holders) | :deleted_but_locked(holders) => holders.filter_map(holder => holder.process)
    :in_use(process) => [process]
    :in_doubt(_) | :leftover => []
  }
}
