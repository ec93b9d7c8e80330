import io
import ./locks { Device, FileId, Holder }
import ./samples { mersenne, scanned_file }

const our_job = Job { candidate: mersenne(9941), test: :lucas_lehmer }
const other_job = Job { candidate: mersenne(11213), test: :lucas_lehmer }

fn held(name: Str = "lockfile") -> LockFile {
  file = FileId { device: Device { major: 8, minor: 1 }, inode: 2 }
  LockFile { name, hold: :locked([Holder { file, process: 77 }]) }
}

fn leftover() -> LockFile { LockFile { name: "lockfile", hold: :leftover } }

fn folder_at(iteration: u32?, lock: LockFile) -> FolderScan {
  FolderScan { checkpoints: [scanned_file("p9941", our_job, iteration)], lock_files: [lock] }
}

fn adding(folder: FolderScan, name: Str, job: Job, iteration: u32) -> FolderScan {
  FolderScan { ..folder, checkpoints: folder.checkpoints + [scanned_file(name, job, iteration)] }
}

// Judges the only folder of a survey.
fn judge_alone(job: Job, first: FolderScan, second: FolderScan) -> Verdict {
  observe(first, second, Set.of(first.checkpoints.map(file => file.checkpoint))).judge(job)
}

test "a job that advances is running, with or without a lock" {
  lock = each(held(), leftover())
  expect judge_alone(our_job, folder_at(5, lock), folder_at(6, lock)) == :advanced
}

test "a job that stands still is stalled with a held lock, and abandoned with a leftover one" {
  iteration: u32? = each(5, none)
  expect judge_alone(our_job, folder_at(iteration, held()), folder_at(iteration, held())) == :stuck
  expect judge_alone(our_job, folder_at(iteration, leftover()), folder_at(iteration, leftover()))
    == :idle
}

test "a job that let go of its lock is neither running nor abandoned" {
  expect judge_alone(our_job, folder_at(5, held()), folder_at(each(5, 6), leftover())) == :lock_gone
}

test "a restarted job is running while it's still behind an old backup" {
  first = adding(folder_at(5, held()), "p9941.old", our_job, 900)
  second = adding(folder_at(6, held()), "p9941.old", our_job, 900)
  expect judge_alone(our_job, first, second) == :advanced
}

test "a new name is only progress if it's ahead of the rest" {
  first = folder_at(5, leftover())
  expect judge_alone(our_job, first, adding(first, "p9941.006", our_job, 6)) == :advanced
  expect judge_alone(our_job, first, adding(first, "p9941.copy", our_job, 5)) == :changed
}

test "a first checkpoint needs a held lock, since someone may have copied it there" {
  expect judge_alone(our_job, FolderScan {}, folder_at(5, held())) == :started
  expect judge_alone(our_job, FolderScan {}, folder_at(5, leftover())) == :changed
}

test "going back, going bad or going away isn't progress" {
  second = each(folder_at(4, leftover()), folder_at(none, leftover()), FolderScan {})
  expect judge_alone(our_job, folder_at(5, leftover()), second) == :changed
}

test "another job's progress and its own lock don't count" {
  first = adding(folder_at(5, held("p11213.lock")), "p11213", other_job, 10)
  second = adding(folder_at(5, held("p11213.lock")), "p11213", other_job, 20)
  expect judge_alone(our_job, first, second) == :idle
  expect judge_alone(other_job, first, first) == :stuck
}

test "a lock on the folder covers every job, even beside a hidden checkpoint" {
  folder = adding(folder_at(5, held(each(".", ".lock", "run.lock"))), ".p11213", other_job, 10)
  expect judge_alone(our_job, folder, folder) == :stuck
}

test "a lock only goes to its namesake if their stem begins with p and a digit" {
  (stem, verdict) = if each(true, false) {
    (each("p11213", "p8C89933", "p1x"), Verdict.idle)
  } else {
    (each("mprime", "p", "prime95", "P1", "q1", "11213"), Verdict.stuck)
  }

  folder = adding(folder_at(5, held("{stem}.lock")), "{stem}.bak", other_job, 10)
  expect judge_alone(our_job, folder, folder) == verdict
  expect judge_alone(other_job, folder, folder) == :stuck
}

test "a folder that wasn't read in full isn't abandoned, but may be seen to run" {
  whole = folder_at(5, leftover())
  partial = FolderScan { ..whole, errors: [io.Error { path: "p9941.bu", reason: :denied }] }
  expect judge_alone(our_job, whole, partial) == :unreadable
  expect judge_alone(our_job, partial, adding(whole, "p9941.bu", our_job, 6)) == :unreadable
  expect judge_alone(our_job, partial, folder_at(6, leftover())) == :advanced
}

test "a .pid file that's in doubt only lets a job be running if it advanced" {
  lock = LockFile { name: "mprime.pid", hold: :in_doubt(123) }
  expect judge_alone(our_job, folder_at(5, lock), folder_at(6, lock)) == :advanced
  expect judge_alone(our_job, each(FolderScan {}, folder_at(5, lock)), folder_at(5, lock))
    == :lock_in_doubt
  expect judge_alone(our_job, folder_at(5, lock), folder_at(5, leftover())) == :lock_gone
}
