import exec { FakeExec, FakeStreams, Scripts }
import file_details
import system { FakeDisk }
import unix
import ./lock_files { LockFile }
import ./passes { UnidentifiedFile }
import ./samples { FakeProcess, add_process, lock_line, lucas_lehmer_file }

fn work_disk() -> FakeDisk {
  var disk = FakeDisk.new()
  disk.write_file("/proc/locks", "")
  disk.write_file("/proc/self/mountinfo", "31 1 0:35 /home /here rw - btrfs /dev/sda2 rw\n")
  disk.write_file("work/a/p9941", lucas_lehmer_file(9941, 500))
  disk.write_file("work/a/lockfile", "4242\n")
  disk.write_file("work/a/worktodo.txt", "Test=9941\n")
  disk.write_file("work/a/results.txt", "M521 is prime!\n")
  disk.write_file("work/old/b/renamed.dat", lucas_lehmer_file(9941, 700))
  disk
}

with Fs, Disk, FileInfo, FileControl = work_disk()
with Exec, Scripts = FakeExec.new(), Net = FakeStreams.new()

fn scan_work() -> Pass { make_pass(["work"]).folders }

fn checkpoint_paths(pass: Pass) -> List<Text> {
  pass.values().flat_map(folder => folder.checkpoints.map(file => file.path))
}

fn hold_lock(path: Path) {
  add_process(FakeProcess { id: 77 })
  Fs.write_file("/proc/locks", lock_line(path, 77))
}

fn holders_of(file: LockFile) -> List<Int?> {
  if file.hold is :locked(holders) { holders.map(holder => holder.process) } else { [] }
}

test "checkpoints are found at any depth, whatever their names" {
  expect checkpoint_paths(scan_work()) == ["work/a/p9941", "work/old/b/renamed.dat"]
}

test "a folder that's named twice, or by a link, is scanned once" {
  file_details.make_symlink("work", "alias")
  pass = make_pass([
    "work/a",
    "work",
    "alias",
  ]).folders
  expect checkpoint_paths(pass) == ["work/a/p9941", "work/old/b/renamed.dat"]
}

test "a lock file is only held if the kernel lists it" {
  expect scan_work()["work/a"].lock_files == [LockFile { name: "lockfile", hold: :leftover }]
  hold_lock("work/a/lockfile")
  expect holders_of(scan_work()["work/a"].lock_files[0]) == [77]
}

test "a lock on any other file, or on the folder, is seen too" {
  name = each("p9941", "worktodo.txt", ".")
  hold_lock(system.any_path("work/a/{name}"))
  folder = scan_work()["work/a"]
  expect folder.lock_files.filter(file => holders_of(file).size == 1).map(file => file.name)
    == [name]
  expect folder.checkpoints.size == 1
}

test "a lock file may be a pipe or a folder" {
  if each(true, false) {
    file_details.make_pipe("work/a/run.lock", 0x180)
  } else {
    io.make_folders("work/a/run.lock")
  }

  hold_lock("work/a/run.lock")
  expect scan_work()["work/a"].lock_files.map(file => (file.name, holders_of(file).size))
    == [("lockfile", 0), ("run.lock", 1)]
}

test "a lock on a work folder isn't a lock in the folder above" {
  hold_lock("work/a")
  expect not scan_work().has("work")
}

test "an emptied checkpoint is noticed by its name" {
  Fs.write_file("work/a/p9941.bu", "")
  expect scan_work()["work/a"].unidentified
    == [UnidentifiedFile { path: "work/a/p9941.bu", flaw: :no_header }]
}

test "what can't be read is recorded, and the pass goes on" {
  file_details.chmod(each("work/a/p9941", "work/a"), 0)
  pass = scan_work()
  expect pass["work/a"].errors.map(error => error.reason) == [:denied]
  expect checkpoint_paths(pass) == ["work/old/b/renamed.dat"]
}

test "links aren't followed, and one that may hide a lock is recorded" {
  file_details.make_symlink("/here/work", "work/a/loop")
  file_details.make_symlink("/tmp/held", "work/a/run.lock")
  expect scan_work()["work/a"].errors == [io.Error { path: "work/a/run.lock", reason: :link }]
}

test "there's no pass without the lock list" {
  Fs.denied = ["/proc/locks"]
  expect scan_work() fails io.Error { reason: :denied, .. }
}

test "on Btrfs, a lock is listed under the mount's device and not the subvolume's" {
  add_process(FakeProcess { id: 77 })
  FileInfo.id_of.answer_next(:ok(unix.FileIdentity { mount: 31, created: none }))
  inode = io.stat("work/a/lockfile")?.inode else panic("the test made this file")
  Fs.write_file(
    "/proc/locks",
    """
      1: FLOCK  ADVISORY  WRITE 77 00:23:{inode} 0 EOF
      2: FLOCK  ADVISORY  WRITE 78 00:35:{inode} 0 EOF
      """,
  )
  pass = make_pass(["work/a"]).folders
  expect holders_of(pass["work/a"].lock_files[0]) == [77]
}

test "there's no pass without a mount table that's understood" {
  Fs.write_file("/proc/self/mountinfo", each("31\n", "31 1 35 /\n", "x 1 0:35 /\n", "31 1 0:x /\n"))
  expect scan_work() fails locks.UnknownLine { .. }
}

test "whichever call of the disk fails, the pass is unchanged, or fails, or says where it's short" {
  hold_lock("work/a/lockfile")
  whole = scan_work()
  var calls = 0
  while Fs.failing_calls.is_empty() {
    Fs.failing_calls = [calls]
    calls += 1
    pass = scan_work() catch _ { continue }
    for path, folder in whole {
      if pass.get(path) is some(seen) {
        expect seen == folder or not seen.is_complete()
      } else {
        expect pass.any((above, seen) => path.starts_with("{above}/") and not seen.is_complete())
      }
    }
  }

  expect calls > 20
}

test "a folder whose mount can't be told isn't scanned as if it had no locks" {
  FileInfo.id_of.answer_next(:failed(:denied))
  expect scan_work().values()
    == [FolderScan { errors: [io.Error { path: "work", reason: :denied }] }]
}

test "a failure only casts doubt on the folders below it" {
  file_details.chmod("work/old", 0)
  pass = scan_work()
  expect passes.errors_above(pass, "work/old/b").map(error => error.reason) == [:denied]
  expect passes.errors_above(pass, each("work/older/b", "work/new", "work")).is_empty()
}

test "results files are recorded in the order of the survey, if the pass reads lines" {
  for name in ["results.json.txt", "results.txt.bak", "Results.txt", "done/results.txt"] {
    Fs.write_file("work/a/{name}", "")
  }

  expect scan_work().values().flat_map(folder => folder.results.map(file => file.path))
    == ["work/a/results.json.txt", "work/a/results.txt", "work/a/done/results.txt"]
  expect make_pass(["work"], reads_lines: false).folders["work/a"].results.is_empty()
}

const files_of_lines: List<Text> = ["results.txt", "results.json.txt", "worktodo.txt"]

test "a file of lines that's denied, leased or a link leaves its folder unread, in either pass" {
  path: Path = "work/old/b/{each(files_of_lines)}"
  obstacle = each("denied", "leased", "link")
  if obstacle == "link" {
    file_details.make_symlink("/here/work/a/results.txt", path)
  } else {
    io.save(path, "M9941 is prime!")
  }

  if obstacle == "denied" { file_details.chmod(path, 0) }
  if obstacle == "leased" {
    Fs.write_file("/proc/locks", lock_line(path, 77).replace("FLOCK  ADVISORY", "LEASE  ACTIVE"))
  }

  seen = make_pass(["work"], reads_lines: each(false, true)).folders["work/old/b"]
  expect seen.errors.map(error => error.path) == [path.display()]
  expect seen.results.is_empty() and seen.queue is none and seen.checkpoints.size == 1
}

test "a checkpoint is still found under the name of a file of lines" {
  path = "work/{each(files_of_lines)}"
  Fs.write_file(path, lucas_lehmer_file(9941, 900))
  expect checkpoint_paths(scan_work()).first() == path
}
