// test/deleted_locks.py tries the real /proc. These are the cases that it can't set up.
import exec { FakeExec, FakeStreams, Script, Scripts }
import file_details
import system { FakeDisk }
import ./samples { lock_line }

with Fs, Disk, FileInfo, FileControl = FakeDisk.new()
with Exec, Scripts = FakeExec.new(), Net = FakeStreams.new()

fn thread_of(process: Int) -> Text { "/proc/{process}/task/{process}" }

// The process has one open file, which it has locked.
fn add_holder(process: Int) {
  link = "{thread_of(process)}/fd/3"
  Fs.write_file("/jobs/a/notes", "")
  Fs.write_file(link, "")
  line = lock_line(system.any_path(link), 1)
  Fs.write_file("{thread_of(process)}/fdinfo/3", "pos:\t0\nlock:\t{line}")
}

const target = "/jobs/a/run.lock (deleted)"

fn answer_one_link() {
  Exec.register("readlink", Script { steps: [:stdout("{target}\u{0}")] })
}

// The processes whose locked files are found to be deleted.
fn holders() -> List<Int?> {
  descriptors = all_locked_descriptors()
  by_file = Map.of(descriptors, each => (each.holder.file, each.holder.process))
  deleted_locks(descriptors).map(deleted => by_file[deleted.file])
}

test "a process that can't be looked at is passed over" {
  for process in [70, 71] { add_holder(process) }
  Fs.denied = ["/proc/70/{each("task", "task/70/fdinfo", "task/70/fdinfo/3")}"]
  answer_one_link()
  expect holders() == [71]
}

test "a file that's closed meanwhile neither hides another, nor takes its name" {
  for process in [70, 71] { add_holder(process) }
  Exec.register_once("readlink", Script { code: 1, steps: [:stdout("{target}\u{0}")] }, ["-z"])
  Exec.register("readlink", Script { code: 1 }, ["-n", "{thread_of(70)}/fd/3"])
  Exec.register("readlink", Script { steps: [:stdout(target)] }, ["-n", "{thread_of(71)}/fd/3"])
  expect holders() == [71]
}

test "a lock isn't given to the next file that gets its descriptor" {
  add_holder(70)
  descriptor = locked_descriptors(70)[0]
  expect descriptor.deleted_lock(target) is not none
  Fs.write_file("{thread_of(70)}/fdinfo/3", "pos:\t0\n")
  expect descriptor.deleted_lock(target) is none
}

test "a folder is found as its process sees it" {
  add_holder(70)
  io.make_folders("/container/jobs/a")
  file_details.make_symlink("/container", "/proc/70/task/70/root")
  answer_one_link()
  expect deleted_locks(all_locked_descriptors()).first()?.folder == io.stat("/container/jobs/a")
}

test "a lease isn't a lock" {
  Fs.write_file("{thread_of(70)}/fdinfo/3", "lock:\t1: LEASE  ACTIVE    WRITE 70 fe:00:7 0 EOF\n")
  expect locked_descriptors(70).is_empty()
}

test "without readlink, locks aren't taken to be free" {
  Exec.register("readlink", Script { runnable: false })
  expect holders().is_empty()
  add_holder(70)
  expect holders() fails exec.RunError { .. }
}

test "an answer from readlink is only used if it has one name for each link" {
  for process in [70, 71] { add_holder(process) }
  names = "{target}\u{0}".repeat(each(0..5))
  Exec.register_once("readlink", Script { steps: [:stdout(names)] }, ["-z"])
  Exec.register("readlink", Script { steps: [:stdout(target)] }, ["-n"])
  expect holders() == [70, 71]
}
