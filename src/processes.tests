import file_details
import system { FakeDisk, FileTime }
import ./samples { FakeProcess, add_process, boot_time }

with Fs, Disk, FileInfo, FileControl = FakeDisk.new()

fn id_in(contents: [u8]) -> Int? {
  Fs.write_file("mprime.pid", contents)
  read_id(io.open("mprime.pid"))
}

test "an id is decimal digits, with only spaces and line ends around them" {
  expect id_in(each("123", "123\n", "  123\r\n", "\n0123 \n\n", "123".pad_end(32))) == 123
  expect id_in(each("", "\n", "-123", "+123", "123 mprime", "1 23", "123\n4", "\t123")) is none
  expect id_in(each("123".pad_end(33), "123".pad_start(33, '0'), "9".repeat(32))) is none
}

// What work/a/mprime.pid comes to, if it was written this many seconds after the machine started.
fn use_if_written(seconds: Int, id: Int = 123) -> Hold {
  Fs.write_file("work/a/mprime.pid", "{id}\n")
  date = FileTime.from_seconds(boot_time + seconds)
  file_details.set_times("work/a/mprime.pid", date, date)
  file = io.stat("work/a/mprime.pid") else panic("it was just written")
  use_of(id, file, io.stat("work/a") else panic("it was just made"), read_inner_ids())
}

test "a live process in the folder is using its .pid file, whatever the file's date" {
  add_process(FakeProcess { states: each("R", "S", "D", "T", "t", "ZS"), started: 500 })
  expect use_if_written(each(-1_000_000, 500, 1_000_000)) == :in_use(123)
}

test "a process elsewhere is using its .pid file if it has it open" {
  add_process(FakeProcess { folder: "elsewhere", started: 500 })
  io.make_folders("/proc/123/task/123/fd")
  file_details.make_symlink("/here/work/a/mprime.pid", "/proc/123/task/123/fd/3")
  expect use_if_written(each(0, 500)) == :in_use(123)
}

test "a .pid file is a leftover if it names a zombie, or a process that has gone" {
  add_process(FakeProcess { states: each("Z", "X", "ZX") })
  expect use_if_written(0, id: each(123, 77, 0)) == :leftover
}

test "a .pid file is a leftover if it names a thread, or the survey itself" {
  add_process(FakeProcess { states: "SS" })
  for name in ["124", "self"] { file_details.make_symlink("/proc/123", "/proc/{name}") }
  expect use_if_written(0, id: each(123, 124)) == :leftover
}

test "a process elsewhere, or another user's, can only be ruled out by starting too late" {
  is_mine = each(true, false)
  add_process(FakeProcess { folder: if is_mine { "elsewhere" } else { "work/a" }, started: 500 })
  if not is_mine {
    Fs.denied = ["/proc/123/task/123/cwd", "/proc/123/task/123/fd"]
  }

  expect use_if_written(each(-1_000_000, 497)) == :leftover
  expect use_if_written(each(498, 500, 1_000_000)) == :in_doubt(123)
}

test "a process of which too little is shown is in doubt" {
  add_process(FakeProcess { folder: "elsewhere", started: 500 })
  Fs.denied = [each("/proc/123/task", "/proc/123/task/123/status", "/proc/123/stat", "/proc/stat")]
  expect use_if_written(0) == :in_doubt(123)
}

test "a program in a container is found by the id that it has there, if it's in the folder" {
  add_process(FakeProcess { id: 50, inner_ids: [7], folder: "elsewhere" })
  expect use_if_written(0, id: 7) == :leftover
  add_process(FakeProcess { id: 123, inner_ids: [30, 7] })
  expect use_if_written(0, id: each(7, 30, 123)) == :in_use(123)
}

test "a process is alive while any thread is, or if it can't be looked at" {
  add_process(FakeProcess { states: each("S", "T", "ZS") })
  Fs.denied = each([], ["/proc/123/task"], ["/proc/123/task/123/status"])
  expect is_another_live_process(123) and not is_another_live_process(77)
}

test "a boot time at either end of the range of numbers leaves the file in doubt" {
  add_process(FakeProcess { folder: "elsewhere", started: 1 })
  Fs.write_file("/proc/stat", "btime {each(Int.min_value(), Int.max_value())}\n")
  expect use_if_written(0) == :in_doubt(123)
}
