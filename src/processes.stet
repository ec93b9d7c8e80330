// Tells whether a .pid file is in use, from what /proc shows of the process that it names. Ids are
// reused and folders get copied, so a live process with that id needn't be the one that wrote it.
// A process that a file or a lock names may be doing a job, so a failure to look at it never counts
// as its having ended. That could have live work called abandoned.
import io
import system { Stat }
import ./lock_files { Hold }
import ./proc

const max_pid_bytes = 32
const blanks = ascii_set(" \r\n")

pub fn read_id(file: io.File) -> Int? {
  contents = file.read_all(max_pid_bytes) catch io.Error { reason: :too_large, .. } { return none }
  contents.trim_chars(blanks).parse_digits(10)
}

fn value_of(details: Str, label: Str) -> Str? {
  details.lines().filter_map(line => line.strip_prefix(label)).first()?.trim()
}

// Returns a thread's folder in /proc. A main thread that ends before the others is a zombie.
fn live_thread(process: Int) -> Text? {
  for thread in proc.threads_of(process) {
    status = proc.read_text("{thread}/status") catch io.Error { reason: :missing, .. } { continue }

    // /proc also answers to the id of any thread.
    if value_of(status, "Tgid:")?.to_int() != process { return none }
    if value_of(status, "State:")?.get(0) is not some('Z' | 'X') { return thread }
  }

  none
}

fn is_the_survey(process: Int) -> Bool { proc.own_ids().has(process) }

// A process that can't be looked at, such as another user's, hasn't been seen to end.
pub fn is_another_live_process(process: Int) -> Bool {
  (not is_the_survey(process) and live_thread(process) is not none) catch _ { true }
}

// Another user's links can't be looked up. They show nothing, so the file isn't known to be in use.
fn leads_to(link: Str, file: Stat) -> Bool {
  target = proc.stat(link) catch _ { return false }
  target?.is_same_file(file) == true
}

fn is_working_there(thread: Str, file: Stat, folder: Stat) -> Bool {
  if leads_to("{thread}/cwd", folder) { return true }
  numbers = proc.list_names("{thread}/fd") catch _ { return false }
  numbers.any(number => leads_to("{thread}/fd/{number}", file))
}

// /proc counts time in these, whatever the kernel's own tick.
const ticks_per_second = 100

// In seconds since 1970, rounded down.
fn start_time(process: Int) -> Int? {
  boot = try value_of(proc.read_text("stat"), "btime ")?.to_int()

  // It's the 20th field after the name, which is in parentheses and may have more of them.
  details = proc.read_text("{process}/stat")
  ticks = try details.cut_last(')').1?.words().get(19)?.to_int()
  boot.checked_add(ticks / ticks_per_second)
}

// FAT rounds a file's date down by up to this much.
const date_slack_seconds = 2

fn started_after(process: Int, file: Stat) -> Bool {
  start_time(process)?.checked_sub(date_slack_seconds) is some(earliest)
    and earliest > file.modified.seconds
}

// For each id inside a container, the ids outside it of the processes that have that one.
pub type InnerIds = Map<Int, List<Int>>

// This searches every process, and not one that a file names, so it passes over any that can't be
// looked at.
pub fn read_inner_ids() -> InnerIds {
  var inner_ids: InnerIds = Map()
  listed = proc.process_ids() catch _ { [] }
  for process in listed {
    status = proc.read_text("{process}/status") catch _ { continue }
    ids = value_of(status, "NSpid:") else continue
    for id in ids.words().filter_map(word => word.to_int()) {
      if id != process { inner_ids.get_or_insert(id, []).push(process) }
    }
  }

  inner_ids
}

// `file` is the .pid file that has this id, and `folder` the one that it's in.
pub fn use_of(id: Int, file: Stat, folder: Stat, inner_ids: InnerIds) -> Hold {
  claim result is :in_use(_) | :in_doubt(_) | :leftover

  // A live process with that id is never enough by itself.
  claim if result is :in_use(_) { is_working_there(_, _, _) returned true }

  // Nor can a date or a failure outweigh finding it in the folder.
  claim if is_working_there(_, _, _) returned true { result is :in_use(_) }

  // Every container has the same few ids, so one of them raises no doubt by itself.
  for process in inner_ids.get(id) else [] {
    if use_by(process, file, folder) is :in_use(_) { return :in_use(process) }
  }

  use_by(id, file, folder)
}

fn use_by(process: Int, file: Stat, folder: Stat) -> Hold {
  {
    // The survey may have been started in the folder, but it wrote nothing.
    if is_the_survey(process) { return :leftover }
    thread = live_thread(process) else return :leftover

    // This comes before the dates, since the clock may have been set after the file was written.
    if is_working_there(thread, file, folder) { return :in_use(process) }
    if started_after(process, file) { :leftover } else { :in_doubt(process) }
  } catch _ {
    :in_doubt(process)
  }
}
