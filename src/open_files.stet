// Finds who holds each lock, and the names of locked files that have been deleted, from what /proc
// shows of each process's open files. None of those files is opened.
// Whatever can't be looked at is passed over, since every process is searched, and most are other
// users' and have nothing to do with any job. The lock list still shows that a file is locked.
import exec { any_argument }
import io
import system { Stat }
import ./locks { FileId, Holder, LockList }
import ./proc

// `folder` is the one in which the file had this name.
pub data DeletedLock { folder: Stat, name: Text, is_folder: Bool, file: FileId }

// An open file that holds a lock. `thread` is the folder in /proc that shows it.
pub data Descriptor { thread: Text, number: Text, holder: Holder }

fn Descriptor.link(self) -> Text { "{@thread}/fd/{@number}" }

fn open_folder(path: Str) -> io.Folder? {
  io.Folder.open_to_read(system.any_path(path)) catch _ { none }
}

// A descriptor's details include its own lines of the lock list.
fn locked_file(thread: Str, number: Str) -> FileId? {
  details = proc.read_text("{thread}/fdinfo/{number}") catch _ { return none }
  lines = details.lines().filter_map(line => line.strip_prefix("lock:"))
  LockList.parse(lines.join("\n")).held.first()?.file
}

// Each lock is given as this process's. Its line names none, or one that may have ended since.
fn locked_descriptors(process: Int) -> List<Descriptor> {
  var found = List<Descriptor>()
  threads = proc.threads_of(process) catch _ { [] }
  for thread in threads {
    numbers = proc.list_names("{thread}/fdinfo") catch _ { continue }
    for number in numbers {
      file = locked_file(thread, number) else continue
      found.push(Descriptor { thread, number, holder: Holder { file, process } })
    }

    // Threads share their open files, but a main thread that has ended shows none.
    if not numbers.is_empty() { break }
  }

  found
}

// This keeps a command line short, and makes it cheap to read a batch again.
const links_per_batch = 200

// Stet's own calls don't read links in /proc, so readlink does.
fn read_links(links: [Text]) -> List<Text?> {
  // It reads no input. By default it would get /dev/null, opened to write.
  options = exec.Start { input: :inherit, input_permit: exec.any_input() }
  batch = exec.run("readlink -z -- {any_argument(links)}", options)
  if batch.output_if_ok()?.strip_suffix([0]) is some(targets) {
    paths = targets.split(0).map(target => some(system.decode_file_name(target)))
    if paths.size == links.size { return paths }
  }

  // A file may have been closed, and the output doesn't say which. BusyBox also has no -z.
  links.map(link => {
    single = exec.run("readlink -n -- {any_argument(link)}", options)
    single.output_if_ok().map(target => system.decode_file_name(target))
  })
}

// `target` is where the descriptor's link leads. Returns none unless the file has lost that name.
fn Descriptor.deleted_lock(self, target: Str) -> DeletedLock? {
  (path, some(shown)) = target.cut_last('/') else return none
  name = try shown.strip_suffix(" (deleted)")

  // The number may have gone to another file before its link was read.
  if locked_file(@thread, @number) != @holder.file { return none }

  // A process in a container has paths from its own root, and one in a chroot from ours.
  folder = try (open_folder(proc.full_path("{@thread}/root{path}/")) else open_folder("{path}/"))

  // A name may really end in those words, unless they make it too long to look up.
  namesake = folder.stat(shown) catch _ { none }
  if namesake is some(stat) and u64.wrap(stat.inode) == @holder.file.inode { return none }

  // With the dot, the lookup stops short of any file that isn't a folder.
  is_folder = proc.stat("{@link()}/.") is not none
  DeletedLock { folder: try folder.stat(), name, is_folder, file: @holder.file }
}

// Fails if a lock's line isn't understood.
pub fn all_locked_descriptors() -> List<Descriptor> {
  // The survey may have inherited a locked file from the shell that started it.
  own_ids = proc.own_ids() catch _ { [] }
  listed = proc.process_ids() catch _ { [] }
  listed.filter(id => not own_ids.has(id)).flat_map(process => locked_descriptors(process))
}

// Fails if a lock's line isn't understood, or readlink can't be run.
pub fn deleted_locks(descriptors: [Descriptor]) -> List<DeletedLock> {
  var found = List<DeletedLock>()
  for batch in descriptors.chunks(links_per_batch) {
    for index, target in read_links(batch.map(descriptor => proc.full_path(descriptor.link()))) {
      path = target else continue
      deleted = batch[index].deleted_lock(path) catch io.Error(_) { continue }
      if deleted is some(lock) { found.push(lock) }
    }
  }

  found
}
