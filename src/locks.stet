// The kernel's list of locks. Reading it says who holds a file without touching the file's lock.
import io
import system

// A file as the kernel's list names it.
pub data FileId { device: Device, inode: u64 }
pub data Device { major: u64, minor: u64 }

// Splits a device number from stat, whose two parts Linux interleaves.
pub fn Device.of_stat(number: Int) -> Device {
  // Joining them again, as makedev does, gives the number.
  claim result.major < 1 << 32 and result.minor < 1 << 32
  claim u64.wrap(number)
    == result.minor % 256
      + (result.major % 4096) * (1 << 8)
      + (result.minor / 256) * (1 << 20)
      + (result.major / 4096) * (1 << 44)

  bits = u64.wrap(number)
  Device {
    major: ((bits >> 8) & 0xfff) | ((bits >> 32) & 0xffff_f000),
    minor: (bits & 0xff) | ((bits >> 12) & 0xffff_ff00),
  }
}

pub fn FileId.of_stat(stat: system.Stat) -> FileId {
  FileId { device: Device.of_stat(stat.device), inode: u64.wrap(stat.inode) }
}

// `taker` is the process that took the lock, which may have ended since. An OFD or a remote lock
// has none.
pub data ListedLock { file: FileId, taker: Int? }

// `leased` are the files with a write lease, which even opening them to read would break.
pub data LockList { held: List<ListedLock> = [], leased: Set<FileId> = Set() }

// A live process that holds a lock on the file. It has no id if none could be named.
pub data Holder { file: FileId, process: Int? }

// The lock list, once each lock's holders have been found.
pub data Locks { holders: List<Holder>, leased: Set<FileId> }

pub data UnknownLine { file: Text, line: Text }

pub UnknownLine is Shown {
  fn text(self) -> LogLine { "can't understand this line of {@file}: {@line}" }
}

spec fn spells(word: [u8], file: FileId) -> Bool {
  parts = word.parts(':')
  parts.size == 3
    and value_of_digits(parts[0], 16) == file.device.major
    and value_of_digits(parts[1], 16) == file.device.minor
    and value_of_digits(parts[2], 10) == file.inode
}

// As in "1: FLOCK ADVISORY WRITE 77 fe:00:9977949 0 EOF". A waiter's second word is "->".
spec fn shows_held(line: [u8], file: FileId) -> Bool {
  words = line.word_list()
  words.size > 5
    and (words[1] == "POSIX" or words[1] == "FLOCK" or words[1] == "OFDLCK")
    and spells(words[5], file)
}

spec fn shows_write_lease(line: [u8], file: FileId) -> Bool {
  words = line.word_list()
  words.size > 5
    and (words[1] == "LEASE" or words[1] == "DELEG")
    and words[3] == "WRITE"
    and spells(words[5], file)
}

// Reads a name such as fe:00:9977949, whose device is in hex and whose inode is in decimal.
fn parse_file_id(text: Str) -> FileId? {
  claim if result is some(file) { spells(text, file) }

  [major, minor, inode] = text.split(':').list() else return none
  device = Device { major: try parse_hex(major), minor: try parse_hex(minor) }
  FileId { device, inode: try inode.to_u64() }
}

fn parse_hex(text: Str) -> u64? { u64.of(try text.parse_digits(16)) }

// A line that isn't understood fails the whole list, since skipping it could hide a running job.
pub fn LockList.parse(text: Str) -> LockList {
  // A file counts as locked, or as leased, just when a line shows that it is.
  claim if succeeds {
    every file: FileId {
      result.held.any(lock => lock.file == file) == text.lines().any(line => shows_held(line, file))
        and result.leased.has(file) == text.lines().any(line => shows_write_lease(line, file))
    }
  }

  var list = LockList {}
  lines = text.lines()
  for done, line in lines {
    invariant every file: FileId {
      list.held.any(lock => lock.file == file) == lines[..done].any(each => shows_held(each, file))
    }

    unknown = UnknownLine { file: "/proc/locks", line }
    match line.words().list() {
      // A process that's waiting for a lock doesn't hold it.
      [_, "->", ..] => {}
      // File servers take these to cache a file, so they say nothing about a job.
      [_, "LEASE" | "DELEG", _, "WRITE", _, id, ..] =>
        list.leased.add(parse_file_id(id) else fail unknown)
      [_, "LEASE" | "DELEG", ..] => {}
      [_, "POSIX" | "FLOCK" | "OFDLCK", _, _, pid, id, _, _] => {
        file = parse_file_id(id) else fail unknown
        taker = pid.to_int() else fail unknown
        list.held.push(ListedLock { file, taker: if taker > 0 { taker } else { none } })
      }
      else => fail unknown
    }
  }

  list
}

const page_bytes = 4096

// Reads `first_piece` bytes of the list, and then the rest a page at a time.
fn read_in_pieces(first_piece: Size) -> Text {
  file = io.open("/proc/locks")
  var bytes = List.filled(first_piece, u8(0)), done = 0
  loop {
    done += file.read_at(done, edit bytes[done..])
    if done < bytes.size { return bytes[..done].utf8_lossy() }
    bytes.grow_by(page_bytes, 0)
  }
}

// The kernel gives at most a page of the list at once, and finds its place again by counting
// locks. So if any program drops a lock between two pieces, a line at that seam is skipped. These
// readings have their seams in different places, so what one skips, another has.
pub fn read_list() -> LockList {
  var lines = Set<Text>()
  for quarters in 1..=4 {
    for line in read_in_pieces(quarters * page_bytes / 4).lines() { lines.add(line) }
  }

  LockList.parse(lines.keys().join("\n"))
}

// Names each locked file's holders: those that were `seen` to hold it, and the takers that are
// `alive`. A file that's left with none gets one holder, with no process.
pub fn LockList.with_holders(self, seen: [Holder], alive: Set<Int>) -> Locks {
  // No lock or lease is lost, whoever has ended.
  claim result.leased == @leased
  claim every file: FileId {
    result.holders.any(holder => holder.file == file)
      == (seen.any(holder => holder.file == file) or @held.any(lock => lock.file == file))
  }

  live_takers = @held
    .filter(lock => lock.taker is some(id) and alive.has(id))
    .map(lock => Holder { file: lock.file, process: lock.taker })
  named = seen + live_takers
  with_name = Set.of(named.map(holder => holder.file))
  unnamed = @held
    .filter(lock => not with_name.has(lock.file))
    .map(lock => Holder { file: lock.file, process: none })
  holders = named + unnamed
  prove every holder in holders {
    seen.has(holder) or @held.any(lock => lock.file == holder.file)
  }

  prove every lock in @held { holders.any(holder => holder.file == lock.file) }
  Locks { holders: Set.of(holders).keys(), leased: @leased }
}

// `ids` are the names that the list may have for one file.
pub fn Locks.holders_of(self, ids: [FileId]) -> List<Holder> {
  claim every holder in result { @holders.has(holder) and ids.has(holder.file) }
  claim every holder in @holders {
    if ids.has(holder.file) { result.has(holder) }
  }

  @holders.filter(holder => ids.has(holder.file))
}

// Each mount's device, by the mount's id. The lock list names a file by this device, while stat
// gives a different one on a Btrfs subvolume and on some overlays.
pub type Mounts = Map<Int, Device>

fn parse_mount(line: Str) -> (Int, Device)? {
  [id, _, device, ..] = line.words().list() else return none
  [major, minor] = device.split(':').list() else return none
  (try id.to_int(), Device { major: try major.to_u64(), minor: try minor.to_u64() })
}

pub fn read_mounts() -> Mounts {
  // A mount point's name can hold any bytes.
  text = io.read("/proc/self/mountinfo").utf8_lossy()
  Map.of(text.lines(), line => parse_mount(line)
    else fail UnknownLine { file: "/proc/self/mountinfo", line })
}
