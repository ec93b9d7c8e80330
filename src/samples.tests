// Writes checkpoints, lock lists and processes for the tests. It shares no code with their readers.
import file_details
import io
import system
import ./checkpoints { Checkpoint, Condition }
import ./jobs { Candidate, Job }
import ./passes { CheckpointFile }

pub fn mersenne(n: jobs.Exponent) -> Candidate { Candidate { k: 1, b: 2, n, c: -1 } }

// What follows the checksum in a file, and its sum.
type Body { bytes: List<u8> = [], sum: Int = 0 }

fn Body.add_words(edit self, words: [u32]) {
  for word in words {
    @bytes.put_le32(word)
    @sum += word
  }
}

fn Body.add_residue(edit self, words: [u32]) {
  @add_words([u32(words.size)])
  @add_words(words)
  @sum += words.size
}

fn file_of(magic: u32, version: u32, candidate: Candidate, body: Body) -> List<u8> {
  var file = List<u8>()
  file.put_le32(magic)
  file.put_le32(version)
  file.put_le64(F64(candidate.k).bits())
  file.put_le32(u32(candidate.b))
  file.put_le32(u32(candidate.n))
  file.put_le32(u32.wrap(candidate.c))
  file.grow_by(20, 0)
  file.put_le32(u32.wrap(body.sum))
  file + body.bytes
}

pub fn lucas_lehmer_file(
  n: jobs.Exponent,
  iteration: u32,
  residue: [u32] = [0xffff_fff0, 77],
) -> List<u8> {
  var body = Body {}
  body.add_words([0, iteration, 5])
  body.add_residue(residue)
  file_of(0x2c7330a8, 1, mersenne(n), body)
}

pub fn prp_file(
  candidate: Candidate,
  iteration: u32,
  base: u32 = 3,
  residue_type: u32 = 1,
  version: u32 = 7,
  residues: Int = 2,
  is_finished: Bool = false,
) -> List<u8> {
  var body = Body {}
  body.add_words([0, iteration])
  if version >= 2 { body.add_words([base, 5, 1]) }
  if version >= 3 {
    body.add_words([residue_type, 1, 22, 6, 1000, 0, 1000, 1_000_000])
  }

  if version >= 5 {
    body.add_words([8, 64, 0, if is_finished { 1 } else { 0 }])
    hex = "A".repeat(if is_finished { 528 } else { 16 })
    body.bytes.extend(hex)
    body.sum += 65 * hex.size
  }

  if version >= 6 { body.add_words([1, 1]) }
  if version >= 7 { body.add_words([2]) }
  for i in 0..residues { body.add_residue([0xffff_fff0, u32(i + 1)]) }
  file_of(0x87f2a91b, version, candidate, body)
}

// The line of /proc/locks that says that the process holds this file.
pub fn lock_line(path: Path, process: Int) -> Text {
  stat = io.stat(path) else panic("the test made this file")
  device = "{(stat.device / 256).hex(2)}:{(stat.device % 256).hex(2)}"
  "1: FLOCK  ADVISORY  WRITE {process} {device}:{stat.inode} 0 EOF\n"
}

// A checkpoint as a pass records it. It's damaged if it has no iteration.
pub fn scanned_file(name: Str, job: Job, iteration: u32?) -> CheckpointFile {
  condition: Condition = if iteration is some(at) { :valid(at) } else { :damaged(:wrong_checksum) }
  CheckpointFile { name, path: name, checkpoint: Checkpoint { job, checksum: 1, condition } }
}

// In seconds since 1970, and before any simulated file is written.
pub const boot_time = 1_000_000_000

// `states` has a letter for each thread, and `started` is in seconds since the machine did.
pub data FakeProcess {
  id: Int = 123,
  inner_ids: List<Int> = [],
  folder: Text = "work/a",
  states: Text = "S",
  started: Int = 0,
}

// Writes what /proc shows of the process.
pub fn add_process(process: FakeProcess) {
  io.make_folders(system.any_path(process.folder))
  for index, state in process.states.char_list() {
    thread: Path = "/proc/{process.id}/task/{process.id + index}"
    io.make_folders("{thread}/fd")
    io.save("{thread}/status", concat([
      "Name:\tState: Z",
      [u8(0xe9)],
      "\nState:\t{state} (some state)\nTgid:\t{process.id}\n",
    ]))
    if state != 'Z' {
      file_details.make_symlink(system.any_path("/here/{process.folder}"), "{thread}/cwd")
    }
  }

  io.save(
    "/proc/{process.id}/stat",
    "{process.id} (a) 1\n) S 1 2 3 0 -1 4 5 6 7 8 9 10 11 12 20 0 1 0 {process.started}99 13 14\n",
  )
  ids = ([process.id] + process.inner_ids).map(id => "\t{id}").join("")
  io.save("/proc/{process.id}/status", "Tgid:\t{process.id}\nNSpid:{ids}\n")
  io.save("/proc/stat", "cpu  1 2 3\nbtime {boot_time}\nprocesses 7\n")
}
