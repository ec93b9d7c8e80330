// Reads and verifies a checkpoint. Its numbers are little-endian.
import cursor { Cursor }
import io
import ./jobs { Candidate, Job }
import ./layout { sum_of_residues, sum_of_words }

const lucas_lehmer_magic: u32 = 0x2c73_30a8
const prp_magic: u32 = 0x87f2_a91b

// Everything before the first residue fits in this many bytes.
const header_bytes = 1024

// A residue can have hundreds of megabytes, so it's summed in pieces of this size.
const piece_bytes = 1 << 18

pub table Flaw        | description: Str {
  no_header           | "it has no Lucas-Lehmer or PRP header"
  cut_short           | "it's cut short"
  wrong_checksum      | "its checksum is wrong"
  impossible_value    | "it holds an impossible value"
  extra_bytes         | "it has bytes after its end"
  unsupported_version | "its version isn't supported"
  misnamed            | "its name and its header give different exponents"
}

pub type Condition = valid(iteration: u32) | damaged(Flaw)

// `checksum` is the one stored in the file. It shows that even a damaged file has been rewritten.
pub data Checkpoint { job: Job, checksum: u32, condition: Condition }

// A file is `unidentified` if it's marked as a checkpoint, but doesn't tell which job it's for.
pub type Contents = checkpoint(Checkpoint) | unidentified(Flaw) | other

data Header {
  job: Job,
  iteration: u32,
  checksum: u32,
  sum_of_fields: u32,
  size: Size,
  max_residues: Int,
}

// Reads the fields that the checksum covers, and adds them up.
type Fields { input: Cursor, sum: u32 = 0 }

spec fn has_skipped(before: Cursor, after: Cursor, size: Int) -> Bool {
  0 <= size <= before.rest.size
    and after.rest == before.rest[size..]
    and after.position() == before.position() + size
}

spec fn has_summed_words(before: Fields, after: Fields, size: Int) -> Bool {
  has_skipped(before.input, after.input, size)
    and after.sum == (before.sum + sum_of_words(before.input.rest[..size])) % (1 << 32)
}

fn Fields.word(edit self) -> u32 {
  word = @input.le32()
  @sum = @sum +% word
  word
}

fn Fields.skip_words(edit self, count: Size) {
  claim succeeds == (4 * count <= old @input.rest.size)
  claim if succeeds { has_summed_words(old self, self, 4 * count) }

  for done in 0..count {
    invariant has_summed_words(old self, self, 4 * done)

    _ = @word()
  }
}

// Text is summed by its bytes.
fn Fields.skip_text(edit self, size: Size) {
  claim succeeds == (size <= old @input.rest.size)
  claim if succeeds {
    has_skipped(old @input, @input, size)
      and @sum == (old @sum + (old @input.rest)[..size].sum()) % (1 << 32)
  }

  for byte in @input.bytes(size) { @sum = @sum +% u32(byte) }
}

fn candidate_of(k: F64, b: u32, n: u32, c: u32) -> Candidate? {
  if k != k.floor() { return none }
  Candidate {
    k: try jobs.Multiplier.of(try k.to_int()),
    b: try jobs.Base.of(b),
    n: try jobs.Exponent.of(n),
    c: i32.wrap(c),
  }
}

spec fn is_header_of(bytes: [u8], header: Header) -> Bool {
  layout.is_for(bytes, header.job)
    and header.iteration == layout.iteration(bytes)
    and header.checksum == layout.checksum(bytes)
    and header.sum_of_fields == layout.sum_of_fields(bytes) % (1 << 32)
    and header.size == layout.offsets(bytes).header_end
    and header.max_residues == if layout.is_prp(bytes) { 4 } else { 1 }
}

// Returns none if the bytes aren't marked as a checkpoint.
fn parse_header(bytes: [u8]) -> Header? {
  claim (succeeds and result is not none) == layout.has_header(bytes)
  claim if succeeds and result is some(header) { is_header_of(bytes, header) }

  magic = try bytes.le32(0)
  if magic != lucas_lehmer_magic and magic != prp_magic { return none }

  var input = cursor.new(bytes)
  _ = input.bytes(4)
  version = input.le32()

  // This comes first, since another version may lay out the rest in another way.
  latest: u32 = if magic == prp_magic { 7 } else { 1 }
  if not (1 <= version <= latest) { fail Flaw.unsupported_version }

  candidate = candidate_of(F64.from_bits(input.le64()), input.le32(), input.le32(), input.le32())
    else fail Flaw.impossible_value

  // The stage and the percentage are outside the checksum, so they aren't trusted for progress.
  _ = input.bytes(20)
  checksum = input.le32()

  var fields = Fields { input }
  _error_count = fields.word()
  iteration = fields.word()
  prove bytes.size >= 60
    and fields.input.rest == bytes[60..]
    and fields.sum == sum_of_words(bytes[52..60]) % (1 << 32)

  // A PRP test may save three more residues for its own error checks.
  (test, max_residues) = if magic == prp_magic {
    (read_prp(edit fields, version), 4)
  } else {
    (read_lucas_lehmer(edit fields), 1)
  }

  spec at = layout.offsets(bytes)
  prove version == layout.word(bytes, 4) and layout.is_prp(bytes) == (magic == prp_magic)
  prove at.header_end == bytes.size - fields.input.rest.size
  prove fields.sum
    == (
      sum_of_words(bytes[52..60]) + sum_of_words(bytes[60..at.text_start])
        + bytes[at.text_start..at.text_end].sum() + sum_of_words(bytes[at.text_end..at.header_end])
    ) % (1 << 32)
  proof layout.sum_splits(bytes, 52, 60, at.text_start)
  Header {
    job: Job { candidate, test },
    iteration,
    checksum,
    sum_of_fields: fields.sum,
    size: fields.input.position(),
    max_residues,
  }
}

fn read_lucas_lehmer(edit fields: Fields) -> jobs.Test {
  _shift_count = fields.word()
  :lucas_lehmer
}

// Each version adds fields after those of the one before.
fn read_prp(edit fields: Fields, version: u32) -> jobs.Test {
  proved require 1 <= version <= 7
  spec bytes = old fields.input.rest
  claim if succeeds {
    size = bytes.size - fields.input.rest.size
    text_start = min(size, 60)
    text_end = size - match version {
      6 => 8
      7 => 12
      else => 0
    }

    0 <= text_start <= text_end <= size
      and fields.sum
        == (
          old fields.sum + sum_of_words(bytes[..text_start]) + bytes[text_start..text_end].sum()
            + sum_of_words(bytes[text_end..size])
        ) % (1 << 32)
  }

  var base: u32 = 3, residue_type: u32 = 1
  if version >= 2 {
    base = fields.word()
    fields.skip_words(2)  // the shift count, and an option for powers of two
    prove has_summed_words(old fields, fields, 12)
  }

  if version >= 3 {
    residue_type = fields.word()
    fields.skip_words(7)  // the state of the error check
    prove has_summed_words(old fields, fields, 44)
  }

  if version >= 5 {
    fields.skip_words(3)  // the proof's power, its hash length, and the test's result
    has_long_residue = fields.word() != 0
    prove has_summed_words(old fields, fields, 60)
    if has_long_residue { fields.skip_text(512) }
    fields.skip_text(16)  // the final residue's low 64 bits, in hex
    prove if has_long_residue {
      bytes[60..588].sum() == bytes[60..572].sum() + bytes[572..588].sum()
    }
  }

  spec after_text = fields
  spec text_end = bytes.size - fields.input.rest.size
  prove if version >= 5 {
    60 <= text_end <= bytes.size
      and fields.input.rest == bytes[text_end..]
      and fields.sum
        == (old fields.sum + sum_of_words(bytes[..60]) + bytes[60..text_end].sum()) % (1 << 32)
  }

  if version >= 6 { fields.skip_words(2) }  // more settings of the proof
  prove has_summed_words(after_text, fields, if version >= 6 { 8 } else { 0 })
  if version >= 7 { fields.skip_words(1) }  // the proof's version
  proof if version >= 7 { layout.sum_splits(after_text.input.rest, 0, 8, 12) }
  prove has_summed_words(after_text, fields, match version {
    6 => 8
    7 => 12
    else => 0
  })

  :prp(base, residue_type)
}

fn sum_words(bytes: [u8]) -> u32 {
  require bytes.size % 4 == 0
  claim result == sum_of_words(bytes) % (1 << 32)

  var sum: u32 = 0
  for at in 0..bytes.size by 4 {
    sum = sum +% (bytes.le32(at) else panic("the words are whole"))
  }

  sum
}

// Adds up the `count` words at offset `at`, and moves past them.
fn sum_file_words(file: io.File, edit at: Int, count: u32) -> u32 {
  proved require at >= 0
  claim if succeeds { at == old at + 4 * count }
  claim every contents: List<u8> {
    if io.holds(file.name, contents) and old at <= contents.size and not fails io.Error(_) {
      if succeeds {
        at <= contents.size and result == sum_of_words(contents[old at..at]) % (1 << 32)
      } else {
        old at + 4 * count > contents.size
      }
    }
  }

  end = at + 4 * Int(count)
  var sum: u32 = 0
  while at < end {
    invariant old at <= at <= end and (end - at) % 4 == 0

    // However the residue is cut into pieces, `sum` is that of all its words so far.
    invariant every contents: List<u8> {
      if io.holds(file.name, contents) and old at <= contents.size {
        at <= contents.size and sum == sum_of_words(contents[old at..at]) % (1 << 32)
      }
    }

    piece = file.read_exact(at, min(end - at, piece_bytes)) else fail Flaw.cut_short
    prove every contents: List<u8> {
      if io.holds(file.name, contents) and old at <= contents.size {
        at + piece.size <= contents.size
          and sum_of_words(contents[old at..at + piece.size])
            == sum_of_words(contents[old at..at]) + sum_of_words(piece)
      }
    } by {
      layout.sum_splits(contents, old at, at, at + piece.size)
    }

    sum = sum +% sum_words(piece)
    at += piece.size
  }

  sum
}

// Fails with a Flaw unless the rest of the file is whole residues that match the checksum.
fn verify(file: io.File, size: Size, header: Header) {
  proved require header.max_residues > 0
  claim every contents: List<u8> {
    if io.holds(file.name, contents) and size == contents.size and not fails io.Error(_) {
      succeeds
        == (sum_of_residues(contents, header.size, header.max_residues) is some(rest)
          and (header.sum_of_fields + rest) % (1 << 32) == header.checksum
          and header.iteration <= header.job.candidate.max_iteration())
    }
  }

  var at: Int = header.size, sum = header.sum_of_fields
  for done in 0..header.max_residues {
    invariant at >= 0 and (done == 0 or at != size)
    invariant every contents: List<u8> {
      if io.holds(file.name, contents) and size == contents.size {
        whole = sum_of_residues(contents, header.size, header.max_residues)
        match sum_of_residues(contents, at, header.max_residues - done) {
          none => whole is none
          some(rest) => whole is some(all)
            and (header.sum_of_fields + all) % (1 << 32) == (sum + rest) % (1 << 32)
        }
      }
    }

    length = file.read_exact(at, 4)?.le32(0) else fail Flaw.cut_short
    at += 4

    // A crash can leave zeros after the candidate, and those would match a checksum of zero.
    if length == 0 { fail Flaw.impossible_value }

    // The format counts a residue's length twice.
    sum = sum +% length +% length +% sum_file_words(file, edit at, length)
    if at == size { break }
  }

  if at != size { fail Flaw.extra_bytes }
  if sum != header.checksum { fail Flaw.wrong_checksum }
  if header.iteration > header.job.candidate.max_iteration() { fail Flaw.impossible_value }
}

// Damage is part of the result. This only fails if the file can't be read.
pub fn examine(file: io.File) -> Contents fails io.Error {
  // A write would make `io.holds` false, and so the other claims empty.
  claim never uses files except [files.read]

  // Each file with a whole header is a checkpoint of the job that it names.
  claim every contents: List<u8> {
    if succeeds and io.holds(file.name, contents) {
      (result is :checkpoint(_)) == layout.has_header(contents)
        and if result is :checkpoint(found) { layout.is_for(contents, found.job) }
    }
  }

  // It's valid just when it's intact and its iteration is possible, and then has that iteration.
  claim every contents: List<u8> {
    if succeeds and io.holds(file.name, contents) and result is :checkpoint(found) {
      iteration = layout.iteration(contents)
      if layout.is_intact(contents) and iteration <= found.job.candidate.max_iteration() {
        found.condition == :valid(iteration)
      } else {
        found.condition is :damaged(_)
      }
    }
  }

  // One of an unknown version is always reported as that, so its folder can't count as all read.
  claim every contents: List<u8> {
    if succeeds and io.holds(file.name, contents) {
      (result is :unidentified(:unsupported_version)) == layout.has_unknown_version(contents)
    }
  }

  size = file.size()
  start = file.read_exact(0, min(size, header_bytes)) else fail file.error(:changed)
  parsed = parse_header(start) catch e {
    return match e {
      Flaw(flaw) => :unidentified(flaw)
      cursor.Error(_) => :unidentified(:cut_short)
    }
  }

  header = parsed else return :other
  var condition = Condition.valid(header.iteration)
  verify(file, size, header) catch Flaw(flaw) { condition = :damaged(flaw) }
  :checkpoint(Checkpoint { job: header.job, checksum: header.checksum, condition })
}
