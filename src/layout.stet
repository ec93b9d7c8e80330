// What a valid checkpoint is, in terms of a whole file's bytes. Only claims use this. Keep it apart
// from the reader in checkpoints.stet, so that one slip can't change both.
//
//      0  mark      16  b    28  stage and percentage    56  iteration
//      4  version   20  n    48  checksum                60  the test's settings,
//      8  k         24  c    52  error count                 and then the residues
import ./jobs { Job }

const lucas_lehmer_mark: u32 = 0x2c73_30a8
const prp_mark: u32 = 0x87f2_a91b

// The little-endian word at this offset.
pub spec fn word(file: [u8], at: Int) -> u32 { file.le32(at) else 0 }

pub spec fn sum_of_words(bytes: [u8]) -> Int {
  claim result >= 0

  if bytes.size < 4 { return 0 }
  sum_of_words(bytes[..bytes.size - 4]) + word(bytes, bytes.size - 4)
}

pub proof fn sum_splits(bytes: [u8], from: Int, middle: Int, to: Int) {
  require 0 <= from <= middle <= to <= bytes.size, (middle - from) % 4 == 0, (to - middle) % 4 == 0
  decreases to - middle

  claim sum_of_words(bytes[from..to])
    == sum_of_words(bytes[from..middle]) + sum_of_words(bytes[middle..to])

  if middle < to { sum_splits(bytes, from, middle, to - 4) }
}

// What the residues add to the checksum. It's none unless the rest of the file is from one to
// `most` residues, each of which is a count of at least one, and then that many words.
pub spec fn sum_of_residues(file: [u8], at: Int, most: Int) -> Int? {
  decreases most
  claim if result is some(sum) { sum >= 0 }

  count = word(file, at)
  end = at + 4 + 4 * count
  if at < 0 or most <= 0 or count == 0 or end > file.size { return none }
  sum = 2 * count + sum_of_words(file[at + 4..end])
  if end == file.size { sum } else { sum + try sum_of_residues(file, end, most - 1) }
}

pub spec fn is_lucas_lehmer(file: [u8]) -> Bool {
  word(file, 0) == lucas_lehmer_mark and word(file, 4) == 1
}

pub spec fn is_prp(file: [u8]) -> Bool { word(file, 0) == prp_mark and 1 <= word(file, 4) <= 7 }

pub spec fn has_unknown_version(file: [u8]) -> Bool {
  file.size >= 8
    and (word(file, 0) == lucas_lehmer_mark or word(file, 0) == prp_mark)
    and not (is_lucas_lehmer(file) or is_prp(file))
}

// From offset 52, a header has words, then any text, and then any more words.
pub spec data Offsets { text_start: Int, text_end: Int, header_end: Int }

pub spec fn offsets(file: [u8]) -> Offsets {
  version = word(file, 4)
  if is_prp(file) and version >= 5 {
    text_end = if word(file, 116) == 0 { 136 } else { 648 }
    header_end = text_end + match version {
      5 => 0
      6 => 8
      else => 12
    }

    return Offsets { text_start: 120, text_end, header_end }
  }

  end = if is_prp(file) {
    match version {
      1 => 60
      2 => 72
      else => 104
    }
  } else {
    64
  }

  Offsets { text_start: end, text_end: end, header_end: end }
}

pub spec fn multiplier(file: [u8]) -> Int? {
  k = F64.from_bits(try file.le64(8))
  if k == k.floor() { k.to_int() } else { none }
}

pub spec fn has_header(file: [u8]) -> Bool {
  (is_lucas_lehmer(file) or is_prp(file))
    and offsets(file).header_end <= file.size
    and multiplier(file) is some(k)
    and 1 <= k <= 1 << 53
    and word(file, 16) >= 2
    and word(file, 20) >= 1
}

pub spec fn sum_of_fields(file: [u8]) -> Int {
  at = offsets(file)
  if at.header_end > file.size { return 0 }
  sum_of_words(file[52..at.text_start])
    + file[at.text_start..at.text_end].sum()
    + sum_of_words(file[at.text_end..at.header_end])
}

pub spec fn iteration(file: [u8]) -> u32 { word(file, 56) }

pub spec fn checksum(file: [u8]) -> u32 { word(file, 48) }

// The header names exactly this candidate and this test.
pub spec fn is_for(file: [u8], job: Job) -> Bool {
  multiplier(file) == job.candidate.k
    and word(file, 16) == job.candidate.b
    and word(file, 20) == job.candidate.n
    and word(file, 24) == u32.wrap(job.candidate.c)
    and match job.test {
      :lucas_lehmer => is_lucas_lehmer(file)
      :prp(base, residue_type) => is_prp(file)
        and base == (if word(file, 4) >= 2 { word(file, 60) } else { 3 })
        and residue_type == (if word(file, 4) >= 3 { word(file, 72) } else { 1 })
    }
}

// Whole residues follow the header, with nothing after them, and the checksum is right.
pub spec fn is_intact(file: [u8]) -> Bool {
  sum_of_residues(file, offsets(file).header_end, if is_prp(file) { 4 } else { 1 }) is some(sum)
    and (sum_of_fields(file) + sum) % (1 << 32) == checksum(file)
}
