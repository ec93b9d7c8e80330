// What a valid checkpoint is, in terms of a whole file's bytes. Only claims use this, and
// checkpoints.stet is proved to agree with it. Keep the two apart, so that one slip can't change
// both.

// The little-endian word at this offset.
pub spec fn word(file: [u8], at: Int) -> u32 { file.le32(at) else 0 }

pub spec fn sum_of_words(bytes: [u8]) -> Int {
  claim result >= 0

  if bytes.size < 4 { return 0 }
  sum_of_words(bytes[..bytes.size - 4]) + word(bytes, bytes.size - 4)
}

pub proof fn sum_splits(bytes: [u8], from: Int, middle: Int, to: Int) {
  require 0 <= from <= middle <= to <= bytes.size, (middle - from) % 4 == 0, (to - middle) % 4 == 0
  decreases to - middle

  claim sum_of_words(bytes[from..to])
    == sum_of_words(bytes[from..middle]) + sum_of_words(bytes[middle..to])

  if middle < to { sum_splits(bytes, from, middle, to - 4) }
}

// What the residues add to the checksum. It's none unless the rest of the file is from one to
// `most` residues, each of which is a count of at least one, and then that many words.
pub spec fn sum_of_residues(file: [u8], at: Int, most: Int) -> Int? {
  decreases most
  claim if result is some(sum) { sum >= 0 }

  count = word(file, at)
  end = at + 4 + 4 * count
  if at < 0 or most <= 0 or count == 0 or end > file.size { return none }
  sum = 2 * count + sum_of_words(file[at + 4..end])
  if end == file.size { sum } else { sum + try sum_of_residues(file, end, most - 1) }
}
