// Writes checkpoints for the tests. It shares no code with the reader.
import ./jobs { Candidate }

pub fn mersenne(n: jobs.Exponent) -> Candidate { Candidate { k: 1, b: 2, n, c: -1 } }

// What follows the checksum in a file, and its sum.
type Body { bytes: List<u8> = [], sum: Int = 0 }

fn Body.add_words(edit self, words: [u32]) {
  for word in words {
    @bytes.put_le32(word)
    @sum += word
  }
}

fn Body.add_residue(edit self, words: [u32]) {
  @add_words([u32(words.size)])
  @add_words(words)
  @sum += words.size
}

fn file_of(magic: u32, version: u32, candidate: Candidate, body: Body) -> List<u8> {
  var file = List<u8>()
  file.put_le32(magic)
  file.put_le32(version)
  file.put_le64(F64(candidate.k).bits())
  file.put_le32(u32(candidate.b))
  file.put_le32(u32(candidate.n))
  file.put_le32(u32.wrap(candidate.c))
  file.grow_by(20, 0)
  file.put_le32(u32.wrap(body.sum))
  file + body.bytes
}

pub fn lucas_lehmer_file(
  n: jobs.Exponent,
  iteration: u32,
  residue: [u32] = [0xffff_fff0, 77],
) -> List<u8> {
  var body = Body {}
  body.add_words([0, iteration, 5])
  body.add_residue(residue)
  file_of(0x2c7330a8, 1, mersenne(n), body)
}
