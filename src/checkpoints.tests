import big { Nat }
import system { FakeDisk }
import ./samples { lucas_lehmer_file, mersenne, prp_file }

with Fs, Disk, FileInfo, FileControl = FakeDisk.new()

fn contents_of(bytes: [u8]) -> Contents {
  Fs.write_file("file", bytes)
  examine(io.open("file"))
}

fn condition_of(bytes: [u8]) -> Condition? {
  if contents_of(bytes) is :checkpoint(checkpoint) { checkpoint.condition } else { none }
}

fn is_valid(bytes: [u8]) -> Bool { condition_of(bytes) is some(:valid(_)) }

fn each_sample() -> List<u8> {
  each(
    lucas_lehmer_file(9941, 500),
    prp_file(mersenne(9941), 500),
    prp_file(mersenne(9941), 500, residues: 4, is_finished: true),
  )
}

test "a Lucas-Lehmer checkpoint gives its job and its iteration" {
  job = Job { candidate: mersenne(9941), test: :lucas_lehmer }
  expect contents_of(lucas_lehmer_file(9941, 500, [10, 20]))
    == :checkpoint(Checkpoint { job, checksum: 539, condition: :valid(500) })
}

test "any residue is valid with its own checksum" (first: u32, rest: List<u32>, iteration: u16) {
  expect condition_of(lucas_lehmer_file(86243, iteration, [first] + rest)) == :valid(iteration)
}

test "a residue is summed across pieces" {
  words = List.filled_by(piece_bytes / 4 + each(-1, 0, 1), i => u32.wrap(i * 2_654_435_761))
  expect is_valid(lucas_lehmer_file(3_021_377, 9, words))
}

test "any flipped bit from the checksum on is noticed" {
  sample = each_sample()
  for at in 48..sample.size {
    var file = copy sample
    file[at] ^= 1 << (at % 8)
    expect not is_valid(file)
  }
}

test "a file that's cut anywhere isn't valid" {
  file = each_sample()
  for size in 0..file.size { expect not is_valid(file[..size]) }
}

test "no damaged byte changes the iteration that's believed" (position: u16, byte: u8) {
  var file = each_sample()
  file[Int(position) % file.size] = byte
  if condition_of(file) is some(:valid(iteration)) { expect iteration == 500 }
}

test "each kind of damage is named" {
  file = lucas_lehmer_file(9941, 500)
  expect condition_of(file[..file.size - 1]) == :damaged(:cut_short)
  expect condition_of(file[..file.size - 1] + [1]) == :damaged(:wrong_checksum)
  expect condition_of(file + [0]) == :damaged(:extra_bytes)
  expect condition_of(lucas_lehmer_file(9941, 9943)) == :damaged(:impossible_value)
  expect contents_of(file[..30]) == :unidentified(:cut_short)
  expect contents_of(file[..4] + [2] + file[5..]) == :unidentified(:unsupported_version)
}

test "zeros after the candidate don't pass as a checksum of zero" {
  expect condition_of(lucas_lehmer_file(9941, 500)[..28] + List.filled(40, u8(0)))
    == :damaged(:impossible_value)
}

test "k has to be a positive whole number" {
  k = each(0.0, -1.0, 1.5, 1e300, F64.infinity(), F64.from_bits(0x7ff8 << 48))
  file = lucas_lehmer_file(9941, 500)
  expect contents_of(concat([file[..8], k.bits().le_bytes(), file[16..]]))
    == :unidentified(:impossible_value)
}

test "other files aren't checkpoints" {
  expect contents_of(each("", "ab", "Test=9941,70,1\n")) == :other
}

test "a PRP checkpoint of each version gives its exact job" {
  candidate = Candidate { k: 21181, b: 2, n: 40_000, c: 1 }
  version = u32(each(1..8))
  file = prp_file(candidate, 1234, base: 5, residue_type: 4, version: version, residues: each(1..5))
  test = jobs.Test.prp(if version < 2 { 3 } else { 5 }, if version < 3 { 1 } else { 4 })
  expect contents_of(file) is :checkpoint(checkpoint)
    and checkpoint.job == Job { candidate, test }
    and checkpoint.condition == :valid(1234)
}

test "the samples are valid until they're damaged" { expect is_valid(each_sample()) }

test "an unknown PRP version isn't guessed at" {
  expect contents_of(prp_file(mersenne(9941), 500, version: each(0, 8)))
    == :unidentified(:unsupported_version)
}

test "an unknown version isn't judged by the layout of the known ones" {
  rest = List.filled(each(0, 100), u8(0))
  expect contents_of(each_sample()[..4] + [9, 0, 0, 0] + rest)
    == :unidentified(:unsupported_version)
}

fn expect_end_at(candidate: Candidate, bits: Int) {
  for last in [bits - 1, bits] { expect is_valid(prp_file(candidate, u32(last))) }
  for past in [bits + 2, bits + 3] {
    expect condition_of(prp_file(candidate, u32(past))) == :damaged(:impossible_value)
  }
}

test "an iteration past the end of its test is impossible" {
  power_of_three = Candidate { k: 1, b: 3, n: 1000, c: -2 }
  expect_end_at(power_of_three, 1585)
  expect condition_of(prp_file(power_of_three, 1990)) == :damaged(:impossible_value)
  expect_end_at(Candidate { k: 2, b: 5, n: 1_000_000, c: -1 }, 2_321_930)
  expect is_valid(lucas_lehmer_file(9941, 9942))
}

test "in any base, a test ends at the exact number of bits in k*b^n" (
  k: jobs.Multiplier,
  b: jobs.Base,
  n_less_one: u16,
) {
  n = Int(n_less_one) + 1
  candidate = Candidate { k, b, n, c: 1 }
  bits = Nat.from_u64(u64(b)).pow(n).mul(Nat.from_u64(u64(k))).bit_length()
  expect_end_at(candidate, bits)
  expect condition_of(prp_file(candidate, u32(2 * bits + 1))) == :damaged(:impossible_value)
}

// These lengths come from logarithms with 80 digits. The first three are within a double's rounding
// of the next length, and the others are near the largest iteration that a file can hold.
test "a test ends at the exact number of bits, even for a candidate that's too large to work out" {
  expect_end_at(Candidate { k: 1, b: 3, n: 171_928_773, c: 2 }, 272_500_658)
  expect_end_at(Candidate { k: 1, b: 3, n: 397_573_379, c: 2 }, 630_138_897)
  expect_end_at(Candidate { k: (1 << 53) - 1, b: 4, n: 2_000_000_000, c: 1 }, 4_000_000_053)
  expect_end_at(Candidate { k: 1 << 53, b: 3, n: 2_709_822_600, c: 1 }, 4_294_967_258)
  expect_end_at(Candidate { k: 1, b: 0xffff_ffff, n: 134_217_727, c: 2 }, 4_294_967_264)
  expect is_valid(
    prp_file(Candidate { k: 1 << 53, b: 0xffff_ffff, n: 0xffff_ffff, c: 1 }, 0xffff_ffff)
  )
}
