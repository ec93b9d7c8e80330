// What a file's name suggests. A name can rule out a job for a checkpoint, but it never gives it
// one, or shows that a lock is held.
import ./jobs { Exponent }

// p9941, p9941.bu and p9941.lock have the same stem.
pub fn stem(name: Str) -> Str {
  claim name.starts_with(result) and not result.has('.')
  claim result == name or name.get(result.size) == '.'

  name.cut('.').0
}

pub fn looks_like_lock(name: Str) -> Bool {
  name.ends_with("lockfile") or name.split('.').last() is some("lock" | "lck" | "pid")
}

pub fn is_pid_file(name: Str) -> Bool { name.ends_with(".pid") }

pub fn is_numbered(name: Str) -> Bool { name.bytes is ['p', '0'..='9', ..] }

// A job starts from a checkpoint with such a name, and not from a backup beside it.
pub fn is_starting_point(name: Str) -> Bool {
  claim result == is_starting_name(name)

  is_numbered(name) and name.bytes[1..].all(byte => byte is '0'..='9' | 'A'..='Z' | '_')
}

pub spec fn is_starting_name(name: Str) -> Bool {
  name.bytes is ['p', '0'..='9', ..]
    and every byte in name.bytes[2..] { byte is '0'..='9' | 'A'..='Z' | '_' }
}

// This finds a checkpoint that has lost its mark, such as one that a crash left empty.
pub fn looks_like_checkpoint(name: Str) -> Bool {
  (number, extension) = name.cut('.')
  is_starting_point(number) and extension?.trim_chars(digits) is none | some("bu" | "bad" | "write")
}

const digits = ascii_set("0123456789")

// A name whose stem is p and digits alone only fits that exponent. Any other name fits them all.
pub fn fits(name: Str, exponent: Exponent) -> Bool {
  claim result == not is_named_for_another(name, exponent)

  number = stem(name).strip_prefix("p") else return true
  if number.is_empty() or not number.bytes.all(byte => byte is '0'..='9') { return true }
  number.to_u64() == u64(exponent)
}

// The number in the name may be of any size.
pub spec fn is_named_for_another(name: Str, exponent: Int) -> Bool {
  start = stem(name).bytes
  start.size > 1
    and start[0] == 'p'
    and (every byte in start[1..] { byte is '0'..='9' })
    and value_of_digits(start[1..], 10) != exponent
}

test "names that fit an exponent" {
  expect fits(each("p9941", "p9941.bu2", "p9941.9949", "p{"0".repeat(30)}9941"), 9941)
  expect fits(each("", "p", "p.1", ".p1", "P1", "q1", "p+1", "p1_", "p8C89933", "p١"), 9941)
  expect not fits(each("p9949", "p9949.9941", "p994.1", "p99410", "p0", "p1.txt"), 9941)
  expect not fits("p18446744073709561557", 9941)  // This is 2^64 more.
}

test "names of lock files" {
  expect looks_like_lock(
    each("lock", ".lock", "p9941.lock", "worktodo.txt.lck", "boinc_lockfile", "mprime.pid")
  )
  expect not looks_like_lock(each("clock", "lock.txt", "p9941"))
}

test "names of checkpoints" {
  expect looks_like_checkpoint(each("p9941", "p9941.bu", "p9941.bu2", "p8C89933.write", "p3_7_1"))
  expect not looks_like_checkpoint(each("p", "prime.txt", "p95v308", "p9941.proof", "p9941.lock"))
}
