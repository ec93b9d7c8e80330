// What a file's name suggests. A name never decides a checkpoint's job, or that a lock is held.

// p9941, p9941.bu and p9941.lock have the same stem.
pub fn stem(name: Str) -> Str {
  claim name.starts_with(result) and not result.has('.')
  claim result == name or name.get(result.size) == '.'

  name.cut('.').0
}

pub fn looks_like_lock(name: Str) -> Bool {
  name.ends_with("lockfile") or name.split('.').last() is some("lock" | "lck" | "pid")
}

// This finds a checkpoint that has lost its mark, such as one that a crash left empty.
pub fn looks_like_checkpoint(name: Str) -> Bool {
  (number, extension) = name.cut('.')
  number.bytes is ['p', '0'..='9', ..]
    and number.bytes[1..].all(byte => byte is '0'..='9' | 'A'..='Z' | '_')
    and extension?.trim_chars(digits) is none | some("bu" | "bad" | "write")
}

const digits = ascii_set("0123456789")

test "names of lock files" {
  expect looks_like_lock(
    each("lock", ".lock", "p9941.lock", "worktodo.txt.lck", "boinc_lockfile", "mprime.pid")
  )
  expect not looks_like_lock(each("clock", "lock.txt", "p9941"))
}

test "names of checkpoints" {
  expect looks_like_checkpoint(each("p9941", "p9941.bu", "p9941.bu2", "p8C89933.write", "p3_7_1"))
  expect not looks_like_checkpoint(each("p", "prime.txt", "p95v308", "p9941.proof", "p9941.lock"))
}
