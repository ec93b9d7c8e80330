const lock_file = FileId { device: Device { major: 259, minor: 26 }, inode: 4711 }

fn takers(text: Str) -> List<Int?> {
  LockList.parse(text).held.filter(lock => lock.file == lock_file).map(lock => lock.taker)
}

test "each kind of lock is held" {
  expect takers("1: POSIX  ADVISORY  WRITE 1966 103:1a:4711 0 EOF\n") == [1966]
  expect takers("1: FLOCK  ADVISORY  READ 7 103:1a:4711 0 EOF\n") == [7]
  expect takers("1: OFDLCK ADVISORY  WRITE -1 103:1a:4711 128 191\n") == [none]
}

test "any file's lock is read, beside a waiter and a lease" (major: u32, minor: u32, inode: u64) {
  file = FileId { device: Device { major, minor }, inode }
  id = "{Int(major).hex(2)}:{Int(minor).hex(2)}:{inode}"
  text = """
    1: FLOCK  ADVISORY  WRITE 7 {id} 0 EOF
    1: -> FLOCK  ADVISORY  WRITE 8 {id} 0 EOF
    2: LEASE  ACTIVE    WRITE 9 {id} 0 EOF
    """
  expect LockList.parse(text)
    == LockList { held: [ListedLock { file, taker: 7 }], leased: Set.of([file]) }
}

test "a lock on another file or another disk isn't this file's" {
  id = each(
    "103:1a:471",
    "103:1a:47110",
    "103:26:4711",
    "259:1a:4711",
    "103:1a:18446744073709551615",
  )
  expect takers("1: POSIX  ADVISORY  WRITE 1966 {id} 0 EOF\n").is_empty()
}

test "waiters and leases hold no lock" {
  text = each(
    "",
    "1: -> FLOCK  ADVISORY  WRITE 8 103:1a:4711 0 EOF\n",
    "1:  -> POSIX  ADVISORY  WRITE 8 103:1a:4711 0 EOF\n",
    "1: -> LEASE  BREAKER   WRITE 8 <none>:0 0 EOF\n",
    "1: LEASE  ACTIVE    READ 8 103:1a:4711 0 EOF\n",
    "1: DELEG  ACTIVE    WRITE 8 103:1a:4711 0 EOF\n",
  )
  expect takers(text).is_empty()
}

test "a line that isn't understood is refused" {
  line = each(
    "nonsense",
    "1: NEWKIND ADVISORY WRITE 8 103:1a:4711 0 EOF",
    "1: POSIX ADVISORY WRITE 8 103:4711 0 EOF",
    "1: POSIX ADVISORY WRITE me 103:1a:4711 0 EOF",
  )
  expect LockList.parse(line) fails UnknownLine { .. }
}

test "device numbers split as makedev joins them" {
  expect Device.of_stat(65024) == Device { major: 254, minor: 0 }
  expect Device.of_stat(1048620) == Device { major: 0, minor: 300 }
  expect Device.of_stat(0x0001_2000_6783_459a) == Device { major: 0x12345, minor: 0x6789a }
}
