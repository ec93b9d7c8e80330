import system { FakeDisk }
import ./jobs { Candidate }
import ./samples { mersenne }

with Fs, Disk, FileInfo, FileControl = FakeDisk.new()

const lucas_lehmer = Job { candidate: mersenne(9941), test: :lucas_lehmer }
const prp = Job { candidate: mersenne(9941), test: :prp(3, 1) }
const id = "0123456789abcdef0123456789ABCDEF"

fn queue_of(contents: [u8]) -> Queue {
  Fs.write_file("queue", contents)
  read_file(io.open("queue"))
}

test "a job's fields may follow an id, an FFT size, or both" {
  start =
    each("", "N/A,", "{id},", "{"1".repeat(32)},", "FFT2=1K,", "{id},FFT2=1K,", "FFT2=1K,N/A,")
  end = each("", "\r\n", " \n")
  queue = queue_of("{each("Test", "DoubleCheck")}={start}9941{each("", ",74,1")}{end}")
  expect queue.lists(lucas_lehmer) and not queue.lists(prp)
  other = queue_of("{each("PRP", "PRPDC")}={start}1,2,9941,-1{end}")
  expect other.lists(prp) and not other.lists(lucas_lehmer)
}

test "a PRP line matches any base and residue type, unless it gives them" (candidate: Candidate) {
  line = "PRP={candidate.k},{candidate.b},{candidate.n},{candidate.c}"
  for (base, residue_type) in [(3, 1), (5, 1), (3, 5)] {
    job = Job { candidate, test: :prp(u32(base), u32(residue_type)) }
    expect queue_of(line).lists(job) and queue_of("{line},74.5,1.3").lists(job)
    expect queue_of("{line},5,5,3,1").lists(job) == (job.test == prp.test)
  }
}

test "work that doesn't list the job still comes first" {
  line = each(
    "Test={each("", "99410", "x,9941", "9941x", "4294977237", "N/A,N/A,9941", "{id}0,9941")}",
    "PRP={each("3,2,9941,-1", "1,3,9941,-1", "1,2,9941,1", "1,2,9941", "1,2,9941,4294967295")}",
    "PRP=1,2,9941,-1,{each("74", "74,0,3", "74,0,3,1,0", `"7"`, `"7,11"`, `74,0,3,1,"7"`)}",
    each("test=9941", "Pfactor=1,2,9941,-1,74,2", "ECM2=1,2,9941,-1", "7="),
  )
  expect not queue_of(line).lists(each(lucas_lehmer, prp))
  expect queue_of("{line}\nTest=9941").turn_of(lucas_lehmer) is :later
}

test "other lines are neither work nor the start of a section" {
  line = concat([
    each(
      each("", ";Test=521", " Test=521", "Test =521", "=521", "P-1=521", "Test").bytes,
      each("[Worker #]", "[Worker #x]", "[Worker #2", ";[Worker #2]", "[Other]").bytes,
      [u8(0xe9), '='][..],
    ),
  ])
  expect queue_of(concat([line, "\nTest=9941"])).turn_of(lucas_lehmer) is :first
  expect queue_of(concat(["Test=521\n", line, "\nTest=9941"])).turn_of(lucas_lehmer) is :later
}

table Line   | text: Str                  | is_work: Bool | is_ours: Bool {
  heading    | "[Worker #12]"             | false         | false
  comment    | ";PRP=1,2,9941,-1"         | false         | false
  other_kind | "Pfactor=1,2,9941,-1,74,2" | true          | false
  other_base | "PRP=1,2,9941,-1,74,0,5,1" | true          | false
  exact      | "PRP=1,2,9941,-1,74,0,3,1" | true          | true
  any_base   | "PRP=1,2,9941,-1"          | true          | true
}

test "a job is waiting if it's listed, and no section starts with it" (lines: List<Line>) {
  queue = queue_of(lines.map(line => line.text).join("\r\n"))
  is_listed = lines.any(line => line.is_ours)
  is_first = lines
    .split_where(line => line is :heading)
    .any(section => section.first_where(line => line.is_work)?.is_ours == true)
  expect queue.lists(prp) == is_listed
  expect queue.turn_of(prp)
    == if is_first { :first } else if is_listed { :later } else { :unlisted }
}
