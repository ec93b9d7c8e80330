import system { FakeDisk }
import ./samples { mersenne }

with Fs, Disk, FileInfo, FileControl = FakeDisk.new()

const lucas_lehmer = Job { candidate: mersenne(9941), test: :lucas_lehmer }
const prp = Job { candidate: mersenne(9941), test: :prp(3, 1) }
const prp_line = `{"status":"C", "exponent":9941, "worktype":"PRP-3", "residue-type":1}`

fn line_of(job: Job, contents: [u8], format: Format) -> Int? {
  Fs.write_file("log", contents)
  first_result([read_file(io.open("log"), format)], job)?.line
}

test "a result in words starts a line or follows a space, and is only for Lucas-Lehmer" {
  before = each("", " ", "UID: me/box, ", "M521 is prime! ", "M9941 is ")
  outcome = each("prime!", "not prime. Res64: 0123456789abcDEF")
  line = "{before}M9941 is {outcome}{each("", "\r\n", ". Wh8: 1,2")}"
  expect line_of(lucas_lehmer, line, :text) == 1
  expect line_of(prp, line, :text) is none and line_of(lucas_lehmer, line, :json) is none
}

test "words that come close to a result aren't one" {
  line = each(
    "MM9941 is prime!",
    "UID:M9941 is prime!",
    "\tM9941 is prime!",
    "M99410 is prime!",
    "M+9941 is prime!",
    "M4294977237 is prime!",  // This is 2^32 more.
    "M18446744073709561557 is prime!",
    "M0 is prime!",
    "M9941/7 is prime!",
    "M9941 is prime",
    "M9941 is a probable prime!",
    "M9941 is not prime. RES64: 0123456789ABCDEF",
    "M9941 is not prime. Res64: 0123456789ABCDE",
    "M9941 is not prime. Res64: 0123456789ABCD__",
    "M9941 is not prime. Res64: 0123456789ABCDE\nF",
  )
  expect line_of(lucas_lehmer, line, :text) is none
}

test "a JSON result can be spelled in several ways" {
  (from, to) = each(
    (`"C"`, `"P"`),
    (`"exponent":9941`, `"k":1, "b":2, "n":9941, "c":-1`),
    (`"exponent":9941`, `"k":1, "b":2, "n":9941, "c":-1, "exponent":9941`),
    (`, "residue-type":1`, ""),
    (`{`, ` { "errors" : {"exponent":7, "known-factors":[]}, `),
  )
  line = prp_line.replace(from, to)
  expect line_of(prp, line, :json) == 1
  expect line_of(lucas_lehmer, line, :json) is none and line_of(prp, line, :text) is none
}

test "JSON that comes close to a result isn't one" {
  (from, to) = each(
    (`"C"`, each(`"NF"`, `"c"`, "null", `"NF", "status":"C"`)),
    ("9941", each("9949", `"9941"`, "9941.5", "4294977237", "-9941", "null")),
    ("PRP-3", each("PRP-5", "PRP-33", "PRP-", "PRP", "PRP-4294967299", "LL", "P-1")),
    (":1}", each(":5}", ":null}", `:"1"}`, ":4294967297}", ":1", ":1} x", ":1}\{}")),
    (`"exponent"`, each(`"k":1, "b":2, "n"`, `"k":3, "b":2, "n":9941, "c":-1, "exponent"`)),
    ("}", each(`, "known-factors":["7"]}`, `, "known-factors":[]}`, `, "known-factors":null}`)),
  )
  expect line_of(prp, prp_line.replace(from, to), :json) is none
}

test "a result has to be the line's own object" {
  expect line_of(prp, each("[{prp_line}]", "\{\"a\":{prp_line}}", "x {prp_line}"), :json) is none
}

test "a name that isn't UTF-8 doesn't hide a result" {
  expect line_of(prp, concat([`{"user":"`, [u8(0xe9)], `",`, prp_line.bytes[1..]]), :json) == 1
  expect line_of(lucas_lehmer, concat(["UID: ", [u8(0xe9)], " M9941 is prime!"]), :text) == 1
}

test "the first result is named, however exact it is" {
  loose = prp_line.replace(`, "residue-type":1`, "")
  lines = "\r\n\n{each(prp_line, loose)}\n{each(prp_line, loose)}"
  expect line_of(prp, lines, :json) == 3
}

test "no bytes hide the result on the next line" (noise: List<u8>, format: Format) {
  line = if format is :text {
    "M7919 is prime!"
  } else {
    `{"status":"P","exponent":7919,"worktype":"LL"}`
  }

  job = Job { ..lucas_lehmer, candidate: mersenne(7919) }
  expect line_of(job, concat([noise, "\n", line]), format) is not none
}
