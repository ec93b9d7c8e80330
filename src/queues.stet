// Reads mprime's queue of work. Each worker has a section, and does that section's first work.
import io
import ./jobs { Job, Pattern, TestPattern }

pub const file_name = "worktodo.txt"

// For each job that's listed, whether it's ever a section's first work. The map may be large, so
// it's shared between the copies of a folder's scan.
pub data Queue { is_ever_first: Frozen<Map<Pattern, Bool>> }

// A job's turn is `first` if any section starts with it.
pub type Turn = first | later | unlisted

pub spec fn is_listed(job: Job, queue: Queue?) -> Bool {
  queue is some(found) and any pattern, _ in found.is_ever_first { jobs.matches(pattern, job) }
}

// The job is listed, and other work comes first wherever it is.
pub spec fn is_waiting(job: Job, queue: Queue?) -> Bool {
  is_listed(job, queue)
    and queue is some(found)
    and every pattern, is_first in found.is_ever_first {
      if jobs.matches(pattern, job) { not is_first }
    }
}

pub fn Queue.lists(self, job: Job) -> Bool {
  claim result == is_listed(job, self)

  job.patterns().any(pattern => @is_ever_first.has(pattern))
}

pub fn Queue.turn_of(self, job: Job) -> Turn {
  claim (result is not :unlisted) == is_listed(job, self)
  claim (result is :later) == is_waiting(job, self)

  firsts = job.patterns().filter_map(pattern => @is_ever_first.get(pattern))
  if firsts.is_empty() { :unlisted } else if firsts.has(true) { :first } else { :later }
}

pub fn read_file(file: io.File) -> Queue {
  var is_ever_first = Map<Pattern, Bool>(), is_first = true
  file.each_line(line => {
    if starts_section(line) {
      is_first = true
    } else if work_of(line) is some((kind, fields)) {
      if listed_job(kind, fields) is some(pattern) {
        is_ever_first[pattern] = is_first or is_ever_first.get(pattern) == true
      }

      is_first = false
    }
  })

  Queue { is_ever_first: Frozen.of(is_ever_first) }
}

fn starts_section(line: [u8]) -> Bool {
  rest = line.strip_prefix("[Worker #") else return false
  (number, some(_)) = rest.cut(']') else return false
  not number.is_empty() and number.all(byte => byte.is_digit())
}

// Splits a line of work, of any kind, into that kind and its fields.
fn work_of(line: [u8]) -> ([u8], [u8])? {
  (kind, fields) = line.cut('=')
  if kind.is_empty() or not kind.all(byte => byte.is_letter() or byte.is_digit()) { return none }
  (kind, try fields?.trim_end())
}

fn listed_job(kind: [u8], fields: [u8]) -> Pattern? {
  if kind == "Test" or kind == "DoubleCheck" {
    exponent = try after_prefixes(fields).cut(',').0.parse_digits(10)
    Pattern { candidate: try jobs.mersenne_of(exponent), test: :exactly(:lucas_lehmer) }
  } else if kind == "PRP" or kind == "PRPDC" {
    prp_job(after_prefixes(fields))
  } else {
    none
  }
}

// Skips an assignment id, an FFT2= field, or both.
fn after_prefixes(fields: [u8]) -> [u8] {
  (first, some(rest)) = fields.cut(',') else return fields
  if is_assignment_id(first) {
    after_optional(rest, is_fft_size)
  } else if is_fft_size(first) {
    after_optional(rest, is_assignment_id)
  } else {
    fields
  }
}

fn after_optional(fields: [u8], is_skipped: fn([u8]) -> Bool) -> [u8] {
  if fields.cut(',') is (first, some(rest)) and is_skipped(first) { rest } else { fields }
}

fn is_assignment_id(field: [u8]) -> Bool {
  field == "N/A" or (field.size == 32 and field.all(byte => byte.to_digit(16) is not none))
}

fn is_fft_size(field: [u8]) -> Bool { field.starts_with("FFT2=") }

fn prp_job(text: [u8]) -> Pattern? {
  // With known factors, which are quoted, the test is of what's left of the number.
  if text.has('"') { return none }
  fields = text.split(',').list()
  test: TestPattern = match fields {
    [_, _, _, _] | [_, _, _, _, _, _] => :any_prp
    [_, _, _, _, _, _, base, residue_type] =>
      :exactly(:prp(try setting_of(base), try setting_of(residue_type)))
    else => return none
  }

  [k, b, n, c] = fields[..4].filter_map(field => field.to_int()) else return none
  Pattern { candidate: try jobs.candidate_of(k, b, n, c), test }
}

fn setting_of(field: [u8]) -> u32? { u32.of(try field.parse_digits(10)) }
