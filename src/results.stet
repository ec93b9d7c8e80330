// Reads the results that mprime logs when it finishes a test. Any other line is skipped.
import io
import json
import ./jobs { Candidate, Job, Pattern, TestPattern }

pub type Format = text | json

pub table format_of(name: Str) -> Format? {
  "results.txt"      => :text
  "results.json.txt" => :json
  else               => none
}

// `first_lines` has the number of the first line that gives each result. It may be large, so it's
// shared between the copies of a folder's scan.
pub data ResultsFile { path: Text, first_lines: Frozen<Map<Pattern, Int>> }

pub data Place { path: Text, line: Int }

pub fn read_file(file: io.File, format: Format) -> ResultsFile {
  var first_lines = Map<Pattern, Int>(), line_number = 0
  file.each_line(line => {
    line_number += 1
    for found in results_in(line, format) { _ = first_lines.get_or_insert(found, line_number) }
  })

  ResultsFile { path: file.name, first_lines: Frozen.of(first_lines) }
}

fn results_in(line: [u8], format: Format) -> List<Pattern> {
  match format {
    :text => text_results(line)
    :json => if json_result(line) is some(found) { [found] } else { [] }
  }
}

fn text_results(line: [u8]) -> List<Pattern> {
  var found = List<Pattern>(), at = 0
  for word in line.split(' ') {
    at += word.size
    if text_result(word, line[at..]) is some(pattern) { found.push(pattern) }
    at += 1
  }

  found
}

// `rest` is what follows the word in its line.
fn text_result(word: [u8], rest: [u8]) -> Pattern? {
  exponent = try word.strip_prefix("M")?.parse_digits(10)
  if not rest.starts_with(" is prime!") {
    residue = try rest.strip_prefix(" is not prime. Res64: ")?.slice(0, 16)
    if residue.any(byte => byte.to_digit(16) is none) { return none }
  }

  Pattern { candidate: try jobs.mersenne_of(exponent), test: :exactly(:lucas_lehmer) }
}

fn json_result(line: [u8]) -> Pattern? {
  // A user's or a computer's name may be in any encoding.
  document = json.parse(line.utf8_lossy()) catch _ { return none }
  object = document.root()
  if object.at("status").as_text() is not some("C" | "P") { return none }

  // With known factors, the test was of what's left of the number.
  if object.get("known-factors") is not none { return none }
  Pattern { candidate: try json_candidate(object), test: try json_test(object) }
}

fn json_candidate(object: json.Node) -> Candidate? {
  if object.get("exponent") is some(exponent) {
    n = try exponent.as_int()

    // A line that gives two different numbers is trusted for neither.
    for (name, value) in [("k", 1), ("b", 2), ("n", n), ("c", -1)] {
      if object.get(name) is some(given) and given.as_int() != value { return none }
    }

    return jobs.mersenne_of(n)
  }

  [k, b, n, c] = ["k", "b", "n", "c"].filter_map(name => object.at(name).as_int()) else return none
  jobs.candidate_of(k, b, n, c)
}

fn json_test(object: json.Node) -> TestPattern? {
  work_type = try object.at("worktype").as_text()
  if work_type == "LL" { return :exactly(:lucas_lehmer) }
  base = try u32.of(try work_type.strip_prefix("PRP-")?.parse_digits(10))
  residue_type = object.get("residue-type") else return :prp_with_base(base)
  :exactly(:prp(base, try u32.of(try residue_type.as_int())))
}

// `place` is that of a result which matches the job. It's only none if no file has one.
pub spec fn is_result_of(place: Place?, job: Job, files: [ResultsFile]) -> Bool {
  match place {
    none => every file in files {
      every pattern, _ in file.first_lines { not jobs.matches(pattern, job) }
    }
    some(found) => any file in files {
      any pattern, line in file.first_lines {
        jobs.matches(pattern, job) and found.path == file.path and found.line == line
      }
    }
  }
}

pub fn first_result(files: [ResultsFile], job: Job) -> Place? {
  claim is_result_of(result, job, files)

  patterns = job.patterns()
  for file in files {
    line = patterns.filter_map(pattern => file.first_lines.get(pattern)).min() else continue
    return Place { path: file.path, line }
  }

  none
}
