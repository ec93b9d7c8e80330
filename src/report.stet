// Words the findings for a person.
import error
import system
import ./activity { Activity }
import ./advice { Advice, Caution, Choice }
import ./lock_files { LockFile }
import ./locks { Holder }
import ./passes { CheckpointFile, UnidentifiedFile }
import ./results
import ./survey { Finding, Location }

fn describe_condition(file: CheckpointFile) -> Text {
  claim match file.checkpoint.condition {
    :valid(iteration) => result.starts_with("iteration {Int(iteration).with_commas()} (")
    :damaged(_) => result.starts_with("damaged, ")
  }

  match file.checkpoint.condition {
    :valid(iteration) => {
      // This rounds down, so that unfinished work doesn't show as 100%.
      permille =
        (1000.0 * F64(iteration) / file.checkpoint.job.candidate.approximate_bits()).floor()
      "iteration {Int(iteration).with_commas()} ({(permille / 10.0).to_fixed(1)}%)"
    }
    :damaged(flaw) => "damaged, {flaw.description}"
  }
}

fn describe_holders(holders: [Holder]) -> Text {
  names = holders.map(holder => if holder.process is some(id) {
    "process {id}"
  } else {
    "an unnamed process"
  })

  Set.of(names).keys().join(", ")
}

fn describe_lock(lock: LockFile) -> Text {
  match lock.hold {
    :locked(holders) => "locked by {describe_holders(holders)}"
    :deleted_but_locked(holders) => "deleted, but locked by {describe_holders(holders)}"
    :in_use(id) => "not locked, but in use by process {id}"
    :in_doubt(id) => "not locked, and process {id} is alive but may not have written it"
    :leftover => "leftover lock file, not held"
  }
}

fn location_heading(location: Location) -> Text {
  claim result.starts_with("  {location.folder}: {location.verdict.activity.name} (")

  "  {location.folder}: {location.verdict.activity.name} ({location.verdict.reason})"
}

fn location_lines(location: Location) -> List<Text> {
  claim result.first() == location_heading(location)

  var lines: List<Text> = [location_heading(location)]
  for file in location.checkpoints { lines.push("    {file.name}: {describe_condition(file)}") }
  for lock in location.lock_files { lines.push("    {lock.name}: {describe_lock(lock)}") }
  lines
}

fn describe_place(file: CheckpointFile) -> Text {
  claim result.starts_with("{file.path}, ") and result.ends_with(describe_condition(file))

  "{file.path}, at {describe_condition(file)}"
}

fn describe_result(place: results.Place) -> Text { "{place.path}, line {place.line}" }

fn describe_caution(caution: Caution?) -> Text {
  claim result.is_empty() == (caution is none)

  match caution {
    none => ""
    some(:stop_running_copy) => "; stop the running copy first"
    some(:check_not_running) => "; check that it isn't running first"
    some(:check_lock_holder) => "; check the process that holds the lock first"
    some(:put_in_place(folders)) =>
      "; put it in place in {folders.join(" and ")} before its turn comes"
  }
}

fn describe_choice(choice: Choice) -> Text {
  claim match choice {
    :sole_copy => result.is_empty()
    :stop_all_but(folder) => result == " in {folder}, and stop the others"
    :check_which(_) => result.starts_with(", and check ")
  }

  match choice {
    :sole_copy => ""
    :stop_all_but(folder) => " in {folder}, and stop the others"
    :check_which(folders) => ", and check which of {folders.join(" and ")} is doing the work"
  }
}

fn describe_advice(given: Advice) -> Text {
  // The words are those of the advice that was decided, and name its checkpoint or its result.
  claim match given {
    :nothing_to_resume(place) =>
      result == "Nothing to resume; its result is in {describe_result(place)}"
    :no_valid_checkpoint => result == "No valid checkpoint was found"
    :resume(best, caution) =>
      result == "Resume from {describe_place(best)}{describe_caution(caution)}"
    :leave_queued(best) =>
      result == "Leave it queued; its best checkpoint is {describe_place(best)}"
    :leave_running(best, choice) => result
      == "Leave it running{describe_choice(choice)}; its best checkpoint is {describe_place(best)}"
  }

  match given {
    :nothing_to_resume(place) => "Nothing to resume; its result is in {describe_result(place)}"
    :no_valid_checkpoint => "No valid checkpoint was found"
    :resume(best, caution) => "Resume from {describe_place(best)}{describe_caution(caution)}"
    :leave_queued(best) => "Leave it queued; its best checkpoint is {describe_place(best)}"
    :leave_running(best, choice) =>
      "Leave it running{describe_choice(choice)}; its best checkpoint is {describe_place(best)}"
  }
}

fn finding_lines(finding: Finding) -> List<Text> {
  // The heading and the advice come first, and no folder is left out.
  claim result.size >= 2 and result[1] == "  {describe_advice(advice.advise(finding))}."
  claim result.first()
    == if finding.is_duplicated() {
      "{finding.job}: {finding.activity().name}, duplicated in {finding.folder_count()} folders"
    } else {
      "{finding.job}: {finding.activity().name}"
    }

  claim every at in finding.locations { result.has(location_heading(at)) }

  claim if finding.activity() is not :finished and finding.first_result is some(place) {
    result.get(2) == "  A result is already in {describe_result(place)}."
  }

  duplicated = if finding.is_duplicated() {
    ", duplicated in {finding.folder_count()} folders"
  } else {
    ""
  }

  var heading: List<Text> = [
    "{finding.job}: {finding.activity().name}{duplicated}",
    "  {describe_advice(advice.advise(finding))}.",
  ]
  if finding.activity() is not :finished and finding.first_result is some(place) {
    heading.push("  A result is already in {describe_result(place)}.")
  }

  heading + finding.locations.flat_map(location_lines) + [""]
}

fn summary(findings: [Finding]) -> Text {
  counts = Activity.all.map(
    kind => "{findings.count(finding => finding.activity() == kind).with_commas()} {kind.name}"
  )
  duplicated = findings.count(finding => finding.is_duplicated()).with_commas()
  "{findings.size.with_noun("job", "jobs")}: {counts.join(", ")}; {duplicated} duplicated."
}

fn in_order(findings: [Finding]) -> List<Finding> {
  claim is_permutation(result, findings)
  claim every i in 1..result.size { Int(result[i - 1].activity()) <= Int(result[i].activity()) }

  findings.sorted_by(finding => (Int(finding.activity()), finding.job.candidate.n))
}

fn report_lines(findings: [Finding], unidentified: [UnidentifiedFile]) -> List<Text> {
  // Every job's lines are there, once.
  claim in_order(findings).flat_map(finding_lines).is_prefix_of(result)

  var lines = in_order(findings).flat_map(finding_lines)
  if not unidentified.is_empty() {
    lines.push("Checkpoints whose job can't be told:")
    for file in unidentified { lines.push("  {file.path}: {file.flaw.description}") }
    lines.push("")
  }

  lines.push(summary(findings))
  lines
}

// A file's name mustn't be able to add a line, drive the terminal or pass for another name.
pub fn escaped(text: Str) -> Text { error.printable(text, system.no_limit) }

fn safe_line(line: Str) -> Text { "{escaped(line)}\n" }

pub fn render(findings: [Finding], unidentified: [UnidentifiedFile]) -> Text {
  claim result.bytes == report_lines(findings, unidentified).flat_map(line => safe_line(line).bytes)

  var text = ""
  for line in report_lines(findings, unidentified) { text.add(safe_line(line)) }
  text
}
