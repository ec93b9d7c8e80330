// Words the findings for a person.
import error
import system
import ./activity { Activity }
import ./lock_files { LockFile }
import ./locks { Holder }
import ./passes { CheckpointFile, UnidentifiedFile }
import ./results
import ./survey { Finding, Location }

fn describe_condition(file: CheckpointFile) -> Text {
  claim match file.checkpoint.condition {
    :valid(iteration) => result.starts_with("iteration {Int(iteration).with_commas()} (")
    :damaged(_) => result.starts_with("damaged, ")
  }

  match file.checkpoint.condition {
    :valid(iteration) => {
      // This rounds down, so that unfinished work doesn't show as 100%.
      permille =
        (1000.0 * F64(iteration) / file.checkpoint.job.candidate.approximate_bits()).floor()
      "iteration {Int(iteration).with_commas()} ({(permille / 10.0).to_fixed(1)}%)"
    }
    :damaged(flaw) => "damaged, {flaw.description}"
  }
}

fn describe_holders(holders: [Holder]) -> Text {
  names = holders.map(holder => if holder.process is some(id) {
    "process {id}"
  } else {
    "an unnamed process"
  })

  Set.of(names).keys().join(", ")
}

fn describe_lock(lock: LockFile) -> Text {
  match lock.hold {
    :locked(holders) => "locked by {describe_holders(holders)}"
    :deleted_but_locked(holders) => "deleted, but locked by {describe_holders(holders)}"
    :in_use(id) => "not locked, but in use by process {id}"
    :in_doubt(id) => "not locked, and process {id} is alive but may not have written it"
    :leftover => "leftover lock file, not held"
  }
}

fn location_heading(location: Location) -> Text {
  claim result.starts_with("  {location.folder}: {location.verdict.activity.name} (")

  "  {location.folder}: {location.verdict.activity.name} ({location.verdict.reason})"
}

fn location_lines(location: Location) -> List<Text> {
  claim result.first() == location_heading(location)

  var lines: List<Text> = [location_heading(location)]
  for file in location.checkpoints { lines.push("    {file.name}: {describe_condition(file)}") }
  for lock in location.lock_files { lines.push("    {lock.name}: {describe_lock(lock)}") }
  lines
}

// Resuming beside a live process would do the work twice, so the advice says what's in the way.
fn caution(finding: Finding, best: CheckpointFile) -> Text {
  claim result.is_empty() == (finding.activity() is :abandoned | :finished)

  match finding.activity() {
    :running => "; stop the running copy first"
    :unknown => "; check that it isn't running first"
    :stalled => "; check the process that holds the lock first"
    :queued =>
      "; put it in place in {folder_list(finding.unready_locations(best))} before its turn comes"
    :abandoned | :finished => ""
  }
}

fn folder_list(locations: [Location]) -> Text { locations.map(at => at.folder).join(" and ") }

fn describe_place(file: CheckpointFile) -> Text {
  claim result.starts_with("{file.path}, ") and result.ends_with(describe_condition(file))

  "{file.path}, at {describe_condition(file)}"
}

fn describe_result(place: results.Place) -> Text { "{place.path}, line {place.line}" }

fn advice(finding: Finding) -> Text {
  spec is_finished = finding.activity() is :finished
  claim result.starts_with("Nothing to resume") == is_finished
  claim if is_finished and finding.first_result is some(place) {
    result == "Nothing to resume; its result is in {describe_result(place)}"
  }

  claim (result == "No valid checkpoint was found") == (finding.best is none and not is_finished)

  // Only a leader is left running, and a lone one is picked over other running copies, unless only
  // other copies hold locks, or may.
  claim result.starts_with("Leave it running") == (finding.leaders().size > 0)
  claim if finding.leaders() is [leader]
      and finding.locations.count(at => at.verdict.activity is :running) > 1
      and (leader.lock_state() is :held
        or finding.locations.all(at => at == leader or at.lock_state() is :free)) {
    result.starts_with("Leave it running in {leader.folder}, and stop the others;")
  }

  // No copy is stopped in favor of one that's no further on, since that may only be its mirror.
  claim if result.starts_with("Leave it running in ") {
    finding.best is some(best) and finding.locations.count(at => survey.keeps_up(at, best)) == 1
  }

  // Nor is one that holds a lock stopped in favor of one that holds none.
  claim if result.starts_with("Leave it running in ")
      and finding.locations.any(at => at.lock_state() is :held) {
    finding.leaders() is [leader] and leader.lock_state() is :held
  }

  // A job is left queued just when each of its queued folders is ready.
  claim result.starts_with("Leave it queued") == survey.can_stay_queued(finding)

  // The checkpoint that's named is the best one.
  claim if finding.best is some(best) and not is_finished {
    if finding.leaders().is_empty() and not survey.can_stay_queued(finding) {
      result == "Resume from {describe_place(best)}{caution(finding, best)}"
    } else {
      result.ends_with("; its best checkpoint is {describe_place(best)}")
    }
  }

  if finding.activity() is :finished and finding.first_result is some(found) {
    return "Nothing to resume; its result is in {describe_result(found)}"
  }

  best = finding.best else return "No valid checkpoint was found"
  place = describe_place(best)

  // The first word tells this advice from a finished job's.
  prove not "Resume from {place}{caution(finding, best)}".starts_with("Nothing to resume")
  if finding.activity() is :queued and finding.unready_locations(best).is_empty() {
    return "Leave it queued; its best checkpoint is {place}"
  }

  running = finding.locations.count(at => at.verdict.activity is :running)
  contenders = finding.contenders()
  others: Text = match contenders {
    [] => return "Resume from {place}{caution(finding, best)}"
    [leader] => if running > 1 { " in {leader.folder}, and stop the others" } else { "" }
    else => ", and check which of {folder_list(contenders)} is doing the work"
  }

  "Leave it running{others}; its best checkpoint is {place}"
}

fn finding_lines(finding: Finding) -> List<Text> {
  // The heading and the advice come first, and no folder is left out.
  claim result.size >= 2 and result[1] == "  {advice(finding)}."
  claim result.first()
    == if finding.is_duplicated() {
      "{finding.job}: {finding.activity().name}, duplicated in {finding.folder_count()} folders"
    } else {
      "{finding.job}: {finding.activity().name}"
    }

  claim every at in finding.locations { result.has(location_heading(at)) }

  claim if finding.activity() is not :finished and finding.first_result is some(place) {
    result.get(2) == "  A result is already in {describe_result(place)}."
  }

  duplicated = if finding.is_duplicated() {
    ", duplicated in {finding.folder_count()} folders"
  } else {
    ""
  }

  var heading: List<Text> = [
    "{finding.job}: {finding.activity().name}{duplicated}",
    "  {advice(finding)}.",
  ]
  if finding.activity() is not :finished and finding.first_result is some(place) {
    heading.push("  A result is already in {describe_result(place)}.")
  }

  heading + finding.locations.flat_map(location_lines) + [""]
}

fn summary(findings: [Finding]) -> Text {
  counts = Activity.all.map(
    kind => "{findings.count(finding => finding.activity() == kind).with_commas()} {kind.name}"
  )
  duplicated = findings.count(finding => finding.is_duplicated()).with_commas()
  "{findings.size.with_noun("job", "jobs")}: {counts.join(", ")}; {duplicated} duplicated."
}

fn in_order(findings: [Finding]) -> List<Finding> {
  claim is_permutation(result, findings)
  claim every i in 1..result.size { Int(result[i - 1].activity()) <= Int(result[i].activity()) }

  findings.sorted_by(finding => (Int(finding.activity()), finding.job.candidate.n))
}

fn report_lines(findings: [Finding], unidentified: [UnidentifiedFile]) -> List<Text> {
  // Every job's lines are there, once.
  claim in_order(findings).flat_map(finding_lines).is_prefix_of(result)

  var lines = in_order(findings).flat_map(finding_lines)
  if not unidentified.is_empty() {
    lines.push("Checkpoints whose job can't be told:")
    for file in unidentified { lines.push("  {file.path}: {file.flaw.description}") }
    lines.push("")
  }

  lines.push(summary(findings))
  lines
}

// A file's name mustn't be able to add a line, drive the terminal or pass for another name.
pub fn escaped(text: Str) -> Text { error.printable(text, system.no_limit) }

fn safe_line(line: Str) -> Text { "{escaped(line)}\n" }

pub fn render(findings: [Finding], unidentified: [UnidentifiedFile]) -> Text {
  claim result.bytes == report_lines(findings, unidentified).flat_map(line => safe_line(line).bytes)

  var text = ""
  for line in report_lines(findings, unidentified) { text.add(safe_line(line)) }
  text
}
