// These tests go from a disk to the report's words, which covers the walk that no proof follows.
import exec { FakeExec, FakeStreams, Script, Scripts }
import system { FakeDisk }
import ./samples { FakeProcess, add_process, lock_line, lucas_lehmer_file }
import ./jobs
import ./scan

with Fs, Disk, FileInfo, FileControl = FakeDisk.new()
with Exec, Scripts = FakeExec.new(), Net = FakeStreams.new()

// These are in byte order, which settles ties.
const folders: List<Text> = ["work", "work/.hidden/a", "work/a", "work/a/lock"]
const exponents: List<jobs.Exponent> = [521, 607]

type Iteration = u32 where it <= 4

// One job's only file in a folder, which is damaged in a pass where it has no iteration.
data Saves { iterations: [Iteration?; 2] }

// `is_held` is for each pass, and `saves` for each exponent.
data WorkFolder { is_held: [Bool; 2], saves: [Saves?; 2] }

fn pass_over(world: [WorkFolder; 4], pass: Int) -> passes.Pass {
  var lock_list = ""
  for index, folder in folders {
    Fs.write_file("{folder}/run.lock", "77\n")
    if world[index].is_held[pass] {
      lock_list.add(lock_line(system.any_path("{folder}/run.lock"), 77))
    }

    for job, n in exponents {
      saves = world[index].saves[job] else continue
      file = if saves.iterations[pass] is some(at) {
        lucas_lehmer_file(n, at)
      } else {
        lucas_lehmer_file(n, 500) + [0]
      }

      Fs.write_file("{folder}/p{n}", file)
    }
  }

  Fs.write_file("/proc/locks", lock_list)
  Fs.write_file("/proc/self/mountinfo", "")
  scan.make_pass(["work"]).folders
}

fn report_of(world: [WorkFolder; 4]) -> Text {
  render(survey.findings(pass_over(world, 0), pass_over(world, 1)), [])
}

fn model_state(world: [WorkFolder; 4], job: Int, saves: Saves, is_held: [Bool; 2]) -> Text {
  match (saves.iterations[0], saves.iterations[1]) {
    _ if is_held == [true, false] => "unknown"
    (then, now) if then == now => if is_held[1] { "stalled" } else { "abandoned" }
    (_, some(now))
      if world.any(folder => folder.saves[job] is some(had) and had.iterations[0] == now) =>
        "unknown"
    (some(then), some(now)) if now > then => "running"
    (none, some(_)) if is_held[1] => "running"
    else => "unknown"
  }
}

test "the report matches a simple model" (world: [WorkFolder; 4]) {
  sections = report_of(world).split_text("\n\n").map(section => "{section}\n")
  for job, n in exponents {
    section = sections.filter(text => text.starts_with("M{n} ")).join("")
    var states = List<Text>(), advice = "No valid checkpoint was found", furthest = -1
    for index, folder in folders {
      saves = world[index].saves[job] else continue
      state = model_state(world, job, saves, world[index].is_held)
      expect section.count("\n  {folder}: {state} (") == 1
      states.push(state)
      if saves.iterations[1] is some(at) and at > furthest {
        furthest = at
        advice = " {folder}/p{n}, at iteration {at} ("
      }
    }

    expect section.count("\n  work") == states.size
    state = ["running", "unknown", "stalled", "abandoned"].first_where(name => states.has(name))
      else continue
    duplicated = if states.size > 1 { ", duplicated in {states.size} folders" } else { "" }
    expect section.lines()[0] == "M{n} Lucas-Lehmer: {state}{duplicated}"
    expect section.lines()[1].contains(advice)
    expect section.contains("Leave it running") == world.any(
      folder => folder.saves[job] is some(saves)
        and model_state(world, job, saves, folder.is_held) == "running"
        and saves.iterations[1] is some(at)
        and at == furthest
    )
  }
}

test "the report of a stalled job says who's in the way" {
  add_process(FakeProcess { id: 77 })
  var world = [WorkFolder { is_held: [false; 2], saves: [none; 2] }; 4]
  world[2] = WorkFolder { is_held: [true; 2], saves: [Saves { iterations: [2, 2] }, none] }
  expect report_of(world) == """
    M521 Lucas-Lehmer: stalled
      Resume from work/a/p521, at iteration 2 (0.3%); check the process that holds the lock first.
      work/a: stalled (a lock is held, but no checkpoint advanced)
        p521: iteration 2 (0.3%)
        lock: leftover lock file, not held
        run.lock: locked by process 77

    1 job: 0 running, 0 unknown, 1 stalled, 0 queued, 0 abandoned, 0 finished; 0 duplicated.

    """
}

test "jobs are counted and ordered by their liveliest copy" {
  var world = [WorkFolder { is_held: [false; 2], saves: [Saves { iterations: [1, 1] }; 2] }; 4]
  world[3].saves[1] = Saves { iterations: [1, 2] }
  lines = report_of(world).lines().map(line => copy line)
  expect lines.first() == "M607 Lucas-Lehmer: running, duplicated in 4 folders"
  expect lines.last()
    == "2 jobs: 1 running, 0 unknown, 0 stalled, 0 queued, 1 abandoned, 0 finished; 2 duplicated."
}

// Reports on a hung job and an abandoned one, once for each disk call that can fail in one pass.
fn each_report_with_a_failure(check: fn(Str)) {
  Fs.write_file("work/a/b/p521", lucas_lehmer_file(521, 5))
  Fs.write_file("work/a/b/run.lock", "")
  Fs.write_file("work/a/b/c/p607", lucas_lehmer_file(607, 5))
  Fs.write_file("/proc/locks", lock_line("work/a/b/run.lock", 77))
  Fs.write_file("/proc/self/mountinfo", "")

  roots = [system.any_path(each("work", "work/", "./work", ".", "./", "/here/work", "work/a/b"))]
  whole = scan.make_pass(roots).folders
  var calls = 0
  while Fs.failing_calls.is_empty() {
    Fs.failing_calls = [calls]
    calls += 1
    partial = scan.make_pass(roots).folders catch _ { continue }
    check(render(survey.findings(partial, whole), []))
    check(render(survey.findings(whole, partial), []))
  }
}

test "no failure of the disk makes a job that stood still look as if it moved" {
  each_report_with_a_failure(report => {
    expect report.contains("2 jobs: 0 running") and not report.contains("changed")
  })
}

test "no failure of the disk makes the report say that a held lock is free" {
  each_report_with_a_failure(report => {
    // None of these says that the lock was let go, which a pass that fell short couldn't know.
    verdicts = report.lines().filter_map(line => line.cut_text("work/a/b: ").1)
    expect verdicts is [
      "stalled (a lock is held, but no checkpoint advanced)"
        | "unknown (only the first pass saw a lock for it)"
        | "unknown (part of the folder couldn't be read)",
    ]
    expect not report.contains("not held")
  })
}

type Remains = missing | emptied | cut_short | whole

test "whatever a crash left, a job that saves past it all is left running" {
  names = ["work/p521", "work/p521.bu", "work/p521.bu2"]
  Fs.write_file("work/run.lock", "")
  Fs.write_file("/proc/locks", lock_line("work/run.lock", 77))
  Fs.write_file("/proc/self/mountinfo", "")
  for age, name in names {
    file = lucas_lehmer_file(521, u32(100 - age))
    match each(Remains.all) {
      :missing => {}
      :emptied => Fs.write_file(name, "")
      :cut_short => Fs.write_file(name, file[..70])
      :whole => Fs.write_file(name, file)
    }
  }

  first = scan.make_pass(["work"]).folders
  for save in 1..=each(1..=4) {
    for age in reverse 1..names.size {
      if Fs.files.get(names[age - 1]) is some(newer) { Fs.write_file(names[age], newer) }
    }

    Fs.write_file(names[0], lucas_lehmer_file(521, u32(100 + save)))
  }

  expect render(survey.findings(first, scan.make_pass(["work"]).folders), [])
    .contains("Leave it running; its best checkpoint is work/p521, ")
}

test "whichever copies run and hold locks, none that holds one is stopped for one that doesn't" {
  var world = [WorkFolder { is_held: [false; 2], saves: [none; 2] }; 4]
  var running = List<Text>(), locked = List<Text>()
  leader = folders[each(0, 2)]
  for index, folder in folders {
    reached: Iteration = if folder == leader { 4 } else { each(1, 2) }
    is_held = each(false, true)
    world[index] = WorkFolder {
      is_held: [is_held; 2],
      saves: [Saves { iterations: [1, reached] }, none],
    }

    if reached > 1 { running.push(folder) }
    if is_held { locked.push(folder) }
  }

  rivals = if locked.any(folder => running.has(folder)) {
    locked.filter(folder => running.has(folder))
  } else {
    locked
  }

  named = folders.filter(folder => folder == leader or rivals.has(folder))
  expected: Text = if running.size == 1 {
    ""
  } else if locked.is_empty() or locked.has(leader) {
    " in {leader}, and stop the others"
  } else {
    ", and check which of {named.join(" and ")} is doing the work"
  }

  expect report_of(world).lines()[1]
    == "  Leave it running{expected}; its best checkpoint is {leader}/p521, at iteration 4 (0.7%)."
}

table Listing | queue: Str {
  unlisted    | "Test=607\n"
  first       | "Test=521\nTest=607\n"
  later       | "Test=607\nTest=521\n"
  later_again | "Test=607\nTest=521\n[Worker #2]\nECM=7\nDoubleCheck=521\n"
}

// A folder in which nothing changes. `iterations` are those of p521 and p521.bu, if they're there.
data QuietFolder { is_held: Bool, listing: Listing, iterations: [Iteration?; 2], has_result: Bool }

fn write_quiet_folders(world: [QuietFolder; 4]) {
  var lock_list = ""
  for index, folder in folders {
    Fs.write_file("{folder}/run.lock", "")
    Fs.write_file("{folder}/worktodo.txt", world[index].listing.queue)
    Fs.write_file(
      "{folder}/results.txt",
      if world[index].has_result { "M521 is prime!" } else { "M607 is prime!" },
    )
    if world[index].is_held {
      lock_list.add(lock_line(system.any_path("{folder}/run.lock"), 77))
    }

    for age, name in ["p521", "p521.bu"] {
      Fs.write_file(
        "{folder}/{name}",
        lucas_lehmer_file(521, world[index].iterations[age] else continue),
      )
    }
  }

  Fs.write_file("/proc/locks", lock_list)
  Fs.write_file("/proc/self/mountinfo", "")
}

// Returns none if the folder isn't shown.
fn quiet_state(folder: QuietFolder) -> Str? {
  if folder.is_held and folder.listing is :later | :later_again { return "queued" }
  if folder.is_held and folder.listing is :first { return "stalled" }
  if folder.iterations.all(at => at is none) { return none }
  if folder.is_held { "stalled" } else { "abandoned" }
}

test "queues and results match a simple model" (world: [QuietFolder; 4]) {
  write_quiet_folders(world)
  pass = scan.make_pass(["work"]).folders
  lines = render(survey.findings(pass, pass), []).lines().map(line => copy line)

  var states = List<Text>(), headings = List<Text>()
  var saves = List<(Text, Int)>(), places = List<Text>()
  for index, folder in folders {
    if world[index].has_result { places.push("{folder}/results.txt, line 1.") }
    for age, name in ["p521", "p521.bu"] {
      if world[index].iterations[age] is some(at) { saves.push(("{folder}/{name}", Int(at))) }
    }

    state = quiet_state(world[index]) else continue
    headings.push("  {folder}: {state} ")
    states.push(state)
  }

  (path, furthest) = saves.max_by(((_, at)) => at) else {
    expect lines.size == 1 and lines[0].starts_with("0 jobs: ")
    return
  }

  best = "{path}, at iteration {furthest} (0.{furthest * 1000 / 521}%)"
  behind = [0, 1, 2, 3]
    .filter(
      index => quiet_state(world[index]) == "queued" and world[index].iterations[0] != u32(furthest)
    )
    .map(index => folders[index])
  (state, advice): (Text, Text) = if states.has("stalled") {
    ("stalled", "Resume from {best}; check the process that holds the lock first.")
  } else if not behind.is_empty() {
    (
      "queued",
      "Resume from {best}; put it in place in {behind.join(" and ")} before its turn comes.",
    )
  } else if states.has("queued") {
    ("queued", "Leave it queued; its best checkpoint is {best}.")
  } else if places.first() is some(place) {
    ("finished", "Nothing to resume; its result is in {place}")
  } else {
    ("abandoned", "Resume from {best}.")
  }

  copies = world.count(folder => folder.iterations.any(at => at is not none))
  duplicated = if copies > 1 { ", duplicated in {copies} folders" } else { "" }
  expect lines[..2] == ["M521 Lucas-Lehmer: {state}{duplicated}", "  {advice}"]
  expect lines.filter(line => line.contains("A result"))
    == if state == "finished" {
      []
    } else {
      places.first_items(1).map(place => "  A result is already in {place}")
    }

  expect lines.filter(line => line.starts_with("  work")).map(line => copy line.cut('(').0)
    == headings
}

type Life = alive | zombie | ended | the_survey

// The lock list may name a process, and one that's running may hold the lock through open files.
data Suspect { life: Life, is_listed: Bool, open_files: [Bool; 2] }

test "a lock's line names just its live holders, once each" (
  suspects: [Suspect; 3],
  has_unnamed_line: Bool,
  is_deleted: Bool,
) {
  Fs.write_file("work/p521", lucas_lehmer_file(521, 5))
  Fs.write_file("/proc/self/mountinfo", "")
  path: Path = if is_deleted { "/elsewhere/lock" } else { "work/lock" }
  Fs.write_file(path.display(), "")

  var lock_list: Text = if has_unnamed_line { lock_line(path, -1) } else { "" }
  var holders = List<Text>(), open_count = 0
  for index, suspect in suspects {
    id = 70 + index
    match suspect.life {
      :alive | :the_survey => add_process(FakeProcess { id })
      :zombie => add_process(FakeProcess { id, states: "Z" })
      :ended => {}
    }

    if suspect.life is :the_survey { Fs.write_file("/proc/self/task/{id}/status", "") }
    if suspect.is_listed { lock_list.add(lock_line(path, id)) }
    count = if suspect.life is :zombie | :ended {
      0
    } else {
      suspect.open_files.count(is_open => is_open)
    }

    for number in 0..count {
      Fs.write_file("/proc/{id}/task/{id}/fdinfo/{number}", "lock:\t{lock_line(path, 69)}")
    }

    if suspect.life is :alive {
      open_count += count
      if suspect.is_listed or count > 0 { holders.push("process {id}") }
    }
  }

  Fs.write_file("/proc/locks", lock_list)
  target = if is_deleted { "/here/work/lock (deleted)\u{0}" } else { "/here/work/lock\u{0}" }
  Exec.register("readlink", Script { steps: [:stdout(target.repeat(open_count))] })
  pass = scan.make_pass(["work"]).folders
  text = render(survey.findings(pass, pass), [])

  // A deleted file is only found through an open file.
  if open_count == 0 and (is_deleted or lock_list.is_empty()) {
    expect text.starts_with("M521 Lucas-Lehmer: abandoned\n")
    return
  }

  prefix = if is_deleted { "    lock: deleted, but locked by " } else { "    lock: locked by " }
  named = text.lines().filter_map(line => line.strip_prefix(prefix))
  expect text.starts_with("M521 Lucas-Lehmer: stalled\n") and named.size == 1
  expect named[0].split_text(", ").map(name => copy name).sorted()
    == if holders.is_empty() { ["an unnamed process"] } else { holders }
}
