// These tests run the real main on a simulated machine.
import system
import server/scenarios { CommandResult, main_host, run_command, start_command, wait, write_file }
import ./jobs { Candidate }
import ./samples { FakeProcess, lucas_lehmer_file, prp_file }
import ./scenes/machine {
  deny, full_report, hold_lock, link, move, remove, report_while_the_first_runs, set_mode,
  start_process, survey_while, with_tool, write_lines, write_queue_of_three,
}

test "the report of abandoned work" with scenarios {
  with_tool(() => {
    write_file("work/a/p9941", lucas_lehmer_file(9941, 9000)[..70])
    write_file("work/a/p9941.bu", lucas_lehmer_file(9941, 8000))
    write_file("work/a/p9941.bu2", "")
    write_file("work/a/lockfile", "1\n")
    wait(1h)
    write_file("work/b/p9941", lucas_lehmer_file(9941, 100))
    write_file("work/b/p7_500_1", prp_file(Candidate { k: 7, b: 2, n: 500, c: 1 }, 40) + [0])

    result = run_command("work")
    expect result.exit_code == 0
    expect result.stdout == """
      7*2^500+1 PRP (base 3, residue type 1): abandoned
        No valid checkpoint was found.
        work/b: abandoned (no lock is held, and no checkpoint advanced)
          p7_500_1: damaged, it's cut short

      M9941 Lucas-Lehmer: abandoned, duplicated in 2 folders
        Resume from work/a/p9941.bu, at iteration 8,000 (80.4%).
        work/a: abandoned (no lock is held, and no checkpoint advanced)
          p9941: damaged, it's cut short
          p9941.bu: iteration 8,000 (80.4%)
          lockfile: leftover lock file, not held
        work/b: abandoned (no lock is held, and no checkpoint advanced)
          p9941: iteration 100 (1.0%)

      Checkpoints whose job can't be told:
        work/a/p9941.bu2: it has no Lucas-Lehmer or PRP header

      2 jobs: 0 running, 0 unknown, 0 stalled, 0 queued, 2 abandoned, 0 finished; 1 duplicated.

      """
  })
}

test "the default wait sees a job that saves every half hour" with scenarios {
  (iteration, advice) = each(
    (200, "Resume from work/old/p9941, at iteration 500 (5.0%); stop the running copy first."),
    (600, "Leave it running; its best checkpoint is work/new/p9941, at iteration 600 (6.0%)."),
  )
  with_tool(() => {
    write_file("work/new/p9941", lucas_lehmer_file(9941, 100))
    write_file("work/old/p9941", lucas_lehmer_file(9941, 500))
    process = start_command("work")
    wait(30m)
    write_file("work/new/p9941", lucas_lehmer_file(9941, u32(iteration)))
    expect process.wait_for_exit(2m) == 0
    expect process.stdout().lines()[..2]
      == ["M9941 Lucas-Lehmer: running, duplicated in 2 folders", "  {advice}"]
  })
}

test "with no checkpoints, there's nothing to wait for" with scenarios {
  with_tool(() => {
    process = start_command("work")
    expect process.wait_for_exit(1s) == 0
    expect process.stdout()
      == "0 jobs: 0 running, 0 unknown, 0 stalled, 0 queued, 0 abandoned, 0 finished; 0 duplicated.\n"
  })
}

test "an unreadable file makes the survey incomplete" with scenarios {
  with_tool(() => {
    write_file("work/p9941", lucas_lehmer_file(9941, 200))
    write_file("work/p9941.bu", lucas_lehmer_file(9941, 100))
    deny(["work/p9941"])
    result = run_command("-w 1s work")
    expect result.exit_code == 1
    expect result.stdout.starts_with("M9941 Lucas-Lehmer: unknown\n")
    expect result.stderr.count("couldn't read \"work/p9941\"") == 1
  })
}

test "a file's name can't add a line to the report" with scenarios {
  with_tool(() => {
    write_file("work/x\nforged", lucas_lehmer_file(9941, 200))
    expect run_command("-w 1s work").stdout.contains(`Resume from work/x\u{a}forged, at`)
  })
}

test "there's no report after a bad command line, or without the lock list" with scenarios {
  with_tool(() => {
    expect run_command(each("", "-w 0s work", "-w soon work"))
      is CommandResult { exit_code: 2, stdout: "", .. }
    expect run_command("work gone")
      == CommandResult { exit_code: 2, stderr: "prime-survey: \"gone\": no such file or folder\n" }
    write_file("/proc/locks", "nonsense\n")
    expect run_command("work") is CommandResult { exit_code: 2, stdout: "", .. }
  })
}

test "every folder that's named is surveyed, and a tie goes to the first" with scenarios {
  with_tool(() => {
    for folder in ["a", "b", "c"] { write_file("{folder}/p9941", lucas_lehmer_file(9941, 100)) }
    expect run_command("-w 1s b c a b").stdout.lines()[..2] == [
      "M9941 Lucas-Lehmer: abandoned, duplicated in 3 folders",
      "  Resume from b/p9941, at iteration 100 (1.0%).",
    ]
  })
}

test "a named folder that's replaced meanwhile is read as it is now" with scenarios {
  with_tool(() => {
    write_file("work/p9941", lucas_lehmer_file(9941, 9000))
    result = survey_while("work", () => {
      move("work", "work.old")
      write_file("work/p9941", lucas_lehmer_file(9941, 5))
    })

    expect result.stdout.contains("Resume from work/p9941, at iteration 5 (")
  })
}

type Fate = kept | moved_away | replaced | removed_and_restored | denied

test "whatever befalls the named folders, the advice is for what's there at the end"
    with scenarios {
  fates = [("a", each(Fate.all)), ("b", each(Fate.all))]
  with_tool(() => {
    for (folder, _) in fates { write_file("{folder}/p9941", lucas_lehmer_file(9941, 500)) }

    var readable = List<(Text, Int)>()
    result = survey_while(
      "a b",
      () => for (folder, fate) in fates {
        match fate {
          :kept => readable.push((folder, 500))
          :moved_away | :replaced => move(folder, "{folder}.old")
          :removed_and_restored => remove(folder)
          :denied => main_host().edit_disk(disk => disk.denied.push(folder))
        }

        if fate is :replaced | :removed_and_restored {
          write_file("{folder}/p9941", lucas_lehmer_file(9941, 7))
          readable.push((folder, 7))
        }
      },
    )

    expect result.exit_code == if readable.size == fates.size { 0 } else { 1 }
    expect result.stdout.contains(match readable.max_by(((_, iteration)) => iteration) {
      some((folder, iteration)) => "Resume from {folder}/p9941, at iteration {iteration} ("
      none => "No valid checkpoint was found"
    })
  })
}

test "a neighbour's first save isn't reported as the release of a lock" with scenarios {
  with_tool(() => {
    write_file("work/p9941", lucas_lehmer_file(9941, 100))
    hold_lock("work/p521.lock")
    result = survey_while("work", () => write_file("work/p521", lucas_lehmer_file(521, 5)))
    expect not result.stdout.contains("released")
    expect result.stdout.contains("work: unknown (only the first pass saw a lock for it)")
  })
}

test "folders whose names aren't UTF-8 can be told apart" with scenarios {
  with_tool(() => {
    for (byte, iteration) in [(0xe8, 100), (0xe9, 400)] {
      folder = system.decode_file_name(concat(["caf", [u8(byte)]]))
      write_file("work/{folder}/p9941", lucas_lehmer_file(9941, u32(iteration)))
    }

    expect run_command("-w 1s work").stdout.contains(`Resume from work/caf\x{e9}/p9941, at`)
  })
}

fn link_warnings(result: CommandResult) -> List<Text> {
  result.stderr.lines().filter(line => line.contains("link")).map(line => copy line)
}

fn warning_of(path: Str) -> Text {
  "prime-survey: didn't follow the link {path}; name it as a folder to survey it"
}

fn link_to_another_disk() {
  write_file("work/p9941", lucas_lehmer_file(9941, 100))
  write_file("disk/now/p9941", lucas_lehmer_file(9941, 9000))
  link("work/current", "../disk/now")
}

test "a link to a folder outside the survey makes it incomplete" with scenarios {
  with_tool(() => {
    link_to_another_disk()
    result = run_command("work")
    expect result.stdout.lines()[..2]
      == ["M9941 Lucas-Lehmer: abandoned", "  Resume from work/p9941, at iteration 100 (1.0%)."]
    expect link_warnings(result) == [warning_of("work/current")]
    expect result.exit_code == 1 and result.stderr.contains("the survey is incomplete")
  })
}

test "naming a link as a folder completes the survey" with scenarios {
  with_tool(() => {
    link_to_another_disk()
    link("work/again", "../work")
    result = run_command("work work/current")
    expect result.stdout.lines()[..2] == [
      "M9941 Lucas-Lehmer: abandoned, duplicated in 2 folders",
      "  Resume from work/current/p9941, at iteration 9,000 (90.5%).",
    ]
    expect link_warnings(result).is_empty() and result.exit_code == 0
  })
}

// A link is in work/a. It hides work if it leads to a folder that has some which isn't surveyed.
table Target      | path: Str           | hides_work: Bool {
  own_folder      | "."                 | false
  folder_above    | ".."                | false
  later_folder    | "../z"              | false
  other_root      | "/here/more/z"      | false
  outside         | "../../disk/now"    | true
  above_the_roots | "/here"             | true
  link_outside    | "/here/disk/latest" | true
  link_back       | "/here/disk/back"   | false
  file            | "/here/disk/notes"  | false
  below_a_file    | "../notes/x"        | false
  nothing         | "/mnt/gone"         | false
  loop_of_links   | "/here/disk/loop"   | false
}

type LinkLife = both_passes | first_pass | second_pass

test "just the links that hide work are warned of, and none changes the report" with scenarios {
  target = each(Target.all)
  life = each(LinkLife.all)
  (folders, shown) = each(("work more", "work/a/to"), ("more /here/work/ work", "/here/work/a/to"))
  with_tool(() => {
    for folder in ["work/a", "work/z", "more/z", "disk/now"] {
      write_file("{folder}/p9941", lucas_lehmer_file(9941, 100))
    }

    write_file("disk/notes", "")
    link("disk/latest", "now")
    link("disk/back", "../work/z")
    link("disk/loop", "loop")
    without_link = run_command(folders)

    if life is not :second_pass { link("work/a/to", target.path) }
    result = survey_while(folders, () => match life {
      :both_passes => {}
      :first_pass => remove("work/a/to")
      :second_pass => link("work/a/to", target.path)
    })

    expect result.stdout == without_link.stdout
    expect link_warnings(result) == if target.hides_work { [warning_of(shown)] } else { [] }
    expect result.exit_code == if target.hides_work { 1 } else { 0 }
  })
}

test "each link is named once, safely, even if its target can't be looked at" with scenarios {
  with_tool(() => {
    write_file("disk/now/notes", "")
    link("work/a b\n", "../disk/now")
    link("work/{system.decode_file_name([0xe9])}", "../disk/now")
    if each(false, true) { deny(["disk", "disk/now"]) }

    result = run_command("work")
    expect link_warnings(result) == [warning_of(`work/a b\u{a}`), warning_of(`work/\x{e9}`)]
    expect result.exit_code == 1
  })
}

test "a backup's name doesn't take the folder's lock from the other jobs" with scenarios {
  (lock, state_of_backup) = each(("mprime.pid", "stalled"), ("p9941.lock", "abandoned"))
  with_tool(() => {
    write_file("work/a/p9941", lucas_lehmer_file(9941, 100))
    write_file("work/a/mprime.bak", lucas_lehmer_file(2281, 100))
    hold_lock("work/a/{lock}")
    result = run_command("work")
    expect result.exit_code == 0
    expect result.stdout.contains("M9941 Lucas-Lehmer: stalled\n")
    expect result.stdout.contains("M2281 Lucas-Lehmer: {state_of_backup}\n")
  })
}

// Process 123 works in work/a, which has p9941 at iteration 9,000.
fn start_program(name: Str = "mprime.pid", contents: Str = "123\n", states: Str = "S") {
  start_process(FakeProcess { states })
  write_file("work/a/p9941", lucas_lehmer_file(9941, 9000))
  write_file("work/a/{name}", contents)
}

test "a live program's .pid file counts as its lock" with scenarios {
  (contents, states) = each(("123\n", "S"), ("123\n", "T"), ("  123\r\n", "R"))
  with_tool(() => {
    start_program(contents: contents, states: states)
    expect full_report()[..5] == [
      "M9941 Lucas-Lehmer: stalled",
      "  Resume from work/a/p9941, at iteration 9,000 (90.5%); "
        + "check the process that holds the lock first.",
      "  work/a: stalled (a lock is held, but no checkpoint advanced)",
      "    p9941: iteration 9,000 (90.5%)",
      "    mprime.pid: not locked, but in use by process 123",
    ]
  })
}

test "a live program's .pid file makes the jobs in its queue queued" with scenarios {
  with_tool(() => {
    start_program()
    write_queue_of_three()
    text = report_while_the_first_runs()
    expect text.contains(
      "M2281 Lucas-Lehmer: queued\n"
        + "  Leave it queued; its best checkpoint is work/a/p2281, at iteration 100 (4.3%).\n"
    )
    expect text.contains(
      "M9949 Lucas-Lehmer: queued\n  Resume from work/old/p9949, at iteration 9,000 (90.4%); "
        + "put it in place in work/a before its turn comes.\n"
    )
    expect text.lines().last()
      == "3 jobs: 1 running, 0 unknown, 0 stalled, 2 queued, 0 abandoned, 0 finished; 0 duplicated."
  })
}

fn expect_leftover(name: Str = "mprime.pid") {
  lines = full_report()
  expect lines[0] == "M9941 Lucas-Lehmer: abandoned"
  expect lines[4] == "    {name}: leftover lock file, not held"
}

test "the .pid file of a program that has ended is a leftover, even if it's a zombie"
    with scenarios {
  with_tool(() => {
    start_program(states: "Z")
    if each(false, true) { remove("/proc/123") }
    expect_leftover()
  })
}

test "a .pid file whose program ends during the wait leaves its job unknown" with scenarios {
  with_tool(() => {
    start_program()
    result = survey_while("work", () => remove("/proc/123"))
    expect result.exit_code == 0 and result.stdout.starts_with("M9941 Lucas-Lehmer: unknown\n")
  })
}

test "a .pid file with anything but an id is a leftover" with scenarios {
  contents = each("", "0", "-123", "123 mprime", "123".pad_end(43))
  with_tool(() => {
    start_program(contents: contents)
    expect_leftover()
  })
}

test "an id means nothing in a lock file that isn't a .pid file" with scenarios {
  name = each("mprime.lock", "pid", "mprime.pid.lock")
  with_tool(() => {
    start_program(name)
    expect_leftover(name)
  })
}

test "an old .pid file is a leftover, though a later process has its id" with scenarios {
  with_tool(() => {
    start_program()
    remove("/proc/123")
    start_process(FakeProcess { folder: "home", started: 2_000_000_000 })
    expect_leftover()
  })
}

test "a .pid file that's locked is shown as that, and isn't read" with scenarios {
  with_tool(() => {
    start_program()
    hold_lock("work/a/mprime.pid", 123)
    write_file("work/a/mprime.pid", "123\n")
    if each(false, true) { set_mode("work/a/mprime.pid", 0) }
    lines = full_report()
    expect lines[0] == "M9941 Lucas-Lehmer: stalled"
    expect lines[4..6] == ["    mprime.pid: locked by process 123", ""]
  })
}

test "a .pid file that's named after a checkpoint is only for that job" with scenarios {
  with_tool(() => {
    start_program("p9941.pid")
    write_file("work/a/p2281", lucas_lehmer_file(2281, 100))
    lines = full_report()
    expect lines.has("M9941 Lucas-Lehmer: stalled") and lines.has("M2281 Lucas-Lehmer: abandoned")
  })
}

test "an unreadable or leased .pid file leaves its folder unread, but not those below"
    with scenarios {
  with_tool(() => {
    start_program()
    if each(false, true) {
      set_mode("work/a/mprime.pid", 0)
    } else {
      hold_lock("work/a/mprime.pid")
      held = scenarios.read_file("/proc/locks") else panic("the machine has a lock list")
      write_file("/proc/locks", held.replace("FLOCK  ADVISORY", "LEASE  ACTIVE"))
    }

    result = survey_while("work", () => {
      write_file("work/a/new/p521", lucas_lehmer_file(521, 5))
      hold_lock("work/a/new/lock")
    })

    expect result.stdout.contains("M9941 Lucas-Lehmer: unknown\n")
    expect result.stdout.contains("M521 Lucas-Lehmer: running\n")
    expect not result.stdout.contains("leftover")
    expect result.exit_code == 1 and result.stderr.count("couldn't read \"work/a/mprime.pid\"") == 1
  })
}

test "a .pid file that may be a leftover makes no job stalled, queued or abandoned" with scenarios {
  with_tool(() => {
    write_queue_of_three()
    write_file("work/a/mprime.pid", "123\n")
    start_process(FakeProcess { folder: "home" })
    text = report_while_the_first_runs()
    expect text.contains("""
      M2281 Lucas-Lehmer: unknown
        Resume from work/a/p2281, at iteration 100 (4.3%); check that it isn't running first.
        work/a: unknown (its .pid file may be in use, or a leftover)
          p2281: iteration 100 (4.3%)
          mprime.pid: not locked, and process 123 is alive but may not have written it
      """)
    expect text.lines().last()
      == "3 jobs: 1 running, 2 unknown, 0 stalled, 0 queued, 0 abandoned, 0 finished; 0 duplicated."
  })
}

test "a backup of a live folder doesn't share its lock" with scenarios {
  backup = each("work/0", "work/z")
  (name, state) = each(("mprime.pid", "abandoned"), ("other.pid", "unknown"))
  with_tool(() => {
    start_program()
    if each(false, true) { hold_lock("work/a/mprime.pid", 123) }
    write_file("{backup}/p9941", lucas_lehmer_file(9941, 9000))
    write_file("{backup}/{name}", "123\n")
    lines = full_report()
    expect lines.any(line => line.starts_with("  work/a: stalled ("))
    expect lines.any(line => line.starts_with("  {backup}: {state} ("))
  })
}

// work/a saves and drops any lock that it had, beside a .pid file that's in doubt.
fn report_after_last_save(lock: Str?, has_other_copy: Bool) -> List<Text> {
  start_process(FakeProcess { folder: "home" })
  if lock is some(name) { hold_lock("work/a/{name}") }
  write_file("work/a/mprime.pid", "123\n")
  write_file("work/a/p9941", lucas_lehmer_file(9941, 100))
  if has_other_copy { write_file("work/b/p9941", lucas_lehmer_file(9941, 50)) }
  result = survey_while("work", () => {
    write_file("work/a/p9941", lucas_lehmer_file(9941, 200))
    write_file("/proc/locks", "")
    if has_other_copy { write_file("work/b/p9941", lucas_lehmer_file(9941, 150)) }
  })

  expect result.exit_code == 0
  result.stdout.lines().map(line => copy line)
}

test "I'm not told to stop the only live copy for one that saved and quit" with scenarios {
  lock = each("lock", "mprime.pid")
  with_tool(() => {
    lines = report_after_last_save(lock, has_other_copy: true)
    expect lines[1..3] == [
      "  Resume from work/a/p9941, at iteration 200 (2.0%); stop the running copy first.",
      "  work/a: unknown (only the first pass saw a lock for it)",
    ]
    expect lines.has("  work/b: running (a checkpoint advanced)")
  })
}

test "a lone copy that saved and quit is unknown, even with a .pid file in doubt" with scenarios {
  lock = each("lock", "mprime.pid")
  with_tool(() => {
    expect report_after_last_save(lock, has_other_copy: false)[..2] == [
      "M9941 Lucas-Lehmer: unknown",
      "  Resume from work/a/p9941, at iteration 200 (2.0%); check that it isn't running first.",
    ]
  })
}

test "a copy that saved and never held a lock is running, even with a .pid file in doubt"
    with scenarios {
  with_tool(() => {
    expect report_after_last_save(none, has_other_copy: each(false, true))[2]
      == "  work/a: running (a checkpoint advanced)"
  })
}

test "the report has one job in each state, in the order of the states" with scenarios {
  with_tool(() => {
    write_file("work/a/p521", lucas_lehmer_file(521, 100))
    write_file("work/a/p607", lucas_lehmer_file(607, 100))
    write_file("work/a/results.txt", "M521 is prime!")
    write_file("work/b/p1279", lucas_lehmer_file(1279, 100))
    write_file("work/b/p2203", lucas_lehmer_file(2203, 100))
    write_lines("work/b/worktodo.txt", ["Test=2203", "Test=1279"])
    write_file("work/c/p2281", lucas_lehmer_file(2281, 200))
    for folder in ["b", "d"] { hold_lock("work/{folder}/lock", 123) }

    result = survey_while("work", () => {
      write_file("work/c/p2281", lucas_lehmer_file(2281, 100))
      write_file("work/d/p9941", lucas_lehmer_file(9941, 100))
    })

    expect result.exit_code == 0
    expect result.stderr == "prime-survey: found 5 checkpoints; looking again in 1s (see --wait)\n"
    expect result.stdout.lines().filter(line => line.starts_with("M")) == [
      "M9941 Lucas-Lehmer: running",
      "M2281 Lucas-Lehmer: unknown",
      "M2203 Lucas-Lehmer: stalled",
      "M1279 Lucas-Lehmer: queued",
      "M607 Lucas-Lehmer: abandoned",
      "M521 Lucas-Lehmer: finished",
    ]
    expect result.stdout.contains("work/d: running (it saved its first valid checkpoint)")
    expect result.stdout.contains("work/c: unknown (its checkpoints changed without advancing)")
    expect result.stdout.lines().last()
      == "6 jobs: 1 running, 1 unknown, 1 stalled, 1 queued, 1 abandoned, 1 finished; 0 duplicated."
  })
}

test "a lock that's dropped beside a .pid file in doubt is the reason, even with no save"
    with scenarios {
  with_tool(() => {
    start_process(FakeProcess { id: 50, folder: "home" })
    write_file("work/a/p9941", lucas_lehmer_file(9941, 9000))
    write_file("work/a/mprime.pid", "50\n")
    hold_lock("work/a/lock", 123)
    result = survey_while("work", () => write_file("/proc/locks", ""))
    expect result.exit_code == 0
    expect result.stdout.lines()[..6] == [
      "M9941 Lucas-Lehmer: unknown",
      "  Resume from work/a/p9941, at iteration 9,000 (90.5%); check that it isn't running first.",
      "  work/a: unknown (only the first pass saw a lock for it)",
      "    p9941: iteration 9,000 (90.5%)",
      "    lock: leftover lock file, not held",
      "    mprime.pid: not locked, and process 50 is alive but may not have written it",
    ]
  })
}
