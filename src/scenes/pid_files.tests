// What a .pid file says of its program.
import server/scenarios { write_file }
import ../samples { FakeProcess, lucas_lehmer_file }
import ./machine {
  full_report, hold_lock, remove, report_while_the_first_runs, set_mode, start_process,
  survey_while, with_tool, write_queue_of_three,
}

// Process 123 works in work/a, which has p9941 at iteration 9,000.
fn start_program(name: Str = "mprime.pid", contents: Str = "123\n", states: Str = "S") {
  start_process(FakeProcess { states })
  write_file("work/a/p9941", lucas_lehmer_file(9941, 9000))
  write_file("work/a/{name}", contents)
}

fn expect_leftover(name: Str = "mprime.pid") {
  lines = full_report()
  expect lines[0] == "M9941 Lucas-Lehmer: abandoned"
  expect lines[4] == "    {name}: leftover lock file, not held"
}

test "a live program's .pid file counts as its lock" with scenarios {
  (contents, states) = each(("123\n", "S"), ("123\n", "T"), ("  123\r\n", "R"))
  with_tool(() => {
    start_program(contents: contents, states: states)
    expect full_report()[..5] == [
      "M9941 Lucas-Lehmer: stalled",
      "  Resume from work/a/p9941, at iteration 9,000 (90.5%); "
        + "check the process that holds the lock first.",
      "  work/a: stalled (a lock is held, but no checkpoint advanced)",
      "    p9941: iteration 9,000 (90.5%)",
      "    mprime.pid: not locked, but in use by process 123",
    ]
  })
}

test "a live program's .pid file makes the jobs in its queue queued" with scenarios {
  with_tool(() => {
    start_program()
    write_queue_of_three()
    text = report_while_the_first_runs()
    expect text.contains(
      "M2281 Lucas-Lehmer: queued\n"
        + "  Leave it queued; its best checkpoint is work/a/p2281, at iteration 100 (4.3%).\n"
    )
    expect text.contains(
      "M9949 Lucas-Lehmer: queued\n  Resume from work/old/p9949, at iteration 9,000 (90.4%); "
        + "put it in place in work/a before its turn comes.\n"
    )
    expect text.lines().last()
      == "3 jobs: 1 running, 0 unknown, 0 stalled, 2 queued, 0 abandoned, 0 finished; 0 duplicated."
  })
}

test "a .pid file that's named after a checkpoint is only for that job" with scenarios {
  with_tool(() => {
    start_program("p9941.pid")
    write_file("work/a/p2281", lucas_lehmer_file(2281, 100))
    lines = full_report()
    expect lines.has("M9941 Lucas-Lehmer: stalled") and lines.has("M2281 Lucas-Lehmer: abandoned")
  })
}

test "a .pid file that's locked is shown as that, and isn't read" with scenarios {
  with_tool(() => {
    start_program()
    hold_lock("work/a/mprime.pid", 123)
    write_file("work/a/mprime.pid", "123\n")
    if each(false, true) { set_mode("work/a/mprime.pid", 0) }
    lines = full_report()
    expect lines[0] == "M9941 Lucas-Lehmer: stalled"
    expect lines[4..6] == ["    mprime.pid: locked by process 123", ""]
  })
}

test "the .pid file of a program that has ended is a leftover, even if it's a zombie"
    with scenarios {
  with_tool(() => {
    start_program(states: "Z")
    if each(false, true) { remove("/proc/123") }
    expect_leftover()
  })
}

test "a .pid file with anything but an id is a leftover" with scenarios {
  contents = each("", "0", "-123", "123 mprime", "123".pad_end(43))
  with_tool(() => {
    start_program(contents: contents)
    expect_leftover()
  })
}

test "an id means nothing in a lock file that isn't a .pid file" with scenarios {
  name = each("mprime.lock", "pid", "mprime.pid.lock")
  with_tool(() => {
    start_program(name)
    expect_leftover(name)
  })
}

test "an old .pid file is a leftover, though a later process has its id" with scenarios {
  with_tool(() => {
    start_program()
    remove("/proc/123")
    start_process(FakeProcess { folder: "home", started: 2_000_000_000 })
    expect_leftover()
  })
}

test "a backup of a live folder doesn't share its lock" with scenarios {
  backup = each("work/0", "work/z")
  (name, state) = each(("mprime.pid", "abandoned"), ("other.pid", "unknown"))
  with_tool(() => {
    start_program()
    if each(false, true) { hold_lock("work/a/mprime.pid", 123) }
    write_file("{backup}/p9941", lucas_lehmer_file(9941, 9000))
    write_file("{backup}/{name}", "123\n")
    lines = full_report()
    expect lines.any(line => line.starts_with("  work/a: stalled ("))
    expect lines.any(line => line.starts_with("  {backup}: {state} ("))
  })
}

test "a .pid file that may be a leftover makes no job stalled, queued or abandoned" with scenarios {
  with_tool(() => {
    write_queue_of_three()
    write_file("work/a/mprime.pid", "123\n")
    start_process(FakeProcess { folder: "home" })
    text = report_while_the_first_runs()
    expect text.contains("""
      M2281 Lucas-Lehmer: unknown
        Resume from work/a/p2281, at iteration 100 (4.3%); check that it isn't running first.
        work/a: unknown (its .pid file may be in use, or a leftover)
          p2281: iteration 100 (4.3%)
          mprime.pid: not locked, and process 123 is alive but may not have written it
      """)
    expect text.lines().last()
      == "3 jobs: 1 running, 2 unknown, 0 stalled, 0 queued, 0 abandoned, 0 finished; 0 duplicated."
  })
}

test "a .pid file whose program ends during the wait leaves its job unknown" with scenarios {
  with_tool(() => {
    start_program()
    result = survey_while("work", () => remove("/proc/123"))
    expect result.exit_code == 0 and result.stdout.starts_with("M9941 Lucas-Lehmer: unknown\n")
  })
}

test "an unreadable or leased .pid file leaves its folder unread, but not those below"
    with scenarios {
  with_tool(() => {
    start_program()
    if each(false, true) {
      set_mode("work/a/mprime.pid", 0)
    } else {
      hold_lock("work/a/mprime.pid")
      held = scenarios.read_file("/proc/locks") else panic("the machine has a lock list")
      write_file("/proc/locks", held.replace("FLOCK  ADVISORY", "LEASE  ACTIVE"))
    }

    result = survey_while("work", () => {
      write_file("work/a/new/p521", lucas_lehmer_file(521, 5))
      hold_lock("work/a/new/lock")
    })

    expect result.stdout.contains("M9941 Lucas-Lehmer: unknown\n")
    expect result.stdout.contains("M521 Lucas-Lehmer: running\n")
    expect not result.stdout.contains("leftover")
    expect result.exit_code == 1 and result.stderr.count("couldn't read \"work/a/mprime.pid\"") == 1
  })
}
