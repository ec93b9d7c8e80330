// Which jobs a lock counts for, and locks that only the first pass saw.
import server/scenarios { run_command, write_file }
import ../samples { FakeProcess, lucas_lehmer_file }
import ./machine { hold_lock, start_process, survey_while, with_tool }

// work/a saves and drops any lock that it had, beside a .pid file that's in doubt.
fn report_after_last_save(lock: Str?, has_other_copy: Bool) -> List<Text> {
  start_process(FakeProcess { folder: "home" })
  if lock is some(name) { hold_lock("work/a/{name}") }
  write_file("work/a/mprime.pid", "123\n")
  write_file("work/a/p9941", lucas_lehmer_file(9941, 100))
  if has_other_copy { write_file("work/b/p9941", lucas_lehmer_file(9941, 50)) }
  result = survey_while("work", () => {
    write_file("work/a/p9941", lucas_lehmer_file(9941, 200))
    write_file("/proc/locks", "")
    if has_other_copy { write_file("work/b/p9941", lucas_lehmer_file(9941, 150)) }
  })

  expect result.exit_code == 0
  result.stdout.lines().map(line => copy line)
}

test "a backup's name doesn't take the folder's lock from the other jobs" with scenarios {
  (lock, state_of_backup) = each(("mprime.pid", "stalled"), ("p9941.lock", "abandoned"))
  with_tool(() => {
    write_file("work/a/p9941", lucas_lehmer_file(9941, 100))
    write_file("work/a/mprime.bak", lucas_lehmer_file(2281, 100))
    hold_lock("work/a/{lock}")
    result = run_command("work")
    expect result.exit_code == 0
    expect result.stdout.contains("M9941 Lucas-Lehmer: stalled\n")
    expect result.stdout.contains("M2281 Lucas-Lehmer: {state_of_backup}\n")
  })
}

test "a neighbour's first save isn't reported as the release of a lock" with scenarios {
  with_tool(() => {
    write_file("work/p9941", lucas_lehmer_file(9941, 100))
    hold_lock("work/p521.lock")
    result = survey_while("work", () => write_file("work/p521", lucas_lehmer_file(521, 5)))

    // The lock is still held, but has turned out to be the neighbour's.
    expect result.stdout.lines()[..10] == [
      "M521 Lucas-Lehmer: running",
      "  Leave it running; its best checkpoint is work/p521, at iteration 5 (0.9%).",
      "  work: running (it saved its first valid checkpoint)",
      "    p521: iteration 5 (0.9%)",
      "    p521.lock: locked by process 77",
      "",
      "M9941 Lucas-Lehmer: unknown",
      "  Resume from work/p9941, at iteration 100 (1.0%); check that it isn't running first.",
      "  work: unknown (only the first pass saw a lock for it)",
      "    p9941: iteration 100 (1.0%)",
    ]
    expect not result.stdout.contains("not held")
  })
}

test "I'm not told to stop the only live copy for one that saved and quit" with scenarios {
  lock = each("lock", "mprime.pid")
  with_tool(() => {
    lines = report_after_last_save(lock, has_other_copy: true)
    expect lines[1..3] == [
      "  Resume from work/a/p9941, at iteration 200 (2.0%); stop the running copy first.",
      "  work/a: unknown (only the first pass saw a lock for it)",
    ]
    expect lines.has("  work/b: running (a checkpoint advanced)")
  })
}

test "a lone copy that saved and quit is unknown, even with a .pid file in doubt" with scenarios {
  lock = each("lock", "mprime.pid")
  with_tool(() => {
    expect report_after_last_save(lock, has_other_copy: false)[..2] == [
      "M9941 Lucas-Lehmer: unknown",
      "  Resume from work/a/p9941, at iteration 200 (2.0%); check that it isn't running first.",
    ]
  })
}

test "a copy that saved and never held a lock is running, even with a .pid file in doubt"
    with scenarios {
  with_tool(() => {
    expect report_after_last_save(none, has_other_copy: each(false, true))[2]
      == "  work/a: running (a checkpoint advanced)"
  })
}

test "a lock that's dropped beside a .pid file in doubt is the reason, even with no save"
    with scenarios {
  with_tool(() => {
    start_process(FakeProcess { id: 50, folder: "home" })
    write_file("work/a/p9941", lucas_lehmer_file(9941, 9000))
    write_file("work/a/mprime.pid", "50\n")
    hold_lock("work/a/lock", 123)
    result = survey_while("work", () => write_file("/proc/locks", ""))
    expect result.exit_code == 0
    expect result.stdout.lines()[..6] == [
      "M9941 Lucas-Lehmer: unknown",
      "  Resume from work/a/p9941, at iteration 9,000 (90.5%); check that it isn't running first.",
      "  work/a: unknown (only the first pass saw a lock for it)",
      "    p9941: iteration 9,000 (90.5%)",
      "    lock: leftover lock file, not held",
      "    mprime.pid: not locked, and process 50 is alive but may not have written it",
    ]
  })
}
