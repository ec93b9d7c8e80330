// Jobs that wait in a queue, under a lock or behind a running job.
import server/scenarios { write_file }
import ../samples { FakeProcess, lucas_lehmer_file, prp_file }
import ./machine {
  full_report, hold_lock, remove, report_while_the_first_runs, start_process, survey_while,
  with_tool, write_lines, write_queue_of_three,
}

fn write_queue_elsewhere(before_first: Str = "", end: Str = "") {
  write_file("work/old/p9941", prp_file(samples.mersenne(9941), 9000))
  write_lines("work/now/worktodo.txt", [
    "{before_first}Pfactor=N/A,1,2,9949,-1,74,2",
    "PRP=0123456789ABCDEF0123456789ABCDEF,FFT2=1K,1,2,9941,-1,74,0{end}",
  ])
}

fn expect_two_jobs_behind_the_first() {
  text = report_while_the_first_runs()
  expect text.contains("""
    M2281 Lucas-Lehmer: unknown
      Resume from work/a/p2281, at iteration 100 (4.3%); check that it isn't running first.
      work/a: unknown (its queue lists it, and another job is running there)
    """)
  expect text.contains("""
    M9949 Lucas-Lehmer: unknown
      Resume from work/old/p9949, at iteration 9,000 (90.4%); check that it isn't running first.
      work/a: unknown (its queue lists it, and another job is running there)
    """)
  expect text.contains("  work/old: abandoned (")
  expect text.lines().last()
    == "3 jobs: 1 running, 2 unknown, 0 stalled, 0 queued, 0 abandoned, 0 finished; 0 duplicated."
}

test "a job that's waiting its turn is queued" with scenarios {
  with_tool(() => {
    write_queue_of_three()
    hold_lock("work/a/mprime.pid")
    remove("work/old")  // M9949 is still in the queue, but that adds no job.
    expect report_while_the_first_runs().ends_with("""
      M2281 Lucas-Lehmer: queued
        Leave it queued; its best checkpoint is work/a/p2281, at iteration 100 (4.3%).
        work/a: queued (a lock is held, and other work comes first)
          p2281: iteration 100 (4.3%)
          mprime.pid: locked by process 77

      2 jobs: 1 running, 0 unknown, 0 stalled, 1 queued, 0 abandoned, 0 finished; 0 duplicated.

      """)
  })
}

test "a worker's first job is stalled, and one in an idle queue with no lock is abandoned"
    with scenarios {
  with_tool(() => {
    write_queue_of_three("[Worker #2]\n")
    hold_lock("work/a/mprime.pid")
    expect report_while_the_first_runs().contains("M2281 Lucas-Lehmer: stalled\n")
    write_queue_of_three()
    write_file("/proc/locks", "")
    expect full_report().has("M2281 Lucas-Lehmer: abandoned")
    expect report_while_the_first_runs().contains("M2281 Lucas-Lehmer: unknown\n")
  })
}

test "only the second pass's queue counts" with scenarios {
  (earlier, later, state) = each(("Test=521", "", "stalled"), ("", "Test=521", "queued"))
  with_tool(() => {
    write_file("work/p9941", lucas_lehmer_file(9941, 9000))
    hold_lock("work/mprime.pid")
    write_lines("work/worktodo.txt", [earlier, "Test=9941"])
    result = survey_while("work", () => write_lines("work/worktodo.txt", [later, "Test=9941"]))
    expect result.stdout.lines()[0] == "M9941 Lucas-Lehmer: {state}"
  })
}

test "a live queue that starts with the job, and has no checkpoint of it, is stalled"
    with scenarios {
  with_tool(() => {
    write_queue_elsewhere(before_first: ";")
    hold_lock("work/now/mprime.pid")
    lines = full_report()
    expect lines[0] == "M9941 PRP (base 3, residue type 1): stalled"
    expect lines[2] == "  work/now: stalled (a lock is held, but no checkpoint advanced)"
  })
}

test "a live queue isn't shown for another test of the same number" with scenarios {
  end = each(",5,1", `,"7"`)
  with_tool(() => {
    write_queue_elsewhere(end: end)
    hold_lock("work/now/mprime.pid")
    lines = full_report()
    expect lines[0] == "M9941 PRP (base 3, residue type 1): abandoned"
    expect not lines.any(line => line.contains("work/now"))
  })
}

test "a queue is only live if its lock is for the whole folder" with scenarios {
  (lock, state) =
    each(("p521.lock", "abandoned"), ("p607.lock", "queued"), ("p9941.lock", "queued"))
  with_tool(() => {
    write_queue_elsewhere()
    write_file("work/now/p521", lucas_lehmer_file(521, 5))
    result = survey_while("work", () => hold_lock("work/now/{lock}"))
    expect result.stdout.contains("M9941 PRP (base 3, residue type 1): {state}\n")
  })
}

test "with a lock for the folder, the jobs behind a running one are queued" with scenarios {
  with_tool(() => {
    write_queue_of_three()
    hold_lock("work/a/lock")
    expect report_while_the_first_runs().lines().last()
      == "3 jobs: 1 running, 0 unknown, 0 stalled, 2 queued, 0 abandoned, 0 finished; 0 duplicated."
  })
}

test "jobs that wait behind a running one are unknown, though nothing is locked" with scenarios {
  with_tool(() => {
    write_queue_of_three()
    expect_two_jobs_behind_the_first()
  })
}

test "jobs behind a running one are unknown if its .pid file was written over, or passes for a copy"
    with scenarios {
  (folder, id) = each(("work/a", "124\n"), ("work/other", "123\n"))
  with_tool(() => {
    write_queue_of_three()
    start_process(FakeProcess { folder })
    write_file("{folder}/mprime.pid", "123\n")
    write_file("work/a/mprime.pid", id)
    expect_two_jobs_behind_the_first()
  })
}

test "jobs behind a running one are unknown if it has a lock of its own, even on its first save"
    with scenarios {
  with_tool(() => {
    write_queue_of_three()
    if each(false, true) {
      write_file("work/a/p9941", lucas_lehmer_file(9941, 100) + [0])
    }

    hold_lock("work/a/p9941.lock")
    expect_two_jobs_behind_the_first()
  })
}

test "a job only waits behind another if that one runs, and the queue lists it" with scenarios {
  with_tool(() => {
    write_queue_of_three()
    expect full_report().last()
      == "3 jobs: 0 running, 0 unknown, 0 stalled, 0 queued, 3 abandoned, 0 finished; 0 duplicated."
    write_lines("work/a/worktodo.txt", ["Test=9941"])
    expect report_while_the_first_runs().lines().last()
      == "3 jobs: 1 running, 0 unknown, 0 stalled, 0 queued, 2 abandoned, 0 finished; 0 duplicated."
  })
}

test "I'm warned that a live queue will start over a test that's nearly done" with scenarios {
  with_tool(() => {
    write_queue_elsewhere()
    hold_lock("work/now/mprime.pid")
    expect full_report() == [
      "M9941 PRP (base 3, residue type 1): queued",
      "  Resume from work/old/p9941, at iteration 9,000 (90.5%); "
        + "put it in place in work/now before its turn comes.",
      "  work/now: queued (a lock is held, and other work comes first)",
      "    mprime.pid: locked by process 77",
      "  work/old: abandoned (no lock is held, and no checkpoint advanced)",
      "    p9941: iteration 9,000 (90.5%)",
      "",
      "1 job: 0 running, 0 unknown, 0 stalled, 1 queued, 0 abandoned, 0 finished; 0 duplicated.",
    ]
  })
}
