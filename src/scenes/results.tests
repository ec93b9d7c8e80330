// Results, and the jobs that they finish.
import server/scenarios { run_command, write_file }
import ../jobs { Candidate }
import ../samples { lucas_lehmer_file, prp_file }
import ./machine {
  full_report, hold_lock, link, report_while_the_first_runs, survey_while, with_tool, write_lines,
  write_queue_of_three,
}

test "a job whose result is in any folder is finished" with scenarios {
  with_tool(() => {
    write_file("work/old/p9941", lucas_lehmer_file(9941, 9000))
    write_file("work/old/p2281.bu", lucas_lehmer_file(2281, 2000))
    write_file("work/done/results.txt", concat([
      [u8(0xe9)],
      "\r\nUID: box, M2281 is prime! Wh8: 1,2,00000000\r\n",
    ]))

    result = run_command("work")
    expect result.exit_code == 0
    expect result.stdout == """
      M9941 Lucas-Lehmer: abandoned
        Resume from work/old/p9941, at iteration 9,000 (90.5%).
        work/old: abandoned (no lock is held, and no checkpoint advanced)
          p9941: iteration 9,000 (90.5%)

      M2281 Lucas-Lehmer: finished
        Nothing to resume; its result is in work/done/results.txt, line 2.
        work/old: abandoned (no lock is held, and no checkpoint advanced)
          p2281.bu: iteration 2,000 (87.6%)

      2 jobs: 0 running, 0 unknown, 0 stalled, 0 queued, 1 abandoned, 1 finished; 0 duplicated.

      """
  })
}

test "only a whole result for the same number and test finishes a job" with scenarios {
  with_tool(() => {
    write_file("work/a/p9949", lucas_lehmer_file(9949, 500))
    write_lines("work/a/results.txt", [
      "M99491 is not prime. Res64: 0123456789ABCDEF.",
      "M9949 is not prime.  RES64: 0123456789ABCDEF.",
      "M9949 is not prime. Res64: 0123",
    ])
    var lines: List<Str> = [
      `{"status":"C", "exponent":9949, "worktype":"PRP-3", "residue-type":1}`,
      `{"status":"NF", "exponent":9949, "worktype":"P-1"}`,
      `{"status":"C", "exponent":9949, "worktype":"LL"`,
    ]
    write_lines("work/a/results.json.txt", lines)
    lines_before = full_report()
    expect lines_before[..2]
      == ["M9949 Lucas-Lehmer: abandoned", "  Resume from work/a/p9949, at iteration 500 (5.0%)."]
    expect lines_before.last()?.starts_with("1 job: ") == true

    lines.push(`{"worktype":"LL", "program":{"name":"Prime95"}, "exponent":9949, "status":"C"}`)
    write_lines("work/a/results.json.txt", lines)
    expect full_report()[..2] == [
      "M9949 Lucas-Lehmer: finished",
      "  Nothing to resume; its result is in work/a/results.json.txt, line 4.",
    ]
  })
}

test "a PRP result is for one base, and for one residue type if it gives it" with scenarios {
  (more, finished_count) = each(
    (`, "residue-type":1`, 1),
    ("", 2),
    (`, "residue-type":1, "known-factors":["7"]`, 0),
    (`, "known-factors":["7"]`, 0),
  )
  with_tool(() => {
    candidate = Candidate { k: 1, b: 3, n: 1000, c: -2 }
    tests = [("x", 3, 1), ("y", 3, 5), ("z", 5, 1)]
    for (name, base, kind) in tests {
      write_file("work/a/{name}", prp_file(candidate, 500, u32(base), u32(kind)))
    }

    write_file(
      "work/a/results.json.txt",
      `{"status":"C", "k":1, "b":3, "n":1000, "c":-2, "worktype":"PRP-3"` + more + "}",
    )
    lines = full_report()
    for index, (_, base, kind) in tests {
      state = if index < finished_count { "finished" } else { "abandoned" }
      expect lines.has("3^1000-2 PRP (base {base}, residue type {kind}): {state}")
    }
  })
}

test "a job needs no valid checkpoint to be finished, and the first result found is named"
    with scenarios {
  (folders, place) =
    each(("work z", "work/results.json.txt, line 1001"), ("z work", "z/results.txt, line 1"))
  with_tool(() => {
    write_file("work/p9941", lucas_lehmer_file(9941, 9000)[..70])
    for folder in ["work", "work/a", "z"] { write_file("{folder}/results.txt", "M9941 is prime!") }
    write_file(
      "work/results.json.txt",
      "\n".repeat(1000) + `{"status":"P", "exponent":9941, "worktype":"LL"}`,
    )
    expect run_command(folders).stdout.lines()[1]
      == "  Nothing to resume; its result is in {place}."
  })
}

test "only the second pass's results count" with scenarios {
  (earlier, later, state) = each(("M9941", "M521", "abandoned"), ("M521", "M9941", "finished"))
  with_tool(() => {
    write_file("work/p9941", lucas_lehmer_file(9941, 9000))
    write_file("work/results.txt", "{earlier} is prime!")
    result = survey_while("work", () => write_file("work/results.txt", "{later} is prime!"))
    expect result.stdout.lines()[0] == "M9941 Lucas-Lehmer: {state}"
  })
}

test "a result doesn't finish a job that has a locked copy" with scenarios {
  with_tool(() => {
    for folder in ["a", "b"] {
      write_file("work/{folder}/p9941", lucas_lehmer_file(9941, 100))
    }

    hold_lock("work/b/mprime.pid")
    var expected = full_report()
    expected.insert(2, `  A result is already in work/x\u{a}/results.txt, line 1.`)
    write_file("work/x\n/results.txt", "M9941 is prime!")
    expect full_report() == expected
  })
}

test "a result doesn't finish a job that waits behind a running one" with scenarios {
  with_tool(() => {
    write_queue_of_three()
    write_file("work/old/results.txt", "M9949 is prime!")
    expect report_while_the_first_runs().contains("""
      M9949 Lucas-Lehmer: unknown
        Resume from work/old/p9949, at iteration 9,000 (90.4%); check that it isn't running first.
        A result is already in work/old/results.txt, line 1.
      """)
  })
}

test "a running job with a result keeps its advice" with scenarios {
  with_tool(() => {
    write_queue_of_three()
    hold_lock("work/a/mprime.pid")
    write_file("work/done/results.txt", "M9941 is prime!")
    expect report_while_the_first_runs().lines()[..3] == [
      "M9941 Lucas-Lehmer: running",
      "  Leave it running; its best checkpoint is work/a/p9941, at iteration 200 (2.0%).",
      "  A result is already in work/done/results.txt, line 1.",
    ]
  })
}

test "a queue that's a link leaves a job unknown, even with a result" with scenarios {
  with_tool(() => {
    write_file("work/a/p9941", lucas_lehmer_file(9941, 9000))
    write_file("work/a/results.txt", "M9941 is prime!")
    link("work/a/worktodo.txt", "../notes")
    result = run_command("work")
    expect result.stdout.lines()[..3] == [
      "M9941 Lucas-Lehmer: unknown",
      "  Resume from work/a/p9941, at iteration 9,000 (90.5%); check that it isn't running first.",
      "  A result is already in work/a/results.txt, line 1.",
    ]
    expect result.exit_code == 1 and result.stderr.count("work/a/worktodo.txt") == 1
  })
}
