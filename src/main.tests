// These tests run the real main on a simulated machine.
import system
import server/scenarios { CommandResult, main_host, run_command, start_command, wait, write_file }
import ./jobs { Candidate }
import ./samples { FakeProcess, lucas_lehmer_file, prp_file }
import ./scenes/machine {
  deny, full_report, hold_lock, link, move, remove, report_while_the_first_runs, set_mode,
  start_process, survey_while, with_tool, write_lines, write_queue_of_three,
}

test "the report of abandoned work" with scenarios {
  with_tool(() => {
    write_file("work/a/p9941", lucas_lehmer_file(9941, 9000)[..70])
    write_file("work/a/p9941.bu", lucas_lehmer_file(9941, 8000))
    write_file("work/a/p9941.bu2", "")
    write_file("work/a/lockfile", "1\n")
    wait(1h)
    write_file("work/b/p9941", lucas_lehmer_file(9941, 100))
    write_file("work/b/p7_500_1", prp_file(Candidate { k: 7, b: 2, n: 500, c: 1 }, 40) + [0])

    result = run_command("work")
    expect result.exit_code == 0
    expect result.stdout == """
      7*2^500+1 PRP (base 3, residue type 1): abandoned
        No valid checkpoint was found.
        work/b: abandoned (no lock is held, and no checkpoint advanced)
          p7_500_1: damaged, it's cut short

      M9941 Lucas-Lehmer: abandoned, duplicated in 2 folders
        Resume from work/a/p9941.bu, at iteration 8,000 (80.4%).
        work/a: abandoned (no lock is held, and no checkpoint advanced)
          p9941: damaged, it's cut short
          p9941.bu: iteration 8,000 (80.4%)
          lockfile: leftover lock file, not held
        work/b: abandoned (no lock is held, and no checkpoint advanced)
          p9941: iteration 100 (1.0%)

      Checkpoints whose job can't be told:
        work/a/p9941.bu2: it has no Lucas-Lehmer or PRP header

      2 jobs: 0 running, 0 unknown, 0 stalled, 0 queued, 2 abandoned, 0 finished; 1 duplicated.

      """
  })
}

test "the default wait sees a job that saves every half hour" with scenarios {
  (iteration, advice) = each(
    (200, "Resume from work/old/p9941, at iteration 500 (5.0%); stop the running copy first."),
    (600, "Leave it running; its best checkpoint is work/new/p9941, at iteration 600 (6.0%)."),
  )
  with_tool(() => {
    write_file("work/new/p9941", lucas_lehmer_file(9941, 100))
    write_file("work/old/p9941", lucas_lehmer_file(9941, 500))
    process = start_command("work")
    wait(30m)
    write_file("work/new/p9941", lucas_lehmer_file(9941, u32(iteration)))
    expect process.wait_for_exit(2m) == 0
    expect process.stdout().lines()[..2]
      == ["M9941 Lucas-Lehmer: running, duplicated in 2 folders", "  {advice}"]
  })
}

test "with no checkpoints, there's nothing to wait for" with scenarios {
  with_tool(() => {
    process = start_command("work")
    expect process.wait_for_exit(1s) == 0
    expect process.stdout()
      == "0 jobs: 0 running, 0 unknown, 0 stalled, 0 queued, 0 abandoned, 0 finished; 0 duplicated.\n"
  })
}

test "an unreadable file makes the survey incomplete" with scenarios {
  with_tool(() => {
    write_file("work/p9941", lucas_lehmer_file(9941, 200))
    write_file("work/p9941.bu", lucas_lehmer_file(9941, 100))
    deny(["work/p9941"])
    result = run_command("-w 1s work")
    expect result.exit_code == 1
    expect result.stdout.starts_with("M9941 Lucas-Lehmer: unknown\n")
    expect result.stderr.count("couldn't read \"work/p9941\"") == 1
  })
}

test "a file's name can't add a line to the report" with scenarios {
  with_tool(() => {
    write_file("work/x\nforged", lucas_lehmer_file(9941, 200))
    expect run_command("-w 1s work").stdout.contains(`Resume from work/x\u{a}forged, at`)
  })
}

test "there's no report after a bad command line, or without the lock list" with scenarios {
  with_tool(() => {
    expect run_command(each("", "-w 0s work", "-w soon work"))
      is CommandResult { exit_code: 2, stdout: "", .. }
    expect run_command("work gone")
      == CommandResult { exit_code: 2, stderr: "prime-survey: \"gone\": no such file or folder\n" }
    write_file("/proc/locks", "nonsense\n")
    expect run_command("work") is CommandResult { exit_code: 2, stdout: "", .. }
  })
}

test "every folder that's named is surveyed, and a tie goes to the first" with scenarios {
  with_tool(() => {
    for folder in ["a", "b", "c"] { write_file("{folder}/p9941", lucas_lehmer_file(9941, 100)) }
    expect run_command("-w 1s b c a b").stdout.lines()[..2] == [
      "M9941 Lucas-Lehmer: abandoned, duplicated in 3 folders",
      "  Resume from b/p9941, at iteration 100 (1.0%).",
    ]
  })
}

test "a named folder that's replaced meanwhile is read as it is now" with scenarios {
  with_tool(() => {
    write_file("work/p9941", lucas_lehmer_file(9941, 9000))
    result = survey_while("work", () => {
      move("work", "work.old")
      write_file("work/p9941", lucas_lehmer_file(9941, 5))
    })

    expect result.stdout.contains("Resume from work/p9941, at iteration 5 (")
  })
}

type Fate = kept | moved_away | replaced | removed_and_restored | denied

test "whatever befalls the named folders, the advice is for what's there at the end"
    with scenarios {
  fates = [("a", each(Fate.all)), ("b", each(Fate.all))]
  with_tool(() => {
    for (folder, _) in fates { write_file("{folder}/p9941", lucas_lehmer_file(9941, 500)) }

    var readable = List<(Text, Int)>()
    result = survey_while(
      "a b",
      () => for (folder, fate) in fates {
        match fate {
          :kept => readable.push((folder, 500))
          :moved_away | :replaced => move(folder, "{folder}.old")
          :removed_and_restored => remove(folder)
          :denied => main_host().edit_disk(disk => disk.denied.push(folder))
        }

        if fate is :replaced | :removed_and_restored {
          write_file("{folder}/p9941", lucas_lehmer_file(9941, 7))
          readable.push((folder, 7))
        }
      },
    )

    expect result.exit_code == if readable.size == fates.size { 0 } else { 1 }
    expect result.stdout.contains(match readable.max_by(((_, iteration)) => iteration) {
      some((folder, iteration)) => "Resume from {folder}/p9941, at iteration {iteration} ("
      none => "No valid checkpoint was found"
    })
  })
}

test "a neighbour's first save isn't reported as the release of a lock" with scenarios {
  with_tool(() => {
    write_file("work/p9941", lucas_lehmer_file(9941, 100))
    hold_lock("work/p521.lock")
    result = survey_while("work", () => write_file("work/p521", lucas_lehmer_file(521, 5)))
    expect not result.stdout.contains("released")
    expect result.stdout.contains("work: unknown (only the first pass saw a lock for it)")
  })
}

test "folders whose names aren't UTF-8 can be told apart" with scenarios {
  with_tool(() => {
    for (byte, iteration) in [(0xe8, 100), (0xe9, 400)] {
      folder = system.decode_file_name(concat(["caf", [u8(byte)]]))
      write_file("work/{folder}/p9941", lucas_lehmer_file(9941, u32(iteration)))
    }

    expect run_command("-w 1s work").stdout.contains(`Resume from work/caf\x{e9}/p9941, at`)
  })
}

fn link_warnings(result: CommandResult) -> List<Text> {
  result.stderr.lines().filter(line => line.contains("link")).map(line => copy line)
}

fn warning_of(path: Str) -> Text {
  "prime-survey: didn't follow the link {path}; name it as a folder to survey it"
}

fn link_to_another_disk() {
  write_file("work/p9941", lucas_lehmer_file(9941, 100))
  write_file("disk/now/p9941", lucas_lehmer_file(9941, 9000))
  link("work/current", "../disk/now")
}

test "a link to a folder outside the survey makes it incomplete" with scenarios {
  with_tool(() => {
    link_to_another_disk()
    result = run_command("work")
    expect result.stdout.lines()[..2]
      == ["M9941 Lucas-Lehmer: abandoned", "  Resume from work/p9941, at iteration 100 (1.0%)."]
    expect link_warnings(result) == [warning_of("work/current")]
    expect result.exit_code == 1 and result.stderr.contains("the survey is incomplete")
  })
}

test "naming a link as a folder completes the survey" with scenarios {
  with_tool(() => {
    link_to_another_disk()
    link("work/again", "../work")
    result = run_command("work work/current")
    expect result.stdout.lines()[..2] == [
      "M9941 Lucas-Lehmer: abandoned, duplicated in 2 folders",
      "  Resume from work/current/p9941, at iteration 9,000 (90.5%).",
    ]
    expect link_warnings(result).is_empty() and result.exit_code == 0
  })
}

// A link is in work/a. It hides work if it leads to a folder that has some which isn't surveyed.
table Target      | path: Str           | hides_work: Bool {
  own_folder      | "."                 | false
  folder_above    | ".."                | false
  later_folder    | "../z"              | false
  other_root      | "/here/more/z"      | false
  outside         | "../../disk/now"    | true
  above_the_roots | "/here"             | true
  link_outside    | "/here/disk/latest" | true
  link_back       | "/here/disk/back"   | false
  file            | "/here/disk/notes"  | false
  below_a_file    | "../notes/x"        | false
  nothing         | "/mnt/gone"         | false
  loop_of_links   | "/here/disk/loop"   | false
}

type LinkLife = both_passes | first_pass | second_pass

test "just the links that hide work are warned of, and none changes the report" with scenarios {
  target = each(Target.all)
  life = each(LinkLife.all)
  (folders, shown) = each(("work more", "work/a/to"), ("more /here/work/ work", "/here/work/a/to"))
  with_tool(() => {
    for folder in ["work/a", "work/z", "more/z", "disk/now"] {
      write_file("{folder}/p9941", lucas_lehmer_file(9941, 100))
    }

    write_file("disk/notes", "")
    link("disk/latest", "now")
    link("disk/back", "../work/z")
    link("disk/loop", "loop")
    without_link = run_command(folders)

    if life is not :second_pass { link("work/a/to", target.path) }
    result = survey_while(folders, () => match life {
      :both_passes => {}
      :first_pass => remove("work/a/to")
      :second_pass => link("work/a/to", target.path)
    })

    expect result.stdout == without_link.stdout
    expect link_warnings(result) == if target.hides_work { [warning_of(shown)] } else { [] }
    expect result.exit_code == if target.hides_work { 1 } else { 0 }
  })
}

test "each link is named once, safely, even if its target can't be looked at" with scenarios {
  with_tool(() => {
    write_file("disk/now/notes", "")
    link("work/a b\n", "../disk/now")
    link("work/{system.decode_file_name([0xe9])}", "../disk/now")
    if each(false, true) { deny(["disk", "disk/now"]) }

    result = run_command("work")
    expect link_warnings(result) == [warning_of(`work/a b\u{a}`), warning_of(`work/\x{e9}`)]
    expect result.exit_code == 1
  })
}

test "a backup's name doesn't take the folder's lock from the other jobs" with scenarios {
  (lock, state_of_backup) = each(("mprime.pid", "stalled"), ("p9941.lock", "abandoned"))
  with_tool(() => {
    write_file("work/a/p9941", lucas_lehmer_file(9941, 100))
    write_file("work/a/mprime.bak", lucas_lehmer_file(2281, 100))
    hold_lock("work/a/{lock}")
    result = run_command("work")
    expect result.exit_code == 0
    expect result.stdout.contains("M9941 Lucas-Lehmer: stalled\n")
    expect result.stdout.contains("M2281 Lucas-Lehmer: {state_of_backup}\n")
  })
}

test "a job whose result is in any folder is finished" with scenarios {
  with_tool(() => {
    write_file("work/old/p9941", lucas_lehmer_file(9941, 9000))
    write_file("work/old/p2281.bu", lucas_lehmer_file(2281, 2000))
    write_file("work/done/results.txt", concat([
      [u8(0xe9)],
      "\r\nUID: box, M2281 is prime! Wh8: 1,2,00000000\r\n",
    ]))

    result = run_command("work")
    expect result.exit_code == 0
    expect result.stdout == """
      M9941 Lucas-Lehmer: abandoned
        Resume from work/old/p9941, at iteration 9,000 (90.5%).
        work/old: abandoned (no lock is held, and no checkpoint advanced)
          p9941: iteration 9,000 (90.5%)

      M2281 Lucas-Lehmer: finished
        Nothing to resume; its result is in work/done/results.txt, line 2.
        work/old: abandoned (no lock is held, and no checkpoint advanced)
          p2281.bu: iteration 2,000 (87.6%)

      2 jobs: 0 running, 0 unknown, 0 stalled, 0 queued, 1 abandoned, 1 finished; 0 duplicated.

      """
  })
}

test "only a whole result for the same number and test finishes a job" with scenarios {
  with_tool(() => {
    write_file("work/a/p9949", lucas_lehmer_file(9949, 500))
    write_lines("work/a/results.txt", [
      "M99491 is not prime. Res64: 0123456789ABCDEF.",
      "M9949 is not prime.  RES64: 0123456789ABCDEF.",
      "M9949 is not prime. Res64: 0123",
    ])
    var lines: List<Str> = [
      `{"status":"C", "exponent":9949, "worktype":"PRP-3", "residue-type":1}`,
      `{"status":"NF", "exponent":9949, "worktype":"P-1"}`,
      `{"status":"C", "exponent":9949, "worktype":"LL"`,
    ]
    write_lines("work/a/results.json.txt", lines)
    lines_before = full_report()
    expect lines_before[..2]
      == ["M9949 Lucas-Lehmer: abandoned", "  Resume from work/a/p9949, at iteration 500 (5.0%)."]
    expect lines_before.last()?.starts_with("1 job: ") == true

    lines.push(`{"worktype":"LL", "program":{"name":"Prime95"}, "exponent":9949, "status":"C"}`)
    write_lines("work/a/results.json.txt", lines)
    expect full_report()[..2] == [
      "M9949 Lucas-Lehmer: finished",
      "  Nothing to resume; its result is in work/a/results.json.txt, line 4.",
    ]
  })
}

test "a PRP result is for one base, and for one residue type if it gives it" with scenarios {
  (more, finished_count) = each(
    (`, "residue-type":1`, 1),
    ("", 2),
    (`, "residue-type":1, "known-factors":["7"]`, 0),
    (`, "known-factors":["7"]`, 0),
  )
  with_tool(() => {
    candidate = Candidate { k: 1, b: 3, n: 1000, c: -2 }
    tests = [("x", 3, 1), ("y", 3, 5), ("z", 5, 1)]
    for (name, base, kind) in tests {
      write_file("work/a/{name}", prp_file(candidate, 500, u32(base), u32(kind)))
    }

    write_file(
      "work/a/results.json.txt",
      `{"status":"C", "k":1, "b":3, "n":1000, "c":-2, "worktype":"PRP-3"` + more + "}",
    )
    lines = full_report()
    for index, (_, base, kind) in tests {
      state = if index < finished_count { "finished" } else { "abandoned" }
      expect lines.has("3^1000-2 PRP (base {base}, residue type {kind}): {state}")
    }
  })
}

test "a job needs no valid checkpoint to be finished, and the first result found is named"
    with scenarios {
  (folders, place) =
    each(("work z", "work/results.json.txt, line 1001"), ("z work", "z/results.txt, line 1"))
  with_tool(() => {
    write_file("work/p9941", lucas_lehmer_file(9941, 9000)[..70])
    for folder in ["work", "work/a", "z"] { write_file("{folder}/results.txt", "M9941 is prime!") }
    write_file(
      "work/results.json.txt",
      "\n".repeat(1000) + `{"status":"P", "exponent":9941, "worktype":"LL"}`,
    )
    expect run_command(folders).stdout.lines()[1]
      == "  Nothing to resume; its result is in {place}."
  })
}

test "only the second pass's results count" with scenarios {
  (earlier, later, state) = each(("M9941", "M521", "abandoned"), ("M521", "M9941", "finished"))
  with_tool(() => {
    write_file("work/p9941", lucas_lehmer_file(9941, 9000))
    write_file("work/results.txt", "{earlier} is prime!")
    result = survey_while("work", () => write_file("work/results.txt", "{later} is prime!"))
    expect result.stdout.lines()[0] == "M9941 Lucas-Lehmer: {state}"
  })
}

test "a result doesn't finish a job that has a locked copy" with scenarios {
  with_tool(() => {
    for folder in ["a", "b"] {
      write_file("work/{folder}/p9941", lucas_lehmer_file(9941, 100))
    }

    hold_lock("work/b/mprime.pid")
    var expected = full_report()
    expected.insert(2, `  A result is already in work/x\u{a}/results.txt, line 1.`)
    write_file("work/x\n/results.txt", "M9941 is prime!")
    expect full_report() == expected
  })
}

test "a job that's waiting its turn is queued" with scenarios {
  with_tool(() => {
    write_queue_of_three()
    hold_lock("work/a/mprime.pid")
    remove("work/old")  // M9949 is still in the queue, but that adds no job.
    expect report_while_the_first_runs().ends_with("""
      M2281 Lucas-Lehmer: queued
        Leave it queued; its best checkpoint is work/a/p2281, at iteration 100 (4.3%).
        work/a: queued (a lock is held, and other work comes first)
          p2281: iteration 100 (4.3%)
          mprime.pid: locked by process 77

      2 jobs: 1 running, 0 unknown, 0 stalled, 1 queued, 0 abandoned, 0 finished; 0 duplicated.

      """)
  })
}

test "a worker's first job is stalled, and one in an idle queue with no lock is abandoned"
    with scenarios {
  with_tool(() => {
    write_queue_of_three("[Worker #2]\n")
    hold_lock("work/a/mprime.pid")
    expect report_while_the_first_runs().contains("M2281 Lucas-Lehmer: stalled\n")
    write_queue_of_three()
    write_file("/proc/locks", "")
    expect full_report().has("M2281 Lucas-Lehmer: abandoned")
    expect report_while_the_first_runs().contains("M2281 Lucas-Lehmer: unknown\n")
  })
}

test "a queued job isn't left to start behind its own backup" with scenarios {
  name = each("p2281.bu", "saved", "P2281", "p")
  with_tool(() => {
    write_queue_of_three()
    hold_lock("work/a/mprime.pid")
    write_file("work/a/{name}", lucas_lehmer_file(2281, 2000))
    expect report_while_the_first_runs().contains(
      "M2281 Lucas-Lehmer: queued\n  Resume from work/a/{name}, at iteration 2,000 (87.6%); "
        + "put it in place in work/a before its turn comes.\n"
    )
  })
}

// Each file is a checkpoint of M9941, which is damaged if it has no iteration.
fn advice_for_queued(files: [(Str, u32?)]) -> Text {
  hold_lock("work/a/lock")
  write_lines("work/a/worktodo.txt", ["Test=2281", "Test=9941"])
  for (name, iteration) in files {
    write_file("work/a/{name}", match iteration {
      some(at) => lucas_lehmer_file(9941, at)
      none => lucas_lehmer_file(9941, 9000) + [0]
    })
  }

  lines = full_report()
  expect lines[0] == "M9941 Lucas-Lehmer: queued"
  lines[1].trim()
}

fn advice_to_put_in_place(name: Str) -> Text {
  "Resume from work/a/{name}, at iteration 9,000 (90.5%); "
    + "put it in place in work/a before its turn comes."
}

test "a queued folder isn't ready if the job could start behind, or from a damaged file"
    with scenarios {
  best = each("p9941_old", "p0009941", "p9941_OLD")
  other: u32? = each(100, none)
  with_tool(() => {
    expect advice_for_queued([("p9941", other), (best, 9000)]) == advice_to_put_in_place(best)
  })
}

test "a queued folder isn't ready if no checkpoint has a starting name" with scenarios {
  name = each("p9941_old", "p9941-1", "p9941 2", "p9941É", "p_9941")
  with_tool(() => {
    expect advice_for_queued([(name, 9000)]) == advice_to_put_in_place(name)
  })
}

test "a queued folder is ready if every starting name is as far along as the best" with scenarios {
  name = each("p0009941", "p8C89933", "p9941_OLD")
  with_tool(() => {
    expect advice_for_queued([("p9941", 9000), (name, 9000), ("p9941_old", 5), ("p9941.bu", none)])
      .starts_with("Leave it queued;")
  })
}

test "a running job with a result keeps its advice" with scenarios {
  with_tool(() => {
    write_queue_of_three()
    hold_lock("work/a/mprime.pid")
    write_file("work/done/results.txt", "M9941 is prime!")
    expect report_while_the_first_runs().lines()[..3] == [
      "M9941 Lucas-Lehmer: running",
      "  Leave it running; its best checkpoint is work/a/p9941, at iteration 200 (2.0%).",
      "  A result is already in work/done/results.txt, line 1.",
    ]
  })
}

test "a queue that's a link leaves a job unknown, even with a result" with scenarios {
  with_tool(() => {
    write_file("work/a/p9941", lucas_lehmer_file(9941, 9000))
    write_file("work/a/results.txt", "M9941 is prime!")
    link("work/a/worktodo.txt", "../notes")
    result = run_command("work")
    expect result.stdout.lines()[..3] == [
      "M9941 Lucas-Lehmer: unknown",
      "  Resume from work/a/p9941, at iteration 9,000 (90.5%); check that it isn't running first.",
      "  A result is already in work/a/results.txt, line 1.",
    ]
    expect result.exit_code == 1 and result.stderr.count("work/a/worktodo.txt") == 1
  })
}

test "only the second pass's queue counts" with scenarios {
  (earlier, later, state) = each(("Test=521", "", "stalled"), ("", "Test=521", "queued"))
  with_tool(() => {
    write_file("work/p9941", lucas_lehmer_file(9941, 9000))
    hold_lock("work/mprime.pid")
    write_lines("work/worktodo.txt", [earlier, "Test=9941"])
    result = survey_while("work", () => write_lines("work/worktodo.txt", [later, "Test=9941"]))
    expect result.stdout.lines()[0] == "M9941 Lucas-Lehmer: {state}"
  })
}

fn write_queue_elsewhere(before_first: Str = "", end: Str = "") {
  write_file("work/old/p9941", prp_file(samples.mersenne(9941), 9000))
  write_lines("work/now/worktodo.txt", [
    "{before_first}Pfactor=N/A,1,2,9949,-1,74,2",
    "PRP=0123456789ABCDEF0123456789ABCDEF,FFT2=1K,1,2,9941,-1,74,0{end}",
  ])
}

test "I'm warned that a live queue will start over a test that's nearly done" with scenarios {
  with_tool(() => {
    write_queue_elsewhere()
    hold_lock("work/now/mprime.pid")
    expect full_report() == [
      "M9941 PRP (base 3, residue type 1): queued",
      "  Resume from work/old/p9941, at iteration 9,000 (90.5%); "
        + "put it in place in work/now before its turn comes.",
      "  work/now: queued (a lock is held, and other work comes first)",
      "    mprime.pid: locked by process 77",
      "  work/old: abandoned (no lock is held, and no checkpoint advanced)",
      "    p9941: iteration 9,000 (90.5%)",
      "",
      "1 job: 0 running, 0 unknown, 0 stalled, 1 queued, 0 abandoned, 0 finished; 0 duplicated.",
    ]
  })
}

test "a live queue that starts with the job, and has no checkpoint of it, is stalled"
    with scenarios {
  with_tool(() => {
    write_queue_elsewhere(before_first: ";")
    hold_lock("work/now/mprime.pid")
    lines = full_report()
    expect lines[0] == "M9941 PRP (base 3, residue type 1): stalled"
    expect lines[2] == "  work/now: stalled (a lock is held, but no checkpoint advanced)"
  })
}

test "a live queue isn't shown for another test of the same number" with scenarios {
  end = each(",5,1", `,"7"`)
  with_tool(() => {
    write_queue_elsewhere(end: end)
    hold_lock("work/now/mprime.pid")
    lines = full_report()
    expect lines[0] == "M9941 PRP (base 3, residue type 1): abandoned"
    expect not lines.any(line => line.contains("work/now"))
  })
}

test "a queue is only live if its lock is for the whole folder" with scenarios {
  (lock, state) =
    each(("p521.lock", "abandoned"), ("p607.lock", "queued"), ("p9941.lock", "queued"))
  with_tool(() => {
    write_queue_elsewhere()
    write_file("work/now/p521", lucas_lehmer_file(521, 5))
    result = survey_while("work", () => hold_lock("work/now/{lock}"))
    expect result.stdout.contains("M9941 PRP (base 3, residue type 1): {state}\n")
  })
}

// Process 123 works in work/a, which has p9941 at iteration 9,000.
fn start_program(name: Str = "mprime.pid", contents: Str = "123\n", states: Str = "S") {
  start_process(FakeProcess { states })
  write_file("work/a/p9941", lucas_lehmer_file(9941, 9000))
  write_file("work/a/{name}", contents)
}

test "a live program's .pid file counts as its lock" with scenarios {
  (contents, states) = each(("123\n", "S"), ("123\n", "T"), ("  123\r\n", "R"))
  with_tool(() => {
    start_program(contents: contents, states: states)
    expect full_report()[..5] == [
      "M9941 Lucas-Lehmer: stalled",
      "  Resume from work/a/p9941, at iteration 9,000 (90.5%); "
        + "check the process that holds the lock first.",
      "  work/a: stalled (a lock is held, but no checkpoint advanced)",
      "    p9941: iteration 9,000 (90.5%)",
      "    mprime.pid: not locked, but in use by process 123",
    ]
  })
}

test "a live program's .pid file makes the jobs in its queue queued" with scenarios {
  with_tool(() => {
    start_program()
    write_queue_of_three()
    text = report_while_the_first_runs()
    expect text.contains(
      "M2281 Lucas-Lehmer: queued\n"
        + "  Leave it queued; its best checkpoint is work/a/p2281, at iteration 100 (4.3%).\n"
    )
    expect text.contains(
      "M9949 Lucas-Lehmer: queued\n  Resume from work/old/p9949, at iteration 9,000 (90.4%); "
        + "put it in place in work/a before its turn comes.\n"
    )
    expect text.lines().last()
      == "3 jobs: 1 running, 0 unknown, 0 stalled, 2 queued, 0 abandoned, 0 finished; 0 duplicated."
  })
}

fn expect_leftover(name: Str = "mprime.pid") {
  lines = full_report()
  expect lines[0] == "M9941 Lucas-Lehmer: abandoned"
  expect lines[4] == "    {name}: leftover lock file, not held"
}

test "the .pid file of a program that has ended is a leftover, even if it's a zombie"
    with scenarios {
  with_tool(() => {
    start_program(states: "Z")
    if each(false, true) { remove("/proc/123") }
    expect_leftover()
  })
}

test "a .pid file whose program ends during the wait leaves its job unknown" with scenarios {
  with_tool(() => {
    start_program()
    result = survey_while("work", () => remove("/proc/123"))
    expect result.exit_code == 0 and result.stdout.starts_with("M9941 Lucas-Lehmer: unknown\n")
  })
}

test "a .pid file with anything but an id is a leftover" with scenarios {
  contents = each("", "0", "-123", "123 mprime", "123".pad_end(43))
  with_tool(() => {
    start_program(contents: contents)
    expect_leftover()
  })
}

test "an id means nothing in a lock file that isn't a .pid file" with scenarios {
  name = each("mprime.lock", "pid", "mprime.pid.lock")
  with_tool(() => {
    start_program(name)
    expect_leftover(name)
  })
}

test "an old .pid file is a leftover, though a later process has its id" with scenarios {
  with_tool(() => {
    start_program()
    remove("/proc/123")
    start_process(FakeProcess { folder: "home", started: 2_000_000_000 })
    expect_leftover()
  })
}

test "a .pid file that's locked is shown as that, and isn't read" with scenarios {
  with_tool(() => {
    start_program()
    hold_lock("work/a/mprime.pid", 123)
    write_file("work/a/mprime.pid", "123\n")
    if each(false, true) { set_mode("work/a/mprime.pid", 0) }
    lines = full_report()
    expect lines[0] == "M9941 Lucas-Lehmer: stalled"
    expect lines[4..6] == ["    mprime.pid: locked by process 123", ""]
  })
}

test "a .pid file that's named after a checkpoint is only for that job" with scenarios {
  with_tool(() => {
    start_program("p9941.pid")
    write_file("work/a/p2281", lucas_lehmer_file(2281, 100))
    lines = full_report()
    expect lines.has("M9941 Lucas-Lehmer: stalled") and lines.has("M2281 Lucas-Lehmer: abandoned")
  })
}

test "an unreadable or leased .pid file leaves its folder unread, but not those below"
    with scenarios {
  with_tool(() => {
    start_program()
    if each(false, true) {
      set_mode("work/a/mprime.pid", 0)
    } else {
      hold_lock("work/a/mprime.pid")
      held = scenarios.read_file("/proc/locks") else panic("the machine has a lock list")
      write_file("/proc/locks", held.replace("FLOCK  ADVISORY", "LEASE  ACTIVE"))
    }

    result = survey_while("work", () => {
      write_file("work/a/new/p521", lucas_lehmer_file(521, 5))
      hold_lock("work/a/new/lock")
    })

    expect result.stdout.contains("M9941 Lucas-Lehmer: unknown\n")
    expect result.stdout.contains("M521 Lucas-Lehmer: running\n")
    expect not result.stdout.contains("leftover")
    expect result.exit_code == 1 and result.stderr.count("couldn't read \"work/a/mprime.pid\"") == 1
  })
}

test "a .pid file that may be a leftover makes no job stalled, queued or abandoned" with scenarios {
  with_tool(() => {
    write_queue_of_three()
    write_file("work/a/mprime.pid", "123\n")
    start_process(FakeProcess { folder: "home" })
    text = report_while_the_first_runs()
    expect text.contains("""
      M2281 Lucas-Lehmer: unknown
        Resume from work/a/p2281, at iteration 100 (4.3%); check that it isn't running first.
        work/a: unknown (its .pid file may be in use, or a leftover)
          p2281: iteration 100 (4.3%)
          mprime.pid: not locked, and process 123 is alive but may not have written it
      """)
    expect text.lines().last()
      == "3 jobs: 1 running, 2 unknown, 0 stalled, 0 queued, 0 abandoned, 0 finished; 0 duplicated."
  })
}

test "a backup of a live folder doesn't share its lock" with scenarios {
  backup = each("work/0", "work/z")
  (name, state) = each(("mprime.pid", "abandoned"), ("other.pid", "unknown"))
  with_tool(() => {
    start_program()
    if each(false, true) { hold_lock("work/a/mprime.pid", 123) }
    write_file("{backup}/p9941", lucas_lehmer_file(9941, 9000))
    write_file("{backup}/{name}", "123\n")
    lines = full_report()
    expect lines.any(line => line.starts_with("  work/a: stalled ("))
    expect lines.any(line => line.starts_with("  {backup}: {state} ("))
  })
}

// work/a saves and drops any lock that it had, beside a .pid file that's in doubt.
fn report_after_last_save(lock: Str?, has_other_copy: Bool) -> List<Text> {
  start_process(FakeProcess { folder: "home" })
  if lock is some(name) { hold_lock("work/a/{name}") }
  write_file("work/a/mprime.pid", "123\n")
  write_file("work/a/p9941", lucas_lehmer_file(9941, 100))
  if has_other_copy { write_file("work/b/p9941", lucas_lehmer_file(9941, 50)) }
  result = survey_while("work", () => {
    write_file("work/a/p9941", lucas_lehmer_file(9941, 200))
    write_file("/proc/locks", "")
    if has_other_copy { write_file("work/b/p9941", lucas_lehmer_file(9941, 150)) }
  })

  expect result.exit_code == 0
  result.stdout.lines().map(line => copy line)
}

test "I'm not told to stop the only live copy for one that saved and quit" with scenarios {
  lock = each("lock", "mprime.pid")
  with_tool(() => {
    lines = report_after_last_save(lock, has_other_copy: true)
    expect lines[1..3] == [
      "  Resume from work/a/p9941, at iteration 200 (2.0%); stop the running copy first.",
      "  work/a: unknown (only the first pass saw a lock for it)",
    ]
    expect lines.has("  work/b: running (a checkpoint advanced)")
  })
}

test "a lone copy that saved and quit is unknown, even with a .pid file in doubt" with scenarios {
  lock = each("lock", "mprime.pid")
  with_tool(() => {
    expect report_after_last_save(lock, has_other_copy: false)[..2] == [
      "M9941 Lucas-Lehmer: unknown",
      "  Resume from work/a/p9941, at iteration 200 (2.0%); check that it isn't running first.",
    ]
  })
}

test "a copy that saved and never held a lock is running, even with a .pid file in doubt"
    with scenarios {
  with_tool(() => {
    expect report_after_last_save(none, has_other_copy: each(false, true))[2]
      == "  work/a: running (a checkpoint advanced)"
  })
}

fn expect_two_jobs_behind_the_first() {
  text = report_while_the_first_runs()
  expect text.contains("""
    M2281 Lucas-Lehmer: unknown
      Resume from work/a/p2281, at iteration 100 (4.3%); check that it isn't running first.
      work/a: unknown (its queue lists it, and another job is running there)
    """)
  expect text.contains("""
    M9949 Lucas-Lehmer: unknown
      Resume from work/old/p9949, at iteration 9,000 (90.4%); check that it isn't running first.
      work/a: unknown (its queue lists it, and another job is running there)
    """)
  expect text.contains("  work/old: abandoned (")
  expect text.lines().last()
    == "3 jobs: 1 running, 2 unknown, 0 stalled, 0 queued, 0 abandoned, 0 finished; 0 duplicated."
}

test "jobs that wait behind a running one are unknown, though nothing is locked" with scenarios {
  with_tool(() => {
    write_queue_of_three()
    expect_two_jobs_behind_the_first()
  })
}

test "jobs behind a running one are unknown if its .pid file was written over, or passes for a copy"
    with scenarios {
  (folder, id) = each(("work/a", "124\n"), ("work/other", "123\n"))
  with_tool(() => {
    write_queue_of_three()
    start_process(FakeProcess { folder })
    write_file("{folder}/mprime.pid", "123\n")
    write_file("work/a/mprime.pid", id)
    expect_two_jobs_behind_the_first()
  })
}

test "jobs behind a running one are unknown if it has a lock of its own, even on its first save"
    with scenarios {
  with_tool(() => {
    write_queue_of_three()
    if each(false, true) {
      write_file("work/a/p9941", lucas_lehmer_file(9941, 100) + [0])
    }

    hold_lock("work/a/p9941.lock")
    expect_two_jobs_behind_the_first()
  })
}

test "a result doesn't finish a job that waits behind a running one" with scenarios {
  with_tool(() => {
    write_queue_of_three()
    write_file("work/old/results.txt", "M9949 is prime!")
    expect report_while_the_first_runs().contains("""
      M9949 Lucas-Lehmer: unknown
        Resume from work/old/p9949, at iteration 9,000 (90.4%); check that it isn't running first.
        A result is already in work/old/results.txt, line 1.
      """)
  })
}

test "a job only waits behind another if that one runs, and the queue lists it" with scenarios {
  with_tool(() => {
    write_queue_of_three()
    expect full_report().last()
      == "3 jobs: 0 running, 0 unknown, 0 stalled, 0 queued, 3 abandoned, 0 finished; 0 duplicated."
    write_lines("work/a/worktodo.txt", ["Test=9941"])
    expect report_while_the_first_runs().lines().last()
      == "3 jobs: 1 running, 0 unknown, 0 stalled, 0 queued, 2 abandoned, 0 finished; 0 duplicated."
  })
}

test "with a lock for the folder, the jobs behind a running one are queued" with scenarios {
  with_tool(() => {
    write_queue_of_three()
    hold_lock("work/a/lock")
    expect report_while_the_first_runs().lines().last()
      == "3 jobs: 1 running, 0 unknown, 0 stalled, 2 queued, 0 abandoned, 0 finished; 0 duplicated."
  })
}

test "the report has one job in each state, in the order of the states" with scenarios {
  with_tool(() => {
    write_file("work/a/p521", lucas_lehmer_file(521, 100))
    write_file("work/a/p607", lucas_lehmer_file(607, 100))
    write_file("work/a/results.txt", "M521 is prime!")
    write_file("work/b/p1279", lucas_lehmer_file(1279, 100))
    write_file("work/b/p2203", lucas_lehmer_file(2203, 100))
    write_lines("work/b/worktodo.txt", ["Test=2203", "Test=1279"])
    write_file("work/c/p2281", lucas_lehmer_file(2281, 200))
    for folder in ["b", "d"] { hold_lock("work/{folder}/lock", 123) }

    result = survey_while("work", () => {
      write_file("work/c/p2281", lucas_lehmer_file(2281, 100))
      write_file("work/d/p9941", lucas_lehmer_file(9941, 100))
    })

    expect result.exit_code == 0
    expect result.stderr == "prime-survey: found 5 checkpoints; looking again in 1s (see --wait)\n"
    expect result.stdout.lines().filter(line => line.starts_with("M")) == [
      "M9941 Lucas-Lehmer: running",
      "M2281 Lucas-Lehmer: unknown",
      "M2203 Lucas-Lehmer: stalled",
      "M1279 Lucas-Lehmer: queued",
      "M607 Lucas-Lehmer: abandoned",
      "M521 Lucas-Lehmer: finished",
    ]
    expect result.stdout.contains("work/d: running (it saved its first valid checkpoint)")
    expect result.stdout.contains("work/c: unknown (its checkpoints changed without advancing)")
    expect result.stdout.lines().last()
      == "6 jobs: 1 running, 1 unknown, 1 stalled, 1 queued, 1 abandoned, 1 finished; 0 duplicated."
  })
}

test "a lock that's dropped beside a .pid file in doubt is the reason, even with no save"
    with scenarios {
  with_tool(() => {
    start_process(FakeProcess { id: 50, folder: "home" })
    write_file("work/a/p9941", lucas_lehmer_file(9941, 9000))
    write_file("work/a/mprime.pid", "50\n")
    hold_lock("work/a/lock", 123)
    result = survey_while("work", () => write_file("/proc/locks", ""))
    expect result.exit_code == 0
    expect result.stdout.lines()[..6] == [
      "M9941 Lucas-Lehmer: unknown",
      "  Resume from work/a/p9941, at iteration 9,000 (90.5%); check that it isn't running first.",
      "  work/a: unknown (only the first pass saw a lock for it)",
      "    p9941: iteration 9,000 (90.5%)",
      "    lock: leftover lock file, not held",
      "    mprime.pid: not locked, and process 50 is alive but may not have written it",
    ]
  })
}

test "a queued job whose only checkpoint is damaged has none to resume" with scenarios {
  with_tool(() => {
    expect advice_for_queued([("p9941", none)]) == "No valid checkpoint was found."
    expect full_report().has("    p9941: damaged, it has bytes after its end")
  })
}

test "the advice names every queued folder that isn't ready" with scenarios {
  with_tool(() => {
    write_file("work/old/p9941", lucas_lehmer_file(9941, 9000))
    for folder in ["a", "b", "c"] {
      hold_lock("work/{folder}/lock", 123)
      write_lines("work/{folder}/worktodo.txt", ["Test=2281", "Test=9941"])
    }

    expect full_report()[..2] == [
      "M9941 Lucas-Lehmer: queued",
      "  Resume from work/old/p9941, at iteration 9,000 (90.5%); "
        + "put it in place in work/a and work/b and work/c before its turn comes.",
    ]
  })
}
