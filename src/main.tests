// These tests run the real main on a simulated machine. They cover the command line, the given
// folders and the report as a whole, and those in scenes/ cover each other subject.
import system
import server/scenarios { CommandResult, main_host, run_command, start_command, wait, write_file }
import ./jobs { Candidate }
import ./samples { lucas_lehmer_file, prp_file }
import ./scenes/machine { deny, hold_lock, move, remove, survey_while, with_tool, write_lines }

test "the report of abandoned work" with scenarios {
  with_tool(() => {
    write_file("work/a/p9941", lucas_lehmer_file(9941, 9000)[..70])
    write_file("work/a/p9941.bu", lucas_lehmer_file(9941, 8000))
    write_file("work/a/p9941.bu2", "")
    write_file("work/a/lockfile", "1\n")
    wait(1h)
    write_file("work/b/p9941", lucas_lehmer_file(9941, 100))
    write_file("work/b/p7_500_1", prp_file(Candidate { k: 7, b: 2, n: 500, c: 1 }, 40) + [0])

    result = run_command("work")
    expect result.exit_code == 0
    expect result.stdout == """
      7*2^500+1 PRP (base 3, residue type 1): abandoned
        No valid checkpoint was found.
        work/b: abandoned (no lock is held, and no checkpoint advanced)
          p7_500_1: damaged, it's cut short

      M9941 Lucas-Lehmer: abandoned, duplicated in 2 folders
        Resume from work/a/p9941.bu, at iteration 8,000 (80.4%).
        work/a: abandoned (no lock is held, and no checkpoint advanced)
          p9941: damaged, it's cut short
          p9941.bu: iteration 8,000 (80.4%)
          lockfile: leftover lock file, not held
        work/b: abandoned (no lock is held, and no checkpoint advanced)
          p9941: iteration 100 (1.0%)

      Checkpoints whose job can't be told:
        work/a/p9941.bu2: it has no Lucas-Lehmer or PRP header

      2 jobs: 0 running, 0 unknown, 0 stalled, 0 queued, 2 abandoned, 0 finished; 1 duplicated.

      """
  })
}

test "the report has one job in each state, in the order of the states" with scenarios {
  with_tool(() => {
    write_file("work/a/p521", lucas_lehmer_file(521, 100))
    write_file("work/a/p607", lucas_lehmer_file(607, 100))
    write_file("work/a/results.txt", "M521 is prime!")
    write_file("work/b/p1279", lucas_lehmer_file(1279, 100))
    write_file("work/b/p2203", lucas_lehmer_file(2203, 100))
    write_lines("work/b/worktodo.txt", ["Test=2203", "Test=1279"])
    write_file("work/c/p2281", lucas_lehmer_file(2281, 200))
    for folder in ["b", "d"] { hold_lock("work/{folder}/lock", 123) }

    result = survey_while("work", () => {
      write_file("work/c/p2281", lucas_lehmer_file(2281, 100))
      write_file("work/d/p9941", lucas_lehmer_file(9941, 100))
    })

    expect result.exit_code == 0
    expect result.stderr == "prime-survey: found 5 checkpoints; looking again in 1s (see --wait)\n"
    expect result.stdout.lines().filter(line => line.starts_with("M")) == [
      "M9941 Lucas-Lehmer: running",
      "M2281 Lucas-Lehmer: unknown",
      "M2203 Lucas-Lehmer: stalled",
      "M1279 Lucas-Lehmer: queued",
      "M607 Lucas-Lehmer: abandoned",
      "M521 Lucas-Lehmer: finished",
    ]
    expect result.stdout.contains("work/d: running (it saved its first valid checkpoint)")
    expect result.stdout.contains("work/c: unknown (its checkpoints changed without advancing)")
    expect result.stdout.lines().last()
      == "6 jobs: 1 running, 1 unknown, 1 stalled, 1 queued, 1 abandoned, 1 finished; 0 duplicated."
  })
}

test "a file's name can't add a line to the report" with scenarios {
  with_tool(() => {
    write_file("work/x\nforged", lucas_lehmer_file(9941, 200))
    expect run_command("-w 1s work").stdout.contains(`Resume from work/x\u{a}forged, at`)
  })
}

test "folders whose names aren't UTF-8 can be told apart" with scenarios {
  with_tool(() => {
    for (byte, iteration) in [(0xe8, 100), (0xe9, 400)] {
      folder = system.decode_file_name(concat(["caf", [u8(byte)]]))
      write_file("work/{folder}/p9941", lucas_lehmer_file(9941, u32(iteration)))
    }

    expect run_command("-w 1s work").stdout.contains(`Resume from work/caf\x{e9}/p9941, at`)
  })
}

test "the default wait sees a job that saves every half hour" with scenarios {
  (iteration, advice) = each(
    (200, "Resume from work/old/p9941, at iteration 500 (5.0%); stop the running copy first."),
    (600, "Leave it running; its best checkpoint is work/new/p9941, at iteration 600 (6.0%)."),
  )
  with_tool(() => {
    write_file("work/new/p9941", lucas_lehmer_file(9941, 100))
    write_file("work/old/p9941", lucas_lehmer_file(9941, 500))
    process = start_command("work")
    wait(30m)
    write_file("work/new/p9941", lucas_lehmer_file(9941, u32(iteration)))
    expect process.wait_for_exit(2m) == 0
    expect process.stdout().lines()[..2]
      == ["M9941 Lucas-Lehmer: running, duplicated in 2 folders", "  {advice}"]
  })
}

test "with no checkpoints, there's nothing to wait for" with scenarios {
  with_tool(() => {
    process = start_command("work")
    expect process.wait_for_exit(1s) == 0
    expect process.stdout()
      == "0 jobs: 0 running, 0 unknown, 0 stalled, 0 queued, 0 abandoned, 0 finished; 0 duplicated.\n"
  })
}

test "there's no report after a bad command line, or without the lock list" with scenarios {
  with_tool(() => {
    expect run_command(each("", "-w 0s work", "-w soon work"))
      is CommandResult { exit_code: 2, stdout: "", .. }
    expect run_command("work gone")
      == CommandResult { exit_code: 2, stderr: "prime-survey: \"gone\": no such file or folder\n" }
    write_file("/proc/locks", "nonsense\n")
    expect run_command("work") is CommandResult { exit_code: 2, stdout: "", .. }
  })
}

test "an unreadable file makes the survey incomplete" with scenarios {
  with_tool(() => {
    write_file("work/p9941", lucas_lehmer_file(9941, 200))
    write_file("work/p9941.bu", lucas_lehmer_file(9941, 100))
    deny(["work/p9941"])
    result = run_command("-w 1s work")
    expect result.exit_code == 1
    expect result.stdout.starts_with("M9941 Lucas-Lehmer: unknown\n")
    expect result.stderr.count("couldn't read \"work/p9941\"") == 1
  })
}

test "every folder that's named is surveyed, and a tie goes to the first" with scenarios {
  with_tool(() => {
    for folder in ["a", "b", "c"] { write_file("{folder}/p9941", lucas_lehmer_file(9941, 100)) }
    expect run_command("-w 1s b c a b").stdout.lines()[..2] == [
      "M9941 Lucas-Lehmer: abandoned, duplicated in 3 folders",
      "  Resume from b/p9941, at iteration 100 (1.0%).",
    ]
  })
}

test "a named folder that's replaced meanwhile is read as it is now" with scenarios {
  with_tool(() => {
    write_file("work/p9941", lucas_lehmer_file(9941, 9000))
    result = survey_while("work", () => {
      move("work", "work.old")
      write_file("work/p9941", lucas_lehmer_file(9941, 5))
    })

    expect result.stdout.contains("Resume from work/p9941, at iteration 5 (")
  })
}

type Fate = kept | moved_away | replaced | removed_and_restored | denied

test "whatever befalls the named folders, the advice is for what's there at the end"
    with scenarios {
  fates = [("a", each(Fate.all)), ("b", each(Fate.all))]
  with_tool(() => {
    for (folder, _) in fates { write_file("{folder}/p9941", lucas_lehmer_file(9941, 500)) }

    var readable = List<(Text, Int)>()
    result = survey_while(
      "a b",
      () => for (folder, fate) in fates {
        match fate {
          :kept => readable.push((folder, 500))
          :moved_away | :replaced => move(folder, "{folder}.old")
          :removed_and_restored => remove(folder)
          :denied => main_host().edit_disk(disk => disk.denied.push(folder))
        }

        if fate is :replaced | :removed_and_restored {
          write_file("{folder}/p9941", lucas_lehmer_file(9941, 7))
          readable.push((folder, 7))
        }
      },
    )

    expect result.exit_code == if readable.size == fates.size { 0 } else { 1 }
    expect result.stdout.contains(match readable.max_by(((_, iteration)) => iteration) {
      some((folder, iteration)) => "Resume from {folder}/p9941, at iteration {iteration} ("
      none => "No valid checkpoint was found"
    })
  })
}
