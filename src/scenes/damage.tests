// Checkpoints that are damaged, misnamed or of an unknown version.
import server/scenarios { run_command, write_file }
import ../jobs { Candidate }
import ../samples { lucas_lehmer_file, prp_file }
import ./machine { full_report, hold_lock, remove, survey_while, with_tool }

fn prp_of_9941(iteration: u32, base: u32 = 3) -> List<u8> {
  prp_file(samples.mersenne(9941), iteration, base, version: 4)
}

fn flipped(take file: List<u8>, at: Int) -> List<u8> {
  file[at] ^= 4
  file
}

test "a checkpoint of an unknown version keeps its folder from being called abandoned"
    with scenarios {
  with_tool(() => {
    write_file("work/p9941", prp_file(samples.mersenne(9941), 200, version: 8))
    write_file("work/p9941.bu", prp_file(samples.mersenne(9941), 100))
    result = run_command("-w 1s work")
    expect result.exit_code == 1
    expect result.stdout.starts_with("M9941 PRP (base 3, residue type 1): unknown\n")
    expect result.stdout.contains("work/p9941: its version isn't supported")
  })
}

test "a checkpoint past the end of its test isn't recommended" with scenarios {
  (iteration, is_possible) = each((3000, false), (2326, false), (2323, true))
  with_tool(() => {
    candidate = Candidate { k: 2, b: 5, n: 1000, c: -1 }
    write_file("work/a/p2_1000", prp_file(candidate, 2000))
    write_file("work/b/p2_1000", prp_file(candidate, u32(iteration)))
    lines = full_report()
    expect lines[1]
      == if is_possible {
        "  Resume from work/b/p2_1000, at iteration 2,323 (100.0%)."
      } else {
        "  Resume from work/a/p2_1000, at iteration 2,000 (86.0%)."
      }

    expect lines.has("    p2_1000: damaged, it holds an impossible value") == not is_possible
  })
}

test "a checkpoint whose header has another exponent than its name belongs to no job"
    with scenarios {
  with_tool(() => {
    var flipped = lucas_lehmer_file(9941, 9000)
    flipped[20] ^= 8  // The header now says 9949.
    write_file("work/a/p9941", flipped)
    write_file("work/a/p9941.bu", lucas_lehmer_file(9941, 8000))
    write_file("work/b/p9949", lucas_lehmer_file(9949, 500))

    result = run_command("work")
    expect result.exit_code == 0
    expect result.stdout == """
      M9941 Lucas-Lehmer: abandoned
        Resume from work/a/p9941.bu, at iteration 8,000 (80.4%).
        work/a: abandoned (no lock is held, and no checkpoint advanced)
          p9941.bu: iteration 8,000 (80.4%)

      M9949 Lucas-Lehmer: abandoned
        Resume from work/b/p9949, at iteration 500 (5.0%).
        work/b: abandoned (no lock is held, and no checkpoint advanced)
          p9949: iteration 500 (5.0%)

      Checkpoints whose job can't be told:
        work/a/p9941: its name and its header give different exponents

      2 jobs: 0 running, 0 unknown, 0 stalled, 0 queued, 2 abandoned, 0 finished; 0 duplicated.

      """
  })
}

test "a checkpoint's name may have leading zeros, or no exponent" with scenarios {
  with_tool(() => {
    write_file("work/a/p0009941", lucas_lehmer_file(9941, 100))
    write_file("work/a/saved", lucas_lehmer_file(9941, 9000))
    result = run_command("work")
    expect result.exit_code == 0
    expect result.stdout.contains("Resume from work/a/saved, at iteration 9,000 (90.5%).")
    expect result.stdout.contains("p0009941: iteration 100 (1.0%)")
    expect not result.stdout.contains("can't be told")
  })
}

test "damage to a PRP checkpoint's base invents no job, if the real one has a valid checkpoint"
    with scenarios {
  with_tool(() => {
    write_file("work/a/p9941", flipped(prp_of_9941(9000), at: 60))
    hold_lock("work/a/p9941.lock")
    expect full_report().filter(line => line.starts_with("M"))
      == ["M9941 PRP (base 7, residue type 1): stalled"]

    write_file("work/b/p9941", prp_of_9941(8000))
    lines = full_report()
    expect lines[..4] == [
      "M9941 PRP (base 3, residue type 1): stalled, duplicated in 2 folders",
      "  Resume from work/b/p9941, at iteration 8,000 (80.4%); "
        + "check the process that holds the lock first.",
      "  work/a: stalled (a lock is held, but no checkpoint advanced)",
      "    p9941: damaged, its checksum is wrong",
    ]
    expect lines.last()?.starts_with("1 job: ") == true
  })
}

test "a zeroed PRP checkpoint joins its backup's job, and a second test keeps its own"
    with scenarios {
  first_job = """
    M9941 PRP (base 3, residue type 1): abandoned
      Resume from work/a/p9941.bu, at iteration 8,000 (80.4%).
      work/a: abandoned (no lock is held, and no checkpoint advanced)
        p9941: damaged, it holds an impossible value
        p9941.bu: iteration 8,000 (80.4%)
    """
  second_job = """
    M9941 PRP (base 5, residue type 1): abandoned
      Resume from work/b/p9941, at iteration 100 (1.0%).
      work/b: abandoned (no lock is held, and no checkpoint advanced)
        p9941: iteration 100 (1.0%)
        p9941.bu: damaged, its checksum is wrong
    """
  with_tool(() => {
    whole = prp_of_9941(9000)
    write_file("work/a/p9941", whole[..56] + List.filled(whole.size - 56, u8(0)))
    write_file("work/a/p9941.bu", prp_of_9941(8000))
    expect full_report().join("\n").starts_with("{first_job}\n\n1 job: ")

    write_file("work/b/p9941", prp_of_9941(100, base: 5))
    write_file("work/b/p9941.bu", flipped(prp_of_9941(50, base: 5), at: 110))
    expect full_report().join("\n").starts_with("{first_job}\n\n{second_job}\n\n2 jobs: ")
  })
}

test "a damaged PRP checkpoint gets a job of its own once the valid one is removed" with scenarios {
  with_tool(() => {
    write_file("work/a/p9941", flipped(prp_of_9941(9000), at: 60))
    write_file("work/b/p9941", prp_of_9941(8000))
    result = survey_while("work", () => remove("work/b/p9941"))
    expect result.exit_code == 0
    expect result.stdout == """
      M9941 PRP (base 3, residue type 1): unknown
        No valid checkpoint was found.
        work/a: unknown (its checkpoints changed without advancing)
        work/b: unknown (its checkpoints changed without advancing)

      M9941 PRP (base 7, residue type 1): unknown
        No valid checkpoint was found.
        work/a: unknown (its checkpoints changed without advancing)
          p9941: damaged, its checksum is wrong

      2 jobs: 0 running, 2 unknown, 0 stalled, 0 queued, 0 abandoned, 0 finished; 0 duplicated.

      """
  })
}
