// Whether a queued job would start from its best checkpoint.
import server/scenarios { write_file }
import ../samples { lucas_lehmer_file }
import ./machine {
  full_report, hold_lock, report_while_the_first_runs, with_tool, write_lines, write_queue_of_three,
}

// Each file is a checkpoint of M9941, which is damaged if it has no iteration.
fn advice_for_queued(files: [(Str, u32?)]) -> Text {
  hold_lock("work/a/lock")
  write_lines("work/a/worktodo.txt", ["Test=2281", "Test=9941"])
  for (name, iteration) in files {
    write_file("work/a/{name}", match iteration {
      some(at) => lucas_lehmer_file(9941, at)
      none => lucas_lehmer_file(9941, 9000) + [0]
    })
  }

  lines = full_report()
  expect lines[0] == "M9941 Lucas-Lehmer: queued"
  lines[1].trim()
}

fn advice_to_put_in_place(name: Str) -> Text {
  "Resume from work/a/{name}, at iteration 9,000 (90.5%); "
    + "put it in place in work/a before its turn comes."
}

test "a queued folder is ready if every starting name is as far along as the best" with scenarios {
  name = each("p0009941", "p8C89933", "p9941_OLD")
  with_tool(() => {
    expect advice_for_queued([("p9941", 9000), (name, 9000), ("p9941_old", 5), ("p9941.bu", none)])
      .starts_with("Leave it queued;")
  })
}

test "a queued folder isn't ready if the job could start behind, or from a damaged file"
    with scenarios {
  best = each("p9941_old", "p0009941", "p9941_OLD")
  other: u32? = each(100, none)
  with_tool(() => {
    expect advice_for_queued([("p9941", other), (best, 9000)]) == advice_to_put_in_place(best)
  })
}

test "a queued folder isn't ready if no checkpoint has a starting name" with scenarios {
  name = each("p9941_old", "p9941-1", "p9941 2", "p9941É", "p_9941")
  with_tool(() => {
    expect advice_for_queued([(name, 9000)]) == advice_to_put_in_place(name)
  })
}

test "a queued job isn't left to start behind its own backup" with scenarios {
  name = each("p2281.bu", "saved", "P2281", "p")
  with_tool(() => {
    write_queue_of_three()
    hold_lock("work/a/mprime.pid")
    write_file("work/a/{name}", lucas_lehmer_file(2281, 2000))
    expect report_while_the_first_runs().contains(
      "M2281 Lucas-Lehmer: queued\n  Resume from work/a/{name}, at iteration 2,000 (87.6%); "
        + "put it in place in work/a before its turn comes.\n"
    )
  })
}

test "the advice names every queued folder that isn't ready" with scenarios {
  with_tool(() => {
    write_file("work/old/p9941", lucas_lehmer_file(9941, 9000))
    for folder in ["a", "b", "c"] {
      hold_lock("work/{folder}/lock", 123)
      write_lines("work/{folder}/worktodo.txt", ["Test=2281", "Test=9941"])
    }

    expect full_report()[..2] == [
      "M9941 Lucas-Lehmer: queued",
      "  Resume from work/old/p9941, at iteration 9,000 (90.5%); "
        + "put it in place in work/a and work/b and work/c before its turn comes.",
    ]
  })
}

test "a queued job whose only checkpoint is damaged has none to resume" with scenarios {
  with_tool(() => {
    expect advice_for_queued([("p9941", none)]) == "No valid checkpoint was found."
    expect full_report().has("    p9941: damaged, it has bytes after its end")
  })
}
