// What counts as progress, and which copy is left running.
import server/scenarios { write_file }
import ../samples { FakeProcess, lucas_lehmer_file }
import ./machine {
  advice_after, deny, hold_lock, move, start_process, survey_while, with_tool, write_lines,
}

const resume_the_backup =
  "Resume from work/p9941.bu2, at iteration 9,000 (90.5%); stop the running copy first."

test "a job that's past its backups is left running, however it names its saves" with scenarios {
  name = each("p9941", "p9941.003")
  with_tool(() => {
    expect advice_after([("p9941", 200), ("p9941.bu", 100)], [(name, 300), ("p9941.bu", 200)])
      == "Leave it running; its best checkpoint is work/{name}, at iteration 300 (3.0%)."
  })
}

test "a job that started over isn't left running behind its own backup" with scenarios {
  with_tool(() => {
    expect advice_after([("p9941", 5), ("p9941.bu2", 9000)], [("p9941", 6)]) == resume_the_backup
  })
}

test "a backup isn't the running copy's work because a save renamed it" with scenarios {
  with_tool(() => {
    expect advice_after(
      [("p9941", 5), ("p9941.bu", 9000), ("p9941.bu2", 8000)],
      [("p9941", 6), ("p9941.bu", 5), ("p9941.bu2", 9000)],
    ) == resume_the_backup
  })
}

test "a backup isn't the running copy's work because it was copied in, or became readable"
    with scenarios {
  with_tool(() => {
    if each(false, true) {
      write_file("work/p9941.bu2", lucas_lehmer_file(9941, 9000))
      deny(["work/p9941.bu2"])
    }

    write_file("work/p9941", lucas_lehmer_file(9941, 5))
    result = survey_while("work", () => {
      deny([])
      write_file("work/p9941", lucas_lehmer_file(9941, 6))
      write_file("work/p9941.bu2", lucas_lehmer_file(9941, 9000))
    })

    expect result.stdout.lines()[1].trim() == resume_the_backup
  })
}

test "a job that got over a damaged checkpoint isn't stopped to resume from its own save"
    with scenarios {
  with_tool(() => {
    write_file("work/p9941", lucas_lehmer_file(9941, 150)[..70])
    expect advice_after([("p9941.bu", 100)], [("p9941", 300), ("p9941.bu", 200)])
      == "Leave it running; its best checkpoint is work/p9941, at iteration 300 (3.0%)."
  })
}

test "a file that the first pass caught half saved isn't listed as damaged" with scenarios {
  with_tool(() => {
    write_file("work/p9941.bu", lucas_lehmer_file(9941, 100))
    write_file("work/p9941", "")
    result = survey_while("work", () => write_file("work/p9941", lucas_lehmer_file(9941, 200)))
    expect result.exit_code == 0
    expect result.stdout.starts_with("M9941 Lucas-Lehmer: running\n")
    expect not result.stdout.contains("can't be told")
  })
}

test "an abandoned job isn't running because I copied its best checkpoint over a worse one"
    with scenarios {
  with_tool(() => {
    write_file("work/a/p9941", lucas_lehmer_file(9941, 100))
    write_file("work/b/p9941", lucas_lehmer_file(9941, 400))
    result = survey_while("work", () => write_file("work/a/p9941", lucas_lehmer_file(9941, 400)))
    expect result.stdout.lines()[0] == "M9941 Lucas-Lehmer: unknown, duplicated in 2 folders"
  })
}

test "a stalled job isn't running because I renamed its folder" with scenarios {
  with_tool(() => {
    write_file("work/a/p9941", lucas_lehmer_file(9941, 100))
    hold_lock("work/a/run.lock")
    result = survey_while("work", () => move("work/a", "work/b"))
    expect result.stdout.lines()[0] == "M9941 Lucas-Lehmer: unknown"
  })
}

test "a stalled job isn't running because the folder above it became readable" with scenarios {
  with_tool(() => {
    write_file("work/p11213", lucas_lehmer_file(11213, 100))
    write_file("work/a/b/p9941", lucas_lehmer_file(9941, 100))
    hold_lock("work/a/b/run.lock")
    deny(["work/a"])
    result = survey_while("work", () => deny([]))
    expect result.stdout.lines()[0] == "M9941 Lucas-Lehmer: unknown"
  })
}

test "of two running copies, only the one that's ahead should go on" with scenarios {
  with_tool(() => {
    for folder in ["a", "b"] {
      write_file("work/{folder}/p9941", lucas_lehmer_file(9941, 100))
    }

    result = survey_while("work", () => {
      write_file("work/a/p9941", lucas_lehmer_file(9941, 200))
      write_file("work/b/p9941", lucas_lehmer_file(9941, 300))
    })

    expect result.exit_code == 0
    expect result.stdout.contains("Leave it running in work/b, and stop the others;")
  })
}

test "I'm not told to stop a job in favor of its mirror" with scenarios {
  with_tool(() => {
    folders = ["work/backup", "work/live"]
    for folder in folders { write_file("{folder}/p9941", lucas_lehmer_file(9941, 100)) }
    hold_lock("work/live/run.lock")
    result = survey_while("work", () => {
      for folder in folders { write_file("{folder}/p9941", lucas_lehmer_file(9941, 200)) }
    })

    expect result.stdout.contains(
      "Leave it running, and check which of work/backup and work/live is doing the work;"
    )
  })
}

test "I'm not told to stop a locked job for a checkpoint that I copied in" with scenarios {
  (locked, advice) = each(
    ("a", ", and check which of work/a and work/b is doing the work"),
    ("a b", " in work/b, and stop the others"),
    ("", " in work/b, and stop the others"),
  )
  with_tool(() => {
    for folder in locked.words() { hold_lock("work/{folder}/mprime.pid") }
    expect advice_after([("a/p9941", 100), ("b/p9941", 50)], [("a/p9941", 200), ("b/p9941", 9000)])
      == "Leave it running{advice}; its best checkpoint is work/b/p9941, at iteration 9,000 (90.5%)."
  })
}

test "I'm not told to stop a live queue for a copy that holds no lock" with scenarios {
  with_tool(() => {
    write_lines("work/now/worktodo.txt", ["Test=521", "Test=9941"])
    hold_lock("work/now/mprime.pid")
    expect advice_after([("a/p9941", 100), ("b/p9941", 50)], [("a/p9941", 200), ("b/p9941", 60)])
      .starts_with("Leave it running, and check which of work/a and work/now is doing the work;")
  })
}

test "no copy that may hold a lock is stopped for one that may not" with scenarios {
  check = ", and check which of work/a and work/b is doing the work"
  (in_doubt, locked, advice) = each(
    ("a", "", check),
    ("b", "a", check),
    ("b", "", " in work/b, and stop the others"),
    ("a", "b", " in work/b, and stop the others"),
  )
  with_tool(() => {
    start_process(FakeProcess { folder: "home" })
    write_file("work/{in_doubt}/mprime.pid", "123\n")
    for folder in locked.words() { hold_lock("work/{folder}/lock") }
    expect advice_after([("a/p9941", 100), ("b/p9941", 50)], [("a/p9941", 200), ("b/p9941", 9000)])
      .starts_with("Leave it running{advice};")
  })
}
