#!/usr/bin/env python3
"""Surveys long results files and a long queue, whose folder's lock is really held."""
import os

from fixtures import expect_lines, hold, save, survey, write
from watchers import TreeWatcher

count = 300_000


def write_lines(path, form, exponent):
    """Writes a line of 10 MB that isn't UTF-8, many for other exponents, and one for this one."""
    others = [form % (100_000_000 + index) for index in range(count)]
    write(path, b"\r\n".join([b"M1 \xe9\0" * 2_000_000, *others, form % exponent]))


for exponent in [521, 607, 1279, 2203]:
    save(f"work/old/p{exponent}", exponent, 100)

write_lines("work/done/results.txt", b"UID: box, M%d is not prime. Res64: 0123456789ABCDEF.", 521)
write_lines("work/done/results.json.txt", b'{"status":"C", "exponent":%d, "worktype":"LL"}', 607)
write_lines("work/now/worktodo.txt", b"Test=N/A,%d,74,1", 1279)
hold("work/now/worktodo.txt")

# Opening this would hang the survey.
os.mkfifo("work/old/results.txt")

watcher = TreeWatcher("work")
expect_lines(
    survey(wait="10ms"),
    f"Nothing to resume; its result is in work/done/results.txt, line {count + 2}.",
    f"Nothing to resume; its result is in work/done/results.json.txt, line {count + 2}.",
    "Resume from work/old/p1279, at iteration 100 (7.8%); "
    "put it in place in work/now before its turn comes.",
    "4 jobs: 0 running, 0 unknown, 0 stalled, 1 queued, 1 abandoned, 2 finished; 0 duplicated.",
)
assert not watcher.take()[1]
