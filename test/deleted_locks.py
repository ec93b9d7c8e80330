#!/usr/bin/env python3
"""A lock that's really held still counts once its file is deleted."""
import fcntl
import os
import shutil
import struct

from fixtures import expect_lines, save, survey

me = os.getpid()

TAKE_LOCK = [
    lambda file: fcntl.flock(file, fcntl.LOCK_SH),
    lambda file: fcntl.lockf(file, fcntl.LOCK_SH),
    lambda file: fcntl.fcntl(file, fcntl.F_OFD_SETLK, struct.pack("hhqqq", fcntl.F_RDLCK, 0, 0, 0, 0)),
]


def new_jobs():
    shutil.rmtree("work", ignore_errors=True)
    save("work/a/p9941", 9941, 9000)
    save("work/b/p2281", 2281, 100)


def open_file(path):
    return os.open(path, os.O_RDWR | os.O_CREAT)


new_jobs()
for take_lock in TAKE_LOCK:
    file = open_file("work/a/mprime.pid")
    take_lock(file)
    os.remove("work/a/mprime.pid")
    expect_lines(
        survey(wait="1ms"),
        "M9941 Lucas-Lehmer: stalled",
        f"mprime.pid: deleted, but locked by process {me}",
        "M2281 Lucas-Lehmer: abandoned",
    )
    os.close(file)

# A deleted file that's only open counts for nothing.
file = open_file("work/a/mprime.pid")
os.remove("work/a/mprime.pid")
report = survey(wait="1ms")
expect_lines(report, "M9941 Lucas-Lehmer: abandoned", "M2281 Lucas-Lehmer: abandoned")
assert not any("mprime.pid" in line for line in report), report
os.close(file)
