#!/usr/bin/env python3
"""Surveys folders whose locks are really held, and watches what the survey does to them."""
import fcntl
import os
import re
import shutil
import struct
import subprocess

from fixtures import expect_lines, save, survey, write
from watchers import TreeWatcher

me = os.getpid()


def open_lock(path):
    write(path, b"%d\n" % me)
    return os.open(path, os.O_RDWR)


save("work/running/p521", 521, 100)
fcntl.flock(open_lock("work/running/run.lock"), fcntl.LOCK_EX)

save("work/posix/p607", 607, 100)
fcntl.lockf(open_lock("work/posix/boinc_lockfile"), fcntl.LOCK_EX)

save("work/ofd/p1279", 1279, 100)
whole_file = struct.pack("hhqqq", fcntl.F_WRLCK, 0, 0, 0, 0)
fcntl.fcntl(open_lock("work/ofd/p1279.lock"), fcntl.F_OFD_SETLK, whole_file)

save("work/folder/p2203", 2203, 100)
fcntl.flock(os.open("work/folder", os.O_RDONLY), fcntl.LOCK_EX)

save("work/pipe/p4253", 4253, 100)
os.mkfifo("work/pipe/control")
fcntl.flock(os.open("work/pipe/control", os.O_RDWR), fcntl.LOCK_EX)

save("work/deleted/p4423", 4423, 100)
fcntl.flock(open_lock("work/deleted/mprime.pid"), fcntl.LOCK_EX)
os.remove("work/deleted/mprime.pid")

# These make /proc/locks far longer than one read of it returns.
crowded = open_lock("elsewhere/database")
for offset in range(0, 4000, 2):
    fcntl.lockf(crowded, fcntl.LOCK_EX, 1, offset)

# This lock file is open, and names a live process, but nobody holds it.
save("work/leftover/p2281", 2281, 100)
open_lock("work/leftover/mprime.lock")

# The furthest valid checkpoint is the oldest file, and a damaged one claims to be further still.
save("work/old/p2281.bu", 2281, 2000)
os.utime("work/old/p2281.bu", (0, 0))
os.utime("work/leftover/p2281", (2**32, 2**32))
save("work/old/p2281", 2281, 2200)
os.pwrite(os.open("work/old/p2281", os.O_WRONLY), b"rot", 100)

# None of these may hang or stop the survey.
os.mkfifo("work/old/pipe")
os.symlink("..", "work/old/loop")
os.symlink("itself", "work/old/itself")
os.symlink("../../elsewhere/gone", "work/old/dangling")
os.symlink("../../elsewhere/database", "work/old/file")
save(b"work/caf\xe9/p3217", 3217, 100)

watcher = TreeWatcher("work")


def expect_only_reads():
    """Returns the paths that were opened since the last call."""
    opened, changed = watcher.take()
    assert not changed, changed
    assert not any(path.endswith((".lock", "lockfile", ".pid")) for path in opened), opened
    return opened


def advance_one_job():
    assert "work/old/p2281.bu" in expect_only_reads()
    save("work/running/p521", 521, 200)
    assert watcher.take()[1] == {"work/running/p521"}


can_trace = shutil.which("strace") and subprocess.run(["strace", "-o", "calls", "true"]).returncode == 0
report = survey(
    meanwhile=advance_one_job,
    wrapper=["strace", "-f", "-o", "calls"] if can_trace else [],
)
expect_only_reads()
expect_lines(
    report,
    "M521 Lucas-Lehmer: running",
    f"run.lock: locked by process {me}",
    "M607 Lucas-Lehmer: stalled",
    f"boinc_lockfile: locked by process {me}",
    "M1279 Lucas-Lehmer: stalled",
    f"p1279.lock: locked by process {me}",
    "M2203 Lucas-Lehmer: stalled",
    "M2281 Lucas-Lehmer: abandoned, duplicated in 2 folders",
    "mprime.lock: leftover lock file, not held",
    "Resume from work/old/p2281.bu, at iteration 2,000 (87.6%).",
    "p2281: damaged, its checksum is wrong",
    "M3217 Lucas-Lehmer: abandoned",
    "M4253 Lucas-Lehmer: stalled",
    "M4423 Lucas-Lehmer: stalled",
    "8 jobs: 1 running, 0 unknown, 5 stalled, 0 queued, 2 abandoned, 0 finished; 1 duplicated.",
)

# The watchers always run. Where strace works, it also sees a write outside work/.
if can_trace:
    calls = open("calls").read()
    assert re.search(r"open.*p2281\.bu", calls)
    forbidden = r"flock\(|F_(OFD_)?[GS]ETLK|F_SETLEASE|open.*(O_WRONLY|O_RDWR|O_CREAT|\.lock|lockfile|\.pid)"
    assert not re.search(forbidden, calls), re.search(forbidden, calls)

    # Nor is anyone's open file reached through /proc. An open that refuses links can't get there.
    through_proc = re.search(r"open.*/fd/\d(?!.*RESOLVE_NO_SYMLINKS)", calls)
    assert not through_proc, through_proc

os.symlink("../elsewhere", "work/current")
expect_lines(survey(wait="10ms", exit_code=1), "M3217 Lucas-Lehmer: abandoned")
