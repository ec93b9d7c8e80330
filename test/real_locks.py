#!/usr/bin/env python3
"""Surveys folders whose locks are really held, and watches what the survey does to them."""
import os
import re
import shutil
import subprocess

from fixtures import expect_lines, hold, lock_bytes, ofd_lock, open_file, posix_lock, save, survey, write
from watchers import TreeWatcher

me = os.getpid()

save("work/running/p521", 521, 100)
hold("work/running/run.lock")

save("work/posix/p607", 607, 100)
hold("work/posix/boinc_lockfile", posix_lock)

save("work/ofd/p1279", 1279, 100)
hold("work/ofd/p1279.lock", ofd_lock)

save("work/folder/p2203", 2203, 100)
hold("work/folder")

save("work/pipe/p4253", 4253, 100)
os.mkfifo("work/pipe/control")
hold("work/pipe/control")

save("work/deleted/p4423", 4423, 100)
hold("work/deleted/mprime.pid")
os.remove("work/deleted/mprime.pid")

# These make /proc/locks far longer than one read of it returns.
lock_bytes(open_file("elsewhere/database"), 2000)

# This lock file is open, and names a live process, but nobody holds it.
save("work/leftover/p2281", 2281, 100)
write("work/leftover/mprime.lock", b"%d\n" % me)
open_file("work/leftover/mprime.lock")

# The furthest valid checkpoint is the oldest file, and a damaged one claims to be further still.
save("work/old/p2281.bu", 2281, 2000)
os.utime("work/old/p2281.bu", (0, 0))
os.utime("work/leftover/p2281", (2**32, 2**32))
save("work/old/p2281", 2281, 2200)
os.pwrite(os.open("work/old/p2281", os.O_WRONLY), b"rot", 100)

# None of these may hang or stop the survey.
os.mkfifo("work/old/pipe")
os.symlink("..", "work/old/loop")
os.symlink("itself", "work/old/itself")
os.symlink("../../elsewhere/gone", "work/old/dangling")
os.symlink("../../elsewhere/database", "work/old/file")
save(b"work/caf\xe9/p3217", 3217, 100)

watcher = TreeWatcher("work")


def expect_only_reads():
    """Returns the paths that were opened since the last call."""
    opened, changed = watcher.take()
    assert not changed, changed
    assert not any(path.endswith((".lock", "lockfile", ".pid")) for path in opened), opened
    return opened


def advance_one_job():
    assert "work/old/p2281.bu" in expect_only_reads()
    save("work/running/p521", 521, 200)
    assert watcher.take()[1] == {"work/running/p521"}


can_trace = shutil.which("strace") and subprocess.run(["strace", "-o", "calls", "true"]).returncode == 0
report = survey(
    meanwhile=advance_one_job,
    wrapper=["strace", "-f", "-o", "calls"] if can_trace else [],
)
expect_only_reads()
expect_lines(
    report,
    "M521 Lucas-Lehmer: running",
    f"run.lock: locked by process {me}",
    "M607 Lucas-Lehmer: stalled",
    f"boinc_lockfile: locked by process {me}",
    "M1279 Lucas-Lehmer: stalled",
    f"p1279.lock: locked by process {me}",
    "M2203 Lucas-Lehmer: stalled",
    "M2281 Lucas-Lehmer: abandoned, duplicated in 2 folders",
    "mprime.lock: leftover lock file, not held",
    "Resume from work/old/p2281.bu, at iteration 2,000 (87.6%).",
    "p2281: damaged, its checksum is wrong",
    "M3217 Lucas-Lehmer: abandoned",
    "M4253 Lucas-Lehmer: stalled",
    "M4423 Lucas-Lehmer: stalled",
    "8 jobs: 1 running, 0 unknown, 5 stalled, 0 queued, 2 abandoned, 0 finished; 1 duplicated.",
)

# The watchers always run. Where strace works, it also sees a write outside work/.
if can_trace:
    calls = open("calls").read()
    assert re.search(r"open.*p2281\.bu", calls)
    forbidden = r"flock\(|F_(OFD_)?[GS]ETLK|F_SETLEASE|open.*(O_WRONLY|O_RDWR|O_CREAT|\.lock|lockfile|\.pid)"
    assert not re.search(forbidden, calls), re.search(forbidden, calls)

    # Nor is anyone's open file reached through /proc. An open that refuses links can't get there.
    through_proc = re.search(r"open.*/fd/\d(?!.*RESOLVE_NO_SYMLINKS)", calls)
    assert not through_proc, through_proc

os.symlink("../elsewhere", "work/current")
expect_lines(survey(wait="10ms", exit_code=1), "M3217 Lucas-Lehmer: abandoned")
