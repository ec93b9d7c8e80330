#!/usr/bin/env python3
"""A lock that's really held still counts once its file is deleted."""
import ctypes
import itertools
import os
import shutil
import subprocess
import threading

from fixtures import (
    PROGRAM, expect_lines, flock, hold, ofd_lock, open_file, posix_lock, save, survey,
    wait_for_state, write,
)
from watchers import TreeWatcher

me = os.getpid()

TAKE_LOCK = [flock, posix_lock, ofd_lock]


def new_jobs():
    shutil.rmtree("work", ignore_errors=True)
    save("work/a/p9941", 9941, 9000)
    save("work/b/p2281", 2281, 100)


new_jobs()
for take_lock in TAKE_LOCK:
    file = hold("work/a/mprime.pid", take_lock, shared=True)
    os.remove("work/a/mprime.pid")
    expect_lines(
        survey(wait="1ms"),
        "M9941 Lucas-Lehmer: stalled",
        f"mprime.pid: deleted, but locked by process {me}",
        "M2281 Lucas-Lehmer: abandoned",
    )
    os.close(file)

# The lock counts for the folder that has that path now, even if it was removed and made again.
file = hold("work/a/lock")
shutil.rmtree("work/a")
save("work/a/p9941", 9941, 9000)
expect_lines(survey(wait="1s"), "M9941 Lucas-Lehmer: stalled", f"lock: deleted, but locked by process {me}")
os.close(file)

# Each file that has had the name gets a line.
files = []
for is_deleted in [True, True, False]:
    files.append(hold("work/a/mprime.pid"))
    if is_deleted:
        os.remove("work/a/mprime.pid")
lines = [line for line in survey(wait="1ms") if "mprime.pid" in line]
assert lines == [
    f"mprime.pid: {state} by process {me}"
    for state in ["locked", "deleted, but locked", "deleted, but locked"]
], lines
for file in files:
    os.close(file)

# A deleted file that's only open counts for nothing.
file = open_file("work/a/mprime.pid")
os.remove("work/a/mprime.pid")
report = survey(wait="1ms")
expect_lines(report, "M9941 Lucas-Lehmer: abandoned", "M2281 Lucas-Lehmer: abandoned")
assert not any("mprime.pid" in line for line in report), report
os.close(file)


def replace(path):
    write("new/file", b"")
    os.rename("new/file", path)


def remove_after_snapshot(path):
    os.link(path, f"snapshot{os.stat(path).st_ino}")
    os.remove(path)


def folder_for(name, index):
    """Other scripts' surveys open this folder too, so it mustn't look like a lock file to them."""
    return f"work/{name[:20].replace('.', '_')} {index}"


def states(report):
    return [line for line in report if line.startswith(("M", "work/"))]


# Whatever the locked file is, and however it loses its name, every job keeps its state.
shutil.rmtree("work")
names = ["mprime.pid", "p521.lock", "p607.lock", "worktodo.txt", "x (deleted)", "a\nb", "caf\udce9", "n" * 255]
cases = list(itertools.product(names, TAKE_LOCK, [os.remove, replace, remove_after_snapshot, os.rmdir]))
files = []
for index, (name, take_lock, delete) in enumerate(cases):
    folder = folder_for(name, index)
    save(f"{folder}/p521", 521, 5)
    save(f"{folder}/p607", 607, 5)
    if delete is os.rmdir:
        os.mkdir(f"{folder}/{name}")
    files.append(hold(f"{folder}/{name}", take_lock, shared=True))

before = survey(wait="1ms")
assert not any("deleted, " in line for line in before), before
for index, (name, _, delete) in enumerate(cases):
    delete(f"{folder_for(name, index)}/{name}")

# Nor does it matter if the folders have moved since, and are now named by a link.
os.rename("work", "moved")
os.symlink("moved", "work")
watcher = TreeWatcher("moved")
after = survey(wait="1ms")
assert states(after) == states(before), after
assert [line for line in after if "locked by" in line] == [
    line.replace(": locked by", ": deleted, but locked by")
    for line in before if "locked by" in line
], after

# The files that replaced them have lines of their own, under each of the two jobs.
assert after.count("mprime.pid: leftover lock file, not held") == 2 * len(TAKE_LOCK), after

opened, changed = watcher.take()
assert not changed and not any(path.endswith(".lock") for path in opened), opened

# Nobody has locked those, so they're read for a process id.
assert {path for path in opened if path.endswith(".pid")} == {
    f"{folder_for(name, index)}/{name}".replace("work", "moved")
    for index, (name, _, delete) in enumerate(cases) if name == "mprime.pid" and delete is replace
}, opened
os.remove("work")
for file in files:
    os.close(file)


def in_another_thread(wait):
    threading.Thread(target=lambda: (wait(), os._exit(0))).start()
    ctypes.CDLL(None).pthread_exit(None)


# The holder needn't be the process that took the lock, or still have its main thread. The one that
# took it is named too, since the lock list names it and it's alive.
new_jobs()
for keep_open, state in [(lambda wait: wait(), "S"), (in_another_thread, "Z")]:
    file = hold("work/a/mprime.pid")
    os.remove("work/a/mprime.pid")
    until_closed, release = os.pipe()
    child = os.fork()
    if child == 0:
        os.close(release)
        os.dup(file)
        keep_open(lambda: os.read(until_closed, 1))
        os._exit(0)

    os.close(file)
    wait_for_state(child, state)
    lines = [line for line in survey(wait="1ms") if "mprime.pid" in line]
    assert lines == [f"mprime.pid: deleted, but locked by process {child}, process {me}"], lines
    os.close(release)
    os.waitpid(child, 0)

# A survey that's started from the holder's shell inherits its file, but doesn't name itself.
script = 'exec 9> work/a/mprime.pid; flock 9; rm work/a/mprime.pid; echo $$; "$0" -w 1ms work; exit'
shell, *report = subprocess.check_output(["sh", "-c", script, PROGRAM], text=True).splitlines()
expect_lines(report, f"    mprime.pid: deleted, but locked by process {shell}")
