#!/usr/bin/env python3
"""Surveys folders whose .pid files name real processes."""
import contextlib
import ctypes
import os
import shutil
import signal
import subprocess
import threading
import time

from fixtures import (
    PROGRAM, expect_lines, header, hold, save, survey, unbroken_lease, wait_for_state, write,
)
from watchers import TreeWatcher

PID_FILE = "work/a/mprime.pid"
LEFTOVER = "mprime.pid: leftover lock file, not held"
PR_SET_NAME = 15


@contextlib.contextmanager
def program(contents=b"%d\n", then=lambda: None):
    """A process that starts in a new work/a, writes its id there, calls `then` and waits."""
    shutil.rmtree("work", ignore_errors=True)
    save("work/a/p9941", 9941, 100)
    is_ready, ready = os.pipe()
    process = os.fork()
    if process == 0:
        try:
            ctypes.CDLL(None).prctl(PR_SET_NAME, b"a) Z \xe9\n)")
            os.chdir("work/a")
            write("./mprime.pid", contents % os.getpid())
            threading.Thread(target=time.sleep, args=[120]).start()
            then()
            os.close(ready)
            time.sleep(120)
        finally:
            os._exit(1)

    os.close(ready)
    os.read(is_ready, 1)
    try:
        yield process
    finally:
        os.kill(process, signal.SIGKILL)
        os.waitpid(process, 0)


def expect_state(state, *lines, **options):
    expect_lines(survey(**{"wait": "1ms", **options}), f"M9941 Lucas-Lehmer: {state}", *lines)


def expect_in_use(process):
    expect_state("stalled", f"mprime.pid: not locked, but in use by process {process}")


def make_zombie(process):
    os.kill(process, signal.SIGKILL)
    os.waitid(os.P_PID, process, os.WEXITED | os.WNOWAIT)


with program(b"  %d\r\n") as process:
    watcher = TreeWatcher("work")
    expect_in_use(process)
    opened, changed = watcher.take()
    assert PID_FILE in opened and not changed, (opened, changed)

    os.kill(process, signal.SIGSTOP)
    wait_for_state(process, "T")
    expect_in_use(process)

    # This is how it looks once the clock has been set forward.
    os.utime(PID_FILE, (0, 0))
    expect_in_use(process)

    expect_state("unknown", wait="2s", meanwhile=lambda: make_zombie(process))
    expect_state("abandoned", LEFTOVER)
expect_state("abandoned", LEFTOVER)

for contents in [b"-%d", b"%d mprime", b"%d" + b" " * 40]:
    with program(contents):
        expect_state("abandoned", LEFTOVER)

with program(then=lambda: hold("mprime.pid")) as process:
    expect_state("stalled", f"mprime.pid: locked by process {process}")


def end_main_thread_on_signal():
    signal.signal(signal.SIGUSR1, lambda *_: ctypes.CDLL(None).pthread_exit(None))


# A process outlives its main thread, but another thread's id isn't a process's.
with program(then=end_main_thread_on_signal) as process:
    wait_for_state(process, "S")
    ctypes.CDLL(None).tgkill(process, process, signal.SIGUSR1)
    wait_for_state(process, "Z")
    expect_in_use(process)
    [thread] = set(os.listdir(f"/proc/{process}/task")) - {str(process)}
    write(PID_FILE, thread.encode())
    expect_state("abandoned", LEFTOVER)

# A process that works elsewhere only counts if it has the file open.
with program(then=lambda: (os.open("mprime.pid", os.O_RDONLY), os.chdir("/"))) as process:
    expect_in_use(process)

with program(then=lambda: os.chdir("/")) as process:
    doubt = f"mprime.pid: not locked, and process {process} is alive but may not have written it"
    expect_state("unknown", doubt)

    # The file is now older than the process, which must have got its id from one that ended.
    os.utime(PID_FILE, (0, time.time() - 120))
    expect_state("abandoned", LEFTOVER)

# Nor does the survey take itself for the program.
script = 'cd work/a; echo $$ > mprime.pid; exec "$0" -w 1ms .'
assert LEFTOVER in subprocess.check_output(["sh", "-c", script, PROGRAM], text=True)

with program() as process:
    with unbroken_lease(PID_FILE):
        expect_state("unknown", exit_code=1)

    # Neither a pipe nor a huge file, which is sparse, holds up the survey.
    os.mkfifo("work/a/pipe.pid")
    write("work/a/huge.pid", b"%d" % process)
    os.truncate("work/a/huge.pid", 2**36)

    # Nor do thousands of copies of the file count as locks.
    for index in range(2000):
        write(f"work/{index}/save", header(10_000 + index, 5, 1, 0) + bytes(4))
        shutil.copy(PID_FILE, f"work/{index}")
    expect_state(
        "stalled",
        "huge.pid: leftover lock file, not held",
        "2,001 jobs: 0 running, 0 unknown, 1 stalled, 0 queued, 2,000 abandoned, 0 finished; 0 duplicated.",
    )
