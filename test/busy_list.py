#!/usr/bin/env python3
"""Whatever is held throughout is seen, while another program takes and drops locks of its own."""
import contextlib
import fcntl
import multiprocessing
import os
import random
import signal
import sys
import time

from fixtures import expect_lines, save, survey, write

# The kernel lists locks by processor, newest first. So the neighbour's go ahead of the jobs'.
PROCESSORS = os.sched_getaffinity(0)
FIRST_PROCESSOR = {min(PROCESSORS)}


def new_file(path):
    write(path, b"")
    return os.open(path, os.O_RDWR)


def take_and_drop_locks(count):
    os.sched_setaffinity(0, FIRST_PROCESSOR)
    database = new_file("elsewhere/database")
    deadline = time.monotonic() + 60
    while time.monotonic() < deadline:
        for index in range(count):
            fcntl.lockf(database, fcntl.LOCK_EX, 1, 2 * index)
        fcntl.lockf(database, fcntl.LOCK_UN)


@contextlib.contextmanager
def busy_neighbour(count):
    process = multiprocessing.get_context("fork").Process(target=take_and_drop_locks, args=[count])
    process.start()
    try:
        yield
    finally:
        process.kill()
        process.join()


def add_job(job, take_lock):
    os.sched_setaffinity(0, FIRST_PROCESSOR)
    save(f"work/{job}/save", 1000 + job, 5)
    take_lock(new_file(f"work/{job}/lock"), fcntl.LOCK_EX)
    if job % 3 == 0:
        fcntl.fcntl(new_file(f"work/leased/{job}"), fcntl.F_SETLEASE, fcntl.F_WRLCK)
    os.sched_setaffinity(0, PROCESSORS)


signal.signal(signal.SIGIO, lambda *_: sys.exit("the survey broke a lease"))

draw = random.Random(1)
jobs = 0
for _ in range(10):
    for _ in range(draw.randint(10, 40)):
        add_job(jobs, draw.choice([fcntl.flock, fcntl.lockf]))
        jobs += 1

    with busy_neighbour(draw.choice([1, 2, 5, 20])):
        for _ in range(6):
            expect_lines(
                survey(wait="1ms", exit_code=1)[-1:],
                f"{jobs} jobs: 0 running, 0 unknown, {jobs} stalled, 0 queued, 0 abandoned, 0 finished; 0 duplicated.",
            )
