#!/usr/bin/env python3
"""Whatever is held throughout is seen, while another program takes and drops locks of its own."""
import contextlib
import fcntl
import multiprocessing
import os
import random
import signal
import sys
import time

from fixtures import expect_lines, flock, hold, lock_bytes, open_file, posix_lock, save, survey, write_lease

# The kernel lists locks by processor, newest first. So the neighbour's go ahead of the jobs'.
PROCESSORS = os.sched_getaffinity(0)
FIRST_PROCESSOR = {min(PROCESSORS)}


def take_and_drop_locks(count):
    os.sched_setaffinity(0, FIRST_PROCESSOR)
    database = open_file("elsewhere/database")
    deadline = time.monotonic() + 60
    while time.monotonic() < deadline:
        lock_bytes(database, count)
        fcntl.lockf(database, fcntl.LOCK_UN)


@contextlib.contextmanager
def busy_neighbour(count):
    process = multiprocessing.get_context("fork").Process(target=take_and_drop_locks, args=[count])
    process.start()
    try:
        yield
    finally:
        process.kill()
        process.join()


def add_job(job, take_lock):
    os.sched_setaffinity(0, FIRST_PROCESSOR)
    save(f"work/{job}/save", 1000 + job, 5)
    hold(f"work/{job}/lock", take_lock)
    if job % 3 == 0:
        hold(f"work/leased/{job}", write_lease)
    os.sched_setaffinity(0, PROCESSORS)


signal.signal(signal.SIGIO, lambda *_: sys.exit("the survey broke a lease"))

draw = random.Random(1)
jobs = 0
for _ in range(10):
    for _ in range(draw.randint(10, 40)):
        add_job(jobs, draw.choice([flock, posix_lock]))
        jobs += 1

    with busy_neighbour(draw.choice([1, 2, 5, 20])):
        for _ in range(6):
            expect_lines(
                survey(wait="1ms", exit_code=1)[-1:],
                f"{jobs} jobs: 0 running, 0 unknown, {jobs} stalled, 0 queued, 0 abandoned, 0 finished; 0 duplicated.",
            )
