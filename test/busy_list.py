#!/usr/bin/env python3
"""A lock that's held throughout is seen, while another program takes and drops locks of its own."""
import contextlib
import fcntl
import multiprocessing
import os
import time

from fixtures import expect_lines, save, survey

# The kernel lists locks by processor, newest first. So these all go ahead of the jobs' locks.
PROCESSORS = os.sched_getaffinity(0)
FIRST_PROCESSOR = {min(PROCESSORS)}


def take_and_drop_locks():
    os.sched_setaffinity(0, FIRST_PROCESSOR)
    database = os.open("database", os.O_RDWR | os.O_CREAT)
    deadline = time.monotonic() + 60
    while time.monotonic() < deadline:
        fcntl.lockf(database, fcntl.LOCK_EX)
        fcntl.lockf(database, fcntl.LOCK_UN)


@contextlib.contextmanager
def busy_neighbour():
    process = multiprocessing.get_context("fork").Process(target=take_and_drop_locks)
    process.start()
    try:
        yield
    finally:
        process.kill()
        process.join()


os.sched_setaffinity(0, FIRST_PROCESSOR)
for job in range(150):
    save(f"work/{job}/save", 1000 + job, 5)
    fcntl.flock(os.open(f"work/{job}/lock", os.O_RDWR | os.O_CREAT), fcntl.LOCK_EX)
os.sched_setaffinity(0, PROCESSORS)

with busy_neighbour():
    for _ in range(30):
        expect_lines(
            survey(wait="1ms")[-1:],
            "150 jobs: 0 running, 0 unknown, 150 stalled, 0 abandoned; 0 duplicated.",
        )
