#!/usr/bin/env python3
"""A file server's lease on a checkpoint is left alone, and the survey says what it missed."""
import fcntl
import os
import signal

from fixtures import expect_lines, save, survey

save("work/p521", 521, 200)
save("work/p521.bu", 521, 100)
leased = os.open("work/p521", os.O_RDWR)

# The kernel sends SIGIO if anyone opens the file.
signal.signal(signal.SIGIO, lambda *_: fcntl.fcntl(leased, fcntl.F_SETLEASE, fcntl.F_UNLCK))
fcntl.fcntl(leased, fcntl.F_SETLEASE, fcntl.F_WRLCK)

expect_lines(survey(wait="10ms", exit_code=1), "M521 Lucas-Lehmer: unknown")
assert fcntl.fcntl(leased, fcntl.F_GETLEASE) == fcntl.F_WRLCK
