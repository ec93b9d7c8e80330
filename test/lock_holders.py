#!/usr/bin/env python3
"""A lock's line names the live processes that hold it, whichever process took it."""
import contextlib
import os
import socket
import subprocess

from fixtures import PROGRAM, expect_lines, flock, hold, ofd_lock, open_file, save, survey, wait_for_state

me = os.getpid()
save("work/a/p9941", 9941, 9000)


def expect_holder(holder):
    expect_lines(survey(wait="1ms"), "M9941 Lucas-Lehmer: stalled", f"lock: locked by {holder}")


@contextlib.contextmanager
def script(commands):
    """A shell that runs these commands in work/a, and then waits."""
    with subprocess.Popen(
        ["bash", "-c", f"{commands}; echo; read"],
        cwd="work/a", stdin=subprocess.PIPE, stdout=subprocess.PIPE,
    ) as shell:
        shell.stdout.readline()
        yield shell.pid


with script("exec 9>lock; flock -n 9") as shell:
    expect_holder(f"process {shell}")

# The process that took the lock has ended, and is first a zombie.
file = open_file("work/a/lock")
taker = os.fork()
if taker == 0:
    flock(file)
    os._exit(0)
wait_for_state(taker, "Z")
expect_holder(f"process {me}")
os.waitpid(taker, 0)
expect_holder(f"process {me}")
os.close(file)

sender, receiver = socket.socketpair()
with sender, receiver:
    file = hold("work/a/lock", ofd_lock)
    expect_holder(f"process {me}")
    socket.send_fds(sender, [b"x"], [file])
    os.close(file)

    # No process has the file open while it's on its way through the socket.
    expect_holder("an unnamed process")

# The survey inherits the shell's file, but doesn't name itself.
commands = 'exec 9> work/a/lock; flock 9; echo $$; "$0" -w 1ms work; exit'
shell, *report = subprocess.check_output(["sh", "-c", commands, PROGRAM], text=True).splitlines()
expect_lines(report, f"    lock: locked by process {shell}")

# Nor does it name itself if it alone holds the lock.
report = subprocess.check_output(["flock", "-F", "work/a/lock", PROGRAM, "--wait", "1s", "work"], text=True)
expect_lines(report.splitlines(), "M9941 Lucas-Lehmer: stalled", "    lock: locked by an unnamed process")

# Knowing who holds a .pid file also tells that a backup's is only a copy.
save("work/old/p2281", 2281, 2000)
with script("exec 9>mprime.pid; flock -n 9; echo $$ >&9; cp mprime.pid ../old"):
    expect_lines(survey(wait="1ms"), "M9941 Lucas-Lehmer: stalled", "M2281 Lucas-Lehmer: abandoned")
