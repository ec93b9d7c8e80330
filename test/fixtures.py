"""Helpers for the scripts, which write checkpoints, take locks and run the built program."""
import contextlib
import fcntl
import os
import signal
import struct
import subprocess
import time

from watchers import forbid_locks

PROGRAM = os.environ.get("PROGRAM")  # make_example.py runs without it.


def header(exponent, iteration, word_count, word_sum):
    """All of a Lucas-Lehmer checkpoint that comes before its residue's words."""
    checksum = (iteration + 2 * word_count + word_sum) % 2**32
    return struct.pack(
        "<IIdIIi12sdIIIII",
        0x2C7330A8, 1, 1.0, 2, exponent, -1, b"LL", iteration / exponent,
        checksum, 0, iteration, 0, word_count,
    )


def write(path, contents):
    os.makedirs(os.path.dirname(path), exist_ok=True)
    with open(path, "wb") as file:
        file.write(contents)


def save(path, exponent, iteration):
    """Saves the real state of the test after that many iterations."""
    residue = 4
    for _ in range(iteration - 2):
        residue = (residue * residue - 2) % (2**exponent - 1)
    count = (exponent + 31) // 32
    words = residue.to_bytes(4 * count, "little")
    write(path, header(exponent, iteration, count, sum(struct.unpack(f"<{count}I", words))) + words)


def open_file(path):
    """Opens a file, a pipe or a folder so that it can be locked. A missing file is made."""
    if os.path.isdir(path):
        return os.open(path, os.O_RDONLY)
    os.makedirs(os.path.dirname(path) or ".", exist_ok=True)
    return os.open(path, os.O_RDWR | os.O_CREAT)


def flock(file, shared=False):
    fcntl.flock(file, fcntl.LOCK_SH if shared else fcntl.LOCK_EX)


def posix_lock(file, shared=False):
    fcntl.lockf(file, fcntl.LOCK_SH if shared else fcntl.LOCK_EX)


def ofd_lock(file, shared=False):
    whole_file = struct.pack("hhqqq", fcntl.F_RDLCK if shared else fcntl.F_WRLCK, 0, 0, 0, 0)
    fcntl.fcntl(file, fcntl.F_OFD_SETLK, whole_file)


def write_lease(file):
    fcntl.fcntl(file, fcntl.F_SETLEASE, fcntl.F_WRLCK)


def hold(path, take=flock, **options):
    """Opens the path and locks it, until the descriptor that's returned is closed."""
    file = open_file(path)
    take(file, **options)
    return file


def lock_bytes(file, count):
    """Takes that many locks on one file. They don't touch, so each has its own line in the list."""
    for index in range(count):
        fcntl.lockf(file, fcntl.LOCK_EX, 1, 2 * index)


@contextlib.contextmanager
def unbroken_lease(path):
    """Holds a write lease on the file, and fails at the end if anyone has opened it."""
    file = hold(path, write_lease)

    # The kernel sends SIGIO if anyone opens the file, and keeps them waiting until it's given up.
    signal.signal(signal.SIGIO, lambda *_: fcntl.fcntl(file, fcntl.F_SETLEASE, fcntl.F_UNLCK))
    yield
    assert fcntl.fcntl(file, fcntl.F_GETLEASE) == fcntl.F_WRLCK
    os.close(file)


def wait_for_state(process, state):
    """Waits for a state such as "Z". It follows the process's name, which can hold any bytes."""
    while open(f"/proc/{process}/stat", "rb").read().rsplit(b")")[-1].split()[0] != state.encode():
        time.sleep(0.01)


def survey(meanwhile=lambda: None, wait="2s", wrapper=(), exit_code=0):
    """Surveys work/, calls `meanwhile` between the passes, and returns the report's lines.

    The survey is killed, and this fails, if it so much as tests a lock.
    """
    process = subprocess.Popen(
        [*wrapper, PROGRAM, "--wait", wait, "work"],
        stdout=subprocess.PIPE, stderr=subprocess.PIPE, encoding="utf-8", preexec_fn=forbid_locks,
    )
    first_line = process.stderr.readline()
    assert "looking again" in first_line, first_line or f"it ended with {process.wait()}"
    meanwhile()
    report, errors = process.communicate(timeout=120)
    assert process.returncode == exit_code, (process.returncode, errors)
    return [line.strip() for line in report.splitlines()]


def expect_lines(report, *lines):
    for line in lines:
        assert line in report, f"expected {line!r} in:\n" + "\n".join(report[:100])
