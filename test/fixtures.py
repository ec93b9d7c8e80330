"""Helpers for the scripts: a checkpoint writer, and a way to run the built program."""
import os
import struct
import subprocess

from watchers import forbid_locks

PROGRAM = os.environ["PROGRAM"]


def header(exponent, iteration, word_count, word_sum):
    """All of a Lucas-Lehmer checkpoint that comes before its residue's words."""
    checksum = (iteration + 2 * word_count + word_sum) % 2**32
    return struct.pack(
        "<IIdIIi12sdIIIII",
        0x2C7330A8, 1, 1.0, 2, exponent, -1, b"LL", iteration / exponent,
        checksum, 0, iteration, 0, word_count,
    )


def write(path, contents):
    os.makedirs(os.path.dirname(path), exist_ok=True)
    with open(path, "wb") as file:
        file.write(contents)


def save(path, exponent, iteration):
    """Saves the real state of the test after that many iterations."""
    residue = 4
    for _ in range(iteration - 2):
        residue = (residue * residue - 2) % (2**exponent - 1)
    count = (exponent + 31) // 32
    words = residue.to_bytes(4 * count, "little")
    write(path, header(exponent, iteration, count, sum(struct.unpack(f"<{count}I", words))) + words)


def survey(meanwhile=lambda: None, wait="2s", wrapper=(), exit_code=0):
    """Surveys work/, calls `meanwhile` between the passes, and returns the report's lines.

    The survey is killed, and this fails, if it so much as tests a lock.
    """
    process = subprocess.Popen(
        [*wrapper, PROGRAM, "--wait", wait, "work"],
        stdout=subprocess.PIPE, stderr=subprocess.PIPE, encoding="utf-8", preexec_fn=forbid_locks,
    )
    first_line = process.stderr.readline()
    assert "looking again" in first_line, first_line or f"it ended with {process.wait()}"
    meanwhile()
    report, errors = process.communicate(timeout=120)
    assert process.returncode == exit_code, (process.returncode, errors)
    return [line.strip() for line in report.splitlines()]


def expect_lines(report, *lines):
    for line in lines:
        assert line in report, f"expected {line!r} in:\n" + "\n".join(report[:100])
