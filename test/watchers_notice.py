#!/usr/bin/env python3
"""The watchers catch a program that breaks the rules, so their silence in other scripts counts."""
import os
import signal
import subprocess
import sys

from fixtures import write
from watchers import TreeWatcher, forbid_locks

write("work/a/lock", b"")
watcher = TreeWatcher("work")


def exit_code_of(statement):
    code = f"import fcntl; file = open('work/a/lock'); {statement}"
    return subprocess.run([sys.executable, "-c", code], preexec_fn=forbid_locks).returncode


assert exit_code_of("fcntl.fcntl(file, fcntl.F_GETFL); file.read()") == 0
assert watcher.take() == ({"work/a/lock"}, set())

for statement in [
    "fcntl.flock(file, fcntl.LOCK_SH | fcntl.LOCK_NB)",
    "fcntl.lockf(file, fcntl.LOCK_SH | fcntl.LOCK_NB)",
    "fcntl.lockf(file, fcntl.LOCK_SH)",
    "fcntl.fcntl(file, fcntl.F_GETLK, bytes(32))",
    "fcntl.fcntl(file, fcntl.F_OFD_SETLK, bytes(32))",
    "fcntl.fcntl(file, fcntl.F_SETLEASE, fcntl.F_RDLCK)",
]:
    assert exit_code_of(statement) == -signal.SIGSYS, statement

for change in [lambda path: open(path, "r+").close(), os.utime, os.remove]:
    change("work/a/lock")
    assert watcher.take()[1] == {"work/a/lock"}, change
