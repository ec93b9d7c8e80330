#!/usr/bin/env python3
"""The example in README.md prints the report that's shown there."""
import pathlib
import subprocess
import sys
import textwrap

from fixtures import PROGRAM

scripts = pathlib.Path(__file__).resolve().parent
subprocess.run([sys.executable, scripts / "make_example.py"], check=True)
report = subprocess.check_output([PROGRAM, "--wait", "1s", "tmp/work"], text=True)

shown = "this report:\n\n" + textwrap.indent(report, "    ")
assert shown in (scripts.parent / "README.md").read_text(encoding="utf-8"), report
