#!/usr/bin/env python3
"""Surveys thousands of checkpoints, and one for the largest exponent that the format holds."""
import os

from fixtures import expect_lines, header, survey, write

for folder in range(200):
    for job in range(10):
        exponent = 100_000_000 + (folder // 2) * 10 + job
        for age, suffix in enumerate(["", ".bu", ".bu2"]):
            contents = header(exponent, 1000 + folder - age, 1, 0) + bytes(4)
            write(f"work/{folder}/p{exponent}{suffix}", contents)

# This file has 512 MiB, but it's sparse.
largest = header(2**32 - 1, 4_000_000_000, 2**27, 0)
write("work/largest/save", largest)
os.truncate("work/largest/save", len(largest) + 2**29)

write("work/" + "deep/" * 500 + "save", header(521, 7, 1, 0) + bytes(4))

expect_lines(
    survey(wait="10ms"),
    "Resume from work/largest/save, at iteration 4,000,000,000 (93.1%).",
    "Resume from work/199/p100000999, at iteration 1,199 (0.0%).",
    "Resume from work/" + "deep/" * 500 + "save, at iteration 7 (1.3%).",
    "1,002 jobs: 0 running, 0 unknown, 0 stalled, 0 queued, 1,002 abandoned, 0 finished; 1,000 duplicated.",
)
