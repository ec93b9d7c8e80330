#!/usr/bin/env python3
"""A file server's lease on a checkpoint is left alone, and the survey says what it missed."""
from fixtures import expect_lines, save, survey, unbroken_lease

save("work/p521", 521, 200)
save("work/p521.bu", 521, 100)
with unbroken_lease("work/p521"):
    expect_lines(survey(wait="10ms", exit_code=1), "M521 Lucas-Lehmer: unknown")
