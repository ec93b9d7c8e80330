"""Writes the folders of the example in README.md, below tmp/work."""
import os

from fixtures import save, write

save("tmp/work/laptop/p2281", 2281, 100)
write("tmp/work/laptop/lock", b"")

save("tmp/work/old/p2281.bu", 2281, 2000)
save("tmp/work/old/p2281", 2281, 2200)
os.truncate("tmp/work/old/p2281", 100)

save("tmp/work/old/p521", 521, 500)
write("tmp/work/old/results.txt", b"M521 is prime!\n")
