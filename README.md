# Abandoned Prime Work

`prime-survey` looks through prime search folders on Linux, tells running jobs from abandoned ones without touching their locks, and finds the best checkpoint for each.

    stet build                  # writes tmp/main
    tmp/main work               # takes 31 minutes; name as many folders as you like
    tmp/main --wait 5s work     # a quick look, which will miss most progress

It reads /proc/locks and every checkpoint below the folders, waits, and reads them again. **Wait longer than your jobs go between saves,** or a working job looks stalled, or even abandoned if it holds no lock.

    M2281 Lucas-Lehmer: abandoned, duplicated in 2 folders
      Resume from work/old/p2281.bu, at iteration 2,000 (87.6%).
      work/leftover: abandoned (no lock is held, and no checkpoint advanced)
        p2281: iteration 100 (4.3%)
        mprime.pid: leftover lock file, not held
      work/old: abandoned (no lock is held, and no checkpoint advanced)
        p2281: damaged, its checksum is wrong
        p2281.bu: iteration 2,000 (87.6%)

| A job is | when |
|-|-|
| running | a valid checkpoint advanced, or its first one appeared while a lock was held |
| stalled | a lock is held, but its checkpoints didn't change |
| abandoned | no lock was held in either pass, and its checkpoints didn't change |
| unknown | its lock was released meanwhile, its checkpoints changed without advancing, or part of its folder couldn't be read |
| duplicated, as well | it has checkpoints in more than one folder |

The exit code is 0 for a full survey, 1 if something couldn't be read, and 2 if there's no report. Run it on the machine that does the work, and outside any container, since /proc/locks doesn't list locks that are held elsewhere.

## Checkpoints
It reads Lucas-Lehmer (version 1) and PRP (versions 1 to 7) save files in the layout of Prime95/mprime, whatever their names. Other work, such as P-1 and ECM, isn't surveyed. **The layout, in src/checkpoints.stet, was written from memory and has only been tried on files that the tests make.** So don't delete a file just because it's called damaged.

The checksum is a 32-bit sum of the iteration, the test's settings and the residues. It doesn't cover the candidate, so damage there can look like another job, and it can't show that the arithmetic was right.

## What's proved
- The program's code takes no lock and changes no file. The compiler checks this, and a script also watches the built program's system calls.

Given what the two passes recorded:
- The checkpoint that's chosen is valid, is for that exact candidate and test, and is as far along as any valid one in the second pass. One is chosen whenever there is one.
- With only leftover lock files, a job is never stalled, and is only running if a valid checkpoint is ahead of one from the first pass. If its checkpoints didn't change and its folder was read in full, it's abandoned.
- A job is only abandoned in a folder that was read in full, where its checkpoints didn't change, and where any held lock is named after another job. It's only abandoned as a whole if every copy is.

## What's only tested
Finding the files, reading checkpoints and their checksums, reading /proc/locks and matching it to files, comparing file names, telling running from stalled, listing every job and its duplicates, and the report's words. The scripts in test/ use real flock, POSIX and OFD locks, a real lease, 6,000 checkpoints and one of 512 MiB. Btrfs's device numbers are only tested on a simulated disk.
