# Notes

## Rules that must always hold
1. The survey never takes a lock, even briefly, and never changes my files.
2. A leftover lock file alone never makes a job look running, or even stalled or queued.
3. The checkpoint that I'm told to resume is the furthest valid one for that exact candidate and test, whatever the files' dates, the queues and the results say. It's never damaged or named for another exponent, and I'm never told to start over while there's a valid one.
4. A job is never called abandoned or finished if, in any of its folders:
   - it advanced, or the folder couldn't be read in full;
   - its lock is held, even on a deleted file if I can look at the process that holds it;
   - the program that wrote its .pid file is still working there, if I can look at that program; or
   - it's in the queue while another job is running there.
5. A job is only called finished on a result that matches its candidate and test.
6. Every job in my folders is reported, whatever the queues and results say, and one that's in several folders is called duplicated. But a damaged PRP checkpoint never adds a job if both passes find a valid PRP checkpoint of its candidate, so a test whose checkpoints are all damaged is shown under that one's.
7. A copy that held a lock in the first pass and holds none in the second is never called running. A .pid file that's in use counts as a held lock, and one that's in doubt doesn't.
8. I'm never told to leave a copy that holds no lock running and stop one that holds a lock.
9. I'm never told to leave a job queued where it would start behind its best checkpoint.

## Other rules
- The exact candidate and test are k, b, n and c of k\*b^n+c, the kind of test, and for PRP its base and residue type.
- Of equally far checkpoints, the first that's found is recommended: folders go in the order given, and names in byte order.
- "Leave it running" is only said of a copy that saved, between the passes, a checkpoint as far along as the best. A backup that was already in any folder doesn't count.
- If several copies saved one that far along, none is picked over the others, since it may only be a mirror.
- Nor is a lone leader that holds no lock in the second pass picked over other running copies, if any copy holds one. I'm told to check it and each running copy that holds a lock, or if there's none, each other folder shown that does, even one that only has the job in its queue. A .pid file that's in doubt counts as a lock for the other copies, but not for the leader.
- A checkpoint is also damaged if it's cut short, or has extra bytes or an empty residue.
- In a base other than 2, an iteration that's 1 over the number of bits in k\*b^n may be valid or damaged, and one that's 2 over is damaged.
- A held lock on any file in a folder, or on the folder, counts for every job there, unless the part before its first dot begins with `p` and a digit, and is shared with a checkpoint (p9941.lock beside p9941). Then it only counts for those checkpoints' jobs.
- A pipe or a device can be locked like any file. A lock on a subfolder only counts for the folder above if it's named like a lock file.
- A lock's line names those seen to hold it through an open file first, and then the rest from the lock list. One in the list that can't be looked at counts as alive, unless /proc hides it altogether.
- A lock that's seen through an open file is held, even if the lock list leaves it out.
- A deleted file's folder is the one that has that path now, even if it was removed and made again.
- A process that's only waiting for a lock doesn't hold it, and a lock that nobody holds in either pass isn't seen.
- Lock files are those whose name, or its last extension, is lock, lck or pid, or whose name ends in lockfile. Only a regular file whose name ends in .pid is opened, and only if it isn't locked.
- A process id in a .pid file may have leading zeros, and any mix of spaces, CRs and LFs around it, but no tab. A thread's id isn't a process's, and the survey never counts itself.
- A process is alive while any of its threads is, even if its main thread is a zombie.
- A program in a container may write the id that it has there. Its line gives the id that it has outside.
- A .pid file that's unreadable or write-leased gets no line, and leaves its own folder unread, but none below it.
- An unreadable file whose job can't be told doesn't keep a job from being finished.
- A job's starting names are `p`, a digit, and then only digits, capitals and underscores. A queued folder is ready if the job has a checkpoint there with such a name, and all that it has with such names are valid and as far along as the best. Another job's file doesn't matter, nor does one whose job can't be told.
- A file that /proc/locks shows with a write lease isn't opened, since that would break the lease. It counts as unreadable, and so does a checkpoint of an unknown version.
- Symbolic links below the given folders aren't followed. One that's named like a lock file, a checkpoint, a results file or a queue counts as unreadable. A folder that's reached twice is surveyed once.
- A link is warned of if either pass saw it lead to a folder that the pass didn't get to, or couldn't look up its target. A loop of links leads to nothing.
- The passes are compared by path, so a job whose folder is renamed between them is unknown, unless it holds a lock and has saved since.
- If a pass saw nothing in a folder, and couldn't read all of one above it, that folder counts as unread too.
- A hard link to a held lock file, or a Btrfs snapshot of it, looks held too.
- A job in several folders takes the first of running, unknown, stalled, queued and abandoned that it has in any. The report is in that order, with finished jobs last, and then by exponent.
- A file that's named or marked as a checkpoint, but doesn't tell its job, is listed apart and never recommended.
- In a name, a control character is printed like `\u{1b}`, and a byte that isn't UTF-8 like `\x{e9}`.
- If a given folder can't be opened at the start, there's no report. Each pass opens it afresh, and one that has gone by then counts as unreadable.
- If the first pass finds no checkpoint, the second follows at once.
- If /proc/locks or /proc/self/mountinfo can't be read or understood, or readlink is needed and can't be run, there's no report.
- The first result is the first in the order of the survey, so a folder's results.json.txt comes before its results.txt, and both before its subfolders.
- A results file or a queue that either pass can't open makes its folder unread. If one fails partway, none of its lines is used.
- A JSON result may have bytes that aren't UTF-8 in its strings. It's skipped if it repeats a name, has a number such as `9941.0` or `"9941"`, or has an `exponent` that its `k`, `b`, `n` or `c` contradicts.
- A queue's words are case-sensitive and start their lines. Blanks at a line's end are ignored, and the id and `FFT2=` may come in either order.
- Work whose fields aren't understood, such as a PRP line with five or seven, lists no job but can still be its section's first.
- A queued job with no valid checkpoint gets "No valid checkpoint was found". A finished one gets "Nothing to resume" all the same.
