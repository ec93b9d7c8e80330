# Notes

## Rules that must always hold
1. The survey never takes a lock, even briefly, and never changes my files.
2. A leftover lock file alone never makes a job look running, or even stalled or queued. The exceptions are a hard link, Btrfs and a reused process id, under [dead work that looks live](README.md#dead-work-that-looks-live).
3. The checkpoint that I'm told to resume is the furthest valid one for that exact candidate and test, whatever the files' dates, the queues and the results say. It's never damaged or named for another exponent, and I'm never told to start over while there's a valid one. The exceptions are a checkpoint that the second pass can't read, one behind a link, and damage that the checksum doesn't cover, under [advice that wastes work](README.md#advice-that-wastes-work).
4. A job is never called abandoned or finished if, in any of its folders:
   - it advanced, or the folder couldn't be read in full;
   - its lock is held, even on a deleted file if I can look at the process that holds it;
   - the program that wrote its .pid file is still working there, if I can look at that program; or
   - it's in the queue while another job is running there.

   The exceptions include a .pid file that's deleted or written over, and a lock file that's moved away, under [live work that's called abandoned](README.md#live-work-thats-called-abandoned).
5. A job is only called finished on a result that matches its candidate and test. The first test's result matches a double check too, as [advice that wastes work](README.md#advice-that-wastes-work) says.
6. Every job in my folders is reported, whatever the queues and results say, and one that's in several folders is called duplicated. But a damaged PRP checkpoint never adds a job if both passes find a valid PRP checkpoint of its candidate, so a test whose checkpoints are all damaged is shown under that one's.
7. A copy that held a lock in the first pass and holds none in the second is never called running. A .pid file that's in use counts as a held lock, and one that's in doubt doesn't. The exception is a copy that quits beside a second worker's lock, under [dead work that looks live](README.md#dead-work-that-looks-live).
8. I'm never told to leave a copy that holds no lock running and stop one that holds a lock.
9. I'm never told to leave a job queued where it would start behind its best checkpoint. The exceptions are a name that mprime doesn't load, and a file whose job can't be told, under [advice that wastes work](README.md#advice-that-wastes-work).

## Other rules
### Jobs and checkpoints
- The exact candidate and test are k, b, n and c of k\*b^n+c, the kind of test, and for PRP its base and residue type.
- Of equally far checkpoints, the first that's found is recommended: folders go in the order given, and names in byte order.
- A file that's named or marked as a checkpoint, but doesn't tell its job, is listed apart and never recommended.
- An unreadable file whose job can't be told doesn't keep a job from being finished.
- The passes are compared by path, so a job whose folder is renamed between them is unknown, unless it holds a lock and has saved since.

### Advice
- If several copies saved a checkpoint as far along as the best, I'm told to check them all, since one may only be a mirror.
- If just one running copy has saved a checkpoint as far along as the best, and it holds no lock in the second pass while another copy does, it isn't picked over other running copies. I'm told to check it and each running copy that holds a lock, or if there's none, each other folder shown that does, even one that only has the job in its queue. A .pid file that's in doubt counts as a lock for the other copies, but not for that one.
- Another job's file doesn't keep a queued folder from being ready.
- A queued job with no valid checkpoint gets "No valid checkpoint was found". A finished one gets "Nothing to resume" all the same.

### Locks
- Lock files are those whose name, or its last extension, is lock, lck or pid, or whose name ends in lockfile.
- A held lock on any file in a folder, or on the folder, counts for every job there, unless the part before its first dot begins with `p` and a digit, and is shared with a checkpoint (p9941.lock beside p9941). Then it only counts for those checkpoints' jobs.
- A pipe or a device can be locked like any file. A lock on a subfolder only counts for the folder above if it's named like a lock file.
- A process that's only waiting for a lock doesn't hold it, and a lock that nobody holds in either pass isn't seen.
- A lock that's seen through an open file is held, even if the lock list leaves it out.
- A deleted file's folder is the one that has that path now, even if it was removed and made again.
- A lock's line names those seen to hold it through an open file first. A process in the lock list that can't be looked at counts as alive, unless /proc hides it altogether.

### .pid files
- A process id in a .pid file may have leading zeros, and any mix of spaces, CRs and LFs around it, but no tab. A thread's id isn't a process's, and the survey never counts itself.
- A process is alive while any of its threads is, even if its main thread is a zombie.
- A program in a container may write the id that it has there. Its line gives the id that it has outside.
- A .pid file that's unreadable or write-leased gets no line, and leaves no folder below its own unread.

### Queues and results
- The first result is the first in the order of the survey, so a folder's results.json.txt comes before its results.txt, and both before its subfolders.
- A results file or a queue that the first pass can't open makes its folder unread too. If one fails partway, none of its lines is used.
- A JSON result may have bytes that aren't UTF-8 in its strings. It's skipped if it repeats a name, has a number such as `9941.0` or `"9941"`, or has an `exponent` that its `k`, `b`, `n` or `c` contradicts.
- A queue's words are case-sensitive and start their lines. Blanks at a line's end are ignored, and the id and `FFT2=` may come in either order.
- Work whose fields aren't understood, such as a PRP line with five or seven, lists no job but can still be its section's first.

### What can't be read
- A file that /proc/locks shows with a write lease counts as unreadable, and so does a checkpoint of an unknown version.
- A link that's named like a lock file counts as unreadable.
- A link is warned of if either pass saw it lead to a folder that the pass didn't get to, or couldn't look up its target. A loop of links leads to nothing.
- A folder above only makes one count as unread if the pass saw nothing in the lower one.
- If a given folder can't be opened at the start, there's no report. Each pass opens it afresh, and one that has gone by then counts as unreadable.
- If /proc/locks or /proc/self/mountinfo can't be read or understood, or readlink is needed and can't be run, there's no report.

### The report
- The report has running jobs first, and then unknown, stalled, queued, abandoned and finished ones. Jobs of one state are in order of exponent.
- In a name, a control character is printed like `\u{1b}`, and a byte that isn't UTF-8 like `\x{e9}`.
- If the first pass finds no checkpoint, the second follows at once.
