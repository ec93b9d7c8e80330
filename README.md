# Abandoned Prime Work

Years of searching for primes with Prime95/mprime can leave you with dozens of work folders, and weeks of unfinished calculation in them. This Linux program surveys those folders. It tells you which jobs are still running and which were abandoned, and finds the best checkpoint to resume each one from. It never changes a file or takes a lock, so it's safe to run beside live work.

**No real mprime file has been tried.** The survey has only read checkpoints, queues and results that its own tests wrote. So don't delete a file just because it's called damaged or finished.

## Try it
You need Stet to build the program, and Python 3 to write some sample folders. Run these commands from the top of this checkout:

    stet build
    python3 test/make_example.py
    tmp/main --wait 1s tmp/work

The survey prints this report:

    M2281 Lucas-Lehmer: abandoned, duplicated in 2 folders
      Resume from tmp/work/old/p2281.bu, at iteration 2,000 (87.6%).
      tmp/work/laptop: abandoned (no lock is held, and no checkpoint advanced)
        p2281: iteration 100 (4.3%)
        lock: leftover lock file, not held
      tmp/work/old: abandoned (no lock is held, and no checkpoint advanced)
        p2281: damaged, it's cut short
        p2281.bu: iteration 2,000 (87.6%)

    M521 Lucas-Lehmer: finished
      Nothing to resume; its result is in tmp/work/old/results.txt, line 1.
      tmp/work/old: abandoned (no lock is held, and no checkpoint advanced)
        p521: iteration 500 (95.9%)

    2 jobs: 0 running, 0 unknown, 0 stalled, 0 queued, 1 abandoned, 1 finished; 1 duplicated.

A *job* is one test of one candidate number, such as the Lucas-Lehmer test of M2281, which is 2^2281-1. A *checkpoint* is a file of its saved progress, and the job has a *copy* in each folder that's listed under it. Here nothing is working on M2281, and its furthest valid checkpoint is a backup in an old folder.

## Survey your own folders
Run `tmp/main FOLDER...`, with as many folders as you like. Their subfolders are surveyed too. The program needs `readlink` on the PATH, and calls itself `prime-survey` in its messages.

The survey makes two *passes*. Each reads the checkpoints and the system's list of locks, and the second also reads each folder's queue and results. Between them it waits for 31 minutes, since mprime saves every 30. `--wait` changes that, as in `--wait 2h`. **Wait longer than your jobs go between saves,** or a working job looks stalled, or even abandoned if it holds no lock.

The exit code is 0 for a full survey, and 2 if there's no report. It's 1 if something couldn't be read, or a link may hide a folder, and standard error then names it. Links aren't followed, so name such a link as a folder to survey it.

## Act on the report
Each job's first line gives its state, and each of its folders has a state too.

| State | What it means |
|-|-|
| running | A valid checkpoint advanced, and the lock is still held if there was one. Or the job's first valid checkpoint appeared while a lock was held. |
| stalled | A lock is held and the folder was read in full, but the checkpoints didn't change. |
| queued | The job would be stalled, but the folder's queue lists it, and other work always comes first. |
| abandoned | No lock was held in either pass, the folder was read in full, and the checkpoints didn't change. Nor is the job in that folder's queue while another one is running there. |
| finished | The job would be abandoned in every folder, and some folder has its result. |
| unknown | None of those holds. Only the first pass saw a lock, or the checkpoints changed without advancing, or part of the folder couldn't be read, or its .pid file is in doubt, or its queue lists the job while another one is running there. |

A job with checkpoints in more than one folder is also called *duplicated*.

The second line is the advice. The survey only reports, so it's up to you to carry that out.

| Advice | What to do |
|-|-|
| `Resume from` a file | Start the job from that checkpoint, which is the furthest valid one. Unless the job is abandoned, the line ends with what to do first, such as stopping a copy that's behind, or putting the file in a folder that has the job in its queue. |
| `Leave it running` | Let it go on, since it has just saved a checkpoint that's as far along as any. If several copies are running, the line says which to keep, or which to check. |
| `Leave it queued` | Let it wait, since each folder where it's queued already has a checkpoint that's as far along as the best. |
| `Nothing to resume` | Read the result that's named, and check that it's the one for this test. |
| `No valid checkpoint was found` | The job has to start over, unless you have a checkpoint that the survey didn't read. |

If a job that isn't finished has a result, the next line says where that is.

## Limits
The survey only reads the checkpoints of Prime95/mprime, and only those of Lucas-Lehmer and PRP tests. Their layout, in src/layout.stet, was written from memory.

Run it on the machine that does the work, and outside any container, since the system's lock list leaves out locks that are held elsewhere. The folders should be on a local disk, and not on Btrfs.

### Live work that's called abandoned
A job whose checkpoints change during the wait is never called abandoned. A live one that doesn't save in that time may be, with no caution, in these cases:
- Its program holds no lock, and has no .pid file. This includes a .pid file that was deleted, or written over by a second start, or that's kept in another folder than the checkpoints.
- Its .pid file passes for a leftover. That happens if the process that wrote it has ended and left a child to do the work. It also happens if the program isn't seen in the folder, and either uses a .pid file of the same name in another one, or the clock has been set forward since it wrote the file.
- Its lock file was moved out of the folder, as when a file manager puts it in the trash.
- Its lock file was deleted, and the process is another user's, or only a memory mapping keeps the lock, or the file's path has over 4,095 bytes.
- Its only checkpoint that can be read is in an old folder, and the survey can't tie the live folder to it. That folder may have no queue, or one that's saved as UTF-16. Or its queue, its .pid file or a checkpoint of a newer version can't be read, and then the exit code is 1.

### Dead work that looks live
- Any lock in a folder can count for its jobs, even an unrelated one, as with `flock work/survey.lock tmp/main work`. They then look stalled or queued.
- A backup that's made with hard links, as by `cp -al`, shares the original's lock. On Btrfs so does a snapshot, and a leftover looks held if a locked file in another subvolume has its inode number.
- A copy that saves, drops p9941.lock and quits still looks running if a second worker there holds p2281.lock and hasn't saved yet. You may be told to stop the live copy for it.
- A checkpoint that's copied in from elsewhere during the wait looks just like a save, since a job needs no lock to be running.
- Process ids are reused. A leftover .pid file looks held if an unrelated process has both its id and its folder, and may leave its jobs unknown if one only has its id. A lock's line may name an unrelated process too.
- A link that's named like a checkpoint, such as p95, leaves the jobs beside it unknown, even if it leads to a folder.

### Advice that wastes work
- A healthy job may be caught in mid-save, with its best checkpoint still in p9941.write, or may have just written an interim file such as p9941.001. You're then told to stop it and resume from that file.
- A double check is called finished if any folder has the first test's result. **Read the line that's named before you delete a finished job's checkpoints.**
- A working job looks stalled if it doesn't save during the wait, as when it has only just started.
- The survey doesn't know which name mprime loads. You're told to leave a job queued even if its only good checkpoint is p9941_OLD, or if an empty or badly cut p9941 is beside that one.
- Two folders may go on with the same job. You aren't told to stop either if both queue it, if one runs it and the other queues it, or if one has only reached the other's earlier save. And if one copy is running, you may not be told to check the process of another that's stalled.
- You're told "No valid checkpoint was found" if the second pass can't read the only good one, as when it's being rewritten or its folder has been renamed. So survey an unknown job again before you start it over.
- A better checkpoint is missed, with no warning, if it's only reached by a link with a name such as p9941.best.
- The checksum can't show that the arithmetic was right, and it doesn't cover the candidate. A checkpoint can be recommended for another number if the k, b or c of k\*b^n+c is damaged, or if n is and the file's name doesn't give it.
- A second PRP test of a number is shown under the first if all its checkpoints are damaged.

### Slowness
- Thousands of lock files in one folder take minutes. With a lock file beside each checkpoint, 1,000 took 3 seconds, and 3,000 took nearly 2 minutes.
- If a file server takes a write lease during a pass, as Samba and NFS do, the survey breaks it by opening the file, and waits for up to 45 seconds. It also waits for a lease that another program is already breaking.
- Queues and results take memory for their longest line, and about 75 bytes for each different job that they name.

## What's proved
The compiler checks that the program takes no lock, changes no file and runs nothing but `readlink`, whose own behavior is only tested. The rest is proved for runs that finish. Some of its terms are explained under [Details](#details).

### Checkpoints
These hold for a file that doesn't change while it's read.
- A checkpoint is called valid just when its header and residues are whole, nothing follows them, its checksum is right and its iteration is within its candidate's limit. Its job and iteration are then those in its bytes. One of an unknown version is always reported as that.
- This is agreement with src/layout.stet, which may not be mprime's real layout.
- For base 2, the limit on its iteration is the number of bits in k\*2^n. For other bases the limit is only tested.

### Locks and folders
- If the lock list is understood, a file counts as write-leased just when a line of it says so. It counts as locked just when a line says so or an open file is seen to hold its lock, whichever processes have ended. That real lists are read whole and understood is only tested. The kernel gives no snapshot of a long list, so a lock could be missed if others are being dropped by the dozen.
- In each folder that's scanned, a file is given just those of these locks that are on its inode, on its device or its mount's.
- A file that's named like a lock file is never opened, unless it's a .pid file that isn't locked. Nor is any file that the list showed as write-leased when the pass began.
- Every other regular file in a scanned folder is examined. Just the checkpoints that are found are recorded, under their own names, and any that's named for another exponent is listed apart. A failure to read a file is recorded, unless it has gone.
- A failure to read a .pid file is recorded too, and no other kind of file is taken to name a process.

### The report
These hold given what the two passes recorded. A .pid file that's in use counts as a held lock here. Telling which are in use is only tested, so it isn't proved that a live program's jobs are never called abandoned (see [Limits](#limits)).
- Just the jobs with a checkpoint in either pass are reported, once each, whatever the queues and results say. Each is shown with the folders that held it, those that list it in their queue and either run another job or hold or may hold a lock for it, and no other. It's called duplicated just when the second pass saw it in two folders or more.
- A damaged PRP checkpoint never adds a job, if both passes find a valid PRP checkpoint of its candidate. A valid checkpoint is never moved to another job.
- A job's state in each folder is the one in the table of states.
- A copy that held a lock in the first pass and holds none in the second is unknown, even with a .pid file in doubt. So it's never the copy that you're told to leave running.
- As a whole, a job takes the first of running, unknown, stalled, queued and abandoned that any copy has, unless it's finished.
- It's finished just when every copy is abandoned and a result matches its candidate and test. Whatever its state, if a result matches, the path and line of one that does are given.
- With only lock files that are leftovers or in doubt, a job is never stalled or queued, and is only running if a valid checkpoint is ahead of one from the first pass.
- A job is only running if it has a valid checkpoint that the first pass saw nowhere.
- A job is only abandoned or finished if every folder with a checkpoint of it was read in full, and those checkpoints didn't change. Any lock there that's held or in doubt has to be named for another job, as p2281.lock is beside p2281. A folder that only queues the job may have gone unread.
- A job is never abandoned or finished while it's in the queue of a folder where another job is running.
- Unless the job is finished, the advice gives the path and iteration of a valid checkpoint for that exact candidate and test, which is as far along as any in the second pass. No queue or result changes which. It says that there's none just when there's none. "Resume" comes with a caution unless the job is abandoned.
- A checkpoint that's named for one exponent, by `p` and digits alone as in p9941.bu, is never recommended for another.
- "Leave it running" is only said of a running copy with a checkpoint that's as far along as the best, and that the first pass saw nowhere. You're only told to stop the others if it's the only such copy, and either it holds a lock or no copy does.
- "Leave it queued" is said just when the job is queued and all its queued folders are ready. Then every folder that queues it and holds a lock for it is ready, so the job's checkpoints with starting names there are as far along as any. That leaves out a file whose job can't be told, such as an empty p9941.
- What's printed is the report of the two passes, with each job's heading, advice and folders. The exit code is then 0 just when neither pass recorded anything as unread, or a link that may hide a folder.

## What's only tested
The tests cover these jobs, and no proof does:
- The survey walks the given folders and their subfolders, each once, hands each scan the lock list and its mount's device, and keeps its result. A model test goes from a simulated disk to the report, and others fail each disk call of either pass in turn.
- It finds the open files that hold a lock, and names their processes. It also finds the locks on deleted files, and records each under its name in its folder.
- It reads the id in a .pid file, and tells from /proc whether the file is in use, in doubt or a leftover. A .pid file changes no state in a folder that has none.
- It chooses the job that a damaged checkpoint is shown under, and moving it there changes nothing else.
- It reads queues and results. That covers which files are read, which job each line names, its line number, which work comes first in a section, and that the result named is the first one.
- It counts a folder as unread if one above it couldn't be read.
- It tells which names look like lock files or checkpoints, warns of links, and waits between the passes.
- It tells a running copy's own saves from a backup that was copied in meanwhile.
- It writes the rest of the report. That covers which copies it says to check, the wording of the cautions, the reasons, the lines for single files, the percentages, the counts, and escaping odd characters.

Once a deleted file's lock or a .pid file is recorded, the proofs cover it like any other lock. Btrfs, containers and other users' processes are only tested on a simulated disk.

The scripts in test/ run the built program on real flock, POSIX and OFD locks, including those on deleted files and those whose taker has ended. They also try a real lease, .pid files that name real processes, a list of 2,000 locks, lists that keep changing, 6,000 checkpoints, one of 512 MiB, and the example above. A seccomp filter kills the program at any lock call, and test/real_locks.py watches by inotify that it changes nothing and opens no lock file but an unlocked .pid file. The scripts fail if those can't be set up, and use strace as well where it works.

## Details
### Checkpoints
The survey reads Lucas-Lehmer (version 1) and PRP (versions 1 to 7) save files, under any name but a lock file's. Other work, such as P-1 and ECM, isn't surveyed.

A checkpoint is damaged if it's cut short, has extra bytes or an empty residue, or has the wrong checksum. That's a 32-bit sum of the iteration, the test's settings and the residues. It's also damaged if its iteration is over the number of bits in k\*b^n, though in a base other than 2, one that's just 1 over may pass.

If a file's name up to its first dot is `p` and digits alone, as in p9941.bu or p0009941, that number has to be the exponent in its header. If it isn't, the file belongs to no job and is listed apart, which leaves the exit code alone.

A damaged PRP checkpoint's base and residue type may be damaged too. If a pass finds valid PRP checkpoints of its candidate, in any folders, and none has those settings, it belongs to the job of the first that's found.

A checkpoint has advanced if it's ahead of the one that had its name. In a folder that was read in full, it has also advanced if it's ahead of all the job's earlier ones there. One that the first pass saw anywhere is no sign of work, since it may only have been moved or copied.

### Locks and links
A lock's line names each process that's seen to hold it through an open file, and any that the lock list, /proc/locks, names and that's still alive. The survey never names itself. If that leaves none, the lock is still held, by `an unnamed process`.

A held lock on a deleted file counts as if the file still had its name, and shows as `mprime.pid: deleted, but locked by process 123`. The survey finds these in what /proc shows of other processes' open files, and never opens them. It gets their names from `readlink`.

A link that leads to a folder which the survey doesn't otherwise cover is named on standard error, but changes no job's state.

### .pid files
A program may only write its process id to a file, and lock nothing. So each pass reads every regular file whose name ends in `.pid`, unless it's locked. The file gives an id if it has at most 32 bytes, which are decimal digits, perhaps with spaces and line ends around them. One that's unreadable or write-leased leaves its folder unread.

Ids are reused and folders get copied, so a live process with that id needn't be the one that wrote the file. The first row that fits decides:

| The process | The file is | Its line |
|-|-|-|
| has ended, or is a zombie | a leftover | `leftover lock file, not held` |
| has the folder as its working directory, or has the file open, even if it's stopped | a held lock | `not locked, but in use by process 123` |
| started over 2 seconds after the file's date | a leftover | `leftover lock file, not held` |
| uses or locks another surveyed file of that name, so that this is a copy | a leftover | `leftover lock file, not held` |
| is any other, such as one that works from elsewhere, or another user's | in doubt | `not locked, and process 123 is alive but may not have written it` |

A file that's in doubt keeps its jobs, and those in its folder's queue, from being abandoned or finished. But it makes none stalled, queued or running. They're unknown, unless another lock is held, or a checkpoint advanced in a copy that held no lock in the first pass.

### Results and queues
The second pass reads these files in each folder, and silently skips lines that it doesn't understand. They add no job to the report. One that's unreadable, write-leased or a link leaves its folder unread, as such a checkpoint does.

| File | What counts |
|-|-|
| results.txt | `M9941 is prime!`, or `M9941 is not prime. Res64: ` and 16 hex digits, at a line's start or after a space. These are Lucas-Lehmer results. |
| results.json.txt | A line that's one JSON object, with `status` "C" or "P", `worktype` "LL" or "PRP-" and the base, and either `exponent` or `k`, `b`, `n` and `c`. For PRP, `residue-type` has to match if it's given. With `known-factors`, it matches nothing. |
| worktodo.txt | `Test=` or `DoubleCheck=` and an exponent. `PRP=` or `PRPDC=` and k,b,n,c, then perhaps two ignored fields, then perhaps the base and residue type, without which any match. With quoted factors, it matches nothing. An assignment id, an `FFT2=` field or both may come first. |

A queue's sections start at its top and at each `[Worker #N]`. Any line that begins with letters or digits and then `=` is work. A job is only queued if it's never a section's first work.

A folder whose queue lists a job is shown under that job, even with no checkpoint of it, if it holds a lock for the whole folder or has a .pid file in doubt for it. It's also shown if another job is running there. Where the job would have been abandoned in that folder, it's then `unknown (its queue lists it, and another job is running there)`. This counts as no lock, and makes nothing stalled, queued or duplicated.

A job's *starting names* are `p`, a digit, and then only digits, capitals and underscores. A queued folder is *ready* if the job has a checkpoint there with such a name, and all that it has with such names are valid and as far along as the best. If all its queued folders are ready, a queued job's advice is to leave it queued. Otherwise it names the folders in which to put the best checkpoint before its turn comes.

## Changing the program
NOTES.md has the rules that must always hold, and the smaller ones that this page leaves out. A change has to pass `stet prove --thorough` and `stet test --thorough --scripts`.

A survey goes through the modules in src/ in this order:
1. `scan` makes a pass. It learns who holds what from `locks`, `open_files` and `processes`, has `visit` record each folder, and then applies `corrections`. The records are in `passes` and `lock_files`.
2. `activity` compares the two passes, and gives each copy its verdict from one table.
3. `survey` gathers each job's copies and picks its best checkpoint, and `advice` decides what to do about it. `guarantees` has the proofs that span these steps.
4. `report` puts that into words.

The tests that run the whole program on a simulated machine are in src/main.tests and src/scenes/.
