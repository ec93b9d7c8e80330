# Reviews

## 2027-01-08, at b73e2ee
I read the code, and ran the built program on real processes, locks and leases. Below, each run surveys `work`, checkpoints are valid Lucas-Lehmer ones for the exponent in their names, and the exit code is 0, unless it says otherwise.

These gave right answers:
- Odd .pid contents, at and over 32 bytes, and a program that's restarted or whose folder is renamed during the wait.
- Names with line ends, bytes that aren't UTF-8 or " (deleted)", and folders that are nested, repeated or reached by a link.
- A queue with a byte-order mark and CR LF, results that are cut short or only look like results, and 300 MiB lines.
- 5,000 copies of a job, 200,000 other files, an empty environment and a closed standard input.

I didn't try other users, containers, Btrfs, network folders or real mprime files.

### Bugs, worst first
1. **A .pid file in doubt makes a copy that has quit look running, and I'm told to stop the only live one.**
   - Input: work/a has p9941 at 100, a process that holds a flock on `lock`, and a leftover mprime.pid, dated today, that holds `1`. work/b has p9941 at 50, and no lock. During the wait, work/a/p9941 goes to 200 and that process ends, and work/b/p9941 goes to 150.
   - Right: work/a is unknown, since a running copy's lock "is still held if it had one", and a file in doubt "makes none stalled, queued or running" (README.md, and rule 2). That's the answer without mprime.pid, along with "Resume from work/a/p9941".
   - Got: `work/a: running` and `Leave it running in work/a, and stop the others`, after which nothing would be working on it. With no work/b, the dead job is `running`, with `Leave it running`.
2. **If one program works in two folders, the second one's jobs are called abandoned.**
   - Input: a process whose working directory is work/a writes its id to work/a/mprime.pid and work/b/mprime.pid, and closes both. It keeps work/b/p9941 and work/b/worktodo.txt open. That queue has `Test=9941` and `Test=2281`. work/b/p9941 goes from 100 to 200 during the wait, and work/b/p2281 stays at 100.
   - Right: M2281 is queued, or at least unknown. The ticket's first "must hold" (rule 13) rules out abandoned. README.md lists this as a limit, but the owner hasn't accepted it.
   - Got: M2281 is `abandoned`, with `Resume from work/b/p2281`, no caution, and `mprime.pid: leftover lock file, not held`. Surveying work/b alone gives unknown.
3. **A healthy job that's caught in the middle of a save is to be stopped.**
   - Input: work/a holds a lock, and has p9941 at 100. By the second pass it has p9941.bu at 100, p9941 at 200, and a whole p9941.write at 300 that it's about to rename.
   - Right: "Leave it running". It's the only copy, and it saved the best checkpoint itself.
   - Got: `Resume from work/a/p9941.write, at iteration 300 (3.0%); stop the running copy first.` A process that saved this way nonstop got that advice in 245 of 1,500 surveys. It would be rare with a save every 30 minutes.
4. **A checkpoint far past the end of its test is recommended.**
   - Input: two PRP checkpoints of 2\*5^1000-1, which has 2,323 bits, with right checksums. work/a/p2_1000 is at 2,000, and work/b/p2_1000 at 3,000.
   - Right: resume from work/a. The other "has an iteration that its candidate is too small for", so it's damaged (NOTES.md, and rule 4).
   - Got: `Resume from work/b/p2_1000, at iteration 3,000 (129.1%).` In base 2 the excess is tiny: M9941 at 9,942 is recommended over one at 9,000, though its test has 9,939 squarings.
5. **Thousands of leftover lock files in one folder take minutes.** Few volunteers would have so many.
   - Input: work/a has p100000 to p102999, each with an empty p100000.lock and so on beside it, and the wait is 1ms.
   - Right: a few seconds at most. It takes 0.14 s without the lock files.
   - Got: 110 s. With 2,000 jobs it's 38 s, and with 1,000 it's 3.4 s.

### For the owner to decide
I saw each of these. Most are named in README.md or NOTES.md, or follow from a ticket, but each could hurt.

Live work is called abandoned, with no caution:
- A program that locks nothing has its mprime.pid deleted, even if it still has the file open. Rule 13 makes no exception for that.
- A second start in the same folder writes over mprime.pid and exits, while the first works on. README.md doesn't name this one.
- A program has changed to another directory, and its .pid file is dated 10 s before it started, as if the clock had been set forward. Having its checkpoint open doesn't help. With a true date it's unknown, where the ticket says stalled (the open question in NOTES.md).
- A deleted lock file's lock is kept only by a memory mapping.
- work/a is live and queues M9949, whose only checkpoint is in work/old, and work/a's mprime.pid or worktodo.txt is write-leased. The exit code is 1, but the warning only speaks of "more jobs or better checkpoints".

Dead work looks live, despite rule 2:
- A `cp -al` backup of a folder with a held lock is stalled, even for a job that only the backup has.
- A .pid file dated 2001 makes its jobs stalled if an unrelated process has its id and its folder.
- A recent leftover that names a kernel thread, such as 2, is in doubt, so its jobs stay unknown.

The advice may waste work:
- A queued folder has p9941_OLD at 9,000, and a p9941 that's empty or cut to 60 bytes. The advice is "Leave it queued", despite rule 11, and p9941 is only listed apart. Cut to 66 bytes, it gets "put it in place".
- Two live folders both queue a job, or one runs it while another queues it. It's called duplicated, but the advice is just to leave it.
- A running job saves p9941 at 200, and then an interim p9941.001 at 250. I'm told to stop it, as if that file had been copied in.
- An abandoned double check, with `DoubleCheck=` in its queue, is finished if any folder has the first test's result.
- A link named p9941.best, to a further checkpoint outside the folders, is passed over with no warning.
- A p9941 whose k is damaged is recommended for "3\*2^9941-1 Lucas-Lehmer", though that test is only for Mersenne numbers.

## 2027-01-08, second review, at 054d8a4
The code hasn't changed since the review above, so its findings stand, and I looked elsewhere. The inputs below follow its conventions.

These gave right answers:
- Every single-bit flip, cut and zeroed tail of a small checkpoint of each kind, and 10,000 with wild headers. There was no panic, and only changes outside the checksum were called valid. But see bug 1.
- Files and folders without permission, pipes named like checkpoints, queues and .pid files, and dates from 1901 to 2445.
- Folders given with `.`, `..` or `//`, names that imitate escapes, 15,000 nested folders, and running out of descriptors.
- Odd waits, being stopped and continued, ignored SIGHUP, SIGINT and SIGCHLD, a full or closed output, and writing the report into a surveyed folder.
- 20,000 jobs in as many folders, 20,000 links, 15,000 locks with 50,000 files, 1,500 processes that share a lock, and a million results and queue lines. Each took under 10 s.

I didn't try other users, containers, Btrfs, network folders or real mprime files either.

### Bugs, worst first
1. **Damage to a PRP checkpoint's settings invents a job, and the real one is called abandoned while its lock is held.** Few bytes can do this, so it would be rare.
   - Input: work/a/p9941 and work/b/p9941 are version 4 PRP checkpoints of M9941, with base 3 and residue type 1, at 9,000 and 8,000. In work/a's, one bit is flipped, so that the byte at offset 60 is 7 and not 3. A process holds a flock on work/a/p9941.lock.
   - Right: one job, which isn't abandoned (rules 5 and 8). The checksum covers the base, and it's wrong, so nothing shows that a base 7 test exists. With the flip at offset 200 instead, there's one job, `stalled, duplicated in 2 folders`.
   - Got: two jobs. `M9941 PRP (base 3, residue type 1): abandoned` has `Resume from work/b/p9941` and no caution. `M9941 PRP (base 7, residue type 1): stalled` has the lock, and `No valid checkpoint was found.` With no lock, and a valid p9941.bu beside the damaged file, the invented job gets that advice too. A file that's all zeros from offset 56 invents `base 0, residue type 0`.
2. **I'm told to check the process that holds a lock, and given the id of one that has ended.** This is a usual way for a script to take a lock.
   - Input: work/a has p9941 at 9,000. In that folder, `bash -c 'exec 9>lock; flock -n 9; exec sleep 30'` is running, as process 2155.
   - Right: `lock: locked by process 2155`, or at least no wrong id. If I look up the one that's named and find nothing, I'll take the lock for a leftover, and resume beside a live program. Once `lock` is deleted, the survey does name 2155.
   - Got: `lock: locked by process 2156`, which was the `flock` command, and had ended before the survey. The same goes for a program that takes a flock, forks, and lets its parent exit. The state, stalled, is right.
3. **A backup's jobs stay unknown if the live .pid file has an OFD lock, or a script's flock.**
   - Input: work/a has p9941 at 100, and a process that wrote its id to mprime.pid there and holds an OFD lock on it. work/old has p2281 at 2,000, and a copy of that mprime.pid.
   - Right: M2281 is abandoned, with `mprime.pid: leftover lock file, not held`, since the process "uses or locks another surveyed file of that name" (README.md). That's the answer if it calls flock itself, or locks nothing.
   - Got: M2281 is `unknown`, with `process 2312 is alive but may not have written it`. It's the same with `exec 9>mprime.pid; flock -n 9; echo $$ >&9; exec sleep 60`.

### For the owner to decide
I saw each of these. They follow from README.md, NOTES.md or a ticket, but each could hurt.

Live work is called abandoned, with no caution:
- A program writes its id to mprime.pid and exits, leaving a child to work on in that folder.
- A program works in work/a, and keeps its .pid file in work/a/run, or its checkpoints in work/a/saves. The report doesn't show that .pid file at all.
- A held lock file is moved out of its folder, as when a file manager deletes it to the trash.
- work/a holds p9941.lock, but has no queue and no checkpoint yet, and work/old has p9941. The lock isn't shown.
- work/a holds a lock, and has a PRP p9941 of version 8, as after an upgrade. I'm told to resume work/old's at 1%. The exit code is 1, and the newer file is listed apart.
- A program with no lock and no .pid file is seen to advance one job, but the next in its queue is abandoned.

Dead work looks live:
- A copy in work/a saves, drops p9941.lock and quits, while another worker there holds p2281.lock and hasn't saved yet. With a live copy further behind in work/b, I'm told `Leave it running in work/a, and stop the others`. If p2281 exists, the advice is right.
- `flock work/survey.lock prime-survey work`, as from cron, makes the jobs directly in work look locked. A dead queue there gets "Leave it queued".

The advice may mislead:
- A checkpoint that was valid in the first pass is write-leased in the second, or is caught being rewritten in place, or the given folder has been renamed. The job is unknown, but the advice is a bare `No valid checkpoint was found.`
- Two locked copies go from 100 to 200 and from 200 to 300, and their saves at 200 are the same. The first is said to have "changed without advancing", and the advice is just "Leave it running", so both go on.
- work/a is stalled at 9,000, and work/b is running at 200. I'm told to stop work/b and resume from work/a, but not to check the process that holds work/a's lock.
- A queue that's saved as UTF-16 lists nothing, with no warning.

Nuisances:
- A write lease that another program is already breaking doesn't count as one. The survey opened that checkpoint, and waited 45 s.
- A link to a folder that's named p95, for Prime95, is taken for a checkpoint. The jobs beside it are unknown and the exit code is 1, even if I name the link as a folder too.
