# Reviews

## 2027-01-08, at b73e2ee
I read the code, and ran the built program on real processes, locks and leases. Below, each run surveys `work`, checkpoints are valid Lucas-Lehmer ones for the exponent in their names, and the exit code is 0, unless it says otherwise.

These gave right answers:
- Odd .pid contents, at and over 32 bytes, and a program that's restarted or whose folder is renamed during the wait.
- Names with line ends, bytes that aren't UTF-8 or " (deleted)", and folders that are nested, repeated or reached by a link.
- A queue with a byte-order mark and CR LF, results that are cut short or only look like results, and 300 MiB lines.
- 5,000 copies of a job, 200,000 other files, an empty environment and a closed standard input.

I didn't try other users, containers, Btrfs, network folders or real mprime files.

### Bugs, worst first
1. **A .pid file in doubt makes a copy that has quit look running, and I'm told to stop the only live one.**
   - Input: work/a has p9941 at 100, a process that holds a flock on `lock`, and a leftover mprime.pid, dated today, that holds `1`. work/b has p9941 at 50, and no lock. During the wait, work/a/p9941 goes to 200 and that process ends, and work/b/p9941 goes to 150.
   - Right: work/a is unknown, since a running copy's lock "is still held if it had one", and a file in doubt "makes none stalled, queued or running" (README.md, and rule 2). That's the answer without mprime.pid, along with "Resume from work/a/p9941".
   - Got: `work/a: running` and `Leave it running in work/a, and stop the others`, after which nothing would be working on it. With no work/b, the dead job is `running`, with `Leave it running`.
2. **If one program works in two folders, the second one's jobs are called abandoned.**
   - Input: a process whose working directory is work/a writes its id to work/a/mprime.pid and work/b/mprime.pid, and closes both. It keeps work/b/p9941 and work/b/worktodo.txt open. That queue has `Test=9941` and `Test=2281`. work/b/p9941 goes from 100 to 200 during the wait, and work/b/p2281 stays at 100.
   - Right: M2281 is queued, or at least unknown. The ticket's first "must hold" (rule 13) rules out abandoned. README.md lists this as a limit, but the owner hasn't accepted it.
   - Got: M2281 is `abandoned`, with `Resume from work/b/p2281`, no caution, and `mprime.pid: leftover lock file, not held`. Surveying work/b alone gives unknown.
3. **A healthy job that's caught in the middle of a save is to be stopped.**
   - Input: work/a holds a lock, and has p9941 at 100. By the second pass it has p9941.bu at 100, p9941 at 200, and a whole p9941.write at 300 that it's about to rename.
   - Right: "Leave it running". It's the only copy, and it saved the best checkpoint itself.
   - Got: `Resume from work/a/p9941.write, at iteration 300 (3.0%); stop the running copy first.` A process that saved this way nonstop got that advice in 245 of 1,500 surveys. It would be rare with a save every 30 minutes.
4. **A checkpoint far past the end of its test is recommended.**
   - Input: two PRP checkpoints of 2\*5^1000-1, which has 2,323 bits, with right checksums. work/a/p2_1000 is at 2,000, and work/b/p2_1000 at 3,000.
   - Right: resume from work/a. The other "has an iteration that its candidate is too small for", so it's damaged (NOTES.md, and rule 4).
   - Got: `Resume from work/b/p2_1000, at iteration 3,000 (129.1%).` In base 2 the excess is tiny: M9941 at 9,942 is recommended over one at 9,000, though its test has 9,939 squarings.
5. **Thousands of leftover lock files in one folder take minutes.** Few volunteers would have so many.
   - Input: work/a has p100000 to p102999, each with an empty p100000.lock and so on beside it, and the wait is 1ms.
   - Right: a few seconds at most. It takes 0.14 s without the lock files.
   - Got: 110 s. With 2,000 jobs it's 38 s, and with 1,000 it's 3.4 s.

### For the owner to decide
I saw each of these. Most are named in README.md or NOTES.md, or follow from a ticket, but each could hurt.

Live work is called abandoned, with no caution:
- A program that locks nothing has its mprime.pid deleted, even if it still has the file open. Rule 13 makes no exception for that.
- A second start in the same folder writes over mprime.pid and exits, while the first works on. README.md doesn't name this one.
- A program has changed to another directory, and its .pid file is dated 10 s before it started, as if the clock had been set forward. Having its checkpoint open doesn't help. With a true date it's unknown, where the ticket says stalled (the open question in NOTES.md).
- A deleted lock file's lock is kept only by a memory mapping.
- work/a is live and queues M9949, whose only checkpoint is in work/old, and work/a's mprime.pid or worktodo.txt is write-leased. The exit code is 1, but the warning only speaks of "more jobs or better checkpoints".

Dead work looks live, despite rule 2:
- A `cp -al` backup of a folder with a held lock is stalled, even for a job that only the backup has.
- A .pid file dated 2001 makes its jobs stalled if an unrelated process has its id and its folder.
- A recent leftover that names a kernel thread, such as 2, is in doubt, so its jobs stay unknown.

The advice may waste work:
- A queued folder has p9941_OLD at 9,000, and a p9941 that's empty or cut to 60 bytes. The advice is "Leave it queued", despite rule 11, and p9941 is only listed apart. Cut to 66 bytes, it gets "put it in place".
- Two live folders both queue a job, or one runs it while another queues it. It's called duplicated, but the advice is just to leave it.
- A running job saves p9941 at 200, and then an interim p9941.001 at 250. I'm told to stop it, as if that file had been copied in.
- An abandoned double check, with `DoubleCheck=` in its queue, is finished if any folder has the first test's result.
- A link named p9941.best, to a further checkpoint outside the folders, is passed over with no warning.
- A p9941 whose k is damaged is recommended for "3\*2^9941-1 Lucas-Lehmer", though that test is only for Mersenne numbers.
