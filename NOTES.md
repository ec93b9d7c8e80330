# Notes

## Open questions
- **Which program wrote the checkpoints?** SPEC.md names none and comes with no sample. The survey reads the Lucas-Lehmer and PRP save files of Prime95/mprime, which have a simple additive checksum. Their layout was written from memory, and **hasn't been tried on a file from the real program**. Can the owner supply some?
- **How long is it between the passes?** A job that saves less often than that looks stalled. mprime saves every 30 minutes, so the default is 31.

## Rules that must always hold
1. The survey never takes a lock, even briefly, and never changes my files.
2. A leftover lock file alone never makes a job look running, or even stalled.
3. The checkpoint that I'm told to resume is the furthest valid one for that exact candidate and test, whatever the files' dates.
4. I'm never told to resume a damaged checkpoint, or to start over while there's a valid one.
5. Work is never called abandoned if its lock is held, if it advanced, or if its folder couldn't be read in full.
6. Every job in my folders is reported, and one that's in several folders is called duplicated.
