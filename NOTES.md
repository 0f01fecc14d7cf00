# Notes

README.md explains the terms. Here a slot that's set aside is also called a *place*, a waiting job is a *waiter*, and each of its tries for a cover is a *look*.

## Rules that must always hold
1. We never use more copies than we bought.
2. A waiting job holds no part of its request, and a job starts only with all of it.
3. A slot, shared or not, stays taken while a process of any of its jobs lives. It's free soon after the last has gone, however that ended, except that a suspended job keeps its slots.
4. Killing the one `seats` process that a person started never leaves a solver running uncounted.
5. A batch job never gets a place that's set aside for interactive work, not even by sharing it.
6. A slot is shared only by one engineer's runs, and only where its terms allow.
7. No start takes an engineer over a limit.
8. A job gets the least wasteful cover within the limits. When it has one, it waits only for jobs ahead of it that have one too, so a job that has no cover never keeps another from starting.
9. No job takes a slot that one ahead of it was ready to start on.
10. The report blames a wait only on the features that were short at the time. However many jobs wait, it blames none for over 1 s after its shortage has ended.
11. A job that was only suspended is never ended for it.
12. No job is ended for its time before it has used that up. Waiting for licenses and being suspended use none of it. The exceptions are in README.md's limits, under [Time limits](README.md#time-limits).
13. Nothing of a job is left 5 s after it has used up its time. Its exceptions are under [Time limits](README.md#time-limits) too.
14. Nothing that a job writes to a descriptor that it inherited changes what the pool knows.
15. Unless one of its own two processes was killed, `seats` never signals or waits for a process that the job didn't start. So it doesn't pass Ctrl-C or Ctrl-Z on to a script or a pipeline around it.

## Other rules

### Slots and the pool
- A run is one copy of each feature that it names, and naming one twice is refused.
- The engineer's name and `--interactive` are taken on trust, and names are compared exactly.
- An allowance's lowest-numbered slots are the ones set aside. An interactive job fills those first, and may then take any other.
- A run lasts until all of its processes have ended, even ones that it left in the background. A process that the wrapper already had, such as the tee in `> >(tee log)`, isn't one of them, and nor is any that such a process starts.
- Slots above a lowered count still count until they end, and can't be joined.
- A slot counts as a copy of each feature that it was opened with, against all the allowances that have that feature now. If the terms no longer let its runs share, it counts once for every run that it has had, even those that have ended, so there rule 1 comes before rule 6. Nobody gets a slot, even by sharing, while one of its features is over the purchase. `status` shows when a slot counts for something other than its allowance's row.
- A slot that has had a batch run counts among the batch jobs' copies until it's free, whatever its number.
- A job can't join a slot if it needs a feature that the allowance gained after the slot was opened, even if it could get that one elsewhere. If sharing is by study, it can't be joined once it has had a run of another study, even one that has ended.
- While an allowance that's in use is missing from licenses.json, the pool is treated as bad, so that a rename can't double it. So it is if two allowances have the same name.
- A licenses.json that's a symbolic link is refused, as is any link inside the pool, since the whole team can write there. The pool's folder may be one.
- What `seats` makes in the pool gets the folder's group and access.
- A pool that can't be read or written counts as bad. A waiter whose request becomes impossible fails.

### Turns and limits
- The order is worked out again after each start, and a new job is ranked with the rest. It starts even with `-w 0s` if a cover is left after those ahead have had theirs, and otherwise their slots count as taken.
- A waiter that's killed or suspended is passed over within 2 s, and has its turn again once it's resumed.
- A limit binds batch and interactive jobs, even when nobody else is waiting. It never prevents joining a slot or taking a place, and lowering it stops no job.
- An engineer's slots, for the order, include places set aside, count once if they're shared, and go by the features that each was opened with. For a limit, a place is set aside if its number is today.
- A job is `at the engineer's limit` only while a slot that it could otherwise take is free. If none is, the cause is what it would be for anyone. `"per_engineer": null` makes the pool bad.
- A job lets one that's ahead of it start first only if they could compete: one allowance could serve both, or two that have a feature in common could. Other jobs start in either order.
- A job that has only to let others start first prints nothing and doesn't give up, and `status` shows it as short of `its turn`. No feature is blamed for that time.
- Between its own looks, a waiting job is short of what it will lack once all the jobs that can start have. The report and `status` follow that within 1 s, and its messages at its own looks.
- `status` lists a suspended waiter, and a waiter of an earlier version, where the order would put them.
- Waiters keep their order while licenses.json is bad or missing, or the pool is locked. One whose look fails in any other way, as on a full disk, is passed over until a look works.
- If the queue's file is damaged, waiting jobs keep their times of arrival, and the order forgets their engineers' earlier starts.
- A waiting job looks again every 0.1 to 0.2 s, and down to every 10 s when the pool is crowded. It's woken sooner when its turn comes.

### The report
- The report includes waits that are still going on, or were given up or killed.
- If a waiter goes for over 1 s without news, as when it's suspended or the pool is locked, the rest of that time is blamed only on what was short both before and after. Nothing is blamed for such a gap if it lasts over 30 s, or if a look fails, as one does at a bad pool or at one that has been locked for 15 s.
- A job still runs if its wait can't be recorded, but those behind it don't wait for it. The report says how many damaged records it left out.

### The terminal and signals
- An interactive job has the terminal if the wrapper has one, wherever its streams go.
- If its first process makes its own process group, that group gets the terminal within 0.1 s, until that process ends or stops, and its caller then has it back. Typing, Ctrl-C, `Ctrl-\`, Ctrl-Z and `fg` work as they do at a prompt without `seats`. In a script or a pipeline, the group only gets the terminal once that has stopped one of its processes. The wrapper is stopped for as long as such a first process is, so that its shell shows that.
- TERM, HUP, INT, QUIT, USR1, USR2, TSTP and CONT are passed on to the job. A process in the wrapper's group gets INT, QUIT, TSTP and CONT only from the terminal. A group that an interactive job's first process has made is passed those. In a job that has the terminal, the others go to its first process, and once that has ended, to those that it left behind.
- A keeper ignores those signals if they're sent to it and not to the wrapper. `seats keep` is how the wrapper starts one, and isn't for people. `ps` shows it as `seats-keeper`.
- A job that doesn't have the terminal is continued after TERM, HUP, INT or QUIT, so that it can end even if it was stopped.
- Ctrl-Z does nothing where no shell could resume the job, as under `ssh -t` or in `$(...)`.
- While a batch job is being ended for wanting the terminal, it's continued each time that the terminal stops it again, and Ctrl-Z does nothing. An interactive job is never ended for that, even if it has no terminal.
- A batch job that's started from a terminal reads an empty input.
- A job inherits a token for each of its slots, in the lowest free descriptors, which all have to be below 66.

### Time limits
- `--max-run` has to be more than zero. The job is sent TERM within 1 s of it, and `run` exits with 123 however the job answers.
- For `--max-run`, a job is suspended while its wrapper is stopped, as by Ctrl-Z, even if some of it runs on. It's also suspended while its first process is stopped and its others are idle. Once the first has ended, all those that it left behind have to be stopped, and in a batch job none of them by SIGTTIN or SIGTTOU.
- At `--max-run`, every process of the job is sent TERM, even if it was left in the background, or has the terminal or a session of its own. Until the kill, any that's stopped is continued, and Ctrl-Z does nothing.
- A job that's already being ended, for its time or for wanting the terminal, isn't ended again for the other. The first reason gives the message and the exit code.
- `--max-run` still holds after one of a job's two `seats` processes is killed.
- A standard error that's blocked, or a terminal that would stop `seats` for writing, puts off the message about `--max-run`, and so the exit of `run`, but not the end of the job or the freeing of its slots.
