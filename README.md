# seats

`seats` shares a team's software licenses between its jobs on one Linux machine. Start each job through it, naming the engineer and the features that the job needs. It waits for its turn and until it can cover them all, takes the least wasteful slots and runs the job. There's no daemon: a slot is a locked file, so the kernel frees it when its last run ends, even after a crash.

## Using it

Build it with `stet build`, and put tmp/main on your PATH as `seats`. A *pool* is a folder with a licenses.json:

```sh
mkdir pool
cat > pool/licenses.json <<'END'
{"allowances": [
  {"name": "heat", "features": ["thermal"], "count": 2, "interactive": 1},
  {"name": "pack", "features": ["thermal", "aging"], "count": 1, "sharing": "engineer"}
]}
END
export SEATS_POOL=$PWD/pool                       # or pass --pool

seats run -e ann -n thermal -n aging sleep 4 &    # takes the bundle
sleep 1
seats run -e ann -n aging echo "shares Ann's slot"
seats run -e bob -n aging echo "waited for it" &
sleep 1
seats status                                      # who holds what, and who is waiting
wait
seats report                                      # or: seats report --since 2027-01-01
```

The report puts the worst shortage first. A job that was short of two features counts toward both. ALONE is the time when nothing else was short, which is the best guide to what to buy. However many jobs wait, each one's blame leaves a feature within 1 s of that shortage's end, and goes to what's then short.

```
FEATURE  CAUSE       WAITED   ALONE    JOBS  LONGEST
aging    all in use  0:00:03  0:00:03  1     0:00:03
```

| An allowance's key | Meaning |
|-|-|
| `name`, `features` | Each of its slots covers one copy of all these features |
| `count` | How many slots were bought |
| `interactive` | How many of those are set aside for interactive jobs. The default is 0 |
| `sharing` | Which runs may share a slot: none (`off`, the default), one engineer's (`engineer`), or one engineer's in the same study (`study`) |
| `per_engineer` | The most slots of it that one engineer may have at once, not counting places set aside. The default is no limit |

| An option of `run` | Meaning |
|-|-|
| `-e`, `--engineer NAME` | Whose job it is |
| `-n`, `--need FEATURE` | A feature that it needs. Repeat it for each, up to 16 |
| `-s`, `--study NAME` | The study that it's part of |
| `-i`, `--interactive` | It may use the places set aside, and the terminal. Any other job is a batch job |
| `-w`, `--max-wait TIME` | Give up after this long, such as `0s` or `2h` |
| `-t`, `--max-run TIME` | End the job once it has run for this long, which must be more than zero. The default is no limit |

`run` exits with the job's code. Its own are 123 if the job reached its `--max-run`, 124 if it gave up waiting, 125 for a bad pool or a request that can never be met, 126 or 127 if the program can't be run or found, and 2 for a wrong command line.

**Waiting jobs take turns,** in the order that `status` lists them. Each rule breaks the ties of those before it:
1. Interactive before batch.
2. The job whose engineer now has the fewest slots with a feature that it needs. A shared slot counts once.
3. The job whose clock has run longest. A job's clock starts when it arrives, and again whenever its engineer starts another job with a need in common.
4. The job that arrived first.

Of the jobs that have a cover now, the first starts, and then the order is worked out again. A new job takes its place in that order. It starts even with `-w 0s` if a cover is left after those ahead have had theirs, and otherwise their slots count as taken. A waiter that's killed or suspended is passed over within 2 s, and has its place again once it's resumed.

**A limit** binds batch and interactive jobs, even when nobody else is waiting. It never prevents joining a slot or taking a place that's set aside, and lowering it stops no job. A job that would have a slot but for a limit waits `at the engineer's limit`. More copies wouldn't shorten that wait.

**A job with several needs can still be overtaken,** for as long as they're never all free at once, since nothing is kept free for a job that can't start. Limits leave room for it. Here two engineers' sweeps can take only four of each five slots, so a third's `-n thermal -n aging` starts at once:

```json
{"allowances": [
  {"name": "heat", "features": ["thermal"], "count": 5, "per_engineer": 2},
  {"name": "chem", "features": ["aging"], "count": 5, "per_engineer": 2}
]}
```

**A batch job that wants the terminal,** as for a password or a pager, could never go on. When its first process is stopped for that, by SIGTTIN or SIGTTOU, `seats` says so and sends it TERM. Whatever is left 3 s later is killed, and `run` exits with 126. A job that's stopped by Ctrl-Z or SIGSTOP is left alone.

**An interactive job may make its own process group,** as `timeout` does. Typing, Ctrl-C, `Ctrl-\`, Ctrl-Z and `fg` then work as they do at a prompt without `seats`, and its caller has the terminal back once its first process has ended.

**A job that runs too long** is ended within 1 s of its `--max-run`, along with whatever it left in the background. `seats` says so and sends all of its processes TERM, so that they can save their work. Whatever is left 3 s later is killed, and `run` exits with 123, however the job answered. Time spent waiting for licenses doesn't count. Nor does time spent suspended, by Ctrl-Z or by a SIGSTOP of the job's first process while its others are idle. A batch job isn't suspended just because the terminal has stopped what it left behind, as at a password prompt.

**Least wasteful** means the fewest features in newly taken slots, then the fewest such slots, and then the fewest features in the slots that are reused.

**You can edit licenses.json while jobs run.** None is stopped, and each goes on counting for the features that it was given, even if another allowance has them now. `status` shows when a slot counts for something other than its allowance's row.

**`kill -9` of `seats` leaves no solver uncounted,** because each job has a second process of `seats` that holds its slots too. An interactive job on a terminal has a *keeper*, which `ps` shows as `seats-keeper`. It kills the job's first process, and keeps the slots until the others have ended. Any other job has a helper process of Stet's, which kills all of it.

**For several users,** give the pool's folder to the team's group with mode 770 before its first use. What `seats` makes inside gets the same group and access. Keep it on a local disk, and never delete slots/ or tokens/ while jobs run, since their locks would go too.

## What's proved, and what's tested

**Deciding.** Given the allowances, and the records of the slots that were found taken, these are proved for every request, however licenses.json was edited before:
- No slot is opened beyond its allowance's count, and no job starts if that takes a feature that it needs over the copies bought in all allowances.
- A batch job never gets a place that's set aside, even by sharing. Nor does it start if batch jobs would then have more copies of a feature that it needs than those that aren't set aside.
- No slot is opened that takes its engineer over the allowance's `per_engineer`.
- A job joins a slot only if today's terms let it share with every run that's in it.
- A slot is counted for at least the copies that its runs use.
- A grant covers every need, and no other cover within these rules is less wasteful.
- A request is found short only if some feature has no slot for it. Exactly those features are named, each with its true cause.
- A job is told that it "can never get" a feature if an empty pool couldn't serve it either, and only then, so never for a limit. Once it has begun to wait, a bad pool doesn't turn it away, as it does a new job. That it gives up only at `--max-wait` is only tested.

The rules on joining and counting a slot rely on its record listing every run that entered it. Writing and reading that record is only tested.

The rules on waste and shortages leave out two kinds of slot, which arise only while a job from before an edit is running: one with a feature that would go over the copies allowed, and one that was opened before its allowance gained a feature that the job needs.

**Taking turns.** Given the queue that a job has read, these are proved:
- It doesn't start while a job that's ahead of it by the four rules has a cover, if one allowance could serve both.
- If it has a cover, it waits only when another job that has one too is ahead of it or level with it. So a job with no cover holds up nobody.

Keeping the queue is only tested: who is in it, who is passed over, restarting clocks, and waking the next job. So are the order in `status` and what's left for a job after those ahead. The claims take the count of an engineer's slots for rule 2 from the code. src/forecasts.tests checks it, the order and what's left against a slow model.

**Holding.** These are proved too:
- An attempt that comes up short takes no slot. One that succeeds has locked the file of each slot that it was granted, and that slot's *token*, an empty folder that keeps it taken too.
- A job starts only under the hold that was granted to the engineer, study, needs and kind on its command line, and it's passed each of those tokens. That it can't change the pool through its descriptors is only tested. For a job with a keeper, what's proved is that the keeper's orders name just those slots, and that it locks and passes on each slot in its orders. Handing over the orders is only tested.
- The wrapper keeps those files open, and unlocks none, until it has seen the job or its keeper end. If it finds that the keeper or Stet's helper ended before the job did, it also waits for the processes that were left behind, unless it fails to list them. Otherwise it waits for none that it has adopted. Finding that out, and the helper's own waiting, are only tested.
- A keeper that has started or taken over its job doesn't return until it has seen the job's first process end and has then found no other, unless it fails to list them. If it restarts itself to hand over the terminal, its new orders have the same slots and the time that was left, and start no second job. That it outlives its wrapper, with its locks, is only tested.
- A job is ended for wanting the terminal just when it's a batch job whose first process was seen stopped by SIGTTIN or SIGTTOU, unless it has run out of time. The message, the signals that end it, the 3 s and the exit code are only tested.
- None of the wrapper's own messages is printed while it has the pool locked.

None of these says that a slot is freed promptly, or that `seats` waits for and ends only the job's own processes. Both are only tested.

**Ending a job for its time.** `seats` looks at a job every so often, and adds up the time that it has used. Given what each look found, these are proved:
- A job is timed against the `--max-run` on its command line, and only once it has been started, so never while it waits. Handing the limit to a keeper is only tested.
- The time used is never more than the time that has passed. The time between two looks is left out if either found the job suspended.
- The time between two looks counts in full if both found the job running, unless they were over 1 s apart or `seats` itself was resumed between them. That it counts while the first process is stopped and others work on is only tested.
- When `seats` checks the time used, it decides on TERM just if that has newly reached the limit, so never for a job with no limit. It decides on KILL just if 3 s have passed since then.

That a job really is ended, with nothing left 5 s after its limit, is only tested. So are making the looks and checks, telling whether a job is suspended, sending the signals to all of its processes, taking over from a killed `seats`, the message and the exit code.

**Reporting.** These are proved:
- A wait is blamed only on shortages that the job found, that it would have once those ahead had started, or that it read in the *bulletin*, where whoever looks at the pool tells every waiter what it's short of.
- Given the time since a job last had news, a shortage that it then finds to be over is blamed for at most 1 s of that.
- Each wait that's read back counts as one job for each of its shortages, and for no other. It doesn't count if it began before `--since`.

That a wait is recorded at all is only tested. So are what the bulletin says and how soon it's read, the other times, the order of the report's rows, the saved log and reading the `--since` date.

The proofs stop at the operating system, and they don't rule out a crash. These are only tested: finding which slots are taken, the locks themselves (so that simultaneous jobs don't collide, and a shared slot lasts until its last run ends), following a job's processes, signals and the terminal. src/pool_model.tests checks random jobs and edits against the runs that are really there, and test/edits.py rearranges the purchase under real jobs. That allowances have different names is checked whenever licenses.json is read. slow/crowds.py times 1,000 queued jobs, and isn't part of `stet test`. File modes are tested, but running as different users isn't.

## Limits
- If both of a job's `seats` processes are killed, a process that the job started may run on. It then keeps the slot only if it has the descriptors that it inherited, which Python's `subprocess` closes by default. `kill -9 %1` reaches a wrapper and its keeper together, along with all of the job but what has left their process group.
- Once a job's keeper or helper has been killed, the wrapper can't tell the job's orphans from those of a process that it already had, as after `helper & exec seats run ...`. So it counts any that's newer than the job as the job's: it keeps the slots for it, passes signals on to it and ends it at `--max-run`.
- A suspended wrapper or keeper keeps its slots until it's resumed or killed, even if its job has been killed meanwhile.
- There's no daemon, so a process that SIGSTOP catches during a look at the pool holds up everyone until it's continued or killed. Their looks then take about 15 s to fail, even under a shorter `--max-wait`. A new job has no place in the queue until it has had a look.
- A waiter that has just been suspended keeps its turn for 1.25 s, and a job that competes with it waits that out, even under `-w 0s`. One that the machine doesn't run for that long is passed over until it does.
- `3>/dev/null` doesn't reach the job. A descriptor above 2 that's open on a folder or on a device other than a terminal counts as free, so a token may take its place, even that of an outer `seats run`'s token. A write to a token fails and changes nothing, whether by `>&3` or by a name such as `/dev/fd/3`. Redirect inside the job instead: `seats run -e ann -n thermal sh -c 'exec "$@" 3>/dev/null' sh solver input`.
- If the terminal stops some other process of a batch job, but not its first, the job keeps its slots until it's interrupted or reaches its `--max-run`. Linux doesn't show what stopped a set-id program such as sudo, so a job that has left only those behind, all stopped, counts as suspended.
- Only one process group can have the terminal. So once an interactive job with a group of its own has used it, the keys no longer reach a script or a pipeline around `seats`: Ctrl-C ends just the job, it takes a second Ctrl-Z to get the prompt, and a pager in that pipeline is stopped. Such a job waits up to 0.1 s for the terminal, and a read that ignores SIGTTIN fails until then. Its keeper restarts itself once, and a signal in those few milliseconds kills the keeper.
- A job that wants the terminal is ended only once the message has been written, so a standard error that's blocked, as by Ctrl-S or a full pipe, puts that off.
- If a batch job's helper is killed while the job is suspended, `fg` doesn't resume what's left of the job. It stays counted until it's killed, or is sent SIGCONT and ends.
- `--max-run` stands still while the wrapper is suspended, even if some of the job runs on, as it does if it ignores Ctrl-Z or has a session of its own, or if only the wrapper was sent SIGSTOP. A SIGSTOP of `seats` in the job's last 3 s can put off the kill. So can the terminal, if an interactive job uses it from the background then, since that stops `seats` too.
- A job with `--max-run` is looked at every 0.1 s, for about 0.006 of a core. So each suspension may give it up to 0.2 s more, and one that falls between two looks may count. A job of 5,000 processes is gone within 1 s of its TERM, or within 4 s if it ignores that.
- It needs /proc, and `--max-run` needs /proc/PID/task/TID/children there. A process that `seats` may not signal, as under sudo, isn't ended.
- The first version of `seats` didn't record a slot's features and runs, so let its jobs end before you edit licenses.json. It treats the pool as bad while a newer version's job holds a slot.
- Versions before tokens take a slot for free once the wrapper of a newer version's job, and any keeper, has been killed. Their own jobs can still overwrite a slot's record.
- Waiters of the version before turns take any slot that they find free. That version treats a pool with `per_engineer` as bad, and a wait `at the engineer's limit` as a damaged record, so let its waiters start before you add a limit.
- 1,000 queued jobs of 0.2 s pass through four slots in 54 s, with or without limits. While they wait, they use about 0.8 of a core, and `status` takes about 0.02 s. That speed needs a disk that can hold named pipes.
- The search for a cover is exact, and others wait while it runs. A new job repeats the searches of those that are about to start ahead of it. So does the bulletin, for about 0.02 s. Where that isn't enough it's written less often, and some waiting may be blamed on nothing. Sixteen needs take 0.02 s among all 120 of their pairs, 0.2 s among 200 overlapping bundles and up to 2.5 s among 1,000, each in under 20 MB.
