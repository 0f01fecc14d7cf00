# seats

`seats` shares a team's software licenses between its jobs on one Linux machine. You start each job through it, and say whose job it is and which licensed features it needs. It waits until all of them are free, runs the job, and then frees them again. Its report shows which shortages caused the most waiting, so that you know what to buy.

## Terms
- A *feature* is something that's licensed, such as a thermal solver.
- An *allowance* is one purchase of a feature, or of a *bundle* of several.
- A *slot* is one copy of an allowance. It's a locked file, so Linux frees it even after a crash, and no daemon is needed.
- The *pool* is the folder that has the slots, and a list of the allowances in licenses.json.
- A *job*, or *run*, is a command's *first process* and every process that it starts. Its *wrapper* is the `seats run` that started it.
- An *interactive* job has a person at work. It may use the terminal, and the slots that are *set aside* for such work. Any other job is a *batch* job.
- A *cover* is a set of slots that has every feature that a job needs. A job with no cover is *short* of some feature.

## An example
Run this from the project's top. It takes about five seconds once the program is built.

```sh
stet build
mkdir -p tmp/demo/pool && cp tmp/main tmp/demo/seats && cd tmp/demo
export PATH=$PWD:$PATH SEATS_POOL=$PWD/pool       # or pass --pool
cat > pool/licenses.json <<'END'
{"allowances": [
  {"name": "heat", "features": ["thermal"], "count": 2, "interactive": 1},
  {"name": "pack", "features": ["thermal", "aging"], "count": 1, "sharing": "engineer"}
]}
END

seats run -e ann -n thermal -n aging sleep 4 &    # takes the bundle
sleep 1
seats run -e ann -n aging echo "shares Ann's slot"
seats run -e bob -n aging echo "waited for it" &
sleep 1
seats status                                      # who holds what, and who is waiting
wait
seats report                                      # or: seats report --since 2027-01-01
```

Ann's second job shares her slot, and Bob's waits three seconds for it. So the report says:

```
FEATURE  CAUSE       WAITED   ALONE    JOBS  LONGEST
aging    all in use  0:00:03  0:00:03  1     0:00:03
```

The worst shortage comes first, and a job that was short of two features counts toward both. ALONE is the time when nothing else was short, which is the best guide to what to buy.

## Setting up a pool
| An allowance's key | Meaning |
|-|-|
| `name`, `features` | Each of its slots covers one copy of all these features. |
| `count` | This many slots were bought. |
| `interactive` | This many of those are set aside. The default is 0. |
| `sharing` | No runs may share a slot (`off`, the default), or one engineer's may (`engineer`), or one engineer's in the same study may (`study`). |
| `per_engineer` | One engineer may have at most this many of its slots, not counting those set aside. The default is no limit. |

For several users, give the folder to the team's group with mode 770 before its first use, and keep it on a local disk. You can edit licenses.json while jobs run. None is stopped, and each goes on counting for the features that it was given.

## Running a job
| An option of `run` | Meaning |
|-|-|
| `-e`, `--engineer NAME` | The job is this engineer's. |
| `-n`, `--need FEATURE` | It needs this feature. Repeat the option for each, up to 16. |
| `-s`, `--study NAME` | It's part of this study, which is any name for related work. |
| `-i`, `--interactive` | It's an interactive job. |
| `-w`, `--max-wait TIME` | It gives up after waiting this long, such as `0s` or `2h`. |
| `-t`, `--max-run TIME` | It's ended after running this long, not counting time spent waiting or suspended. The default is no limit. |

A job gets the *least wasteful* cover. That has the fewest features in newly taken slots, then the fewest such slots, and then the fewest features in the slots that it shares.

Of the waiting jobs that have a cover, the first in this order starts. `status` lists them in the same order.
1. Interactive jobs come before batch jobs.
2. Then comes the job whose engineer has the fewest slots with a feature that it needs.
3. Then comes the job that has waited longest since it arrived, or since its engineer last started a job with a need in common.
4. Then comes the job that arrived first.

`seats` ends a job that reaches its `--max-run`. It also ends a batch job whose first process asks for the terminal, as for a password, since that could never go on. Either way it says why, sends TERM so that the job can save its work, and kills whatever is left 3 s later.

`run` exits with the job's code, or with one of its own:

| Code | Meaning |
|-|-|
| 2 | The command line is wrong. |
| 123 | The job reached its `--max-run`. |
| 124 | It gave up waiting. |
| 125 | The pool is bad, as when licenses.json has a mistake, or the request can never be met. |
| 126 | The program can't be run, or a batch job asked for the terminal. |
| 127 | The program wasn't found. |

Every job has a second process of `seats` that holds its slots too, so `kill -9` of the wrapper leaves no solver uncounted. For an interactive job on a terminal that's a *keeper*, which then kills the job's first process and waits for the others. For any other job it's a *helper*, which then kills them all.

NOTES.md has the finer rules.

## What's proved, and what's only tested
The compiler proves these rules for every input. The proofs stop at the operating system, and they don't rule out a crash.

**Choosing slots.** Given the allowances and the records of the slots that were found taken, it's proved that:
- No slot is opened beyond its allowance's count or its engineer's limit, and no job starts if that takes a feature that it needs over the copies bought.
- A batch job never gets a slot that's set aside, even by sharing. Nor does it start if batch jobs would then have more copies of a feature that it needs than those that aren't set aside.
- A job shares a slot only if today's terms let it share with every run there, and a slot counts for at least the copies that its runs use.
- A job gets a whole cover, and no other within these rules is less wasteful.
- A job is found short only if some feature has no slot for it, and exactly those features are named, each with its true cause.
- A job is told that it "can never get" a feature just when an empty pool couldn't serve it either. Once it has begun to wait, a bad pool doesn't turn it away.

After an edit of licenses.json, the rules on waste and shortages leave out a slot that would take a feature over the copies allowed, or that was opened before its allowance gained a feature that the job needs. Finding which slots are taken, writing and reading their records, and giving up only at `--max-wait` are only tested. The proofs need allowances to have different names, which is checked whenever licenses.json is read.

**Taking turns.** Given the queue that a job has read, it's proved that:
- It doesn't start while a job ahead of it has a cover, if one allowance could serve both.
- If it has a cover, it waits only when another job that has one is ahead of it or level with it.

Keeping the queue, counting an engineer's slots for the order, the order in `status`, and working out what those ahead will leave are only tested.

**Holding slots.** It's proved that:
- A job that comes up short takes no slot. One that succeeds has locked each slot's file, and its *token*, an empty folder whose lock keeps the slot taken too.
- A job starts only with the slots that were granted to the request on its command line, and it inherits each token. A keeper is ordered to lock just those slots, and it locks and passes on each one in its orders.
- The wrapper keeps its locks until it has seen the job or its keeper end. If it finds that the keeper or helper ended before the job, it also waits for the processes that were left, unless it fails to list them. Otherwise it waits for none that it has adopted.
- A keeper that has its job doesn't return until it has seen the first process end and has then found no other, unless it fails to list them. If it restarts itself to hand over the terminal, its new orders have the same slots and the time that was left, and start no second job.
- The wrapper prints none of its own messages while it has the pool locked.

The locks themselves are only tested, so it's only tested that simultaneous jobs don't collide, and that a slot is freed soon after its last run. So are handing a keeper its orders, noticing and outliving a kill, touching only the job's own processes, keeping a job from changing the pool through its descriptors, signals, the terminal and file modes. Running as different users isn't tested.

**Ending a job.** `seats` looks at a running job every so often. Given what each look found, it's proved that:
- A job is timed against the `--max-run` on its command line, and only once it has started.
- The time used is never more than the time that has passed. The time between two looks is left out if either found the job suspended. It counts in full if both found it running, unless they were over 1 s apart or `seats` was resumed between them.
- A check of the time decides on TERM just if the limit has newly been reached, and on KILL just if 3 s have passed since then.
- A job is ended for wanting the terminal just when it's a batch job whose first process was seen stopped by SIGTTIN or SIGTTOU, unless it has run out of time.

That a job really is ended, with nothing left 5 s after its limit, is only tested. So are making the looks and checks, telling whether a job is suspended, counting the time while only its first process is stopped, handing the limit to a keeper, the signals, the messages and the exit codes.

**Reporting.** It's proved that:
- A wait is blamed only on shortages that the job found, that it would have once those ahead had started, or that it was told of by whoever last looked at the pool.
- A shortage that a job finds to be over is blamed for at most 1 s of the time since that job last had news.
- Each wait that's read back counts as one job for each of its shortages and for no other, unless it began before `--since`.

That a wait is recorded at all is only tested. So are what waiting jobs are told and how soon, the report's other times and its order, the saved log, and reading the `--since` date.

## Limits

### Waiting and sharing
- A job with several needs can be overtaken for as long as they're never all free at once, since nothing is kept free for it. `per_engineer` leaves room. With five slots each of thermal and aging and a limit of 2 on both, two engineers can take only four of each, so a third's `-n thermal -n aging` starts at once.
- One engineer keeps a shared slot for as long as her runs overlap, whoever waits.
- An interactive job may take the only open slot while the one that's set aside for it, in another allowance, is idle. Listing that allowance first avoids it.
- A `seats run` inside another can wait for its own slot.
- A suspended wrapper or keeper keeps its slots until it's resumed or killed, even if its job has been killed meanwhile.
- A waiting job that has just been suspended keeps its turn for 1.25 s, and a job that competes with it waits that out, even under `-w 0s`. One that the machine doesn't run for that long is passed over until it does.
- A `seats` that SIGSTOP catches while it has the pool locked holds up everyone until it's continued or killed. Their looks at the pool then take about 15 s to fail, even under a shorter `--max-wait`, and a new job has no place in the queue until it has had one.

### Looking after the pool
- An allowance that's in use has to stay listed, so set its count to 0 before you rename it. That fails the jobs that are waiting for it, unless another allowance has the feature.
- While jobs run, replacing the pool's folder with a copy loses its locks, and so does deleting slots/ or tokens/. Deleting waiting/ costs waiting jobs their places in the queue and their records.

### Time limits
- A job with `--max-run` is looked at every 0.1 s. So each suspension may give it up to 0.2 s more, and one that falls between two looks may count. A job that's stopped and continued many times a second may overrun `--max-run`, or be ended early.
- Stopping only a solver that a script is waiting for doesn't suspend the job, so its time runs on.
- A job's time stands still while its wrapper is suspended, even if some of the job runs on. That happens if it ignores Ctrl-Z or has a session of its own, or if only the wrapper was sent SIGSTOP.
- A SIGSTOP of `seats` in a job's last 3 s can put off the kill. So can an interactive job that uses the terminal from the background then.
- A process that `seats` may not signal, as under sudo, isn't ended. Linux also hides what stopped such a program, so a job that has left only those behind, all stopped, counts as suspended.
- A batch job that wants the terminal is ended only once the message has been written. A standard error that's blocked, as by Ctrl-S or a full pipe, puts that off, even past its `--max-run`.
- `seats` needs /proc, and `--max-run` needs /proc/PID/task/TID/children there.

### The terminal, signals and descriptors
- If the terminal stops some process of a batch job other than its first, the job keeps its slots until it's interrupted or reaches its `--max-run`.
- `kill %1` gives an interactive job TERM twice. The outer limit of two nested runs does the same to the inner job.
- Once an interactive job that has made its own process group, as `timeout` does, has used the terminal, the keys no longer reach a script or a pipeline around `seats`. Ctrl-C ends just the job, it takes a second Ctrl-Z to get the prompt, and a pager in that pipeline is stopped.
- Such a job waits up to 0.1 s for the terminal, and a read that ignores SIGTTIN fails until then. Its keeper restarts itself once. In those few milliseconds a signal kills the keeper, and Ctrl-Z stops the keeper but not the job.
- `3>/dev/null` doesn't reach the job. A token may take the place of a descriptor above 2 that's open on a folder, such as an outer run's token, or on a device other than a terminal. A write to a token fails and changes nothing. Redirect inside the job instead: `seats run -e ann -n thermal sh -c 'exec "$@" 3>/dev/null' sh solver input`.

### Killing `seats`
- If both of a job's `seats` processes are killed, a process that the job started may run on. It then keeps the slot only if it still has its tokens, which Python's `subprocess` closes by default. `kill -9 %1` reaches a wrapper and its keeper together, and all of the job that's in their process group.
- Once a keeper or helper has been killed, the wrapper can't tell what the job left behind from what its own earlier children did, as after `viewer & exec seats run ...`. It counts, signals and ends any such process that's newer than the job as the job's.
- If a batch job's helper is killed while the job is suspended, `fg` doesn't resume what's left. That stays counted until it's killed, or is sent SIGCONT and ends.

### Crowds and speed
- 1,000 queued jobs of 0.2 s pass through four slots in 54 s, if the disk can hold named pipes. While they wait, they use about 0.8 of a core, and `status` takes about 0.02 s.
- When 1,000 six-need jobs arrive at once under `-w 0s`, about half give up because the pool is busy, with licenses free.
- Others wait while a job searches for its cover. Sixteen needs take 0.2 s among 200 overlapping bundles and up to 2.5 s among 1,000, in under 20 MB. A new job repeats the searches of those that are about to start ahead of it. When those take over 0.02 s, waiting jobs get news less often, and some waiting may be blamed on nothing.
- Timing a job takes about 0.006 of a core. A job of 5,000 processes is gone within 1 s of its TERM, or within 4 s if it ignores that.

## Upgrading
These only matter while an earlier version of `seats` is using the same pool.
- The first version didn't record a slot's features and runs, so let its jobs end before you edit licenses.json. It treats the pool as bad while a newer version's job holds a slot.
- The waiting jobs of the version before turns take any slot that they find free. That version treats a pool with `per_engineer` as bad, and a wait at that limit as a damaged record, so let its jobs start before you add a limit.
- Versions before tokens take a slot for free once a newer job's wrapper, and any keeper, has been killed. Their own jobs can still overwrite a slot's record.

## Working on it
src/main.stet reads the command line. admission.stet keeps a job waiting, decisions.stet chooses its slots and pool.stet locks them. wrapper.stet then runs the job, by way of keeper.stet if it has the terminal.

`stet prove` checks the proofs, and `stet test --scripts` runs the tests in src/ and the scripts in test/, which try the built program. slow/crowds.py times 1,000 queued jobs, and is run by hand.
