# Reviews

## 2027-01-08, at b0cc695

Three bugs were seen in the built program. The pool for each was `{"allowances": [{"name": "heat", "features": ["thermal"], "count": 1}]}`, or a larger one with a slot free.

### Bugs, worst first

**1. A process that the job never started is taken for part of it.** It keeps the slot, gets the job blamed for overrunning, and is killed. Here a helper starts a viewer (`sleep 12`) and leaves, and `seats` runs beside it. Run these on a terminal:

```sh
bash -c '(sleep 12 & sleep 0.5) & exec seats run -e ann -n thermal -i -t 2s sleep 1'
bash -c '(sleep 12 & sleep 0.5) & exec seats run -e ann -n thermal -t 1s sleep 5'
bash -c '(sleep 12 & sleep 0.5) & exec seats run -e ann -n thermal -i sleep 1'
```

- Right: each returns after 1 s, with 0, 123 and 0, and the viewer is left alone. "A job that ends in time keeps its own exit code" (TICKET.md), and a slot is free soon after its job's last process (rule 10).
- Seen: the first printed `this job has reached its --max-run`, ended the viewer and exited with 123, though its job had succeeded in 1 s. The second took 4 s, and killed the viewer with no TERM first. The third returned only when the viewer ended, after 12 s.
- It can also hang with the slot taken, if that process is waiting for `seats`. At a bash prompt, `seats run -e ann -n thermal -i sleep 1 > >(sleep 0.5; cat <&0 > log &)` still had its slot after 25 s.

**2. `--max-run` never ends a batch job whose background solver was stopped by the terminal.** At a bash prompt:

```sh
seats run -e ann -n thermal -t 1s sh -c '(sleep 0.2; read x < /dev/tty) & echo started'
```

- Right: the message, exit code 123 and a free slot within 6 s. The limit covers "whatever the job left in the background" (TICKET.md, and rule 15). Nobody suspended this job: README.md excuses only Ctrl-Z and SIGSTOP, and says that a batch job that wants the terminal could never go on.
- Seen: no message, and the slot was still taken after 20 s. Ctrl-C didn't free it either. Under `stty tostop`, a background solver that merely prints does the same.
- README.md's limits say that nothing notices such a stop, and NOTES.md calls a job suspended once all that it left behind is stopped. But neither says that a password prompt turns `--max-run` off, and this is the hang that the ticket is about.

**3. The report blames a feature for time when the pool was locked and the feature was free.** `flock` stands in for a `seats` that was stopped during a look:

```sh
seats run -e ann -n thermal sleep 2 &
sleep 0.3; seats run -e bob -n thermal true &
sleep 1; flock "$SEATS_POOL" sleep 12; wait; seats report
```

- Right: 0:00:01 or 0:00:02. Thermal was short for 1.7 s (rule 7), and the report "leaves out time when the pool couldn't be looked at" (NOTES.md).
- Seen: `thermal  all in use  0:00:13  0:00:13  1  0:00:13`.

### For the owner to decide

README.md or NOTES.md names each of these. All were tried, and could hurt someone.
- **A job that's paused often may never reach its `--max-run`.** One that was stopped and continued every 0.1 s, as a CPU throttle might do, ran for 12.6 s under `-t 2s` and exited with 0. At every 0.05 s, it was instead ended after running for only 1.1 s.
- **Ctrl-Z turns `--max-run` off for a solver that has its own session,** though that runs on. Under `-t 1s`, it was still working 7 s later, in batch and interactive jobs.
- **A SIGSTOP of just the solver, below its script, doesn't stop the clock.** The job was ended with 123 while paused, which a user could read as against rule 8.
- **`kill -9 %1` of an interactive job can leave a solver running uncounted.** One that Python had started in its own session ran on with its slot free, and past its `-t`. To a user that's one kill, as in rule 9.
- **Deleting slots/ under a running job lets a second copy start,** with no warning.
- **A batch job that wants the terminal while standard error is blocked keeps its slot,** even past its `--max-run`. It still had it after 7 s under `-t 1s`.
- **A suspended waiter goes on blaming its last shortage for up to 30 s.** A shortage of 1.7 s and a pause of 10 s were reported as 0:00:11.

This one isn't named: a solver under two nested batch `seats run` gets TERM twice at the outer one's limit, which could interrupt its saving.

### Also tried, with nothing wrong
- 400 jobs, 40 at a time, with bundles, a place set aside, a limit, `-t`, leftovers that close their descriptors, and wrappers killed at random. By the jobs' own logs, no feature went over what was bought, or over what batch jobs may have.
- `-t` from 1us to 300000h and badly written; on processes that keep forking or whose main thread has ended; with standard error closed, full, a socket or a file; with signals blocked or ignored; and under `nice` beside 4 to 32 busy loops, where it was up to 0.5 s late.
- Empty, non-UTF-8 and option-like arguments, 100,000 of them, odd names of engineers and pools, `nohup`, and inherited limits and descriptors.
- A link in place of each file and folder that `seats` makes, a slot's record and the log cut short, a log of a million waits (0.5 s), and odd or huge values in licenses.json.

Not tried: different real users, and a full disk.

## 2027-01-08, second review, at ac9d719

This one looked at turns, crowds, the report, descriptors and real programs on a terminal. Five more bugs were seen in the built program. Unless it's given, the pool had one `thermal` in `heat` and, where it's needed, one `aging` in `chem`.

### Bugs, worst first

**1. A job that writes to `/dev/fd/3` under `3>/dev/null` shuts the whole team out of the pool.** That's how a solver's log is thrown away when it takes a file's name.

```sh
seats run -e ann -n thermal sh -c 'echo progress > /dev/fd/3; sleep 2' 3>/dev/null &
sleep 0.3; seats status; seats run -e bob -n aging true
```

- Right: Bob's job runs, and `status` shows Ann. README.md says of `3>/dev/null` only that "a write to it fails".
- Seen: the write succeeded, and slots/heat.1 then held `progress`. Until Ann's job ended, both commands exited with 125 and `it's locked, but doesn't say who has it`, though aging was free. So `status` can't say whose job to stop.

**2. An interactive job that makes its own process group, as `timeout` does, loses the terminal and can't be interrupted.** At a bash prompt:

```sh
seats run -e ann -n thermal -i timeout 1h python3 -q
seats run -e ann -n thermal -i timeout 1h sleep 40      # then Ctrl-C
```

- Right: Python's prompt, and an end at Ctrl-C, as both give without `seats`. "An interactive job has the terminal if the wrapper has one", and INT and QUIT are passed on to a process that doesn't have it (NOTES.md). Without `-i`, Ctrl-C does end the second.
- Seen: no prompt and no message. Typing, Ctrl-C and `Ctrl-\` did nothing, and each still had its slot 15 s later.

**3. During a sweep, the report goes on blaming a feature long after it's free.** Here `heat` has a count of 4, and `chem` has `"sharing": "engineer"`, so aging is short only for Bob's 5 s:

```sh
seats run -e bob -n aging sleep 5 & sleep 0.1
for i in $(seq 1000); do seats run -e ann -n aging -n thermal sleep 0.2 & done
wait; seats report
```

- Right: for aging, LONGEST is 0:00:05, and WAITED is at most 1,000 times that, or 1:23:20 (rule 7). The rest is thermal's.
- Seen: `aging  all in use  2:07:51  2:07:51  1000  0:00:27`. With one thermal and `true` for the job, aging got 1:59:00 and thermal 0:00:25, though the last 8 s of the 13 were spent queuing for thermal. With one thermal, 100 jobs and a shortage of 2 s, aging got 0:04:34, where 0:03:20 is the most possible.
- NOTES.md lets a waiter look only every 10 s, and keep its last shortages while others start. But rule 7 must always hold, 22 s too long is over two such looks, and README.md calls ALONE the best guide to what to buy.

**4. `suspend` in an interactive job's shell freezes the terminal.** At a bash prompt, run `seats run -e ann -n thermal -i bash --norc`, and type `suspend`.

- Right: `Stopped` and the outer prompt, as without `seats`, and as for Ctrl-Z in vim under `-i`.
- Seen: neither prompt came back, and typing, Ctrl-C and Ctrl-Z did nothing. The slot stayed taken. Closing the terminal freed it, but lost both shells.

**5. A burst of jobs in a large pool is turned away with licenses free.** The pool has six features, `a` to `f`, each in an allowance of its own with `"count": 1001, "interactive": 1`:

```sh
for i in $(seq 1000); do seats run -e ann -w 0s -n a -n b -n c -n d -n e -n f sleep 25 & done
seats run -e bob -n a -i -w 0s true
```

- Right: all start. A job "starts even with `-w 0s` if a cover is left" (README.md), and no process was stopped.
- Seen, on four cores: in two tries, 453 and 437 of Ann's jobs exited with 124 and `gave up waiting for the pool: ... it's busy`. So did Bob's, after about 15 s, with a place set aside for him.
- It's last because it needs so many licenses. With 500 jobs and slots, 0 and 2 gave up, and with 300, none. With 1,000 jobs of one need, all started, but Bob waited 8 s.

### For the owner to decide

README.md and NOTES.md allow each of these, or don't speak of it. All were tried, and could hurt someone.
- **An interactive job may take the only open slot, and leave its own place idle,** if that's in another allowance. With `heat` (1 thermal) listed before `desk` (1 thermal, set aside), Ann's `-i` took heat.1, and Bob's batch job was short of `thermal (set aside for interactive work)`. With `desk` listed first, both ran.
- **One engineer can keep a shared slot for as long as her runs overlap.** Bob's interactive job waited 10.6 s, through the whole of Ann's stream of 1 s batch jobs that came after it. A limit never prevents joining, so it's no help.
- **Setting a count to 0, as NOTES.md advises before a rename, fails the jobs that are waiting for it** with 125, if no other allowance has the feature yet.
- **A job can wait for itself.** With one unshared slot, a `seats run` inside another, or piped from one with much output, waits with only the usual message.
- **Putting a copy of the pool's folder in its place lets a second copy start,** with no warning, as after `cp -a pool new; mv pool old; mv new pool`. README.md warns only of deleting slots/.
- **Deleting waiting/ costs each waiter its place for good.** An interactive one vanished from `status` and the report, and four later batch jobs went ahead of it.
- **`kill %1` gives an interactive job TERM twice,** and `kill -USR1 %1` gives USR1 twice, which could interrupt its saving. A batch job gets one.
- **A shell that's killed at `--max-run` doesn't give the terminal back.** A script that ran `seats run -i -t 1s ... bash` was stopped at its next `read`.

### Also tried, with nothing wrong
- 25 random runs of up to 30 arrivals and endings, with real jobs and limits, against a model of the four rules for who starts and for the order in `status`. One differed, because two jobs that don't compete started in the other order, which NOTES.md allows.
- A full disk for one system call, and a SIGKILL, injected in turn at a waiter's calls that open or change files (147 cases). The pool worked after each. Also a log that's over `ulimit -f`.
- Deleting queue/, bells/ and next_look, and emptying order.json and a ticket, under a waiting job.
- 1,000 jobs at once with `-w 0s` into one shared slot, and 1,000 through 200 slots, or 500 with limits.
- Allowances named `.`, `..`, `.draft`, `-x` and `a.1`; odd `--since` dates; relative folders in PATH; a deleted working folder; and low `ulimit`s. The job's environment and limits are the caller's, but for variables that begin with `STET_`.
- Ctrl-Z and `fg` in vim and less, closing the terminal under an interactive shell, and `kill 0` in a batch job.

Not tried: different real users, a disk that stays full, and a change of the clock.
