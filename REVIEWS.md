# Reviews

## 2027-01-08, at b0cc695

Three bugs were seen in the built program. The pool for each was `{"allowances": [{"name": "heat", "features": ["thermal"], "count": 1}]}`, or a larger one with a slot free.

### Bugs, worst first

**1. A process that the job never started is taken for part of it.** It keeps the slot, gets the job blamed for overrunning, and is killed. Here a helper starts a viewer (`sleep 12`) and leaves, and `seats` runs beside it. Run these on a terminal:

```sh
bash -c '(sleep 12 & sleep 0.5) & exec seats run -e ann -n thermal -i -t 2s sleep 1'
bash -c '(sleep 12 & sleep 0.5) & exec seats run -e ann -n thermal -t 1s sleep 5'
bash -c '(sleep 12 & sleep 0.5) & exec seats run -e ann -n thermal -i sleep 1'
```

- Right: each returns after 1 s, with 0, 123 and 0, and the viewer is left alone. "A job that ends in time keeps its own exit code" (TICKET.md), and a slot is free soon after its job's last process (rule 10).
- Seen: the first printed `this job has reached its --max-run`, ended the viewer and exited with 123, though its job had succeeded in 1 s. The second took 4 s, and killed the viewer with no TERM first. The third returned only when the viewer ended, after 12 s.
- It can also hang with the slot taken, if that process is waiting for `seats`. At a bash prompt, `seats run -e ann -n thermal -i sleep 1 > >(sleep 0.5; cat <&0 > log &)` still had its slot after 25 s.

**2. `--max-run` never ends a batch job whose background solver was stopped by the terminal.** At a bash prompt:

```sh
seats run -e ann -n thermal -t 1s sh -c '(sleep 0.2; read x < /dev/tty) & echo started'
```

- Right: the message, exit code 123 and a free slot within 6 s. The limit covers "whatever the job left in the background" (TICKET.md, and rule 15). Nobody suspended this job: README.md excuses only Ctrl-Z and SIGSTOP, and says that a batch job that wants the terminal could never go on.
- Seen: no message, and the slot was still taken after 20 s. Ctrl-C didn't free it either. Under `stty tostop`, a background solver that merely prints does the same.
- README.md's limits say that nothing notices such a stop, and NOTES.md calls a job suspended once all that it left behind is stopped. But neither says that a password prompt turns `--max-run` off, and this is the hang that the ticket is about.

**3. The report blames a feature for time when the pool was locked and the feature was free.** `flock` stands in for a `seats` that was stopped during a look:

```sh
seats run -e ann -n thermal sleep 2 &
sleep 0.3; seats run -e bob -n thermal true &
sleep 1; flock "$SEATS_POOL" sleep 12; wait; seats report
```

- Right: 0:00:01 or 0:00:02. Thermal was short for 1.7 s (rule 7), and the report "leaves out time when the pool couldn't be looked at" (NOTES.md).
- Seen: `thermal  all in use  0:00:13  0:00:13  1  0:00:13`.

### For the owner to decide

README.md or NOTES.md names each of these. All were tried, and could hurt someone.
- **A job that's paused often may never reach its `--max-run`.** One that was stopped and continued every 0.1 s, as a CPU throttle might do, ran for 12.6 s under `-t 2s` and exited with 0. At every 0.05 s, it was instead ended after running for only 1.1 s.
- **Ctrl-Z turns `--max-run` off for a solver that has its own session,** though that runs on. Under `-t 1s`, it was still working 7 s later, in batch and interactive jobs.
- **A SIGSTOP of just the solver, below its script, doesn't stop the clock.** The job was ended with 123 while paused, which a user could read as against rule 8.
- **`kill -9 %1` of an interactive job can leave a solver running uncounted.** One that Python had started in its own session ran on with its slot free, and past its `-t`. To a user that's one kill, as in rule 9.
- **Deleting slots/ under a running job lets a second copy start,** with no warning.
- **A batch job that wants the terminal while standard error is blocked keeps its slot,** even past its `--max-run`. It still had it after 7 s under `-t 1s`.
- **A suspended waiter goes on blaming its last shortage for up to 30 s.** A shortage of 1.7 s and a pause of 10 s were reported as 0:00:11.

This one isn't named: a solver under two nested batch `seats run` gets TERM twice at the outer one's limit, which could interrupt its saving.

### Also tried, with nothing wrong
- 400 jobs, 40 at a time, with bundles, a place set aside, a limit, `-t`, leftovers that close their descriptors, and wrappers killed at random. By the jobs' own logs, no feature went over what was bought, or over what batch jobs may have.
- `-t` from 1us to 300000h and badly written; on processes that keep forking or whose main thread has ended; with standard error closed, full, a socket or a file; with signals blocked or ignored; and under `nice` beside 4 to 32 busy loops, where it was up to 0.5 s late.
- Empty, non-UTF-8 and option-like arguments, 100,000 of them, odd names of engineers and pools, `nohup`, and inherited limits and descriptors.
- A link in place of each file and folder that `seats` makes, a slot's record and the log cut short, a log of a million waits (0.5 s), and odd or huge values in licenses.json.

Not tried: different real users, and a full disk.
