#!/usr/bin/env python3
"""Time spent suspended doesn't count toward --max-run, and all other time does."""
import itertools
import os
import signal
import time
from harness import *
from timed_jobs import KINDS, Job

purchase_named_features()


def signal_each(pids, number):
    for pid in pids:
        os.kill(pid, number)


def check_resumed(kind, stopped, pauses):
    """A job that's resumed has the rest of its time, and no more."""
    job = Job(kind, "1.5s", "exec sleep 20")
    pids = [job.first]
    if stopped == "seats too":
        pids = [job.wrapper.pid, *children_of(job.wrapper.pid), job.first]
    time.sleep(0.3)
    suspended = 0
    for seconds in pauses:
        signal_each(pids, signal.SIGSTOP)
        began = time.monotonic()
        time.sleep(seconds)
        assert state_of(job.first) == "T" and job.errors() == ""
        suspended += time.monotonic() - began
        signal_each(reversed(pids), signal.SIGCONT)
        time.sleep(0.3)
    job.check_end(123, 1.5 + suspended)


check_all(check_resumed, itertools.product(KINDS, ["the job", "seats too"], [[3], [0.6, 0.6]]))

# A script, its exit code, and how long it lasts under a limit of 1 s.
SCRIPTS = [
    ("(sleep 3; kill -CONT $$) & kill -STOP $$; exit 7", 7, 3),
    ("( (sleep 3; kill -CONT $$) & ); kill -STOP $$; exit 7", 7, 3),
    # These aren't suspended, since they have a first process or a leftover that isn't stopped.
    ("sh -c 'kill -STOP $$'", 123, 1),
    ("(sh -c 'kill -STOP $$' &); sleep 20", 123, 1),
    ("sh -c 'kill -STOP $$' & sleep 20 &", 123, 1),
    # Nor is this, since its solver works on.
    ("(while :; do sleep 0.02; done) & kill -STOP $$", 123, 1),
]
check_all(
    lambda kind, case: Job(kind, "1s", case[0]).check_end(*case[1:]),
    itertools.product(KINDS, SCRIPTS),
)


def check_left_behind(kind):
    job = Job(kind, "1s", f"""setsid sh -c '{announce("solver")}; kill -STOP $$' & exit 7""")
    solver = started(f"{job.name}/solver")
    time.sleep(2)
    os.kill(solver, signal.SIGCONT)
    job.check_end(7, 2)


check_all(check_left_behind, itertools.product(KINDS))

# Ctrl-Z stops the clock, even if the job's first process only waits for one that it stopped.
for flags, trap in itertools.product(["", "-i"], ["", "trap : TSTP;"]):
    os.environ["S"] = f"{trap} sh -c 'echo ready; exec sleep 20'; :"
    session = at_prompt(f'"$PROGRAM" run -eann -nf0 -t1s {flags} sh -c "$S"')
    session.expect(b"ready")
    time.sleep(0.2)
    session.type(b"\x1a")
    session.expect(b"Stopped")
    time.sleep(1.5)
    resumed = time.monotonic()
    session.type(b"fg; echo code $?\n")
    session.expect(b"code 123", (flags, trap))
    assert 0.4 < time.monotonic() - resumed < 1.8, (flags, trap)
    session.close()
