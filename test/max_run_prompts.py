#!/usr/bin/env python3
"""A batch job isn't suspended just because the terminal stopped what it left behind."""
import itertools
import os
import signal
import time
from harness import *
from timed_jobs import Job

purchase_named_features()

run = '''"$PROGRAM" run -eann -nf0 -t1s sh -c '(sleep 0.2; read x < /dev/tty) & echo started' '''
began = time.monotonic()
session = at_prompt(f"{run}; echo code $?")
session.expect(OUT_OF_TIME.strip().encode())
session.expect(b"code 123")
assert time.monotonic() - began < 6 and not is_taken("f0.1")
session.close()


def check(kind, stops, reaction):
    """A job's time stands still just if a person could have stopped each of its leftovers."""
    solvers = [f"sh -c '{announce(n)}; sleep 0.2; kill -{stop} $$' &" for n, stop in enumerate(stops)]
    job = Job(kind, "1s", f"{reaction} {' '.join(solvers)} exit 7")
    if kind == "batch" and {"TTIN", "TTOU"} & set(stops):
        return job.check_end(123, 1)
    time.sleep(2)
    for n in range(len(stops)):
        os.kill(started(f"{job.name}/{n}"), signal.SIGCONT)
    job.check_end(7, 2)


STOPS = ["STOP", "TSTP", "TTIN", "TTOU"]
mixes = [*itertools.combinations(STOPS, 1), *itertools.combinations(STOPS, 2)]
check_all(check, itertools.product(["batch", "interactive"], mixes, ["", "trap '' TERM;"]))
