#!/usr/bin/env python3
"""Keeps rearranging the same purchase under a crowd of jobs, and counts the copies that ran."""
import collections
import itertools
import random
import subprocess
import time
from harness import *


def allowance(name, features, count, interactive):
    return {"name": name, "features": features, "count": count, "interactive": interactive}


# Each layout has three copies of each feature, and one of them is set aside.
layouts = [
    [allowance("p", ["a"], 3, 1), allowance("q", ["b"], 3, 1)],
    [allowance("p", ["b"], 3, 1), allowance("q", ["a"], 3, 1)],
    [allowance("p", ["a", "b"], 3, 1), allowance("q", ["a"], 0, 0)],
    [allowance("p", ["a", "b"], 1, 1), allowance("q", ["a", "b"], 2, 0)],
]
purchase(*layouts[0])

SCRIPT = "echo 1 $0 >> events; sleep 0.2; echo -1 $0 >> events"
random.seed(1)
jobs = []
for _ in range(60):
    needs, mode = random.choice(["a", "b", "ab"]), random.choice(["batch", "batch", "interactive"])
    flags = f"-e ann -n {' -n '.join(needs)}" + (" -i" if mode == "interactive" else "")
    jobs.append(start(flags, "sh", "-c", SCRIPT, f"{needs} {mode}", stderr=subprocess.DEVNULL))

deadline = time.monotonic() + 120
for layout in itertools.cycle(layouts):
    if all(job.poll() is not None for job in jobs):
        break
    assert time.monotonic() < deadline, "some jobs never ran"
    purchase(*layout)
    time.sleep(0.07)
assert [job.returncode for job in jobs] == [0] * len(jobs)

events = [line.split() for line in open("events")]
assert len(events) == 2 * len(jobs)
running = collections.Counter()
for change, needs, mode in events:
    for need in needs:
        running[need, mode] += int(change)
        assert running[need, "batch"] + running[need, "interactive"] <= 3, running
        assert running[need, "batch"] <= 2, running
