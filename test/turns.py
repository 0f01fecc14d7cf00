#!/usr/bin/env python3
"""Waiters that can't take their turn are passed over within 2 s, however many there are."""
import os
import signal
import subprocess
import time
from harness import *

purchase({"name": "heat", "features": ["thermal"], "count": 1})


def queue(engineer, **options):
    job = start(f"-e {engineer} -n thermal", "sh", "-c", until(engineer), stderr=subprocess.PIPE, **options)
    assert job.stderr.readline() == b"seats: waiting for thermal (all in use)\n"
    return job


def signal_all(jobs, kind):
    """The lock keeps a stop from landing during a look."""
    with pool_locked():
        for job in jobs:
            job.send_signal(kind)
        eventually(lambda: all(state_of(job.pid) in ["T", None] for job in jobs))


def overtake(ahead, obstruct):
    """Bob's job starts soon after the jobs ahead of it are obstructed, and the slot is freed."""
    bob = queue("bob")
    obstruct(ahead)
    began = time.monotonic()
    finish("zed")
    started("bob")
    assert time.monotonic() - began < 2.2, time.monotonic() - began  # His shell has to start too.
    return bob


def hold():
    start("-e zed -n thermal", "sh", "-c", until("zed"))
    started("zed")


# A sweep is killed.
hold()
bob = overtake([queue(f"e{n}") for n in range(100)], lambda jobs: signal_all(jobs, signal.SIGKILL))
finish("bob")
assert bob.wait(30) == 0

# A sweep is suspended. Once it's resumed, its first job is ahead of one that came later.
hold()
sweep = [queue(f"e{n}") for n in range(100)]
bob = overtake(sweep, lambda jobs: signal_all(jobs, signal.SIGSTOP))
late = queue("cat")
for job in reversed(sweep):
    job.send_signal(signal.SIGCONT)
time.sleep(0.5)
finish("bob")
started("e0")
signal_all([late, *sweep[1:]], signal.SIGKILL)
finish("e0")
assert sweep[0].wait(30) == 0

# One job can no longer reach the pool, though everyone else can. It starts once it can again.
hold()
os.symlink("pool", "link")
ann = queue("ann", env={**os.environ, "SEATS_POOL": os.path.abspath("link")})
bob = overtake([ann], lambda _: os.remove("link"))
os.symlink("pool", "link")
finish("bob")
started("ann")
finish("ann")
assert ann.wait(30) == 0
