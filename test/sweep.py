#!/usr/bin/env python3
"""A crowd of waiting jobs passes through a slot in order and without delay."""
import os
import stat
import subprocess
import time
from harness import *

JOBS = 300
os.mkdir("pool")
os.chmod("pool", 0o770)
os.umask(0o077)
purchase({"name": "heat", "features": ["thermal"], "count": 1})
holder = start("-e zed -n thermal", "sh", "-c", until("holder"))
started("holder")

# Each engineer's jobs arrive together, so turns are the opposite of first come, first served.
engineers = ["ann", "bob", "cat"]
jobs = []
for engineer in engineers:
    for number in range(JOBS // len(engineers)):
        job = start(f"-e {engineer} -n thermal", "sh", "-c", f"echo {engineer} {number} >> starts",
                    stderr=subprocess.PIPE)
        assert job.stderr.readline() == b"seats: waiting for thermal (all in use)\n"
        job.stderr.close()
        jobs.append(job)

# The whole team can use what the queue is made of.
for folder, _, names in os.walk("pool"):
    assert stat.S_IMODE(os.stat(folder).st_mode) == 0o770, folder
    for name in set(names) - {"licenses.json"}:
        assert stat.S_IMODE(os.stat(f"{folder}/{name}").st_mode) == 0o660, (folder, name)

# If each job only found its turn by looking, this would take minutes.
began = time.monotonic()
finish("holder")
assert {job.wait(120) for job in jobs} == {0}
assert time.monotonic() - began < JOBS * 0.1
turns = [f"{engineer} {number}" for number in range(JOBS // len(engineers)) for engineer in engineers]
assert open("starts").read().splitlines() == turns
assert os.listdir("pool/bells") == []
