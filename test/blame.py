#!/usr/bin/env python3
"""No crowd makes the report blame a feature for over 1 s after its shortage has ended."""
import subprocess
import time
from harness import *

purchase(
    {"name": "heat", "features": ["thermal"], "count": 4},
    {"name": "chem", "features": ["aging"], "count": 1, "sharing": "engineer"},
)
holder = start("-e bob -n aging", "sh", "-c", until("bob"))
started("bob")
began = time.monotonic()
jobs = [start("-e ann -n aging -n thermal", "sleep", "0.2", stderr=subprocess.PIPE) for _ in range(200)]
for job in jobs:
    assert job.stderr.readline() == b"seats: waiting for aging (all in use)\n"
finish("bob")
assert holder.wait(30) == 0
shortage = time.monotonic() - began
assert {job.wait(120) for job in jobs} == {0}


def seconds(text):
    return sum(int(part) * unit for part, unit in zip(text.split(":"), [3600, 60, 1]))


# The last job waits for 49 rounds of the others.
report = seats("report").stdout
longest = {row.split()[0]: seconds(row.split()[-1]) for row in report.splitlines()[1:]}
assert longest["aging"] <= round(shortage + 1) and longest["thermal"] >= 9, (shortage, report)
