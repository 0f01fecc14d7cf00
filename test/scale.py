#!/usr/bin/env python3
"""Runs each command at a size well beyond one team's."""
import json
import random
import subprocess
from harness import *

# A job has as many needs as it may, and a slot for each.
features = [f"f{n}" for n in range(16)]
singles = [{"name": name, "features": [name], "count": 2**56} for name in features]
purchase(*singles)
assert seats("run", "-e", "ann", *(f"-n{name}" for name in features), "true").returncode == 0

# Sixteen needs can be covered by 200 bundles that overlap.
random.seed(1)
bundles = [{"name": f"b{n}", "features": random.sample(features, 4), "count": 1} for n in range(200)]
purchase(*singles, *bundles)
assert seats("run", "-e", "ann", *(f"-n{name}" for name in features), "true").returncode == 0

# A sweep of 600 jobs arrives at once for 100 slots.
purchase({"name": "heat", "features": ["thermal"], "count": 100})
jobs = [start("-e ann -n thermal", "sleep", "0.5", stderr=subprocess.DEVNULL) for _ in range(600)]
assert {job.wait(120) for job in jobs} == {0}

# A slot that a million runs have shared can still be joined, and then each of them is counted.
purchase({"name": "chem", "features": ["aging"], "count": 1_000_002, "sharing": "engineer"})
opener = start("-e ann -n aging", "sh", "-c", until("opener"))
started("opener")
with open("pool/slots/chem.1", "a") as record:
    record.write("b" * 1_000_000)
assert seats("run", "-e", "ann", "-n", "aging", "true").returncode == 0
for count, code in [(1_000_003, 0), (1_000_002, 124)]:
    purchase({"name": "chem", "features": ["aging"], "count": count})
    assert seats("run", "-e", "bob", "-n", "aging", "-w", "0s", "true").returncode == code
finish("opener")
assert opener.wait(30) == 0

# The log has 200,000 waits, of 1.8 s each.
request = {"owner": {"engineer": "ann"}, "mode": "batch", "needs": ["mesh"]}
stretch = {"shortages": [{"feature": "mesh", "cause": "in_use"}], "length": 1800}
wait = {"request": request, "began": "2027-01-08T10:00:00Z", "stretches": [stretch]}
with open("pool/waits.jsonl", "a") as log:
    log.writelines(json.dumps({"id": str(n), **wait}) + "\n" for n in range(200_000))
worst = seats("report").stdout.splitlines()[1]
assert worst.split() == "mesh all in use 100:00:00 100:00:00 200000 0:00:02".split(), worst
