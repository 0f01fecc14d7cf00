#!/usr/bin/env python3
"""Times 1,000 queued jobs of 0.2 s through four slots. It takes about four minutes, on a quiet machine.

Run it as `PROGRAM=$PWD/tmp/main slow/crowds.py`.
"""
import glob
import os
import subprocess
import sys
import tempfile
import time

sys.path.insert(0, os.path.join(os.path.dirname(os.path.abspath(__file__)), "../test"))
folder = tempfile.TemporaryDirectory()
os.chdir(folder.name)
from harness import *

JOBS = 1000


def timed_status():
    began = time.monotonic()
    waiting = seats("status").stdout.count(" batch ")
    return time.monotonic() - began, waiting


def processor_time(jobs):
    threads = [path for job in jobs for path in glob.glob(f"/proc/{job.pid}/task/*/schedstat")]
    return sum(int(open(path).read().split()[0]) for path in threads) / 1e9


for engineers, limit in [(1, {}), (2, {"per_engineer": 2}), (JOBS, {"per_engineer": 1})]:
    purchase({"name": "heat", "features": ["thermal"], "count": 4, **limit})
    holders = [f"holder{n}" for n in range(4)]
    for name in holders:
        start(f"-e {name} -n thermal", "sh", "-c", until(name))
        started(name)
    flags = [f"-e e{n % engineers} -n thermal" for n in range(JOBS)]
    jobs = [start(each, "sleep", "0.2", stderr=subprocess.DEVNULL) for each in flags]
    eventually(lambda: timed_status()[1] == JOBS)

    before = processor_time(jobs)
    time.sleep(10)
    idle_cores = (processor_time(jobs) - before) / 10

    began, slowest_status = time.monotonic(), 0
    for name in holders:
        finish(name)
    while any(job.poll() is None for job in jobs):
        slowest_status = max(slowest_status, timed_status()[0])
        time.sleep(0.5)
    length = time.monotonic() - began

    print(f"{engineers} engineers, {limit}: {length:.1f} s, status {slowest_status:.2f} s, idle {idle_cores:.2f} cores")
    assert {job.returncode for job in jobs} == {0} and length < 65 and slowest_status < 0.5
