#!/usr/bin/env python3
"""Ctrl-Z suspends a job that's waiting out a locked pool. One look at that takes about 15 s."""
import signal
import subprocess
import time
from harness import *

purchase({"name": "heat", "features": ["thermal"], "count": 1})
with pool_locked():
    job = start("-e ann -n thermal", "true", stderr=subprocess.DEVNULL, process_group=0)
    eventually(lambda: is_in_turn(job.pid))
    job.send_signal(signal.SIGTSTP)
    time.sleep(10)
    eventually(lambda: state_of(job.pid) == "T")
time.sleep(0.5)
assert job.poll() is None and not is_taken("heat.1")
job.send_signal(signal.SIGCONT)
assert job.wait(30) == 0
