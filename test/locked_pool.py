#!/usr/bin/env python3
"""A job that can't go on doesn't keep the pool locked, and one that's locked out can be suspended."""
import fcntl
import os
import signal
import subprocess
import time
from harness import *

purchase({"name": "heat", "features": ["thermal"], "count": 1})

# Ctrl-Z suspends a job that's waiting out a locked pool. One look at that takes about 15 s.
with pool_locked():
    job = start("-e ann -n thermal", "true", stderr=subprocess.DEVNULL, process_group=0)
    eventually(lambda: is_in_turn(job.pid))
    job.send_signal(signal.SIGTSTP)
    time.sleep(10)
    eventually(lambda: state_of(job.pid) == "T")
time.sleep(0.5)
assert job.poll() is None and not is_taken("heat.1")
job.send_signal(signal.SIGCONT)
assert job.wait(30) == 0

# A wrapper that's suspended as it looks at the pool finishes its turn first.
with pool_locked():
    job = start("-e ann -n thermal", "true", process_group=0)
    eventually(lambda: is_in_turn(job.pid))
    job.send_signal(signal.SIGTSTP)
eventually(lambda: state_of(job.pid) == "T")
assert is_taken("heat.1")
job.send_signal(signal.SIGCONT)
assert job.wait(30) == 0

# A job that can't print, as when its pager is full, holds up nobody else.
holder = start("-e ann -n thermal", "sh", "-c", until("holder"))
started("holder")
os.rename("pool/waiting", "pool/waited")
open("pool/waiting", "w").close()  # Now a job has to say that it can't record its wait.
pager, messages = os.pipe()
os.write(messages, bytes(fcntl.fcntl(messages, fcntl.F_GETPIPE_SZ)))
blocked = start("-e ann -n thermal", "true", stderr=messages)
time.sleep(0.5)
finish("holder")
assert holder.wait(30) == 0
assert seats("run", "-eann", "-nthermal", "-w", "0s", "true").returncode == 0
os.read(pager, 1 << 20)
assert blocked.wait(30) == 0
