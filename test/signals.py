#!/usr/bin/env python3
"""Tests that signals and the terminal's keys do to a job what they would without the wrapper."""
import itertools
import os
import resource
import signal
from harness import *

resource.setrlimit(resource.RLIMIT_CORE, (0, 0))
purchase({"name": "heat", "features": ["thermal"], "count": 1})
RUN = [PROGRAM, "run", "-e", "ann", "-n", "thermal"]

# Each request to end works on a batch job, whatever has stopped it.
stops = ["read word < /dev/tty", "stty -echo < /dev/tty", "kill -STOP $$", "kill -TSTP 0"]
for case in itertools.product(stops, [signal.SIGINT, signal.SIGTERM, signal.SIGHUP, signal.SIGQUIT]):
    stop, request = case
    session = Session(*RUN, "sh", "-c", f"{announce('job')}; {stop}; sleep 50")
    job = started("job")
    eventually(lambda: state_of(job) == "T", case)
    os.kill(session.pid, request)
    assert session.ending(case) == (-request if request == signal.SIGINT else 128 + request), case
    assert not is_taken("heat.1"), case
    finish("job")
