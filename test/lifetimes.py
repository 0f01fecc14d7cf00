#!/usr/bin/env python3
"""A slot is taken for as long as its job has a process, whatever else the wrapper has."""
import itertools
import shlex
import signal
import sys
import time
from harness import *

purchase({"name": "heat", "features": ["thermal"], "count": 1})

# Shell lines that give the wrapper children of their own, which are no part of the job.
settings = [
    "exec {run}",
    "exec {run} > >(cat)",
    "exec {run} > >(cat | cat) 2> >(cat)",
    "exec {run} 3< <(yes)",
    "(while [ -e /proc/$$/fd/0 ]; do sleep 0.02; done) & exec {run}",
    "(until [ -e solver.pid ]; do sleep 0.02; done) & exec {run}",
]

# The solver has none of the tokens open.
launch = f"import subprocess; solver = subprocess.Popen(['sh', '-c', {until('solver')!r}]"
launchers = [f"{launch}); solver.wait()", f"{launch})", f"{launch}, start_new_session=True)"]

for case in itertools.product(["", "-i"], settings, launchers):
    mode, setting, launcher = case
    run = f'"$PROGRAM" run -e ann -n thermal {mode} {shlex.join([sys.executable, "-c", launcher])}'
    session = Session("bash", "-c", setting.format(run=run))
    started("solver")
    time.sleep(0.1)
    assert is_taken("heat.1"), case
    finish("solver")
    assert session.ending(case) == 0, case
    assert not is_taken("heat.1"), case

# A solver that its launcher leaves behind keeps the slot.
job = start("-e ann -n thermal", *launcher_of("daemon", then=""))
solver = started("daemon")
time.sleep(0.5)
assert is_taken("heat.1") and state_of(solver) and job.poll() is None
finish("daemon")
assert job.wait(30) == 0
assert not is_taken("heat.1")

# A shared slot outlasts the run that opened it.
purchase({"name": "heat", "features": ["thermal"], "count": 1, "sharing": "engineer"})
first = start("-e ann -n thermal", "sh", "-c", until("first"))
started("first")
second = start("-e ann -n thermal", "sh", "-c", until("second"))
started("second")
first.terminate()
assert first.wait(30) == 128 + signal.SIGTERM
assert is_taken("heat.1")
finish("second")
assert second.wait(30) == 0
assert not is_taken("heat.1")
