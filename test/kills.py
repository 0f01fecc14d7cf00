#!/usr/bin/env python3
"""Whichever one process of `seats` is killed, a slot is taken just while its job has a process."""
import itertools
import os
import shlex
import signal
import sys
import time
from harness import *

purchase(
    {"name": "heat", "features": ["thermal"], "count": 1},
    {"name": "chem", "features": ["aging"], "count": 1},
)

# Its solver ignores a hangup and keeps no lock of its own. The arguments say what else it does.
DRIVER = """
import fcntl, os, signal, subprocess, sys
solver, place, stage = sys.argv[1:]
for token in [3, 4]:
    fcntl.flock(token, fcntl.LOCK_UN)
signal.signal(signal.SIGHUP, signal.SIG_IGN)
child = subprocess.Popen(["sh", "-c", solver], start_new_session=place == "detached")
if stage != "left behind":
    child.wait()
"""
with open("driver.py", "w") as file:
    file.write(DRIVER)

launches = {
    "alone": lambda line: Session("sh", "-c", f"exec {line}"),
    "in a script": lambda line: Session("sh", "-c", f"{line}; sleep 50"),
    "at a prompt": at_prompt,
}


def taken_slots():
    return {"heat.1", "chem.1"} & set(seats("status").stdout.split())


for case in itertools.product(
    [[], ["-i"]],
    launches,
    ["in its group", "detached"],
    ["running", "left behind", "suspended"],
    ["wrapper", "its child"],
):
    mode, launch, place, stage, victim = case
    if stage == "suspended" and launch != "at a prompt":
        continue

    run = [PROGRAM, "run", "-eann", "-nthermal", "-naging", *mode]
    job = [sys.executable, "driver.py", until("solver"), place, stage]
    line = f'{announce("wrapper")}; exec "$@"'
    session = launches[launch](shlex.join(["sh", "-c", line, "sh", *run, *job]))
    wrapper, solver = started("wrapper"), started("solver")
    time.sleep(0.05)
    if stage == "suspended":
        session.type(b"\x1a")
        session.expect(b"Stopped", case)

    os.kill(wrapper if victim == "wrapper" else children_of(wrapper)[0], signal.SIGKILL)
    if stage == "suspended" and victim != "wrapper":
        session.type(b"fg\n")
        if not mode:  # A batch job's group was only reached through the process that's gone.
            os.killpg(os.getpgid(solver), signal.SIGCONT)
    time.sleep(0.2)
    is_counted = len(taken_slots()) == 2 or not state_of(solver)
    finish("solver")
    assert is_counted, case
    eventually(lambda: not taken_slots(), case)
    assert not state_of(solver), case
    finish("wrapper")
    session.close()

# If the wrapper is killed, the solver is gone before its slot is free.
job = start("-e ann -n thermal", *launcher_of("orphan", then=".wait()"))
solver = started("orphan")
job.kill()
eventually(lambda: not is_taken("heat.1"))
assert state_of(solver) is None

# So it is if the wrapper's whole group is killed, as by `kill -9 %1`.
job = start("-e ann -n thermal", *launcher_of("grouped", then=".wait()"), start_new_session=True)
solver = started("grouped")
os.killpg(job.pid, signal.SIGKILL)
eventually(lambda: not is_taken("heat.1"))
assert state_of(solver) is None

# If the job's helper is killed instead, a solver that survives keeps its slot.
job = start("-e ann -n thermal", *launcher_of("untracked", then=".wait()"))
solver = started("untracked")
[helper] = children_of(job.pid)
os.kill(helper, signal.SIGKILL)
time.sleep(0.5)
is_counted = is_taken("heat.1") or not state_of(solver)
finish("untracked")
assert is_counted
assert job.wait(30) == 128 + signal.SIGKILL
assert not is_taken("heat.1")
