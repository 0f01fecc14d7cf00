#!/usr/bin/env python3
"""`seats` neither signals nor waits for a process that the job didn't start."""
import itertools
import os
import shlex
import sys
from harness import *

purchase({"name": "heat", "features": ["thermal"], "count": 99})

# A script starts a viewer beside `seats`, and leaves.
viewer = f"trap '' HUP; {until('viewer')}"
line = '(sh -c "$0" & sleep 0.5) & exec "$PROGRAM" run -eann -nthermal -i -t2s sleep 1'
session = Session("bash", "-c", line, viewer)
pid = started("viewer")
outcome = session.ending(), bool(state_of(pid))
finish("viewer")
assert outcome == (0, True), outcome

# This loses its parent during the job, and notes each signal until its .pid file is removed. It
# was born before the job began, or during it.
BYSTANDER = """
import os, signal, sys, time
def wait_for_job():
    while not os.path.exists("job.pid"):
        time.sleep(0.02)
os.setsid()
signal.pthread_sigmask(signal.SIG_BLOCK, signal.valid_signals())
parent = os.getpid()
if sys.argv[1] == "during":
    open("ready", "w").close()
    wait_for_job()
if os.fork():
    open("ready", "w").close()
    sys.exit(wait_for_job())
while os.getppid() == parent:
    time.sleep(0.02)
open("bystander.new", "w").write(str(os.getpid()))
os.rename("bystander.new", "bystander.pid")
while os.path.exists("bystander.pid"):
    if received := signal.sigtimedwait(signal.valid_signals(), 0.02):
        open("signals", "a").write(f"{received.si_signo} ")
"""


def check(mode, birth, ending):
    limit, script, code = ending
    folder = new_name()
    os.mkdir(folder)
    job = f"{announce('job')}; until [ -e bystander.pid ]; do sleep 0.02; done; {script}"
    line = f"""
        cd {folder}; export WRAPPER=$$
        {shlex.join([sys.executable, "-c", BYSTANDER, birth])} &
        until [ -e ready ]; do sleep 0.02; done
        exec "$PROGRAM" run -eann -nthermal {mode} {limit} sh -c "$0"
    """
    session = Session("bash", "-c", line, job)
    pid = started(f"{folder}/bystander")
    try:
        assert session.ending() == code and state_of(pid)
    finally:
        finish(f"{folder}/bystander")
    eventually(lambda: not state_of(pid))
    assert not os.path.exists(f"{folder}/signals")


# Each way that a job can end: its limit, its script and the exit code.
ENDINGS = [
    ("", "exit 7", 7),
    ("-t20s", "setsid -f sleep 0.3", 0),
    ("", "kill -KILL $$", 137),
    ("", "kill -INT $$", -2),
    ("", "kill -TERM $WRAPPER; exec sleep 20", 143),
    ("", "setsid -f sh -c 'sleep 0.3; kill -TERM $WRAPPER; exec sleep 20'", 0),
    ("-t1s", "sleep 20", 123),
    ("-t1s", "trap '' TERM; setsid sleep 20 & wait", 123),
]
check_all(
    check,
    [
        *itertools.product(["", "-i"], ["before", "during"], ENDINGS),
        ("", "during", ("", "kill -TTIN $$", 126)),
        ("", "during", ("", "trap '' TERM; kill -TTIN $$; sleep 20", 126)),
        # One that's older than the job can be told from it even once a `seats` has been killed.
        *itertools.product(["", "-i"], ["before"], [("-t1s", "setsid sleep 20 & kill -9 $PPID; wait", 123)]),
    ],
)
