#!/usr/bin/env python3
"""Nothing that a job writes to a descriptor that it inherited changes what the pool knows."""
import itertools
import os
import pathlib
import signal
import subprocess
import sys
from harness import *

purchase(
    {"name": "heat", "features": ["thermal"], "count": 1, "sharing": "engineer"},
    {"name": "grid", "features": ["mesh"], "count": 1, "sharing": "engineer"},
    {"name": "chem", "features": ["aging"], "count": 1},
)


def try_now(flags):
    return seats("run", *flags.split(), "-w0s", "true").returncode


# A solver's log is meant to be thrown away.
for redirection in ["3> /dev/null", ""]:
    line = f'"$PROGRAM" run -eann -nthermal sh -c "$0" {redirection} 2> /dev/null'
    job = subprocess.Popen(["sh", "-c", line, f"echo progress > /dev/fd/3; {until('job')}"])
    started("job")
    codes = [seats("status").returncode, try_now("-ebob -naging"), try_now("-ebob -nthermal")]
    finish("job")
    assert codes == [0, 0, 124], codes
    assert job.wait(30) == 0 and try_now("-ebob -nthermal") == 0

# This changes all that it can through each of its descriptors, directly and by name.
SCRIBBLER = """
import contextlib, os, sys
for number in map(int, os.listdir("/proc/self/fd")):
    for flags in [None, os.O_RDWR, os.O_WRONLY | os.O_APPEND, os.O_WRONLY | os.O_TRUNC]:
        with contextlib.suppress(OSError):
            file = os.dup(number) if flags is None else os.open(f"/proc/self/fd/{number}", flags)
            with open(file, "wb", buffering=0) as stream:
                stream.write(sys.argv[1].encode())
os.execlp("sh", "sh", "-c", sys.argv[2])
"""


def knowledge():
    files = {path: path.read_bytes() for path in pathlib.Path("pool").rglob("*") if path.is_file()}
    return files, seats("status").stdout


redirections = ["", "3> /dev/null", "3>&- 4>&-", "3> log 5> log", "<&- >&- 2>&-"]
for case in itertools.product(["", "-i"], redirections, ["", "b", "progress\n"]):
    mode, redirection, text = case
    line = f'"$PROGRAM" run -eann -nthermal -nmesh {mode} "$@" {redirection}'
    scribbler = [sys.executable, "-c", SCRIBBLER, text, until("after")]
    session = Session("sh", "-c", line, "sh", "sh", "-c", f'{until("before")}; "$@"', "sh", *scribbler)
    started("before")
    known = knowledge()
    finish("before")
    started("after")
    assert knowledge() == known, case
    assert [try_now("-eann -nthermal -nmesh"), try_now("-ebob -nmesh")] == [0, 124], case
    finish("after")
    assert session.ending(case) == 0, case

# What it inherited still keeps its slot once both processes of `seats` have been killed.
solver = f"(echo progress > /dev/fd/3); {until('solver')}"
session = Session(PROGRAM, "run", "-eann", "-nthermal", "-i", "sh", "-c", 'setsid sh -c "$0" & wait', solver)
started("solver")
os.killpg(session.pid, signal.SIGKILL)
assert session.ending() == -signal.SIGKILL
assert [try_now("-eann -nthermal"), try_now("-ebob -nthermal")] == [0, 124]
finish("solver")
eventually(lambda: not is_taken("heat.1"))

# A job can't write to the token that it inherits.
assert seats("run", "-eann", "-nthermal", "sh", "-c", "readlink /proc/self/fd/3").stdout.endswith("heat.1\n")
assert seats("run", "-eann", "-nthermal", "sh", "-c", "echo stray >&3").returncode != 0

# Nor can it free the slot by unlocking that.
unlock = f"{sys.executable} -c 'import fcntl; fcntl.flock(3, fcntl.LOCK_UN)'"
job = start("-e ann -n thermal", "sh", "-ec", f"{unlock}; {until('unlocker')}")
started("unlocker")
assert is_taken("heat.1")
finish("unlocker")
assert job.wait(30) == 0
