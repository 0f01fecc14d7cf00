#!/usr/bin/env python3
"""Tests what only a real kernel shows: inherited locks, signals, descriptors and file modes."""
import fcntl
import os
import signal
import subprocess
import sys
import time
from harness import *

purchase({"name": "heat", "features": ["thermal"], "count": 1, "sharing": "engineer"})
ANN = "-e ann -n thermal"


def run(*command, **options):
    return seats("run", *ANN.split(), *command, **options)


def launcher(name, then):
    """Starts a solver in a session of its own, with none of the tokens open."""
    solver = f"subprocess.Popen(['sh', '-c', {until(name)!r}], start_new_session=True)"
    return [sys.executable, "-c", f"import subprocess; {solver}{then}"]


# The pool's files follow its folder's mode, whatever the umask.
os.chmod("pool", 0o770)
assert run("sh", "-c", "umask", umask=0o077).stdout == "0077\n"
assert os.stat("pool/slots").st_mode & 0o777 == 0o770
assert os.stat("pool/tokens/heat.1").st_mode & 0o777 == 0o770
assert os.stat("pool/slots/heat.1").st_mode & 0o777 == 0o660

# Streams, other descriptors, arguments and exit codes pass through.
result = run("sh", "-c", "cat; echo oops >&2; exit 3", input="cells\n")
assert (result.returncode, result.stdout, result.stderr) == (3, "cells\n", "oops\n"), result
line = f"\"$PROGRAM\" run {ANN} -- sh -c 'echo third >&3' 3>&1"
assert subprocess.check_output(line, shell=True) == b"third\n"
assert run("sh", "-c", 'printf %s "$0" | od -An -tx1', b"\xff").stdout == " ff\n"
assert run("sh", "-c", 'exec "$@" 3>/dev/null', "sh", "sh", "-c", "echo lost >&3").returncode == 0
assert run("./missing").returncode == 127
assert run("/etc/passwd").returncode == 126
assert not is_taken("heat.1")

# A job can't write to the token that it inherits.
assert run("sh", "-c", "readlink /proc/self/fd/3").stdout.endswith("heat.1\n")
assert run("sh", "-c", "echo stray >&3").returncode != 0

# Nor can it free the slot by unlocking that.
unlock = f"{sys.executable} -c 'import fcntl; fcntl.flock(3, fcntl.LOCK_UN)'"
job = start(ANN, "sh", "-ec", f"{unlock}; {until('unlocker')}")
started("unlocker")
assert is_taken("heat.1")
finish("unlocker")
assert job.wait(30) == 0

# A shared slot outlasts the run that opened it.
first = start(ANN, "sh", "-c", until("first"))
started("first")
second = start(ANN, "sh", "-c", until("second"))
started("second")
first.terminate()
assert first.wait(30) == 128 + signal.SIGTERM
assert is_taken("heat.1")
finish("second")
assert second.wait(30) == 0
assert not is_taken("heat.1")

# Suspending the wrapper suspends the job, which keeps its slot.
job = start(ANN, "sh", "-c", "echo $$; exec sleep 60", stdout=subprocess.PIPE, process_group=0)
solver = int(job.stdout.readline())
job.send_signal(signal.SIGTSTP)
eventually(lambda: state_of(job.pid) == state_of(solver) == "T")
assert is_taken("heat.1")
job.send_signal(signal.SIGCONT)
eventually(lambda: state_of(solver) == "S")
job.send_signal(signal.SIGUSR1)
assert job.wait(30) == 128 + signal.SIGUSR1

# A wrapper that's suspended as it looks at the pool finishes its turn first.
with pool_locked():
    job = start(ANN, "true", process_group=0)
    eventually(lambda: is_in_turn(job.pid))
    job.send_signal(signal.SIGTSTP)
eventually(lambda: state_of(job.pid) == "T")
assert is_taken("heat.1")
job.send_signal(signal.SIGCONT)
assert job.wait(30) == 0

# A solver that its launcher leaves behind keeps the slot.
job = start(ANN, *launcher("daemon", then=""))
solver = started("daemon")
time.sleep(0.5)
assert is_taken("heat.1") and state_of(solver) and job.poll() is None
finish("daemon")
assert job.wait(30) == 0
assert not is_taken("heat.1")

# If the wrapper is killed, the solver is gone before its slot is free.
job = start(ANN, *launcher("orphan", then=".wait()"))
solver = started("orphan")
job.kill()
eventually(lambda: not is_taken("heat.1"))
assert state_of(solver) is None

# So it is if the wrapper's whole group is killed, as by `kill -9 %1`.
job = start(ANN, *launcher("grouped", then=".wait()"), start_new_session=True)
solver = started("grouped")
os.killpg(job.pid, signal.SIGKILL)
eventually(lambda: not is_taken("heat.1"))
assert state_of(solver) is None

# If the job's helper is killed instead, a solver that survives keeps its slot.
job = start(ANN, *launcher("untracked", then=".wait()"))
solver = started("untracked")
[helper] = children_of(job.pid)
os.kill(helper, signal.SIGKILL)
time.sleep(0.5)
is_counted = is_taken("heat.1") or not state_of(solver)
finish("untracked")
assert is_counted
assert job.wait(30) == 128 + signal.SIGKILL
assert not is_taken("heat.1")

# A job that can't print, as when its pager is full, holds up nobody else.
purchase({"name": "heat", "features": ["thermal"], "count": 1})
holder = start(ANN, "sh", "-c", until("holder"))
started("holder")
os.rename("pool/waiting", "pool/waited")
open("pool/waiting", "w").close()  # Now a job has to say that it can't record its wait.
pager, messages = os.pipe()
os.write(messages, bytes(fcntl.fcntl(messages, fcntl.F_GETPIPE_SZ)))
blocked = start(ANN, "true", stderr=messages)
time.sleep(0.5)
finish("holder")
assert holder.wait(30) == 0
assert run("-w", "0s", "true").returncode == 0
os.read(pager, 1 << 20)
assert blocked.wait(30) == 0
