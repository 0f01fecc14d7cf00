#!/usr/bin/env python3
"""Runs jobs on a real pseudo-terminal."""
import itertools
import os
import signal
import sys
import time
from harness import *

purchase({"name": "heat", "features": ["thermal"], "count": 2, "interactive": 1})


def run_on_terminal(flags, *command):
    return Session(PROGRAM, "run", *flags.split(), *command)


BATCH = "-e ann -n thermal"
INTERACTIVE = f"{BATCH} -i"

# An interactive job reads the terminal, and gets each Ctrl-C exactly once.
console = """
import os, signal
presses = []
signal.signal(signal.SIGINT, lambda *_: presses.append(os.write(1, b"caught")))
print("got", input("ready"), len(presses))
"""
session = run_on_terminal(INTERACTIVE, sys.executable, "-c", console)
session.expect(b"ready")
time.sleep(0.3)
session.type(b"\x03")
time.sleep(0.3)
assert is_taken("heat.1")
session.type(b"cells\n")
session.expect(b"got cells 1")
assert session.ending() == 0

# What it leaves behind keeps the slot, even with no token open, and can still be stopped.
launch = f"import subprocess; subprocess.Popen(['sh', '-c', {until('gui')!r}], start_new_session=True)"
session = run_on_terminal(INTERACTIVE, sys.executable, "-c", launch)
solver = started("gui")
[keeper] = children_of(session.pid)
eventually(lambda: open(f"/proc/{solver}/stat").read().split()[3] == str(keeper))
time.sleep(0.5)
assert is_taken("heat.1") and state_of(solver)
os.kill(session.pid, signal.SIGTERM)
assert session.ending() == 0
assert not is_taken("heat.1") and not state_of(solver)

# What it leaves behind on the terminal gets each Ctrl-C exactly once too.
session = run_on_terminal(INTERACTIVE, sys.executable, "-c", COUNTER, "left behind")
session.expect(b"ready")
time.sleep(0.3)
session.type(b"\x03")
assert session.ending() == 0 and open("presses").read() == "1"

# If its wrapper is killed, a process that survives keeps the slot by the lock that it inherited.
session = run_on_terminal(INTERACTIVE, "sh", "-c", 'setsid sh -c "$0" & wait', until("survivor"))
solver = started("survivor")
os.kill(session.pid, signal.SIGKILL)
assert session.ending() == -signal.SIGKILL
time.sleep(0.3)
assert is_taken("heat.1") and state_of(solver)
finish("survivor")
eventually(lambda: not is_taken("heat.1"))

# So does one that has no token open. The shell above keeps the terminal from hanging up.
launch = f"import subprocess; subprocess.Popen(['sh', '-c', {until('solver')!r}]).wait()"
line = f'"$PROGRAM" run {INTERACTIVE} "$@"; sleep 50'
session = Session("sh", "-c", line, "sh", sys.executable, "-c", launch)
solver = started("solver")
[wrapper] = children_of(session.pid)
os.kill(wrapper, signal.SIGKILL)
time.sleep(0.3)
is_counted = is_taken("heat.1") or not state_of(solver)
finish("solver")
assert is_counted
eventually(lambda: not is_taken("heat.1"))
session.close()

# A batch job isn't stopped by reading its input, and Ctrl-C ends it and the wrapper alike.
session = run_on_terminal(BATCH, "sh", "-c", "cat; echo ready; exec sleep 50")
session.expect(b"ready")
time.sleep(0.3)
session.type(b"\x03")
assert session.ending() == -signal.SIGINT
assert not is_taken("heat.2")

# One that asks for a password is told why it can't, and ends.
session = run_on_terminal(BATCH, sys.executable, "-c", "import getpass; getpass.getpass()")
session.expect(WANTS_TERMINAL.strip().encode())
assert session.ending() == 126
assert not is_taken("heat.2")

# A job whose output goes to `tee` ends, though the shell made that a child of the wrapper.
session = Session("bash", "-c", f'exec "$PROGRAM" run {INTERACTIVE} echo hello > >(tee log)')
session.expect(b"hello")
assert session.ending() == 0
assert not is_taken("heat.1")

# An interactive job can ask a question at the terminal when its input is a pipe.
ask = "echo ready > /dev/tty; read answer < /dev/tty; echo got $answer $(cat) > /dev/tty"
session = Session("sh", "-c", f'echo data | "$PROGRAM" run {INTERACTIVE} sh -c "$0"', ask)
session.expect(b"ready")
session.type(b"cells\n")
session.expect(b"got cells data")
assert session.ending() == 0

# So it can wherever its streams go, and it can change the terminal's modes too.
ask = "exec <> /dev/tty >&0; stty -echo; echo ready; read answer; echo got $answer"
inputs = ["", ": |", "< pool/licenses.json", "< /dev/null", "<&-"]
for case in itertools.product(inputs, ["", "> log", "> log 2>&1", "2>&1 | cat"]):
    line = f'{case[0]} "$PROGRAM" run {INTERACTIVE} sh -c "$0" {case[1]}'
    session = Session("sh", "-c", line, ask)
    session.expect(b"ready", case)
    session.type(b"cells\n")
    session.expect(b"got cells", case)
    assert session.ending(case) == 0

# With no shell to resume it, Ctrl-Z does nothing, as for any other program.
session = run_on_terminal(INTERACTIVE, "sh", "-c", "echo ready; read answer")
session.expect(b"ready")
session.type(b"\x1a")
time.sleep(0.3)
session.type(b"cells\n")
assert session.ending() == 0
assert not is_taken("heat.1")
