#!/usr/bin/env python3
"""A batch job that's stopped for the terminal is ended, and no other stopped job is."""
import itertools
import os
import signal
import subprocess
import sys
import time
from harness import *

purchase_named_features()


def run(script, *flags):
    """Runs a job with no terminal, and checks that its slot is free afterward."""
    name = new_name()
    result = seats("run", "-eann", "-n", name, *flags, "sh", "-c", script, start_new_session=True)
    assert seats("run", "-ebob", "-n", name, "-w0s", "true").returncode == 0, script
    return result.returncode, result.stdout, result.stderr


def check_ended(stop, earlier, reaction):
    setup, output = reaction
    outcome = run(f"{setup}\necho before; {earlier}; kill -{stop} $$; sleep 20; echo after")
    assert outcome == (126, f"before\n{output}", WANTS_TERMINAL), (stop, earlier, reaction, outcome)


# What a job does about TERM, and what it then prints.
reactions = [
    ("", ""),
    ("trap 'echo cleaned up; exit 0' TERM", "cleaned up\n"),
    ("trap 'sleep 1; echo cleaned up; exit 7' TERM", "cleaned up\n"),
    ("trap 'kill -TTOU $$; kill -TTIN $$; echo cleaned up; exit' TERM", "cleaned up\n"),
    ("trap 'sleep 5; echo too late' TERM", ""),
    ("trap 'kill -STOP $$' TERM", ""),
    ("trap '' TERM", ""),
]
suspension = "(sleep 0.3; kill -CONT $$) & kill -STOP $$; wait"
check_all(check_ended, itertools.product(["TTIN", "TTOU"], [":", suspension], reactions))


def check_left_alone(flags, stop):
    script = f"(sleep 4; kill -CONT 0) & {stop}; echo resumed; exit 7"
    outcome = run(script, *flags)
    assert outcome == (7, "resumed\n", ""), (flags, stop, outcome)


check_all(
    check_left_alone,
    [
        *itertools.product([[], ["-i"]], ["kill -STOP $$", "kill -TSTP $$"]),
        ([], "sh -c 'kill -TTIN $$'"),
        (["-i"], "kill -TTIN $$"),
    ],
)

# However a job reaches for a real terminal, it's ended.
uses = [
    "read word < /dev/tty",
    "stty -echo < /dev/tty",
    f"seq 200 | {sys.executable} -c 'import getpass; getpass.getpass()'",
]
for use in uses:
    session = Session(PROGRAM, "run", "-eann", "-nf0", "sh", "-c", f"{use}; sleep 50")
    session.expect(WANTS_TERMINAL.strip().encode(), use)
    assert session.ending(use) == 126, use
    assert not is_taken("f0.1"), use

# Each of its processes gets TERM and has 3 s, with the slot taken. Ctrl-Z doesn't put that off.
for launcher in ["", "setsid"]:
    solver = f"trap 'touch warned' TERM; {until('solver')}"
    script = f'{launcher} sh -c "$0" & until [ -e go ]; do sleep 0.02; done; kill -TTIN $$'
    job = start("-eann -nf0", "sh", "-c", script, solver, stderr=subprocess.PIPE, process_group=0)
    pid = started("solver")
    began = time.monotonic()
    open("go", "w").close()
    eventually(lambda: os.path.exists("warned"), launcher)
    job.send_signal(signal.SIGTSTP)
    eventually(lambda: not is_taken("f0.1"), launcher)
    assert not state_of(pid) and 3 <= time.monotonic() - began < 6, launcher
    assert job.wait(30) == 126, launcher
    for leftover in ["solver.pid", "go", "warned"]:
        os.remove(leftover)
