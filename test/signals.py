#!/usr/bin/env python3
"""Tests that signals and the terminal's keys do to a job what they would without the wrapper."""
import itertools
import os
import resource
import shlex
import signal
import subprocess
import sys
import time
from harness import *

resource.setrlimit(resource.RLIMIT_CORE, (0, 0))
purchase({"name": "heat", "features": ["thermal"], "count": 1})
RUN = [PROGRAM, "run", "-e", "ann", "-n", "thermal"]

# Each request to end works on a batch job, whatever has stopped it.
stops = ["read word < /dev/tty", "stty -echo < /dev/tty", "kill -STOP $$", "kill -TSTP 0"]
for case in itertools.product(stops, [signal.SIGINT, signal.SIGTERM, signal.SIGHUP, signal.SIGQUIT]):
    stop, request = case
    script = f"{announce('job')}; {stop}; sleep 50"
    if "/dev/tty" in stop:  # Only a child is stopped, or the job would be ended for it.
        script = f"trap : TTIN TTOU; sh -c {shlex.quote(script)}; sleep 50"
    session = Session(*RUN, "sh", "-c", script)
    job = started("job")
    eventually(lambda: state_of(job) == "T", case)
    os.kill(session.pid, request)
    assert session.ending(case) == (-request if request == signal.SIGINT else 128 + request), case
    assert not is_taken("heat.1"), case
    finish("job")


def begin(stage, mode, launch):
    """Gets a job to a stage, and returns its session and the processes that Ctrl-Z should stop."""
    rival = None
    if stage == "waiting":
        rival = start("-e bob -n thermal", "sh", "-c", until("rival"))
        started("rival")

    script = f"sh -c '{until('job')}' &" if stage == "left behind" else until("job")
    line = f"{announce('wrapper')}; exec {shlex.join([*RUN, *mode, 'sh', '-c', script])}"
    session = launch(shlex.join(["sh", "-c", line]))
    if rival:
        session.expect(b"waiting for thermal")
        return session, [started("wrapper")]
    return session, [started("wrapper"), started("job")]


def complete(stage, case):
    if stage == "waiting":
        finish("rival")
    started("job")
    finish("job")
    wrapper = started("wrapper")
    eventually(lambda: not state_of(wrapper), case)
    finish("wrapper")
    assert not is_taken("heat.1"), case


def is_suspended(pid):
    """A shell that's starting a command waits in that call if the command is stopped first."""
    return state_of(pid) == "T" or any(state_of(child) == "T" for child in children_of(pid))


stages = ["waiting", "running", "left behind"]
modes = [[], ["-i"]]

# At a shell's prompt, Ctrl-Z suspends all of a job each time, and `fg` resumes it.
for case in itertools.product(stages, modes):
    session, processes = begin(*case, at_prompt)
    for _ in range(2):
        time.sleep(0.1)
        session.type(b"\x1a")
        session.expect(b"Stopped", case)
        eventually(lambda: all(map(is_suspended, processes)), case)
        session.type(b"fg\n")
        eventually(lambda: not any(map(is_suspended, processes)), case)
    complete(case[0], case)
    session.close()

# Where nobody could resume the job, Ctrl-Z leaves it to finish.
launches = {
    "alone": lambda line: Session("sh", "-c", f"exec {line}"),
    "in a script": lambda line: Session("sh", "-c", f"{line}; exit"),
    "in $(...)": lambda line: at_prompt(f"output=$({line})"),
    "in a script that ignores it": lambda line: at_prompt(f"(trap '' TSTP; {line}; exit)"),
}
for case in itertools.product(stages, modes, launches):
    stage, mode, place = case
    session, _ = begin(stage, mode, launches[place])
    session.type(b"\x1a")
    time.sleep(0.2)
    complete(stage, case)
    session.close()

# Each key reaches each part of a job once. A solver may save at the first and abort at the second.
for case in itertools.product(["running", "left behind", "detached"], modes, [b"\x03", b"\x1c"]):
    part, mode, key = case
    session = Session(*RUN, *mode, sys.executable, "-c", COUNTER, part)
    session.expect(b"ready", case)
    time.sleep(0.3)
    session.type(key)
    assert session.ending(case) == 0, case
    assert open("presses").read() == "1", case

# Suspending the wrapper suspends the job, which keeps its slot.
job = start("-e ann -n thermal", "sh", "-c", "echo $$; exec sleep 60", stdout=subprocess.PIPE, process_group=0)
solver = int(job.stdout.readline())
job.send_signal(signal.SIGTSTP)
eventually(lambda: state_of(job.pid) == state_of(solver) == "T")
assert is_taken("heat.1")
job.send_signal(signal.SIGCONT)
eventually(lambda: state_of(solver) == "S")
job.send_signal(signal.SIGUSR1)
assert job.wait(30) == 128 + signal.SIGUSR1
