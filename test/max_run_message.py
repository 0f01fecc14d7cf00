#!/usr/bin/env python3
"""Wherever standard error goes, a job is ended on time, and the message is printed once."""
import fcntl
import itertools
import os
import socket
import subprocess
import time
from harness import *
from timed_jobs import KINDS, Job

purchase_named_features()

HANG = "trap '' TERM; sleep 20"


def check_full_pipe(kind, case):
    script, seconds = case
    pager, errors = os.pipe()
    filling = bytes(fcntl.fcntl(errors, fcntl.F_GETPIPE_SZ))
    os.write(errors, filling)
    job = Job(kind, "1s", script, errors)
    os.close(errors)
    eventually(lambda: not is_taken(f"{job.name}.1"))
    assert time.monotonic() < job.running_by + seconds + 1 and job.processes() == [job.wrapper.pid]
    assert open(pager, "rb").read() == filling + OUT_OF_TIME.encode()
    assert job.wrapper.wait(30) == 123


check_all(check_full_pipe, itertools.product(KINDS, [("sleep 20", 1), (HANG, 4)]))


def check_prompt(kind, open_pair):
    """The message doesn't wait for the kill."""
    reader, errors = open_pair()
    job = Job(kind, "1s", HANG, errors)
    os.close(errors)
    assert os.read(reader, 99) == OUT_OF_TIME.encode() and time.monotonic() < job.running_by + 2
    assert job.wrapper.wait(30) == 123 and os.read(reader, 99) == b""


def socket_pair():
    return [end.detach() for end in socket.socketpair()]


check_all(check_prompt, itertools.product(KINDS, [os.pipe, socket_pair]))


def check_nowhere(kind, path):
    reader, errors = os.pipe()
    os.close(reader)
    job = Job(kind, "0.5s", "sleep 20", os.open(path, os.O_WRONLY) if path else errors)
    assert job.wrapper.wait(30) == 123 and not job.processes(), job.wrapper.returncode


check_all(check_nowhere, itertools.product(KINDS, [None, "/dev/null", "/dev/full"]))

# In a file that the job writes to as well, it comes in its place and overwrites nothing.
script = "trap 'echo saved; exit' TERM; echo started; sleep 20 & wait"
for redirection in [">", ">>"]:
    open("log", "w").close()
    line = f'"$PROGRAM" run -eann -nf0 -t0.3s sh -c "$0" {redirection} log 2>&1'
    assert subprocess.run(["sh", "-c", line, script]).returncode == 123
    assert open("log").read() == f"started\n{OUT_OF_TIME}saved\n", open("log").read()

# Nor is the end put off by Ctrl-S, or by a terminal that stops writers in the background.
os.environ["S"] = until("job")
for flags, obstacle in itertools.product(["", "-i"], ["Ctrl-S", "tostop"]):
    run = f'"$PROGRAM" run -eann -nf0 -t1s {flags} sh -c "$S"'
    session = at_prompt(run if obstacle == "Ctrl-S" else f"stty tostop; {run} &")
    started("job")
    if obstacle == "Ctrl-S":
        session.type(b"\x13")
    eventually(lambda: not is_taken("f0.1"), (flags, obstacle))
    session.type(b"\x11" if obstacle == "Ctrl-S" else b"fg\n")
    session.expect(OUT_OF_TIME.strip().encode(), (flags, obstacle))
    session.close()
    finish("job")
