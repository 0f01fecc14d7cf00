#!/usr/bin/env python3
"""--max-run leaves nothing of a job that's large, or hard to catch."""
import sys
from harness import *
from timed_jobs import Job

purchase_named_features()

THREADED = """
import ctypes, signal, subprocess, threading, time
def solve():
    subprocess.Popen(["sh", "-c", "trap 'echo saved; exit' TERM; sleep 20 & wait"])
    time.sleep(20)
signal.signal(signal.SIGTERM, lambda *_: None)
threading.Thread(target=solve).start()
ctypes.CDLL(None).pthread_exit(None)
"""
with open("threaded.py", "w") as file:
    file.write(THREADED)

# A script that outlasts TERM, and what it prints.
SCRIPTS = [
    ("trap '' TERM; for _ in $(seq 500); do (setsid sleep 20 &); done", ""),
    ("trap '' TERM; while :; do sleep 20 & sleep 0.01; done", ""),
    # Each process starts the next and exits, until its time is well past.
    ("trap '' TERM; touch go; (sleep 9; rm go) & hop() { [ -e go ] && hop & }; hop", ""),
    # Its first thread has ended, and its solver is the child of another.
    (f"exec {sys.executable} ../threaded.py", "saved\n"),
]


def check(kind, script, output):
    job = Job(kind, "1s", script)
    job.check_end(123, 4, lateness=2)
    assert job.output() == output, job.output()


for case in SCRIPTS:
    check_all(check, [(kind, *case) for kind in ["batch", "on a terminal"]])
