#!/usr/bin/env python3
"""A job that has used up its --max-run is ended, with all that it started."""
import itertools
import os
import signal
import time
from harness import *
from timed_jobs import KINDS, Job

purchase_named_features()

# A script, what it prints, its exit code, and how long it lasts under a limit of 1 s.
SCRIPTS = [
    ("echo started; sleep 8; echo finished", "started\n", 123, 1),
    ("echo done; exit 7", "done\n", 7, 0),
    ("trap 'echo saved; exit 0' TERM; while :; do sleep 0.1; done", "saved\n", 123, 1),
    ("trap '' TERM; sleep 2.5; echo still here; sleep 5; echo finished", "still here\n", 123, 4),
    ("setsid sh -c 'sleep 8; echo late' & echo started", "started\n", 123, 1),
    ("trap '' TERM; setsid sh -c 'sleep 8; echo late' &", "", 123, 4),
    # A solver gets TERM once, even below a script that lives on, and its saving isn't interrupted.
    (
        """trap : TERM; setsid sh -c 'trap "sleep 1 && echo saved" TERM; sleep 8 & wait; sleep 1'""",
        "saved\n",
        123,
        3,
    ),
    # So does one that's stopped.
    ("""setsid sh -c 'trap "echo saved" TERM; kill -STOP $$' & sleep 8""", "saved\n", 123, 1),
]


def check_script(kind, case):
    script, output, code, seconds = case
    job = Job(kind, "1s", script)
    job.check_end(code, seconds)
    assert job.output() == output, job.output()


check_all(check_script, itertools.product(KINDS, SCRIPTS))


def check_last_seconds(kind, interruption):
    """Nothing puts off the kill, and the slot is taken until then."""
    job = Job(kind, "1s", f"trap '{interruption}; touch warned' TERM; while :; do sleep 0.1; done")
    eventually(lambda: os.path.exists(f"{job.name}/warned"))
    job.wrapper.send_signal(signal.SIGTSTP)
    assert is_taken(f"{job.name}.1")
    job.check_end(123, 4)


check_all(check_last_seconds, [*itertools.product(KINDS, [":"]), ("batch", "kill -TTOU $$")])


def check_killed_second(kind, moment):
    """The limit holds whenever the second process of `seats` is killed."""
    solver = "trap 'echo warned' TERM; while :; do sleep 0.1; done"
    job = Job(kind, "2s", f'setsid sh -c "{solver}" & wait')
    time.sleep(moment)
    [second] = children_of(job.wrapper.pid)
    os.kill(second, signal.SIGKILL)
    job.check_end(123, 5)
    assert job.output() == "warned\n", job.output()


check_all(check_killed_second, itertools.product(KINDS, [1.3, 4]))


def check_killed_wrapper(moment):
    """The keeper ends what outlives its wrapper."""
    solver = "trap '' HUP; trap 'echo warned' TERM; while :; do sleep 0.1; done"
    job = Job("on a terminal", "2s", f'setsid sh -c "{solver}" & wait')
    time.sleep(moment)
    job.wrapper.kill()
    eventually(lambda: not job.processes())
    job.check_end(123, 5, wrapper_code=-signal.SIGKILL)
    assert job.output() == "warned\n", job.output()


check_all(check_killed_wrapper, [[1.3], [4]])

# The wrapper's own children are spared, and so is the rest of its process group.
for flags, kill in itertools.product(["", "-i"], [":", "sleep 0.1; kill -KILL $PPID"]):
    script = f"setsid sleep 8 & {kill}; wait"
    run = f'exec "$PROGRAM" run -eann -nf0 -t0.3s {flags} sh -c "$0" 2> >(cat; echo spared)'
    session = Session("bash", "-c", f"({run}) | cat > log; exit ${{PIPESTATUS[0]}}", script)
    assert session.ending() == 123 and open("log").read() == f"{OUT_OF_TIME}spared\n", (flags, kill)

# Ctrl-Z at a prompt doesn't keep a job from saving its work.
os.environ["S"] = "trap 'echo saving; sleep 1; echo saved; exit' TERM; sleep 8"
for flags in ["", "-i"]:
    session = at_prompt(f'"$PROGRAM" run -eann -nf0 -t0.5s {flags} sh -c "$S"; echo code $?')
    session.expect(b"saving", flags)
    time.sleep(0.2)
    session.type(b"\x1a")
    session.expect(b"saved", flags)
    session.expect(b"code 123", flags)
    session.close()

# A job that's already being ended for wanting the terminal keeps that reason.
job = Job("batch", "1s", "trap '' TERM; kill -TTIN $$; sleep 8")
assert job.wrapper.wait(30) == 126 and OUT_OF_TIME not in job.errors()

# Time spent waiting doesn't count, and the next job gets the slot of one that's ended.
holder = Job("batch", "2s", "sleep 8; echo no")
eventually(lambda: is_taken(f"{holder.name}.1"))
result = seats("run", "-ecat", "-n", holder.name, "-w5s", "-t1s", "sh", "-c", "sleep 0.5; echo cat")
assert (result.returncode, result.stdout) == (0, "cat\n"), result
assert holder.wrapper.wait(30) == 123 and holder.output() == ""
