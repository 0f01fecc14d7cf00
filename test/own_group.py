#!/usr/bin/env python3
"""An interactive job whose first process makes its own process group still has the terminal."""
import itertools
import os
import resource
import signal
import sys
import time
from harness import *

resource.setrlimit(resource.RLIMIT_CORE, (0, 0))
purchase({"name": "heat", "features": ["thermal"], "count": 99})
RUN = '"$PROGRAM" run -eann -nthermal -i'

session = at_prompt(f"{RUN} timeout 1h sh -c '{announce('job')}; head -1 | tr a-z A-Z'; echo code $?")
started("job")
session.type(b"hello\n")
session.expect(b"HELLO")
session.expect(b"code 0")
assert not is_taken("heat.1")
session.close()

# This makes its own group after a delay, and then becomes its command.
with open("leave.py", "w") as file:
    file.write("""
import os, sys, time
time.sleep(float(sys.argv[1]))
os.setpgid(0, 0)
os.execvp(sys.argv[2], sys.argv[2:])
""")
STARTERS = ["timeout 1h", f"{sys.executable} leave.py 0", f"{sys.executable} leave.py 1.2"]
READER = "while read word; do echo got-$word; done"
SOLVER = "exec sleep 100"


def begin(launch, line, script):
    """Runs a line whose {} stands for the script, and returns the session and the script's id."""
    name = new_name()
    session = launch(line.format(f"sh -c '{announce(name)}; {script}'"))
    return session, started(name)


def converse(session):
    session.type(b"cells\n")
    session.expect(b"got-cells")


def check_keys(run, starter, script, ending):
    """The same is asked of the command with `seats` and without."""
    session, job = begin(at_prompt, f"{run} {starter} {{}}", script)

    # Until then the keeper may be restarting, when it can't catch Ctrl-Z. See README.md's limits.
    eventually(lambda: os.tcgetpgrp(session.terminal) == os.getpgid(job))
    for resume in [b"fg\n", b"bg; sleep 0.3; fg\n"]:
        if script == READER:
            converse(session)
        session.type(b"\x1a")
        session.expect(b"Stopped")
        eventually(lambda: state_of(job) == "T")
        session.type(resume)
        eventually(lambda: state_of(job) == "S" and os.tcgetpgrp(session.terminal) == os.getpgid(job))
        if starter == "timeout 1h" and not run:
            break  # In the background, `timeout` hides a stop from the shell.
    key, code = ending
    session.type(key)
    eventually(lambda: not state_of(job))
    session.type(b"echo code $?\n")
    session.expect(b"code %d" % code)
    session.close()


endings = [(b"\x03", 130), (b"\x1c", 131)]
check_all(check_keys, itertools.product(["", RUN], STARTERS, [READER, SOLVER], endings))

# Ctrl-Z also works before the keeper has lent the terminal. Stopping the keeper holds that moment.
staller = f"sh -c 'kill -STOP $PPID; exec \"$@\"' sh {STARTERS[1]}"
session, job = begin(at_prompt, f"{RUN} {staller} {{}}", SOLVER)
[wrapper] = children_of(children_of(session.pid)[0])
session.type(b"\x1a")
session.expect(b"Stopped")
os.kill(children_of(wrapper)[0], signal.SIGCONT)
eventually(lambda: state_of(job) == "T")
session.type(b"fg\n")
eventually(lambda: state_of(job) == "S" and os.tcgetpgrp(session.terminal) == job)
session.type(b"\x03")
eventually(lambda: not state_of(job))
session.close()


def in_script(line):
    return Session("sh", "-c", line)


def check_caller(starter, ending):
    """However the job ends, its caller can read the terminal. With no shell, Ctrl-Z does nothing."""
    limit = "-t4s" if ending == "limit" else ""
    line = f"{RUN} {limit} {starter} {{}}; sleep 0.5; echo back; read word; echo got-$word"
    session, job = begin(in_script, line, READER)
    converse(session)
    session.type(b"\x1a")
    converse(session)
    [wrapper] = children_of(session.pid)
    if ending in ["wrapper", "keeper"]:
        [keeper] = children_of(wrapper)
        [first] = children_of(keeper)
        os.kill(wrapper if ending == "wrapper" else keeper, signal.SIGKILL)
        eventually(lambda: not state_of(first))
        kill_with_descendants(job)
    elif ending != "limit":
        session.type(ending)
    session.expect(b"back")
    converse(session)
    assert session.ending() == 0


check_all(check_caller, itertools.product(STARTERS[:2], [b"\x04", "limit", "wrapper", "keeper"]))

# So it can after a shell, which gives the terminal to other groups, is killed.
session = in_script(f"{RUN} -t1s bash --norc -ic 'trap \"\" TERM; sleep 20; :'; echo back; {READER}")
session.expect(b"back")
converse(session)
session.close()

# A job that doesn't use the terminal leaves it to the rest of its pipeline, and gets its keys too.
session, job = begin(at_prompt, f"{RUN} timeout 1h {{}} | ({READER}) < /dev/tty", SOLVER)
time.sleep(0.5)
converse(session)
session.type(b"\x1a")
session.expect(b"Stopped")
eventually(lambda: state_of(job) == "T")
session.type(b"fg\n")
eventually(lambda: state_of(job) == "S")
converse(session)
session.type(b"\x03")
eventually(lambda: not state_of(job))
session.close()

# If it does use it, the rest of the pipeline has its own Ctrl-Z.
session, job = begin(at_prompt, f"{RUN} timeout 1h {{}} | cat", READER)
converse(session)
session.type(b"\x1a")
eventually(lambda: os.tcgetpgrp(session.terminal) != os.getpgid(job))
session.type(b"\x1a")
session.expect(b"Stopped")
session.type(b"fg\n")
eventually(lambda: state_of(job) == "S")
converse(session)
session.close()

# Ctrl-C ends what it has left behind, even if that's stopped for the terminal.
session, job = begin(at_prompt, f"{RUN} timeout 1h sh -c '\"$@\" &' sh env --default-signal {{}}", "sleep 0.5; read x < /dev/tty")
eventually(lambda: state_of(job) == "T")
session.type(b"\x03")
eventually(lambda: not state_of(job))
session.close()

# Its --max-run counts the time before it left the group, and not the time that it's suspended.
session, job = begin(at_prompt, f"{RUN} -t2.5s {STARTERS[2]} {{}}", f"read word; echo got-$word; {SOLVER}")
converse(session)
os.kill(job, signal.SIGSTOP)
session.expect(b"Stopped")
time.sleep(2)
resumed = time.monotonic()
os.kill(job, signal.SIGCONT)
session.expect(OUT_OF_TIME.strip().encode())
assert 0.3 < time.monotonic() - resumed < 2.4
session.close()

# A solver that it left before it got the terminal stays counted, whichever `seats` is killed.
os.environ["S"] = f"trap '' HUP; {until('solver')}"
for victim in ["none", "wrapper", "keeper"]:
    eventually(lambda: not is_taken("heat.1"))
    launcher = """sh -c 'setsid -f sh -c "$S" 3>&-; exec "$@"' sh"""
    session, job = begin(in_script, f"{RUN} {launcher} {STARTERS[1]} {{}}; sleep 50", READER)
    solver = started("solver")
    converse(session)
    [wrapper] = children_of(session.pid)
    if victim == "none":
        session.type(b"\x04")
    else:
        os.kill(wrapper if victim == "wrapper" else children_of(wrapper)[0], signal.SIGKILL)
    eventually(lambda: not state_of(job), victim)
    time.sleep(0.3)
    is_counted = state_of(solver) and is_taken("heat.1")
    finish("solver")
    assert is_counted, victim
    eventually(lambda: not is_taken("heat.1"), victim)
    session.close()

# A shell that suspends itself gives back the prompt, and keeps its slot until it exits.
session = at_prompt(f"HISTFILE= {RUN} bash --norc")
eventually(lambda: is_taken("heat.1"))
session.type(b"echo inner-$((1 + 1))\n")
session.expect(b"inner-2")
session.type(b"suspend\n")
session.expect(b"Stopped")
assert is_taken("heat.1")
session.type(b"fg; echo code $?\n")
session.type(b"exit 7\n")
session.expect(b"code 7")
assert not is_taken("heat.1")
session.close()
