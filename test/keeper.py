#!/usr/bin/env python3
"""A job that has a keeper gets what it would from the wrapper alone, and ends in the same way."""
import contextlib
import os
import random
import signal
import time
from harness import *

features = [f"f{n}" for n in range(16)]
purchase(*({"name": name, "features": [name], "count": 1} for name in features))
RUN = [PROGRAM, "run", "-eann", "-nf0", "-i"]


def output_of(line):
    assert Session("sh", "-c", f"{line} > output", "sh", *RUN).ending(line) == 0, line
    return open("output", "rb").read()


# Its arguments and descriptors pass through, and it has nothing of the keeper's.
words = r"""-- echo -- --pool=x --line=4 '' "$(printf '\377')" """
assert output_of(f'"$@" {words}') == b"-- --pool=x --line=4  \xff\n"
targets = output_of('"$@" -nf1 sh -c "readlink /proc/self/fd/[3-9]; true" 3> log 5> log').split()
assert [os.path.basename(each) for each in targets] == [b"log", b"f0.1", b"log", b"f1.1"], targets
assert output_of('unset SEATS_POOL; "$1" --pool pool run -eann -nf0 -i echo ran') == b"ran\n"

for command, code in [
    (["sh", "-c", "exit 130"], 130),
    (["sh", "-c", "kill -INT $$"], -signal.SIGINT),
    (["sh", "-c", "kill -KILL $$"], 137),
    (["./missing"], 127),
    (["/etc/passwd"], 126),
]:
    assert Session(*RUN, *command).ending(command) == code, command

# The keeper holds every slot of the largest request.
script = f"trap '' HUP; sh -c '{until('solver')}' & wait"
session = Session(*RUN, *(f"-n{name}" for name in features[1:]), "sh", "-c", script)
started("solver")
[keeper] = children_of(session.pid)
os.kill(session.pid, signal.SIGKILL)
assert session.ending() == -signal.SIGKILL
held = []
for fd in os.listdir(f"/proc/{keeper}/fd"):
    with contextlib.suppress(FileNotFoundError):  # It opens others briefly, as it looks at /proc.
        held.append(os.readlink(f"/proc/{keeper}/fd/{fd}"))
assert all(os.path.realpath(f"pool/slots/{name}.1") in held for name in features), held
finish("solver")
eventually(lambda: not state_of(keeper) and not is_taken("f0.1"))

# The Ctrl-C that ends the first process spares a detached solver, and a later SIGINT reaches it.
for _ in range(10):
    script = f"setsid -f sh -c '{until('solver')}'; {announce('first')}; exec sleep 50"
    session = Session(*RUN, "sh", "-c", script)
    solver, first = started("solver"), started("first")
    session.type(b"\x03")
    eventually(lambda: not state_of(first))
    time.sleep(0.3)
    assert state_of(solver) and is_taken("f0.1")
    os.kill(session.pid, signal.SIGINT)
    assert session.ending() == -signal.SIGINT and not state_of(solver)
    finish("solver")
    finish("first")

# A signal isn't lost, and no slot is left taken, if it comes while the keeper is starting.
random.seed(1)
for request in [signal.SIGTERM, signal.SIGKILL] * 40:
    session = Session(*RUN, "sleep", "50")
    time.sleep(random.uniform(0, 0.01))
    os.kill(session.pid, request)
    assert session.ending(request) in [-request, 128 + request]
    eventually(lambda: not is_taken("f0.1"), request)
