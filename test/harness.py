"""Helpers for the scripts that run the built program, $PROGRAM, in an empty folder."""
import atexit
import json
import os
import subprocess
import time

PROGRAM = os.environ["PROGRAM"]
os.environ["SEATS_POOL"] = os.path.abspath("pool")


def purchase(*allowances):
    os.makedirs("pool", exist_ok=True)
    with open("pool/licenses.new", "w") as file:
        json.dump({"allowances": allowances}, file)
    os.replace("pool/licenses.new", "pool/licenses.json")


def seats(*arguments, input="", **options):
    return subprocess.run(
        [PROGRAM, *arguments], input=input, capture_output=True, text=True, timeout=60, **options
    )


def start(flags, *command, **options):
    job = subprocess.Popen(
        [PROGRAM, "run", *flags.split(), *command], stdin=subprocess.DEVNULL, **options
    )
    atexit.register(job.kill)
    return job


def eventually(condition):
    deadline = time.monotonic() + 30
    while not condition():
        assert time.monotonic() < deadline, "it never happened"
        time.sleep(0.01)


def is_taken(slot):
    status = seats("status")
    assert status.returncode == 0, status
    return slot in status.stdout.split()


def until(name):
    """A shell line that saves its process id in NAME.pid, and runs until `finish(name)`."""
    return (
        f"echo $$ > {name}.new; mv {name}.new {name}.pid; "
        f"while [ -e {name}.pid ]; do sleep 0.02; done"
    )


def started(name):
    eventually(lambda: os.path.exists(f"{name}.pid"))
    with open(f"{name}.pid") as file:
        return int(file.read())


def finish(name):
    os.remove(f"{name}.pid")


def state_of(pid):
    """A process's state as ps shows it, or None if it has ended."""
    try:
        with open(f"/proc/{pid}/stat") as file:
            state = file.read().rpartition(")")[2].split()[0]
    except (FileNotFoundError, ProcessLookupError):
        return None
    return None if state in "ZX" else state
