"""Helpers for the scripts that run the built program, $PROGRAM, in an empty folder."""
import atexit
import contextlib
import fcntl
import itertools
import json
import os
import pty
import select
import signal
import subprocess
import sys
import time
from concurrent.futures import ThreadPoolExecutor

PROGRAM = os.environ["PROGRAM"]
os.environ["SEATS_POOL"] = os.path.abspath("pool")

OUT_OF_TIME = "seats: this job has reached its --max-run\n"
WANTS_TERMINAL = "seats: this job wants the terminal, so run it with --interactive\n"


def purchase(*allowances):
    os.makedirs("pool", exist_ok=True)
    with open("pool/licenses.new", "w") as file:
        json.dump({"allowances": allowances}, file)
    os.replace("pool/licenses.new", "pool/licenses.json")


def purchase_named_features():
    """Buys one copy of f0, and of a feature for each `new_name()`, so that no case waits for another."""
    purchase(*({"name": f"f{n}", "features": [f"f{n}"], "count": 1} for n in range(200)))


name_numbers = itertools.count(1)


def new_name():
    return f"f{next(name_numbers)}"


def check_all(check, cases):
    """Runs the cases side by side, since most take seconds."""

    def check_one(case):
        try:
            check(*case)
        except AssertionError as failure:
            raise AssertionError(case) from failure

    with ThreadPoolExecutor(12) as threads:
        list(threads.map(check_one, cases))


@contextlib.contextmanager
def pool_locked():
    """Holds the lock that `seats` takes for each look at the pool."""
    pool = os.open("pool", os.O_RDONLY)
    try:
        fcntl.flock(pool, fcntl.LOCK_EX)
        yield
    finally:
        os.close(pool)


def seats(*arguments, input="", **options):
    return subprocess.run(
        [PROGRAM, *arguments], input=input, capture_output=True, text=True, timeout=60, **options
    )


def start(flags, *command, **options):
    job = subprocess.Popen(
        [PROGRAM, "run", *flags.split(), *command], stdin=subprocess.DEVNULL, **options
    )
    atexit.register(job.kill)
    return job


def eventually(condition, case=""):
    deadline = time.monotonic() + 30
    while not condition():
        assert time.monotonic() < deadline, f"it never happened {case}"
        time.sleep(0.01)


def is_taken(slot):
    status = seats("status")
    assert status.returncode == 0, status
    return slot in status.stdout.split()


def announce(name):
    """A shell line that saves its process id in NAME.pid, for `started(name)`."""
    return f"echo $$ > {name}.new; mv {name}.new {name}.pid"


def until(name):
    """A shell line that announces itself, and runs until `finish(name)`."""
    return f"{announce(name)}; while [ -e {name}.pid ]; do sleep 0.02; done"


def started(name):
    eventually(lambda: os.path.exists(f"{name}.pid"))
    with open(f"{name}.pid") as file:
        return int(file.read())


def finish(name):
    os.remove(f"{name}.pid")


def launcher_of(name, then):
    """A command that starts a solver in a session of its own, with none of the tokens open."""
    solver = f"subprocess.Popen(['sh', '-c', {until(name)!r}], start_new_session=True)"
    return [sys.executable, "-c", f"import subprocess; {solver}{then}"]


def state_of(pid):
    """A process's state as ps shows it, or None if it has ended."""
    try:
        with open(f"/proc/{pid}/stat") as file:
            state = file.read().rpartition(")")[2].split()[0]
    except (FileNotFoundError, ProcessLookupError):
        return None
    return None if state in "ZX" else state


def is_in_turn(pid):
    """Whether a wrapper listens for signals and has the pool open, as it does to take a turn."""
    try:
        targets = {os.readlink(f"/proc/{pid}/fd/{fd}") for fd in os.listdir(f"/proc/{pid}/fd")}
    except FileNotFoundError:  # One was closed meanwhile.
        return False
    return targets >= {"anon_inode:[signalfd]", os.path.realpath("pool")}


def children_of(pid):
    with open(f"/proc/{pid}/task/{pid}/children") as file:
        return [int(child) for child in file.read().split()]


def kill_with_descendants(pid):
    if state_of(pid):
        for child in children_of(pid):
            kill_with_descendants(child)
        os.kill(pid, signal.SIGKILL)


class Session:
    """A command that has a pseudo-terminal to itself, as after `ssh -t`."""

    def __init__(self, *command):
        self.pid, self.terminal = pty.fork()
        if self.pid == 0:
            for name in ["INT", "QUIT", "PIPE", "TSTP", "TTIN", "TTOU"]:
                signal.signal(signal.Signals[f"SIG{name}"], signal.SIG_DFL)
            os.execvp(command[0], command)
        os.set_inheritable(self.terminal, False)
        atexit.register(self.close)

    def expect(self, text, case=""):
        seen = b""
        while text not in seen:
            assert select.select([self.terminal], [], [], 30)[0], (text, seen, case)
            seen += os.read(self.terminal, 1)

    def type(self, keys):
        os.write(self.terminal, keys)

    def ending(self, case=""):
        eventually(lambda: not state_of(self.pid), case)
        atexit.unregister(self.close)
        return os.waitstatus_to_exitcode(os.waitpid(self.pid, 0)[1])

    def close(self):
        kill_with_descendants(self.pid)


def at_prompt(line):
    session = Session("sh", "-c", "HISTFILE= bash --norc -i; exit")
    session.type(f"{line}\n".encode())
    return session


# A Python program that saves in "presses" how often it got SIGINT or SIGQUIT, shortly after the
# first. Its argument says whether it's "running" as the job, "left behind" by it or "detached".
COUNTER = """
import os, signal, sys, time
presses, counted = os.pipe()
os.set_blocking(counted, False)
signal.set_wakeup_fd(counted)
for each in [signal.SIGINT, signal.SIGQUIT]:
    signal.signal(each, lambda *_: None)
if sys.argv[1] != "running" and os.fork():
    os._exit(0)
if sys.argv[1] == "detached":
    os.setsid()
print("ready", flush=True)
os.read(presses, 1)
time.sleep(0.3)
os.write(counted, b".")
open("presses", "w").write(str(len(os.read(presses, 99))))
"""
