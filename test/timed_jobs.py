"""A job under --max-run, for the scripts about that. They first call `purchase_named_features()`."""
import atexit
import os
import subprocess
import time
from harness import *

KINDS = ["batch", "interactive", "on a terminal"]


class Job:
    """A shell script that runs under `seats`, with a feature and a folder of its own."""

    def __init__(self, kind, limit, script, stderr=None):
        self.name = new_name()
        os.mkdir(self.name)
        flags = ["-eann", "-n", self.name, "-t", limit] + ([] if kind == "batch" else ["-i"])
        script = f"exec 2> /dev/null; {announce('first')}; {script}"
        command = [PROGRAM, "run", *flags, "sh", "-c", script]
        if kind == "on a terminal":
            self.terminal, far_end = os.openpty()
            command = ["sh", "-c", f'exec "$@" < {os.ttyname(far_end)}', "sh", *command]
        self.began = time.monotonic()
        with open(f"{self.name}/output", "w") as output, open(f"{self.name}/errors", "w") as errors:
            self.wrapper = subprocess.Popen(
                command,
                cwd=self.name,
                stdin=subprocess.DEVNULL,
                stdout=output,
                stderr=stderr or errors,
                start_new_session=True,
            )
        atexit.register(self.wrapper.kill)
        self.first = started(f"{self.name}/first")
        self.running_by = time.monotonic()

    def output(self):
        return open(f"{self.name}/output").read()

    def errors(self):
        return open(f"{self.name}/errors").read()

    def processes(self):
        """Every process that works in the job's folder, including those of `seats`."""
        found, folder = [], os.path.realpath(self.name)
        for pid in filter(str.isdigit, os.listdir("/proc")):
            try:
                if os.readlink(f"/proc/{pid}/cwd") == folder:
                    found.append(int(pid))
            except OSError:  # It has ended, or it's another user's.
                pass
        return found

    def check_end(self, code, seconds, wrapper_code=None, lateness=1):
        """Checks that it ends no sooner than `seconds` after it began, and not much later."""
        assert self.wrapper.wait(30) == (wrapper_code or code), (self.wrapper.returncode, self.errors())
        now = time.monotonic()
        assert self.began + seconds <= now < self.running_by + seconds + lateness, now - self.began
        assert self.errors() == (OUT_OF_TIME if code == 123 else ""), self.errors()
        assert not self.processes() and not is_taken(f"{self.name}.1")
