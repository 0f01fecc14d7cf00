#!/usr/bin/env python3
"""Nothing that a job writes to a descriptor that it inherited changes what the pool knows."""
import subprocess
from harness import *

purchase(
    {"name": "heat", "features": ["thermal"], "count": 1, "sharing": "engineer"},
    {"name": "grid", "features": ["mesh"], "count": 1, "sharing": "engineer"},
    {"name": "chem", "features": ["aging"], "count": 1},
)


def try_now(flags):
    return seats("run", *flags.split(), "-w0s", "true").returncode


# A solver's log is meant to be thrown away.
for redirection in ["3> /dev/null", ""]:
    line = f'"$PROGRAM" run -eann -nthermal sh -c "$0" {redirection} 2> /dev/null'
    job = subprocess.Popen(["sh", "-c", line, f"echo progress > /dev/fd/3; {until('job')}"])
    started("job")
    codes = [seats("status").returncode, try_now("-ebob -naging"), try_now("-ebob -nthermal")]
    finish("job")
    assert codes == [0, 0, 124], codes
    assert job.wait(30) == 0 and try_now("-ebob -nthermal") == 0
