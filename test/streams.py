#!/usr/bin/env python3
"""Streams, other descriptors, arguments and exit codes pass through."""
import subprocess
from harness import *

purchase({"name": "heat", "features": ["thermal"], "count": 1})


def run(*command, **options):
    return seats("run", "-eann", "-nthermal", *command, **options)


result = run("sh", "-c", "cat; echo oops >&2; exit 3", input="cells\n")
assert (result.returncode, result.stdout, result.stderr) == (3, "cells\n", "oops\n"), result
line = "\"$PROGRAM\" run -eann -nthermal -- sh -c 'echo third >&3' 3>&1"
assert subprocess.check_output(line, shell=True) == b"third\n"
assert run("sh", "-c", 'printf %s "$0" | od -An -tx1', b"\xff").stdout == " ff\n"
assert run("sh", "-c", 'exec "$@" 3>/dev/null', "sh", "sh", "-c", "echo lost >&3").returncode == 0
assert run("./missing").returncode == 127
assert run("/etc/passwd").returncode == 126
assert not is_taken("heat.1")
