#!/usr/bin/env python3
"""A batch job isn't suspended just because the terminal stopped what it left behind."""
import time
from timed_jobs import *

run = '''"$PROGRAM" run -eann -nf0 -t1s sh -c '(sleep 0.2; read x < /dev/tty) & echo started' '''
began = time.monotonic()
session = at_prompt(f"{run}; echo code $?")
session.expect(MESSAGE.strip().encode())
session.expect(b"code 123")
assert time.monotonic() - began < 6 and not is_taken("f0.1")
session.close()
