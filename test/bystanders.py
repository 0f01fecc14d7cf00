#!/usr/bin/env python3
"""`seats` neither signals nor waits for a process that the job didn't start."""
from harness import *

purchase({"name": "heat", "features": ["thermal"], "count": 99})

# A helper starts a viewer beside `seats`, and leaves.
viewer = f"trap '' HUP; {until('viewer')}"
line = '(sh -c "$0" & sleep 0.5) & exec "$PROGRAM" run -eann -nthermal -i -t2s sleep 1'
session = Session("bash", "-c", line, viewer)
pid = started("viewer")
outcome = session.ending(), bool(state_of(pid))
finish("viewer")
assert outcome == (0, True), outcome
