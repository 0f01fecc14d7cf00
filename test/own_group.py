#!/usr/bin/env python3
"""An interactive job whose first process makes its own process group still has the terminal."""
from harness import *

purchase({"name": "heat", "features": ["thermal"], "count": 99})
RUN = '"$PROGRAM" run -eann -nthermal -i'

session = at_prompt(f"{RUN} timeout 1h sh -c '{announce('job')}; head -1 | tr a-z A-Z'; echo code $?")
started("job")
session.type(b"hello\n")
session.expect(b"HELLO")
session.expect(b"code 0")
assert not is_taken("heat.1")
session.close()
