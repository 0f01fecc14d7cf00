#!/usr/bin/env python3
"""The pool's files follow its folder's mode, whatever the umask."""
import os
from harness import *

purchase({"name": "heat", "features": ["thermal"], "count": 1})
os.chmod("pool", 0o770)
assert seats("run", "-eann", "-nthermal", "sh", "-c", "umask", umask=0o077).stdout == "0077\n"
assert os.stat("pool/slots").st_mode & 0o777 == 0o770
assert os.stat("pool/tokens/heat.1").st_mode & 0o777 == 0o770
assert os.stat("pool/slots/heat.1").st_mode & 0o777 == 0o660
