#!/usr/bin/env python3
"""No request that's accepted keeps the pool locked for long, or takes much memory."""
import itertools
import os
import random
from harness import *


def far_pairs(needs):
    """Each choice leaves other needs to cover, so the search can reuse nothing."""
    half = (len(needs) + 1) // 2
    return zip(needs[:half], needs[half:])


def all_pairs(needs):
    return itertools.combinations(needs, 2)


def drawn_bundles(needs):
    return [random.sample(needs, random.randint(1, min(len(needs), 6))) for _ in range(100)]


def is_accepted(needs, bundles):
    covers = [[need] for need in needs] + list(bundles(needs))
    purchase(*({"name": f"a{n}", "features": each, "count": 1} for n, each in enumerate(covers)))
    flags = " ".join(f"-n {need}" for need in needs)
    _, status, usage = os.wait4(start(f"-e ann {flags}", "true").pid, 0)
    code = os.waitstatus_to_exitcode(status)
    seconds, megabytes = usage.ru_utime + usage.ru_stime, usage.ru_maxrss // 1024
    case = (len(needs), bundles.__name__, code, seconds, megabytes)
    assert code in [0, 2] and seconds < 2 and megabytes < 100, case
    return code == 0


random.seed(1)
needs = ["f0"]
while all(is_accepted(needs, bundles) for bundles in [far_pairs, all_pairs, drawn_bundles]):
    needs.append(f"f{len(needs)}")
assert len(needs) > 16
