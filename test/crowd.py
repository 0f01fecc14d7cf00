#!/usr/bin/env python3
"""Starts a crowd of jobs at once, and checks the rules against what the jobs themselves saw."""
import random
import subprocess
from harness import *

allowances = {
    "heat": {"features": ["thermal"], "count": 3, "interactive": 1, "per_engineer": 1},
    "chem": {"features": ["aging"], "count": 2, "sharing": "study"},
    "pack": {"features": ["thermal", "aging", "mesh"], "count": 2, "interactive": 1, "sharing": "engineer"},
    "grid": {"features": ["mesh"], "count": 1},
}
purchase(*({"name": name, **terms} for name, terms in allowances.items()))

# Each job notes the tokens that it inherited, and later that it's about to end.
SCRIPT = """
echo start $0 $(ls -l /proc/$$/fd | sed -n 's|.*/tokens/||p') >> events
sleep 0.1
echo end $0 >> events
"""

random.seed(1)
requests, jobs = [], []
for number in range(150):
    request = {
        "engineer": random.choice(["ann", "bob", "cat"]),
        "study": random.choice(["hot", "cold"]),
        "needs": random.sample(["thermal", "aging", "mesh"], random.randint(1, 3)),
        "interactive": random.random() < 0.2,
    }
    flags = f"-e {request['engineer']} -s {request['study']} -n {' -n '.join(request['needs'])}"
    flags += " -i" if request["interactive"] else ""
    requests.append(request)
    jobs.append(start(flags, "sh", "-c", SCRIPT, str(number), stderr=subprocess.DEVNULL))
assert [job.wait(120) for job in jobs] == [0] * len(jobs)


def may_share(terms, first, second):
    must_match = {"engineer": ["engineer"], "study": ["engineer", "study"]}.get(terms.get("sharing"))
    return must_match and all(first[key] == second[key] for key in must_match)


running, starts, shares = {}, 0, 0
for line in open("events"):
    event, number, *slots = line.split()
    if event == "end":
        del running[int(number)]
        continue

    request, covered = requests[int(number)], set()
    for slot in slots:
        name, place = slot.split(".")
        terms = allowances[name]
        covered.update(terms["features"])
        assert 1 <= int(place) <= terms["count"], line
        assert request["interactive"] or int(place) > terms.get("interactive", 0), line
        for other, held in running.items():
            if slot in held:
                assert may_share(terms, request, requests[other]), line
                shares += 1
        if "per_engineer" in terms:
            own = [held for other, held in running.items() if requests[other]["engineer"] == request["engineer"]]
            counted = {f"{name}.{n}" for n in range(terms.get("interactive", 0) + 1, terms["count"] + 1)}
            assert len(counted & {slot}.union(*own)) <= terms["per_engineer"], line
    assert covered >= set(request["needs"]), line
    running[int(number)] = slots
    starts += 1

assert starts == len(jobs) and shares > 0 and not running
