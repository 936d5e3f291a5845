#!/usr/bin/env python3
# Runs propose on 20,000 graded breakers with no table approved. It checks the tables against the
# rules for candidates, and replays the plan for the copy against the margins.
import json
import random
import re

from common import load_json, run, save_json

SIZE = 20_000
MARGIN = 100
CURRENTS = range(4)
MAX_CPU_SECONDS = 5


def graded(feeder_of, limited_share):
    """Each breaker is a little more than the margin slower than those it feeds, so many cross."""
    breakers = [{"id": f"b{at}", "old_ms": [0] * 4, "new_ms": [0] * 4} for at in range(SIZE)]
    for at, breaker in reversed(list(enumerate(breakers))):
        feeder = breakers[feeder_of(at)] if at > 0 else None
        for table in "old_ms", "new_ms":
            breaker[table] = [time + random.randrange(100) for time in breaker[table]]
            if feeder:
                feeder[table] = [max(feeder[table][c], breaker[table][c] + MARGIN) for c in CURRENTS]
        if feeder:
            breaker["fed_by"] = feeder["id"]
        if random.random() < limited_share:
            breaker["may_propose"] = random.choice([[], ["slower"], ["faster"]])
    return {"margin_ms": MARGIN, "fault_currents_amps": [1000, 2000, 4000, 8000], "breakers": breakers}


def remaining_in(output):
    return set(re.findall(r"^remaining: (\w+)", output, re.M))


def search(*arguments):
    """Runs plan or propose, which has to be quick, and exits with 1 just if a change remains."""

    def exit_code(output):
        return 1 if remaining_in(output) else 0

    return run(*arguments, exit_code=exit_code, max_cpu_seconds=MAX_CPU_SECONDS)


def unfinished_after(plan, net):
    breakers = {breaker["id"]: breaker for breaker in net["breakers"]}
    held = {name: breaker["old_ms"] for name, breaker in breakers.items()}
    feeds = {name: [] for name in [None, *breakers]}
    for name, breaker in breakers.items():
        feeds[breaker.get("fed_by")].append(name)

    for name, temporary, table in re.findall(r"^wave \d+: (\w+) -> (temporary )?(\w+)", plan, re.M):
        breaker = breakers[name]
        held[name] = breaker["temporary_ms"][table] if temporary else breaker[f"{table}_ms"]
        for upper, lower in [(breaker.get("fed_by"), name)] + [(name, fed) for fed in feeds[name]]:
            assert upper is None or all(held[upper][c] >= held[lower][c] + MARGIN for c in CURRENTS)
    return {name for name, breaker in breakers.items() if held[name] != breaker["new_ms"]}


def check(name, feeder_of, limited_share):
    net = graded(feeder_of, limited_share)
    save_json(f"{name}.json", net)

    stuck = remaining_in(search("plan", f"{name}.json"))
    output = search("propose", f"{name}.json", "--out", f"{name}-copy.json")
    remaining = remaining_in(output)
    assert len(remaining) < len(stuck) and bool(remaining) == (limited_share > 0)
    assert search("propose", f"{name}.json", "--lookahead", "1000") == output

    for at, candidate, times in re.findall(r"^propose: b(\d+): (\w+) (.*)", output, re.M):
        breaker = net["breakers"][int(at)]
        expected = list(map(max if candidate == "slower" else min, breaker["old_ms"], breaker["new_ms"]))
        assert candidate in breaker.get("may_propose", ["slower", "faster"])
        assert json.loads(times) == expected
        breaker.setdefault("temporary_ms", {})[candidate] = expected

    assert json.dumps(load_json(f"{name}-copy.json")) == json.dumps(net)
    assert unfinished_after(search("plan", f"{name}-copy.json"), net) == remaining


random.seed(1)
check("tree", random.randrange, 0)
check("limited", random.randrange, 0.5)
check("chain", lambda at: at - 1, 0)
check("deep", lambda at: max(0, at - 1 - random.randrange(5)), 0.1)
