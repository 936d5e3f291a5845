#!/usr/bin/env python3
# Checks the names in the report on 20,000 breakers with two temporary tables each, of which 1,000 are
# unreachable. Nothing can change at either site, so the time goes on reading it and on the names.
import os

from common import run, save_json, write_breaker

SIZE = 20_000
MAX_CPU_SECONDS = 20


def breaker(name, feeder, old_ms, new_ms, **temporary_ms):
    return {"id": name, "fed_by": feeder, "old_ms": old_ms, "new_ms": new_ms, "temporary_ms": temporary_ms}


def check(site, breakers, lost, expected):
    """Writes the site's files directly, which is far quicker than 1,000 runs of `fault`."""
    assert len(breakers) == SIZE and len(lost) == 1000
    currents = {"fault_currents_amps": [1000, 4000]}
    os.makedirs(f"{site}/breakers")
    save_json(f"{site}.json", {"margin_ms": 100, **currents, "breakers": breakers})
    entries = {each["id"]: {"confirmed_ms": each["old_ms"]} for each in breakers}
    save_json(f"{site}/journal.json", {**currents, "breakers": entries})
    for each in breakers:
        fault = "unreachable" if each["id"] in lost else "healthy"
        write_breaker(site, each["id"], times_ms=each["old_ms"], fault=fault)

    output = run("apply", f"{site}.json", site, exit_code=1, max_cpu_seconds=MAX_CPU_SECONDS)
    remaining = [line for line in output.splitlines() if line.startswith("remaining:")]
    assert remaining == [f"remaining: {name}, on old: held up by {names}" for name, names in expected]


# In each group, `middle` needs its first breaker back, and `top` too only if it uses "slower".
breakers, lost, expected = [], set(), []
for group in range(500):
    top, middle, first = f"top{group}", f"middle{group}", f"far{group}-0"
    breakers.append(breaker(top, None, [400, 400], [500, 500], a=[400, 500], b=[500, 400]))
    breakers.append(breaker(middle, top, [300, 200], [200, 300], slower=[400, 400], slow=[300, 300]))
    expected += [(top, top), (middle, first)]
    for at in range(38):
        name = f"far{group}-{at}"
        breakers.append(breaker(name, middle, [200, 100], [100, 200], a=[200, 200], b=[200, 150]))
        expected.append((name, first))
    lost |= {top, first}
check("groups", breakers, lost, expected)

# In a chain that's being sped up, each breaker needs all the lost ones from itself down. Those are
# near the source, to keep the report short, and at the far end, so that the whole chain depends on one.
breakers = []
for at in range(SIZE):
    new = 100 * (SIZE - at)
    feeder = f"b{at - 1}" if at > 0 else None
    breakers.append(breaker(f"b{at}", feeder, [new + 90] * 2, [new] * 2, a=[new + 30] * 2, b=[new, new + 60]))
lost = [*range(999), SIZE - 1]
expected = [(f"b{at}", ", ".join(f"b{below}" for below in lost[min(at, 999):])) for at in range(SIZE)]
check("chain", breakers, {f"b{at}" for at in lost}, expected)
