#!/usr/bin/env python3
# Runs the built program on large networks, and checks the simulated breakers' files against the
# margins. It also kills a retune partway, and adopts a table at every breaker. The first argument,
# if any, is the number of breakers.
import random
import sys

from common import held_by, run, save_json, set_by_hand, start

SIZE = int(sys.argv[1]) if len(sys.argv) > 1 else 1000
MARGIN = 100
CURRENTS = range(8)


def network(feeder_of):
    """Neighbors' tables cross, so most breakers need their temporary table."""
    feeders = [None] + [feeder_of(at) for at in range(1, SIZE)]
    heights = [0] * SIZE
    for at in reversed(range(1, SIZE)):
        heights[feeders[at]] = max(heights[feeders[at]], heights[at] + 1)

    def table(at, extra):
        return [heights[at] * MARGIN + extra(current) for current in CURRENTS]

    return {
        "margin_ms": MARGIN,
        "fault_currents_amps": [1000 * (current + 1) for current in CURRENTS],
        "breakers": [
            {
                "id": f"b{at}",
                "fed_by": None if at == 0 else f"b{feeders[at]}",
                "old_ms": table(at, lambda current: 50 * (current % 2)),
                "new_ms": table(at, lambda current: 50 - 50 * (current % 2)),
                "temporary_ms": {"fast": table(at, lambda _: 0), "slow": table(at, lambda _: 50)},
            }
            for at in range(SIZE)
        ],
    }


def keeps_margin(above, below):
    return all(upper >= lower + MARGIN for upper, lower in zip(above, below))


def check_site(net, goal=None):
    held = {}
    for breaker in net["breakers"]:
        times = held[breaker["id"]] = held_by("site", breaker["id"])
        assert goal is None or times == breaker[goal], breaker["id"]
        if breaker["fed_by"]:
            assert keeps_margin(held[breaker["fed_by"]], times), breaker["id"]


save_json("chain.json", network(lambda at: at - 1))
run("plan", "chain.json")
save_json("star.json", network(lambda at: 0))
run("plan", "star.json")

random.seed(1)
tree = network(lambda at: random.randrange(at))
save_json("tree.json", tree)
run("setup", "tree.json", "site")

with start("apply", "tree.json", "site") as killed:
    while killed.stdout.readline()[:7] not in ("wave 3:", ""):
        pass
    killed.kill()
check_site(tree)
run("rollback", "tree.json", "site")
check_site(tree, "old_ms")

# While b0 is on its old table, so is each breaker whose new table crosses its held feeder's old one.
held_up = {}
for breaker in tree["breakers"]:
    feeder = held_up.get(breaker["fed_by"])
    if breaker["id"] == "b0" or (feeder and not keeps_margin(feeder["old_ms"], breaker["new_ms"])):
        held_up[breaker["id"]] = breaker

run("fault", "site", "b0", "unreachable")
lines = run("apply", "tree.json", "site", exit_code=1).splitlines()
remaining = {line for line in lines if line.startswith("remaining:")}
assert remaining == {f"remaining: {name}, on old: held up by b0" for name in held_up}
check_site(tree)

run("fault", "site", "b0", "healthy")
run("apply", "tree.json", "site")
check_site(tree, "new_ms")

# A crew puts every breaker on its fast table by hand, which keeps the margins, except that the last
# is given one that isn't its own. Nothing is adopted until that's put right.
for breaker in tree["breakers"]:
    set_by_hand("site", breaker["id"], breaker["temporary_ms"]["fast"])
last = tree["breakers"][-1]
set_by_hand("site", last["id"], [1] * len(CURRENTS))
assert run("rollback", "tree.json", "site", "--adopt", exit_code=3).count("stray table: ") == SIZE

set_by_hand("site", last["id"], last["temporary_ms"]["fast"])
lines = run("rollback", "tree.json", "site", "--adopt").splitlines()
assert set(lines[:SIZE]) == {f"adopted: b{at}: new -> temporary fast" for at in range(SIZE)}
assert lines[-1] == f"{SIZE} changed, 0 remaining"
check_site(tree, "old_ms")
