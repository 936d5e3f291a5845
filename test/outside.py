#!/usr/bin/env python3
# Changes a site from outside while the built program is running at it.
import os
import pathlib

from common import held_by, run, save_json, set_by_hand, start

# Each breaker has to change before its feeder, so there's a wave for each, starting with b99.
CHAIN = {
    "margin_ms": 200,
    "fault_currents_amps": [1000],
    "breakers": [
        {
            "id": f"b{at}",
            "fed_by": f"b{at - 1}" if at else None,
            "old_ms": [30300 - 300 * at],
            "new_ms": [30000 - 300 * at],
        }
        for at in range(100)
    ],
}
save_json("chain.json", CHAIN)


def set_up(site):
    run("setup", "chain.json", site)


def files_in(site):
    paths = pathlib.Path(site).rglob("*")
    return {path.relative_to(site): path.read_bytes() for path in paths if path.is_file()}


def apply(site, after_first_wave, *options):
    with start("apply", "chain.json", site, *options) as retune:
        assert retune.stdout.readline() == "wave 1: b99 -> new\n"
        after_first_wave()
        lines = retune.stdout.read().splitlines()
    return retune.returncode, lines


def is_retuned(site):
    return all(held_by(site, breaker["id"]) == breaker["new_ms"] for breaker in CHAIN["breakers"])


def point_link(to):
    os.symlink(to, "next")
    os.rename("next", "current")


set_up("a")
set_up("b")
fresh = files_in("b")
point_link("a")
assert apply("current", lambda: point_link("b"))[0] == 0
assert is_retuned("a") and files_in("b") == fresh


def set_up_another_b():
    os.rename("b", "moved")
    set_up("b")


assert apply("b", set_up_another_b)[0] == 0
assert is_retuned("moved") and files_in("b") == fresh

code, lines = apply("b", lambda: set_by_hand("b", "b99", [600]), "--adopt")
assert code == 3 and lines[-2:] == [
    "stray table: b99 read back [600], and should be on new",
    "margin at risk: b98 feeds b99: 200 ms short at 1000 A",
], lines
