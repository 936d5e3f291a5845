#!/usr/bin/env python3
# Changes a site from outside while the built program is running at it.
import json
import os
import pathlib
import subprocess

PROGRAM = os.environ["PROGRAM"]

# Each breaker has to change before its feeder, so there's a wave for each, starting with b99.
CHAIN = {
    "margin_ms": 200,
    "fault_currents_amps": [1000],
    "breakers": [
        {
            "id": f"b{at}",
            "fed_by": f"b{at - 1}" if at else None,
            "old_ms": [30300 - 300 * at],
            "new_ms": [30000 - 300 * at],
        }
        for at in range(100)
    ],
}
pathlib.Path("chain.json").write_text(json.dumps(CHAIN))


def set_up(site):
    subprocess.run([PROGRAM, "setup", "chain.json", site], check=True)


def files_in(site):
    paths = pathlib.Path(site).rglob("*")
    return {path.relative_to(site): path.read_bytes() for path in paths if path.is_file()}


def apply(site, after_first_wave, *options):
    command = [PROGRAM, "apply", "chain.json", site, *options]
    with subprocess.Popen(command, stdout=subprocess.PIPE, text=True) as run:
        assert run.stdout.readline() == "wave 1: b99 -> new\n"
        after_first_wave()
        lines = run.stdout.read().splitlines()
    return run.returncode, lines


def is_retuned(site):
    def held(breaker):
        return json.loads(pathlib.Path(f"{site}/breakers/{breaker['id']}.json").read_text())

    return all(held(breaker)["times_ms"] == breaker["new_ms"] for breaker in CHAIN["breakers"])


def point_link(to):
    os.symlink(to, "next")
    os.rename("next", "current")


set_up("a")
set_up("b")
fresh = files_in("b")
point_link("a")
assert apply("current", lambda: point_link("b"))[0] == 0
assert is_retuned("a") and files_in("b") == fresh


def set_up_another_b():
    os.rename("b", "moved")
    set_up("b")


assert apply("b", set_up_another_b)[0] == 0
assert is_retuned("moved") and files_in("b") == fresh


def set_b99_back():
    pathlib.Path("b/breakers/b99.json").write_text('{"revision":2,"times_ms":[600]}')


code, lines = apply("b", set_b99_back, "--adopt")
assert code == 3 and lines[-2:] == [
    "stray table: b99 read back [600], and should be on new",
    "margin at risk: b98 feeds b99: 200 ms short at 1000 A",
], lines
