# What the scripts here share: running the built program, and the files that it reads.
import json
import os
import resource
import subprocess

PROGRAM = os.environ["PROGRAM"]


def cpu_seconds():
    return resource.getrusage(resource.RUSAGE_CHILDREN).ru_utime


def run(*arguments, exit_code=0, max_cpu_seconds=None):
    """Runs the program to its end, checks how it ended, and returns what it printed.

    `exit_code` may be a function that works out the right code from what was printed."""
    before = cpu_seconds()
    result = subprocess.run([PROGRAM, *arguments], capture_output=True, text=True)
    seconds = cpu_seconds() - before
    print(f"{' '.join(arguments)}: {seconds:.1f} s of CPU")
    expected = exit_code(result.stdout) if callable(exit_code) else exit_code
    assert result.returncode == expected, (arguments, result.returncode, result.stderr)
    assert max_cpu_seconds is None or seconds < max_cpu_seconds, (arguments, seconds)
    return result.stdout


def start(*arguments):
    """Starts the program, for a script that does something while it runs."""
    return subprocess.Popen([PROGRAM, *arguments], stdout=subprocess.PIPE, text=True)


def load_json(path):
    with open(path) as file:
        return json.load(file)


def save_json(path, value):
    with open(path, "w") as file:
        json.dump(value, file)


def breaker_path(site, name):
    return f"{site}/breakers/{name}.json"


def held_by(site, name):
    """The table that a simulated breaker really holds."""
    return load_json(breaker_path(site, name))["times_ms"]


def write_breaker(site, name, **fields):
    save_json(breaker_path(site, name), fields)


def set_by_hand(site, name, times):
    """A crew sets a table at the breaker's panel."""
    revision = load_json(breaker_path(site, name))["revision"]
    write_breaker(site, name, revision=revision + 1, times_ms=times)
