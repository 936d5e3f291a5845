#!/usr/bin/env python3
# Runs the examples in README.md in order, and checks that each prints just what's shown.
import os
import pathlib
import re
import shutil
import subprocess

from common import PROGRAM

project = pathlib.Path(__file__).parent.parent
shutil.copytree(project / "example", "example")
os.mkdir("tmp")
os.symlink(PROGRAM, "tmp/main")

blocks = re.findall(r"^```console\n(.*?)^```", (project / "README.md").read_text(), re.M | re.S)
assert blocks
for example in re.split(r"^\$ ", "".join(blocks), flags=re.M)[1:]:
    command, shown = example.split("\n", 1)
    result = subprocess.run(command, shell=True, stdout=subprocess.PIPE, stderr=subprocess.STDOUT, text=True)
    assert result.stdout == shown, (command, result.stdout)
