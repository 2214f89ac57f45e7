#!/usr/bin/env python3
"""Runs README.md's example with the built program, $PROGRAM, and checks that it prints what's shown."""
import os
import re
import subprocess
from pathlib import Path

readme = (Path(__file__).resolve().parent.parent / "README.md").read_text(encoding="utf-8")
session = "".join(re.findall(r"^```console\n(.*?)^```", readme, re.M | re.S))
steps = re.split(r"^\$ ", session, flags=re.M)[1:]
assert steps

os.symlink(os.environ["PROGRAM"], "topicmove")
for step in steps:
    command, shown = step.split("\n", 1)
    ended = subprocess.run(command, shell=True, stdout=subprocess.PIPE, stderr=subprocess.STDOUT, text=True)
    assert ended.stdout == shown, (command, ended.stdout)
