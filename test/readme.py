#!/usr/bin/env python3
"""Runs the commands in README.md, which have to print just what it shows."""
import os
import re
import shutil
import subprocess
from pathlib import Path

project = Path(__file__).resolve().parent.parent
shutil.copytree(project / "examples", "examples")
Path("tmp").mkdir()
Path("tmp/main").symlink_to(os.environ["PROGRAM"])

examples = re.findall(r"^\$ (.*)\n((?:(?!\$ |```).*\n)*)", (project / "README.md").read_text(), re.MULTILINE)
assert examples, "README.md shows no command"
for command, shown in examples:
    printed = subprocess.check_output(command, shell=True, stderr=subprocess.STDOUT, text=True)
    assert printed.splitlines() == shown.splitlines(), f"{command} printed\n{printed}"
