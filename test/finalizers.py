#!/usr/bin/env python3
"""Runs scripts whose last words are printed while Python is clearing their globals."""
import subprocess
import sys
from pathlib import Path

from drawn import shrink

MAIN = "import sys, lamp\nsys.excepthook = lambda *error: None\n"
LAMP = """
class Lamp:
    def off(self): print('the lamp is off')
    def __del__(self): print('the lamp is off')
lamp = Lamp()
"""


def output_of(folder):
    return subprocess.run([sys.executable, "-B", "main.py"], cwd=folder, check=True, capture_output=True).stdout


Path("main.py").write_text(MAIN)
Path("lamp.py").write_text(LAMP)
shrink(["main.py", "lamp.py"], "small")
assert output_of("small") == output_of(".") == b"the lamp is off\n", output_of("small")
