#!/usr/bin/env python3
"""Asks each Python which of its library's classes have finalizers. No heir of one may gain a global."""
import subprocess
from concurrent.futures import ThreadPoolExecutor
from pathlib import Path

from posts import pythons, write_post
from program import shrink

SEARCH = """
import importlib, pkgutil, sys

PROGRAMS = {"__main__", "antigravity", "distutils", "idlelib", "lib2to3", "test", "this", "turtledemo"}
CAN_BE_A_BASE = 1 << 10

paths = list(sys.stdlib_module_names)
for path in paths:  # This goes on to the paths that it adds.
    if path.rpartition(".")[2] in PROGRAMS:
        continue
    try:
        module = importlib.import_module(path)
    except Exception:  # It's for another system.
        continue
    paths += [each.name for each in pkgutil.iter_modules(getattr(module, "__path__", []), path + ".")]
    for name, value in list(vars(module).items()):
        if isinstance(value, type) and value.__flags__ & CAN_BE_A_BASE and hasattr(value, "__del__"):
            print(f"from {path} import {name} as Base")
"""


def gains_a_global(line):
    main = f"{line}\nclass Lamp(Base): pass\nwords = 'the lamp is off', 'the lamp is off'"
    return shrink(write_post(line, {"main.py": main}), Path(line, "small"))[-2] > 0


found = [subprocess.check_output([python, "-IB", "-Wignore", "-c", SEARCH], text=True) for python in pythons()]
lines = sorted(set("".join(found).splitlines()))
assert "from shelve import Shelf as Base" in lines
assert gains_a_global("from io import UnsupportedOperation as Base")
with ThreadPoolExecutor(2) as threads:
    missed = [line for line, gains in zip(lines, threads.map(gains_a_global, lines)) if gains]
assert not missed, f"{len(missed)} of {len(lines)} were missed: {missed}"
