#!/usr/bin/env python3
"""Gives the built program scripts that are far larger than a guide post's, in several shapes."""
import os
import time
from pathlib import Path

from posts import output_of, write_post
from program import shrink


def lines(template, count):
    return "".join(template.format(n=n) + "\n" for n in range(count))


SCRIPTS = {
    "many_functions": lines("def _f{n}(km):  # {n}\n  far = km * 1609\n  return far\nprint(_f{n}({n}))", 3000),
    "many_locals": "def f():\n" + lines("  value_{n} = {n}; print(value_{n})", 3000) + "f()\n",
    "many_literals": lines("print('trail marker {n}', 'trail marker {n}')", 3000),
    "long_chain": "x = 799\nif not x: pass\n" + lines("elif x == {n}: print('found', {n})", 800),
    "deep_lambdas": "print((" + "lambda *rest: " * 200 + "rest)" + "()" * 200 + ")\n",
}


def shrink_timed(path, *options):
    start = time.monotonic()
    shrink([path], "small", *options)
    print(f"{path} took {time.monotonic() - start:.1f} s")


for script in write_post(".", {f"{name}.py": text for name, text in SCRIPTS.items()}):
    shrink_timed(script)
    assert ("small" / script).stat().st_size < script.stat().st_size
    assert output_of("small", script) == output_of(".", script)

# Half of these docstrings are read, and so have to stay.
documented = lines("def f{n}():\n  'Kept {n}'\nclass C{n}:\n  'Dropped {n}'\nprint(f{n}.__doc__)", 3000)
[script] = write_post(".", {"documented.py": documented})
shrink_timed(script, "--drop-docstrings")
assert "Dropped" not in ("small" / script).read_text()
assert output_of("small", script) == output_of(".", script)

# A post with many packages, a deep one and a large map.
packages = [f"trail{n}/" for n in range(150)] + ["deep/" * 100]
files = {f"{package}__init__.py": "def minutes():\n    distance = 3\n    return distance\n" for package in packages}
files["map.bin"] = os.urandom(50_000_000)
write_post("post", files)
shrink_timed("post")
assert Path("small/map.bin").read_bytes() == files["map.bin"]
assert len(list(Path("small").rglob("__init__.py"))) == 151
