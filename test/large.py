#!/usr/bin/env python3
"""Gives the built program scripts that are far larger than a guide post's, in several shapes."""
import os
import subprocess
import time
from pathlib import Path


def lines(template, count):
    return "".join(template.format(n=n) + "\n" for n in range(count))


SCRIPTS = {
    "many_functions": lines("def _f{n}(km):  # {n}\n  far = km * 1609\n  return far\nprint(_f{n}({n}))", 3000),
    "many_locals": "def f():\n" + lines("  value_{n} = {n}; print(value_{n})", 3000) + "f()\n",
    "many_literals": lines("print('trail marker {n}', 'trail marker {n}')", 3000),
    "long_chain": "x = 799\nif not x: pass\n" + lines("elif x == {n}: print('found', {n})", 800),
    "deep_lambdas": "print((" + "lambda *rest: " * 200 + "rest)" + "()" * 200 + ")\n",
}


def output_of(path):
    return subprocess.run(["python3", path], check=True, capture_output=True).stdout


for name, text in SCRIPTS.items():
    script = Path(f"{name}.py")
    script.write_text(text)
    start = time.monotonic()
    subprocess.run([os.environ["PROGRAM"], script, "--out", "small"], check=True)
    print(f"{name} took {time.monotonic() - start:.1f} s")
    assert ("small" / script).stat().st_size < script.stat().st_size
    assert output_of("small" / script) == output_of(script)

# Half of these docstrings are read, and so have to stay.
script = Path("documented.py")
script.write_text(lines("def f{n}():\n  'Kept {n}'\nclass C{n}:\n  'Dropped {n}'\nprint(f{n}.__doc__)", 3000))
start = time.monotonic()
subprocess.run([os.environ["PROGRAM"], script, "--out", "small", "--drop-docstrings"], check=True)
print(f"the docstrings took {time.monotonic() - start:.1f} s")
assert "Dropped" not in ("small" / script).read_text()
assert output_of("small" / script) == output_of(script)

# A post with many packages, a deep one and a large map.
post = Path("post")
for folder in [f"trail{n}" for n in range(150)] + ["deep/" * 100]:
    (post / folder).mkdir(parents=True)
    (post / folder / "__init__.py").write_text("def minutes():\n    distance = 3\n    return distance\n")
(post / "map.bin").write_bytes(os.urandom(50_000_000))
start = time.monotonic()
subprocess.run([os.environ["PROGRAM"], post, "--out", "small"], check=True, stdout=subprocess.DEVNULL)
print(f"the post took {time.monotonic() - start:.1f} s")
assert Path("small/map.bin").read_bytes() == (post / "map.bin").read_bytes()
assert len(list(Path("small").rglob("__init__.py"))) == 151
