"""Writes posts, and runs them on each Python that a real one may have."""
import os
import re
import subprocess
import sys
from functools import cache
from pathlib import Path

from drawn import behavior

VERSIONS = ["3.11", "3.12", "3.13"]


@cache
def pythons():
    return [find_python(version) for version in VERSIONS]


def find_python(version):
    """Skips the test if this machine lacks that version."""
    command = [f"python{version}", "-c", "import sys; print(sys.executable)"]
    try:
        return subprocess.check_output(command, env=os.environ | {"PYENV_VERSION": version}, text=True).strip()
    except (FileNotFoundError, subprocess.CalledProcessError):
        Path(os.environ["SKIP_FILE"]).write_text(f"there's no python{version}")
        sys.exit(0)


def write_post(folder, files):
    """Takes each file's text or bytes by its name below the folder, and returns their paths."""
    paths = [Path(folder, name) for name in files]
    for path, contents in zip(paths, files.values()):
        path.parent.mkdir(parents=True, exist_ok=True)
        path.write_bytes(contents.encode() if isinstance(contents, str) else contents)
    return paths


def output_of(folder, script="main.py", *arguments, python=sys.executable):
    """Runs a script in a folder. It has to succeed."""
    return subprocess.check_output([python, "-B", "-Wignore", script, *arguments], cwd=folder).decode()


def output_on_each_python(folder):
    return [output_of(folder, python=python) for python in pythons()]


def compare_on_each_python(scripts, folder):
    """Runs scripts like those in drawn.py, and their shrunk copies in the folder."""
    for python in pythons():
        before = output_of(".", __file__, *scripts, python=python).splitlines()
        after = output_of(folder, __file__, *scripts, python=python).splitlines()
        wrong = [script for script, old, new in zip(scripts, before, after, strict=True) if old != new]
        if wrong:
            script = min(wrong, key=os.path.getsize)
            sys.exit(f"{len(wrong)} differ on {python}:\n{script.read_text()}\n\n{(folder / script).read_text()}")


def print_behavior(script):
    """Gives it a process of its own, since a few originals crash Python 3.13. A few log a cell, with its address."""
    if os.fork() == 0:
        print(re.sub(r" at 0x\w+", "", str(behavior(Path(script).read_bytes()))), flush=True)
        os._exit(0)
    code = os.waitstatus_to_exitcode(os.wait()[1])
    assert code <= 0, script
    if code < 0:
        print(f"signal {-code}", flush=True)


if __name__ == "__main__":
    for script in sys.argv[1:]:
        print_behavior(script)
