"""Writes posts, and runs them on each Python that a real one may have."""
import os
import re
import subprocess
import sys
from functools import cache
from pathlib import Path

from drawn import behavior

VERSIONS = ["3.11", "3.12", "3.13"]


@cache
def pythons():
    return [find_python(version) for version in VERSIONS]


def find_python(version):
    """Skips the test if this machine lacks that version."""
    command = [f"python{version}", "-c", "import sys; print(sys.executable)"]
    try:
        return subprocess.check_output(command, env=os.environ | {"PYENV_VERSION": version}, text=True).strip()
    except (FileNotFoundError, subprocess.CalledProcessError):
        Path(os.environ["SKIP_FILE"]).write_text(f"there's no python{version}")
        sys.exit(0)


def write_post(folder, files):
    for name, text in files.items():
        (folder / name).parent.mkdir(parents=True, exist_ok=True)
        (folder / name).write_text(text)


def printed_by(folder):
    """Returns what its main.py prints on each Python."""
    return [subprocess.check_output([python, "-B", "main.py"], cwd=folder, text=True) for python in pythons()]


def compare_on_each_python(scripts, folder):
    """Runs scripts like those in drawn.py, and their shrunk copies in the folder."""
    for python in pythons():
        command = [python, "-B", __file__]
        before = subprocess.check_output([*command, *scripts]).splitlines()
        after = subprocess.check_output([*command, *(folder / script for script in scripts)]).splitlines()
        wrong = [script for script, old, new in zip(scripts, before, after, strict=True) if old != new]
        if wrong:
            script = min(wrong, key=os.path.getsize)
            sys.exit(f"{len(wrong)} differ on {python}:\n{script.read_text()}\n\n{(folder / script).read_text()}")


def print_behavior(script):
    """Gives it a process of its own, since a few originals crash Python 3.13. A few log a cell, with its address."""
    if os.fork() == 0:
        print(re.sub(r" at 0x\w+", "", str(behavior(Path(script).read_bytes()))), flush=True)
        os._exit(0)
    code = os.waitstatus_to_exitcode(os.wait()[1])
    assert code <= 0, script
    if code < 0:
        print(f"signal {-code}", flush=True)


if __name__ == "__main__":
    for script in sys.argv[1:]:
        print_behavior(script)
