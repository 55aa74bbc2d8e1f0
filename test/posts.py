"""Writes posts, and runs them on each Python that a real one may have."""
import os
import subprocess
import sys
from functools import cache
from pathlib import Path

VERSIONS = ["3.11", "3.12", "3.13"]


@cache
def pythons():
    return [find_python(version) for version in VERSIONS]


def find_python(version):
    """Skips the test if this machine lacks that version."""
    command = [f"python{version}", "-c", "import sys; print(sys.executable)"]
    try:
        return subprocess.check_output(command, env=os.environ | {"PYENV_VERSION": version}, text=True).strip()
    except (FileNotFoundError, subprocess.CalledProcessError):
        Path(os.environ["SKIP_FILE"]).write_text(f"there's no python{version}")
        sys.exit(0)


def write_post(folder, files):
    for name, text in files.items():
        (folder / name).parent.mkdir(parents=True, exist_ok=True)
        (folder / name).write_text(text)


def printed_by(folder):
    """Returns what its main.py prints on each Python."""
    return [subprocess.check_output([python, "-B", "main.py"], cwd=folder, text=True) for python in pythons()]
