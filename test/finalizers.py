#!/usr/bin/env python3
"""Runs scripts whose last words are printed while Python is clearing their globals."""
import subprocess
import sys
from itertools import product
from pathlib import Path

from drawn import shrink

# The hook keeps the other modules alive to the end, so Python clears their globals one by one.
MAIN = "import sys, lamp, words\nlamp.off_too = words.off\nsys.excepthook = lambda *error: None\n"

# Each does its ? when `lamp` is dropped.
FINALIZERS = [
    "class Lamp:\n def __del__(self): ?\nlamp = Lamp()",
    "class Lamp: __del__ = lambda self: ?\nlamp = Lamp()",
    "lamp = type('Lamp', (), {'__del__': lambda self: ?})()",
    "class Lamp: pass\nLamp.__del__ = lambda self: ?\nlamp = Lamp()",
    "import weakref\nlamp = set()\nwatch = weakref.ref(lamp, lambda dead: ?)",
    "def shine():\n try: yield\n finally: ?\nlamp = shine()\nnext(lamp)",
    "def shine():\n try: yield from [1]\n except GeneratorExit: ?\nlamp = shine()\nnext(lamp)",
    "class On:\n __enter__ = list\n def __exit__(*error): ?\ndef shine():\n with On(): yield\nlamp = shine()\nnext(lamp)",
    "import asyncio\nasync def shine():\n try: await asyncio.sleep(0)\n finally: ?\nlamp = shine()\nlamp.send(None)",
]

# The words are in the finalizer's own script, or in another that's cleared before it.
WORDS = "def on(): print('the lamp is off')\ndef off(): print('the lamp is off')\n"
CALLS = ["off()", "off_too()"]


def output_of(folder):
    return subprocess.run([sys.executable, "-B", "main.py"], cwd=folder, check=True, capture_output=True).stdout


for number, (finalizer, call) in enumerate(product(FINALIZERS, CALLS)):
    folder = Path(f"{number}")
    folder.mkdir()
    (folder / "main.py").write_text(MAIN)
    (folder / "words.py").write_text(WORDS)
    (folder / "lamp.py").write_text("lamp = None  # so that it's cleared first\n" + WORDS + finalizer.replace("?", call))
    shrink(list(folder.iterdir()), folder / "small")
    before, after = output_of(folder), output_of(folder / "small")
    assert before == after == b"the lamp is off\n", f"{finalizer!r} with {call} printed {after}"
