#!/usr/bin/env python3
"""Runs scripts whose last words are printed while Python is clearing their globals."""
from itertools import product
from pathlib import Path

from posts import output_on_each_python, write_post
from program import shrink

# The hook keeps the other modules alive to the end, so Python clears their globals one by one.
MAIN = "import sys, lamp, words\nlamp.off_too = words.off\nsys.excepthook = lambda *error: None\n"

# Each does its ? when `lamp` is dropped.
FINALIZERS = [
    "class Lamp:\n def __del__(self): ?\nlamp = Lamp()",
    "class Lamp: __del__ = lambda self: ?\nlamp = Lamp()",
    "lamp = type('Lamp', (), {'__del__': lambda self: ?})()",
    "class Lamp: pass\nLamp.__del__ = lambda self: ?\nlamp = Lamp()",
    "import weakref\nlamp = set()\nwatch = weakref.ref(lamp, lambda dead: ?)",
    "def shine():\n try: yield\n finally: ?\nlamp = shine()\nnext(lamp)",
    "def shine():\n try: yield from [1]\n except GeneratorExit: ?\nlamp = shine()\nnext(lamp)",
    "class On:\n __enter__ = list\n def __exit__(*error): ?\ndef shine():\n with On(): yield\nlamp = shine()\nnext(lamp)",
    "import asyncio\nasync def shine():\n try: await asyncio.sleep(0)\n finally: ?\nlamp = shine()\nlamp.send(None)",
    "import io\nlamp = type('Lamp', (io.IOBase,), {'close': lambda self: ?})()",
    "import io\ndef make(base):\n class Lamp(base):\n  def close(self): ?\n return Lamp()\nlamp = make(io.RawIOBase)",
]

# Each is a way to get a class that has a finalizer, after the line that it needs.
BASES = [
    ("import io", "io.TextIOBase"),
    ("from io import *", "BytesIO"),
    ("import io; Base = io.RawIOBase", "Base"),
    ("import io; name = 'IOBase'", "getattr(io, name)"),
    ("", "__import__('io').IOBase"),
    ("import configparser", "configparser.io.IOBase"),
    ("import io", "io.StringIO.__base__"),
    ("import sys", "type(sys.stdout)"),
    ("file = open(__file__); Base = file.__class__", "Base"),
    ("class Kit: from shelve import Shelf as Base", "Kit.Base"),
    ("from kit import Store", "Store"),
    ("from screen import Screen", "Screen"),
    ("import kit", "kit.streams.IOBase"),
    ("Store = object\nfrom kit import *", "Store"),
]
LENDERS = {
    "kit": "import io as streams\nfrom shelve import Shelf as Store\n",
    "screen": "import sys\nScreen = type(sys.stdout)\n",
}
FINALIZERS += [
    f"{line}\nclass Lamp({base}):\n closed = writeback = False\n def __init__(self): pass\n def close(self): ?\nlamp = Lamp()"
    for line, base in BASES
]

# The words are in the finalizer's own script, or in another that's cleared before it.
WORDS = "def on(): print('the lamp is off')\ndef off(): print('the lamp is off')\n"
CALLS = ["off()", "off_too()"]

for number, (finalizer, call) in enumerate(product(FINALIZERS, CALLS)):
    folder = Path(f"{number}")
    lamp = "lamp = None  # so that it's cleared first\n" + WORDS + finalizer.replace("?", call)
    lenders = {f"{name}.py": text for name, text in LENDERS.items() if name in finalizer}
    shrink(write_post(folder, {"main.py": MAIN, "words.py": WORDS, "lamp.py": lamp, **lenders}), folder / "small")
    before, after = output_on_each_python(folder), output_on_each_python(folder / "small")
    assert {*before, *after} == {"the lamp is off\n"}, f"{finalizer!r} with {call} printed {after}"
