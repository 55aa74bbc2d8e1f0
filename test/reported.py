#!/usr/bin/env python3
"""Runs posts that once went wrong on each Python, before and after they're shrunk."""
from pathlib import Path

from posts import output_on_each_python, write_post
from program import shrink


def check(title, expected, **scripts):
    post, small = Path(title, "post"), Path(title, "small")
    write_post(post, {f"{name}.py": text for name, text in scripts.items()})
    shrink([post], small)
    for folder in [post, small]:
        printed = output_on_each_python(folder)
        assert set(printed) == {expected}, f"{folder} printed {printed}"


check("an outer variable beside a comprehension", "['Falls', 'Ridge']\n[70, 70]\n", main="""\
def board(stops):
    pace = 14
    def show():
        print([stop.title() for stop in stops])
        print([len(stop) * pace for stop in stops])
    show()
board(["falls", "ridge"])
""")

check("a global and a closure beside comprehensions", "(['Falls'], [70])\n(['Ridge'], 12)\n", main="""\
a = 14
def times(stops):
    return [stop.title() for stop in stops], [len(stop) * a for stop in stops]
print(times(["falls"]))
def board(stops):
    pace = 12
    def show():
        return [stop.title() for stop in stops], (lambda: pace)()
    return show()
print(board(["ridge"]))
""")

check("a list of the attributes that are set through self", "('km',)\n", main="""\
class Post:
    def __init__(self): self.km = 3
print(getattr(Post, "__static_attributes__", ("km",)))
""")

check("a log that's closed as Python exits", "opened (north gate)\nclosed (north gate)\n", main="""\
import sys, log
sys.excepthook = lambda *error: log.out.write("crash")
log.out.write("opened")
""", log="""\
import io
class Log(io.TextIOBase):
    lines = []
    def write(self, text): self.lines.append(text + " (north gate)")
    def close(self): print(*self.lines, "closed" + " (north gate)", sep="\\n")
out = Log()
""")

check("a shelf that's saved as Python exits", "visitor count saved\n", main="""\
import sys, visits
sys.excepthook = lambda *error: visits.book.sync()
""", base="from shelve import Shelf as Store\n", visits="""\
from base import Store
class Book(Store):
    def sync(self): print("visitor count saved")
NOTE = "visitor count saved"
book = Book({})
""")

SIGNS = 'FALLS = "closed for the season"\nRIDGE = "closed for the season"\n'

check("a plug-in that's loaded by its path", "['FALLS', 'RIDGE']\n", signs=SIGNS, main="""\
import importlib.util
spec = importlib.util.spec_from_file_location("signs", "signs.py")
signs = importlib.util.module_from_spec(spec)
spec.loader.exec_module(signs)
print([name for name in vars(signs) if not name.startswith("__")])
""")

check("a hook that's run by its path", "4\n", hooks="def _on_start(pace): return pace * 2\n_on_start(1)\n", main="""\
import runpy
for name, hook in runpy.run_path("hooks.py").items():
    if name.startswith("_on_"): print(hook(pace=2))
""")

check("a plug-in that's loaded by its name", "['FALLS', 'RIDGE']\n", signs=SIGNS, main="""\
import pkgutil
signs = pkgutil.resolve_name("signs")
print([name for name in vars(signs) if not name.startswith("__")])
""")

check("a plain import", "closed for the season closed for the season\n", main="""\
import signs
print(signs.FALLS, signs.Closed(signs.RIDGE))
""", signs=f"class Closed(Exception): pass\n{SIGNS}def _on_start(pace): return pace * 2\n_on_start(1)\n")
