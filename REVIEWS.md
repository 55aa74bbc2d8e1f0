# Reviews
Bugs 1 and 2 of each review below have since been fixed, and so has the public copy of a private folder. The owner asked for no change on the other points.

## 2027-01-08, of commit 5a3694d
**Tried, with no fault found**
- 11,659 files of Python's standard library and installed packages, each in a run of its own, with `--drop-docstrings` for the packages and a few of the library's folders. The 17 that were refused are the ones that Python can't compile.
- 29 standard modules, shrunk with `--drop-docstrings` and run against Python's own tests. Two tests fail, both as NOTES.md allows: one looks for a parameter's name in an error message, and one reads docstrings from outside the run.
- Odd f-strings, patterns, scopes, encodings and line endings. Data of 1 to 4 MB and chains of 2,900 `elif`s, each in 11 seconds or less.
- Odd file names, 300 nested folders, `..` in `--out`, links and pipes in the way, a pipe as input, a full standard output, and shrinking an output again.
- Three runs at once into one folder. One stopped with exit 3 and a message, and the folder was complete.

Not tried: another user's view of the outputs, or a run that's killed halfway.

### Bugs, worst first
Each breaks rule 1 in NOTES.md, that a shrunk script does what the original did. In each, the files are in post, the command is `tmp/main post --out small`, and it exits with 0 and no warning. The right answer is what main.py does in post.

**1. A log that's written out as Python exits is lost, if its class inherits its finalizer.** NOTES.md says that no global is added in a run with code that Python may call as it exits.

```python
# main.py
import sys, log
sys.excepthook = lambda *error: log.out.write("crash")
log.out.write("opened")

# log.py
import io
class Log(io.TextIOBase):
    lines = []
    def write(self, text): self.lines.append(text + " (north gate)")
    def close(self): print(*self.lines, "closed" + " (north gate)", sep="\n")
out = Log()
```

The original prints `opened (north gate)` and `closed (north gate)`. The shrunk folder, in which log.py has gained the global `_a`, prints nothing at all and exits with 0. In the same way, a subclass of `shelve.Shelf` whose `sync` prints a repeated string prints `None` in its place.

**2. A script that another loads by its path gains a global, and loses its private functions' keywords.** NOTES.md rules out both if a script could list another's globals, and SPEC.md says that parameters passed by keyword keep their spelling. The first case is the recipe in Python's manual for importing a file.

```python
# main.py
import importlib.util
spec = importlib.util.spec_from_file_location("signs", "signs.py")
signs = importlib.util.module_from_spec(spec)
spec.loader.exec_module(signs)
print([name for name in vars(signs) if not name.startswith("__")])

# signs.py
FALLS = "closed for the season"
RIDGE = "closed for the season"
```

The original prints `['FALLS', 'RIDGE']`, and the shrunk folder prints `['_a', 'FALLS', 'RIDGE']`. With a plain `import signs` it's right. `runpy.run_path` and `pkgutil.resolve_name` show the `_a` too.

```python
# main.py
import runpy
for name, hook in runpy.run_path("hooks.py").items():
    if name.startswith("_on_"): print(hook(pace=2))

# hooks.py
def _on_start(pace): return pace * 2
_on_start(1)
```

The original prints `4`. The shrunk folder stops with `TypeError: _on_start() got an unexpected keyword argument 'pace'`, as it does when the hooks are loaded by the first recipe.

**3. A script that starts Python through the shell no longer starts.**

```python
#!/bin/sh
"exec" "python3" "$0" "$@"
print("hello")
```

`./main.py` prints `hello`. The shrunk one has `"exec""python3""$0""$@";print("hello")`, and the shell stops with a syntax error. The form below is the one that pip writes when Python's path is long. It survives a plain run, but fails in the same way after `--drop-docstrings`, as does the form that begins with `""":"`.

```python
#!/bin/sh
'''exec' python3 "$0" "$@"
' '''
print("hello")
```

**4. With `--drop-docstrings`, a docstring that's read through a wrapping class is dropped.** README.md says that a docstring that a script reads stays.

```python
import functools
class Gate:
    "Opens at dawn."
class LoggedGate(Gate): pass
functools.update_wrapper(LoggedGate, Gate, updated=())
print(LoggedGate.__doc__)
```

The original prints `Opens at dawn.`, and the shrunk script prints `None`.

### For the owner to decide
Each was seen, and gives no warning unless that's said. README.md or NOTES.md allows most of them, but they could hurt.
- **An earlier run's files can hide this run's.** Shrink a post that has signs/\_\_init\_\_.py, replace that package with signs.py, and shrink into the same `--out`. The old package is left there, and `import signs` finds it, so the post runs the old code. Should leftovers be named on standard error?
- **A private input folder gets a public copy.** With post at 700 and its files at 644, a new `--out` is 755, so anyone can read them. README.md says that the top folder goes by the umask, but rule 9 has no such exception. Likewise, a link key.txt to a 644 file in a 700 folder `.keys` becomes a file that anyone can read.
- **Some reads of a docstring aren't noticed,** so they find none after `--drop-docstrings`. `vars(cls)` in a helper loses its `__doc__` entry, and so does a listing of `sys.modules[__name__]`, a frame's `f_globals`, or `g()` after `g = globals`. The standard `xmlrpc.server` gives empty help for a method.
- **A local function's short name reaches the script's own output.** A logger that prints `inspect.stack()[1].function` or `sys._getframe(1).f_code.co_name` prints `a` for `open_gate`. `help(Post.show)` and `inspect.getargs` show `a` for `self`.
- **Two warnings can become one.** Two calls of `warnings.warn("low battery")` on neighboring lines end up on one line, and Python shows just the first.
- **A script that reads its own comments,** through `open(__file__)`, finds none.
- **A module with a Latin-1 byte in a comment, and no declared encoding, is refused** with exit 1 and a message. Python won't run it as a main script, but does import it.

## 2027-01-08, second review, of commit cedd16f
The code is as it was in the review above, so that one's bugs are still open. This one looked elsewhere.

**Tried, with no fault found**
- 60 runs over an earlier output, each sent SIGKILL, SIGTERM or SIGINT while it saved. In the 31 that were cut short, no original changed, no output was partial or too open, and no table was another version's. A rerun always left just the right files.
- 14 installed packages, such as yaml, jinja2 and docutils, each shrunk as one folder with `--tables`, with and without `--drop-docstrings`. A short job for each printed the same as before, and every report added up and matched the files.
- Empty, repeated and odd arguments, names and links that aren't UTF-8, names of 255 bytes, and settings such as `PYTHONOPTIMIZE` and `PYTHONPATH`.
- Scripts with a 4 MB string, 20,000 f-strings, 20,000 repeated literals or 8,000 methods, each in 11 seconds or less.

Not tried: another user's view of the outputs, a full disk, or MicroPython.

### Bugs, worst first
Each breaks rule 1 in NOTES.md. As above, the files are in post, the command is `tmp/main post --out small`, and it exits with 0 and no warning. The right answer is what `python3 main.py` does in post.

**1. A script that's started through a link imports the wrong modules, or none.** Python looks for a script's modules beside the file that the link leads to. README.md accepts such a link, and calls the result ready to copy onto the post.

```python
# main.py is a link to v2/start.py

# v2/start.py
import signs
print(signs.TEXT)

# v2/signs.py
TEXT = "closed"

# signs.py
TEXT = "open"
```

The original prints `closed`, and the shrunk folder prints `open`. With no signs.py at the top, it stops with `ModuleNotFoundError`. A linked script that finds its data by `Path(__file__).resolve().parent` stops with `FileNotFoundError`.

**2. An ordinary script crashes on Python 3.12 and 3.13 once it's shrunk.** README.md asks for 3.11's syntax, which this has, but doesn't say that a post has to run 3.11.

```python
def board(stops):
    pace = 14
    def show():
        print([stop.title() for stop in stops])
        print([len(stop) * pace for stop in stops])
    show()
board(["falls", "ridge"])
```

The original prints `['Falls', 'Ridge']` and `[70, 70]` on 3.11.7, 3.12.1 and 3.13.0. In the shrunk script, `pace` and the first `stop` are both `a`. It's right on 3.11.7, but on the other two it stops after the first line with `UnboundLocalError: cannot access local variable 'a'`. That may be Python's own fault, but only the shrunk script meets it.

**3. A function that's patched in from another script returns the wrong script's text.** Rule 2 is broken too, since one script's `_a` captures the other's.

```python
# main.py
import gate
def status(): return "closed for the season"
NOTICE = "closed for the season"
gate.status.__code__ = status.__code__
print(gate.status())

# gate.py
def status(): return "open to all walkers"
NOTICE = "open to all walkers"
```

The original prints `closed for the season`, and the shrunk folder prints `open to all walkers`. Running such a function by `types.FunctionType(status.__code__, {})`, or sending its `inspect.getsource` to `python3 -c`, gives `NameError: name '_a' is not defined`.

**4. A fallback for a name hides what the script does with the real thing.** With `--drop-docstrings`, this loses a docstring that it reads. README.md says that `help(x)` keeps them all.

```python
import sys
def walk():
    "Walks to the falls."
if sys.flags.no_site:
    def help(thing): print(thing.__name__)
help(walk)
```

The original's help has `Walks to the falls.`, and the shrunk script's doesn't. Likewise, with no option, a script that's listed whole gains a global, which NOTES.md rules out:

```python
# main.py
signs = None
from lib import *
print([name for name in vars(signs) if not name.startswith("__")])

# lib.py
import signs

# signs.py
FALLS = "closed for the season"
RIDGE = "closed for the season"
```

The original prints `['FALLS', 'RIDGE']`, and the shrunk folder prints `['_a', 'FALLS', 'RIDGE']`. Without `signs = None`, it's right.

### For the owner to decide
Each was seen, and gives no warning unless that's said.
- **Naming a literal can make a script much slower,** which may matter on solar power. A function returns one item of a tuple of 2,005 numbers, six of which are `1000`. Once that's named, 200,000 calls take 2.5 seconds, where they took 0.015.
- **Naming a format string can change what's printed.** Take `queue = ["Falls", "Ridge"]`, and then `print("waiting: %s, now showing: %s" % (queue, queue.pop()))` twice. On Python 3.11 the original first shows the queue as `['Falls', 'Ridge']`, and the shrunk script shows `['Falls']`. Python may not promise the first, but NOTES.md doesn't list this among the things that may change.
- **A `.py` file that's read as data stops being data.** If stops.py is just a dict with a repeated string, it gains `_a=…;`, and `ast.literal_eval(open("stops.py").read())` raises SyntaxError.
- **A copied file can use a private function's keywords, and isn't searched.** A launcher with no `.py`, and with `#!/usr/bin/env pypy3` or no `#!` line, gets TypeError from `gate._walk(pace=2)`. A JSON file for `logging.config` with `"()": "fmt._make", "prefix": "gate"` fails too.
- **A zipapp stops its whole folder from being shrunk.** tool.pyz, from `python3 -m zipapp -p "/usr/bin/env python3"`, counts as a script by its first line. The run exits with 1 and a message about UTF-8. Should it be copied?
- **Time grows with the square of the number of scripts,** if each has private attributes of its own. With ten apiece, 1,000 scripts take 6 seconds, 3,000 take 36, and 6,000 take 133. Those 6,000 are 1.3 MB, for which README.md suggests about 9 seconds.
