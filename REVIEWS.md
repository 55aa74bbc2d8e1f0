# Reviews

## 2027-01-08, of commit 5a3694d
**Tried, with no fault found**
- 11,659 files of Python's standard library and installed packages, each in a run of its own, with `--drop-docstrings` for the packages and a few of the library's folders. The 17 that were refused are the ones that Python can't compile.
- 29 standard modules, shrunk with `--drop-docstrings` and run against Python's own tests. Two tests fail, both as NOTES.md allows: one looks for a parameter's name in an error message, and one reads docstrings from outside the run.
- Odd f-strings, patterns, scopes, encodings and line endings. Data of 1 to 4 MB and chains of 2,900 `elif`s, each in 11 seconds or less.
- Odd file names, 300 nested folders, `..` in `--out`, links and pipes in the way, a pipe as input, a full standard output, and shrinking an output again.
- Three runs at once into one folder. One stopped with exit 3 and a message, and the folder was complete.

Not tried: another user's view of the outputs, or a run that's killed halfway.

### Bugs, worst first
Each breaks rule 1 in NOTES.md, that a shrunk script does what the original did. In each, the files are in post, the command is `tmp/main post --out small`, and it exits with 0 and no warning. The right answer is what main.py does in post.

**1. A log that's written out as Python exits is lost, if its class inherits its finalizer.** NOTES.md says that no global is added in a run with code that Python may call as it exits.

```python
# main.py
import sys, log
sys.excepthook = lambda *error: log.out.write("crash")
log.out.write("opened")

# log.py
import io
class Log(io.TextIOBase):
    lines = []
    def write(self, text): self.lines.append(text + " (north gate)")
    def close(self): print(*self.lines, "closed" + " (north gate)", sep="\n")
out = Log()
```

The original prints `opened (north gate)` and `closed (north gate)`. The shrunk folder, in which log.py has gained the global `_a`, prints nothing at all and exits with 0. In the same way, a subclass of `shelve.Shelf` whose `sync` prints a repeated string prints `None` in its place.

**2. A script that another loads by its path gains a global, and loses its private functions' keywords.** NOTES.md rules out both if a script could list another's globals, and SPEC.md says that parameters passed by keyword keep their spelling. The first case is the recipe in Python's manual for importing a file.

```python
# main.py
import importlib.util
spec = importlib.util.spec_from_file_location("signs", "signs.py")
signs = importlib.util.module_from_spec(spec)
spec.loader.exec_module(signs)
print([name for name in vars(signs) if not name.startswith("__")])

# signs.py
FALLS = "closed for the season"
RIDGE = "closed for the season"
```

The original prints `['FALLS', 'RIDGE']`, and the shrunk folder prints `['_a', 'FALLS', 'RIDGE']`. With a plain `import signs` it's right. `runpy.run_path` and `pkgutil.resolve_name` show the `_a` too.

```python
# main.py
import runpy
for name, hook in runpy.run_path("hooks.py").items():
    if name.startswith("_on_"): print(hook(pace=2))

# hooks.py
def _on_start(pace): return pace * 2
_on_start(1)
```

The original prints `4`. The shrunk folder stops with `TypeError: _on_start() got an unexpected keyword argument 'pace'`, as it does when the hooks are loaded by the first recipe.

**3. A script that starts Python through the shell no longer starts.**

```python
#!/bin/sh
"exec" "python3" "$0" "$@"
print("hello")
```

`./main.py` prints `hello`. The shrunk one has `"exec""python3""$0""$@";print("hello")`, and the shell stops with a syntax error. The form below is the one that pip writes when Python's path is long. It survives a plain run, but fails in the same way after `--drop-docstrings`, as does the form that begins with `""":"`.

```python
#!/bin/sh
'''exec' python3 "$0" "$@"
' '''
print("hello")
```

**4. With `--drop-docstrings`, a docstring that's read through a wrapping class is dropped.** README.md says that a docstring that a script reads stays.

```python
import functools
class Gate:
    "Opens at dawn."
class LoggedGate(Gate): pass
functools.update_wrapper(LoggedGate, Gate, updated=())
print(LoggedGate.__doc__)
```

The original prints `Opens at dawn.`, and the shrunk script prints `None`.

### For the owner to decide
Each was seen, and gives no warning unless that's said. README.md or NOTES.md allows most of them, but they could hurt.
- **An earlier run's files can hide this run's.** Shrink a post that has signs/\_\_init\_\_.py, replace that package with signs.py, and shrink into the same `--out`. The old package is left there, and `import signs` finds it, so the post runs the old code. Should leftovers be named on standard error?
- **A private input folder gets a public copy.** With post at 700 and its files at 644, a new `--out` is 755, so anyone can read them. README.md says that the top folder goes by the umask, but rule 9 has no such exception. Likewise, a link key.txt to a 644 file in a 700 folder `.keys` becomes a file that anyone can read.
- **Some reads of a docstring aren't noticed,** so they find none after `--drop-docstrings`. `vars(cls)` in a helper loses its `__doc__` entry, and so does a listing of `sys.modules[__name__]`, a frame's `f_globals`, or `g()` after `g = globals`. The standard `xmlrpc.server` gives empty help for a method.
- **A local function's short name reaches the script's own output.** A logger that prints `inspect.stack()[1].function` or `sys._getframe(1).f_code.co_name` prints `a` for `open_gate`. `help(Post.show)` and `inspect.getargs` show `a` for `self`.
- **Two warnings can become one.** Two calls of `warnings.warn("low battery")` on neighboring lines end up on one line, and Python shows just the first.
- **A script that reads its own comments,** through `open(__file__)`, finds none.
- **A module with a Latin-1 byte in a comment, and no declared encoding, is refused** with exit 1 and a message. Python won't run it as a main script, but does import it.
