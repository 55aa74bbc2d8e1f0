# Notes

## Open questions about the spec
- Does the rule for a link's permissions cover a link that's given by itself on the command line? It's taken to, as the more private reading. The folders on that link's way may lie outside the paths given, so reading their permissions is taken to be part of learning where it leads, in rule 12.
- If `--tables` exists and is also the copy of an original folder, as with `--out small --tables small/signs`, should it keep its permissions? It still gets that folder's, by the rule under **Folders**.

## Rules that must always hold
1. A shrunk script does what the original did, and so does a shrunk folder, on each of Python 3.11, 3.12 and 3.13.
2. No shortened name captures another.
3. Public names, and parameters that are passed by keyword, keep their spelling.
4. A function that inspects its own variables is left alone, whichever of the run's scripts its tool came through.
5. The output is never longer in bytes than the input, and the savings in the report add up to the difference.
6. A literal is named only where that saves bytes.
7. My originals are never changed, and neither are their permissions. Nothing inside an input folder is ever changed, added or removed, whether the run succeeds, fails or is cut short.
8. No file that's written ever gives its group or others a permission that the original didn't, even for a moment.
9. Nobody whom an original folder shut out may get into its copy while that holds this run's files. The exception is an `--out` or a `--tables` that exists already, whose permissions I chose.
10. After a run that succeeds, every file that's taken is at its own path below `--out`, and the report's last row gives exactly their total bytes.
11. A run that's refused, with exit 1 or 2, leaves nothing written, not even a folder.
12. The program looks outside the paths that I give it only to learn where a path leads.
13. A run into new folders never opens a file to a group or to others whom my input folders shut out from it.

## Other rules
**Names**
- Only a function's, a lambda's or a comprehension's variables are renamed. Globals and class variables keep their spelling, even with an underscore.
- A public function's parameters keep their spelling even if no script in the run passes them by keyword, since another script or the post's firmware might.
- A parameter that can take a keyword is renamed only if its function is local or has a private global name such as `_walk`, is only ever called directly, has no `**` parameter, and is never given that keyword or a `**` argument. A private global function counts as public if any script in the run imports it, or has its name as an attribute or anywhere in a string.
- A method's `self` or `cls` is renamed, unless the method has a `**` parameter or a script in the run could pass that keyword: it has the word as a keyword or a string, has `self=` inside a string, or has a `**` argument and inspects a function with that variable. Positional-only, `*` and `**` parameters are renamed too. An annotation keeps any of these, unless every call is in sight as above.
- A decorator keeps all of a function's parameters, unless it's `classmethod`, `property` or a property's setter, getter or deleter.
- A local name is kept where the script could read it back: a class, an import with no `as`, anything in `f"{x=}"` or in the body of a class with bases or a metaclass, and a function that's decorated, passed around, `async`, a generator, or has a function, class or generator expression inside. So is a local named `super`, or after something that a class sets by itself, such as `__class__`, and a name such as `__km` that `:=` sets inside a class.
- From 3.12 on, Python compiles a list, set or dict comprehension into the scope around it, and can mix up its variable with a namesake. So such a variable is never given the name of a global or an outer variable that's used anywhere inside that scope, or of a first parameter that `super()` reads there.
- If the original has two namesakes that Python may mix up, every variable of that name in the script keeps it. So a script that goes wrong on 3.12 still does.
- Local functions' names are shortened, even though logs show them. Tracebacks, logs and Python's own error messages have the short names and the new line numbers. On 3.13, a class's `__firstlineno__` changes too, and so does its `__static_attributes__` unless a script in the run names that.
- What Python doesn't promise may change: the order of a set, whether two equal tuples are one object, and the order in which a function's variables are freed.

**Inspection**
- A function inspects its variables if it calls `locals`, `eval`, `exec`, `vars()`, `dir()` or Python's debugger, or gets a frame. It keeps its own name, and its names and literals, as do the scopes inside it and the outer variables that it uses. It still loses its comments and spaces.
- Any script in a run is taken to call any other, whether or not it imports it, since they may meet through the firmware.
- If there's no telling whose variables are seen, as with another frame's `f_locals`, `inspect.signature`, `__closure__`, `__static_attributes__`, `peek = locals`, `load = import_module`, `vars(builtins)` or a tool that's imported in a class's body, every script in the run keeps its names and literals. The same goes if a tool may be borrowed, by the rule in README.md.
- If one of a run's several scripts, or a folder above it, is named after `builtins`, `importlib`, `inspect`, `pdb` or `sys`, every tool that's lent counts as borrowed.
- A run that succeeds prints a line on standard error for each script that stops all renaming, in the order of the report. It has the path as given and the first line that's a cause: where the expression begins, or for a borrowed tool, the lender's import.
- If a script could list or set another's globals, no script in the run gains a global, and all private global functions count as public. That's so if it uses `eval`, `exec`, a debugger, a frame, `sys.modules` or `__globals__`, imports a name that it computes, has the standard library load a script, passes `globals` around, or passes one of the run's scripts around whole, as in `dir(gate)`, under any name that the run's imports give it. An `__init__.py` is taken to be any module, and passing a package around passes every script below its folder.
- The standard library is taken to load a script if one of the run's scripts imports a package that has a loader, and any of them mentions that loader. src/reader/library.py lists them. `pickle.load`, `timeit` and logging's config files don't count, and `import_module("signs")` is a plain import.
- Only the run's scripts are searched for inspection. Code outside it sees the short names.

**Literals**
- Strings, bytes, numbers, `True`, `False`, `None` and `...` can be named. The name is defined at the top of an outermost function, or of the script if that saves more. A global one begins with an underscore, and isn't a name that any script in the run imports, or has as an attribute or anywhere in a string.
- Importing `signs._a` sets `_a` in `signs/__init__.py`. So a word after a dot in an import counts as imported, and so does the name of each script or package beside an `__init__.py`.
- Each script has its own globals on a post, so two scripts may each gain an `_a`.
- No global is added to a script that could list or set any global, as with `globals()`, `eval`, `sys.modules` or `import *`.
- No global is added to any script in a run that has code which Python may call as it exits: a `__del__`, an import of `weakref`, or a generator or `async` function with a `try` or a `with`.
- So too if a class may inherit a finalizer from the standard library, under any name that the run's imports give the base. That's so if such a class or its package is a base, or is passed on, as in `Base = io.IOBase`. Calling it, or using it in `isinstance`, `issubclass` or an annotation, doesn't count. A base that's taken from an object, as in `type(sys.stdout)`, does.
- A literal stays where it is in a docstring, an f-string, a `case` pattern, an annotation that's kept as text, or the body of a class with bases or a metaclass. In a set display, only strings are named.

**Docstrings**
- Docstrings aren't comments, so they stay unless `--drop-docstrings` is given. The rest of these rules are for that option.
- Names and literals are chosen as if the dropped docstrings had never been there, so a word in one keeps no name. A string that followed one stays, and Python takes it for the docstring.
- A function that inspects its variables loses its docstring, as it does its comments.
- A script keeps its own docstring if it reads `__doc__`, calls `globals()`, or calls `locals()`, `vars()` or `dir()` at its top level. So does a class that reads `__doc__` or calls one of those three in its body.
- `x.__doc__` reads x's docstring, and so do `vars(x)`, `x.__dict__` and `inspect.getmembers(x)` if x is the name of a class or is imported. That keeps just x's docstring if x is the script's own undecorated function or class, and nothing could replace it: it's never set otherwise, the script can't set any global, no other script in the run mentions it, and a function isn't passed around. A builtin, as in `len.__doc__`, keeps none.
- Any other such read keeps every docstring in the run. So does `__doc__` in an import, a pattern or a string, `getdoc`, Python's `help`, or an import of `cmd`, `doctest`, `pydoc` or `unittest`. A run that succeeds prints a line on standard error for each such script, with the first line that's a cause.
- Taking one entry, as in `globals()[name]`, isn't a read, and neither is setting `__doc__`.
- Only the run's scripts are searched for reads. One that's made by the firmware or another library, by a computed name, or by listing attributes in another way, as in `vars(cls)`, finds no docstring.

**Output**
- A `#!` line stays. The output is UTF-8 with LF line endings and no final newline.
- The report counts a change of encoding or line endings under spacing. A step's saving can be negative, as when Latin-1 becomes UTF-8.
- A script that wouldn't get shorter is copied as it is, with its comments and docstrings.
- The table gives a private name as Python stores it, so `__pace` inside the class `Post` is `_Post__pace`.
- An output replaces any earlier one. A run that's cut short may leave a script without its table, but never with another version's. It may also leave a file or an empty folder that only its owner can use.
- A table that an earlier run put somewhere else, such as beside its script before `--tables` was used, is left alone like any other file.

**Folders**
- A folder's group isn't copied, just as a file's isn't. Only the nine permissions count, in rules 8, 9 and 13 too.
- A link in an input folder goes by its own name, for its output's path and for whether it ends in `.py`. It may be spelled in any way, and only the file at the end of a chain of links counts. Unless one of them is a script, that may be in a folder that's left out. A link to a folder is refused, even if its name begins with a dot.
- Two input folders can't both have a folder with one path, such as `lib`.
- Below `--tables`, only the folders that lead to a table are made.
- `--tables` may be `--out`, or either may lie inside the other. If one of them is also the copy of an original folder, it gets that folder's permissions, but gains none for group or others that an input folder lacks.
- Folders that are made on the way to `--out` or `--tables` go by the umask.
- Nothing is written through a link below `--out` or `--tables`. A link that's in the way gives exit 2 if it leads into an input folder, to another output, or to an input within the same top folder. Any other gives 3, except that one in a table's place is replaced if it stays within that top folder.
- An earlier output that's a hard link to an input counts as that input, and gives exit 2.
