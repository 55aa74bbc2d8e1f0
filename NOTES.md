# Notes

## Rules that must always hold
1. A shrunk script does what the original did, and so does a shrunk folder, on each of Python 3.11, 3.12 and 3.13.
2. No shortened name captures another.
3. Public names, and parameters that are passed by keyword, keep their spelling.
4. A function that inspects its own variables is left alone, whichever of the run's scripts its tool came through.
5. The output is never longer in bytes than the input, and the savings in the report add up to the difference.
6. A literal is named only where that saves bytes.
7. My originals are never changed, and neither are their permissions. Nothing inside an input folder is ever changed, added or removed, whether the run succeeds, fails or is cut short.
8. A copy is never more open than its original, even for a moment. No file that's written gives its group or others a permission that the original didn't. Nobody whom an original folder shut out may get into its copy while that holds this run's files, or reach the copy of a file that it kept from them. For folders alone there's one exception, which is an `--out` or a `--tables` that exists already, whose permissions I chose. Only the nine permissions count, and not who is in a group.
9. After a run that succeeds, every file that's taken is at its own path below `--out`, and the report's last row gives exactly their total bytes.
10. A run that's refused, with exit 1 or 2, leaves nothing written, not even a folder.
11. The program looks outside the paths that I give it only to learn where a path leads, and for a link, the permissions of the folders on its way.

## Other rules

### Names
- Only a function's, a lambda's or a comprehension's variables are renamed. Globals and class variables keep their spelling, even with an underscore.
- A public function's parameters keep their spelling even if no script in the run passes them by keyword, since another script or the post's firmware might.
- A parameter that can take a keyword is renamed only if its function is local or has a private global name such as `_walk`, is only ever called directly, has no `**` parameter, and is never given that keyword or a `**` argument. A private global function counts as public if any script in the run imports it, or has its name as an attribute or anywhere in a string.
- A method's `self` or `cls` is renamed, unless the method has a `**` parameter or a script in the run could pass that keyword: it has the word as a keyword or a string, has `self=` inside a string, or has a `**` argument and inspects a function with that variable. Positional-only, `*` and `**` parameters are renamed too. An annotation keeps any of these, unless every call is in sight as above.
- A decorator keeps all of a function's parameters, unless it's `classmethod`, `property` or a property's setter, getter or deleter.
- A local name is kept where the script could read it back: a class, an import with no `as`, anything in `f"{x=}"` or in the body of a class with bases or a metaclass, and a function that's decorated, passed around, `async`, a generator, or has a function, class or generator expression inside. So is a local named `super`, or after something that a class sets by itself, such as `__class__`, and a name such as `__km` that `:=` sets inside a class.
- From 3.12 on, Python compiles a list, set or dict comprehension into the scope around it, and can mix up its variable with a namesake. So such a variable is never given the name of a global or an outer variable that's used anywhere inside that scope, or of a first parameter that `super()` reads there.
- If the original has two namesakes that Python may mix up, every variable of that name in the script keeps it. So a script that goes wrong on 3.12 still does.
- Local functions' names are shortened, even though logs show them. Tracebacks, logs and Python's own error messages have the short names and the new line numbers. On 3.13, a class's `__firstlineno__` changes too, and so does its `__static_attributes__` unless a script in the run names that.
- What Python doesn't promise may change: the order of a set, whether two equal tuples are one object, and the order in which a function's variables are freed.

### Inspection
- A function inspects its variables if it calls `locals`, `eval`, `exec`, `vars()`, `dir()` or Python's debugger, or gets a frame. It keeps its own name, and its names and literals, as do the scopes inside it and the outer variables that it uses. It still loses its comments and spaces, and its docstring if those are being dropped.
- Any script in a run is taken to call any other, whether or not it imports it, since they may meet through the firmware. Only the run's scripts are searched for inspection, so code outside it sees the short names.
- If there's no telling whose variables are seen, every script in the run keeps its names and literals. That's so with another frame's `f_locals`, `inspect.signature`, `__closure__`, `__static_attributes__`, `peek = locals`, `load = import_module`, `vars(builtins)`, a tool that's imported in a class's body, or a tool that's borrowed.
- The messages about the scripts that stop all renaming, or keep all docstrings, come in the order of the report. Each has the path as given and the first line that's a cause: where the expression begins, or for a borrowed tool, the lender's import.

### Borrowed tools
- A script lends a tool for inspection if it imports one, as in `from builtins import locals as peek` or `from inspect import *`, or renames a tool's module, as in `import inspect as look`. `globals`, `sys.modules` and the functions that import a module by name count as tools, and an ordinary function such as `math.ceil` doesn't. A module that keeps its name, as in `tools.sys`, counts just as if the borrower had imported it.
- The tool is taken to be borrowed in any of these cases:
  - One of the run's several scripts, or a folder above it, is named after `builtins`, `importlib`, `inspect`, `pdb` or `sys`.
  - Another script mentions the lender or `__main__`, and any script mentions the tool by the lender's name for it, or passes the lender around whole.
  - Another script uses a loader, and one that has no such tool of its own mentions the tool.
- A mention is an import, an attribute, a string of just that word or of a name such as `tools.peek` or `tools:peek` that ends in it, or a global that could come from an `import *`. Taking a tool straight from its own module isn't one. An `__init__.py` is taken to go by any name, so a tool that it imports nearly always counts.

### Literals
- Strings, bytes, numbers, `True`, `False`, `None` and `...` can be named. The name is defined at the top of an outermost function, or of the script if that saves more. A global one begins with an underscore, and isn't a name that any script in the run imports, or has as an attribute or anywhere in a string.
- Importing `signs._a` sets `_a` in `signs/__init__.py`. So a word after a dot in an import counts as imported, and so does the name of each script or package beside an `__init__.py`.
- Each script has its own globals on a post, so two scripts may each gain an `_a`.
- A literal stays where it is in a docstring, an f-string, a `case` pattern, an annotation that's kept as text, or the body of a class with bases or a metaclass. In a set display, only strings are named.
- A script gains no global in any of these cases:
  - It could list or set its own globals, as with `globals()` or `import *`.
  - Any script in its run could list or set another's globals.
  - Any script in its run has a finalizer.

### Scripts that reach each other's globals
- A script could list or set another's globals if it uses `eval`, `exec`, a debugger, a frame, `sys.modules`, `__globals__` or a loader, imports a name that it computes, passes `globals` around, or passes one of the run's scripts around whole, as in `dir(gate)`, under any name that the run's imports give it. An `__init__.py` is taken to be any module, and passing a package around passes every script below its folder.
- In a run with such a script, all private global functions count as public, so they keep their keywords. Local variables are still shortened.
- A loader has the standard library load a script, as `spec_from_file_location`, `runpy.run_path` and `pkgutil.resolve_name` do. A script uses one if it mentions it and any script in the run imports its package, or if it passes around a module whose job is loading, such as `runpy`. src/reader/library.py lists them. `pickle.load`, `timeit` and logging's config files don't count, and `import_module("signs")` is a plain import.

### Finalizers
- A finalizer is code that Python may call as it exits, after it has cleared the globals: a `__del__`, an import of `weakref`, or a generator or `async` function with a `try` or a `with`.
- A class may also inherit one from the standard library, as from `io.TextIOBase` or `shelve.Shelf`, under any name that the run's imports give the base. That's so if such a class or its package is a base, or is passed on, as in `Base = io.IOBase`. Calling it, or using it in `isinstance`, `issubclass` or an annotation, doesn't count. A base that's taken from an object, as in `type(sys.stdout)`, does.
- A finalizer that's inherited from another library isn't noticed. Nor is a library's object that calls a script's as Python exits, as in `gzip.GzipFile(fileobj=Radio())`. For those, put `import weakref` in any script of the run.

### Dropping docstrings
- Docstrings go at any depth, and other strings stay. A class or a function that's left empty gets the body `0`, as in `class Closed:0`, and a script that's left with no statement is written empty, but for any `#!` line.
- The report's column for docstrings is how much shorter the text gets once its comments and spaces have gone. It includes the semicolons, line breaks and indents that go too, less each `0`.
- Names and literals are chosen as if the dropped docstrings had never been there, so a word in one keeps no name, but tables still give the original's line numbers. A string that followed one stays, and Python takes it for the docstring.
- A script keeps its own docstring if it reads `__doc__`, calls `globals()`, or calls `locals()`, `vars()` or `dir()` at its top level. So does a class that reads `__doc__` or calls one of those three in its body.
- `x.__doc__` reads x's docstring, and so do `vars(x)`, `x.__dict__` and `inspect.getmembers(x)` if x is the name of a class or is imported. That keeps just x's docstring if x is the script's own undecorated function or class, and nothing could replace it: it's never set otherwise, the script can't set any global, no other script in the run mentions it, and a function isn't passed around. A builtin, as in `len.__doc__`, keeps none.
- Any other such read keeps every docstring in the run. So does `__doc__` in an import, a pattern or a string, `getdoc`, Python's `help`, or an import of `cmd`, `doctest`, `pydoc` or `unittest`.
- Taking one entry, as in `globals()[name]`, isn't a read, and neither is setting `__doc__`.

### Output
- A `#!` line stays. The output is UTF-8 with LF line endings and no final newline.
- The report counts a change of encoding or line endings under spacing. A step's saving can be negative, as when Latin-1 becomes UTF-8.
- The report has the inputs in the command line's order, and a folder's files in the byte order of their paths.
- A script that wouldn't get shorter is copied as it is, with its comments and docstrings.
- The table gives a private name as Python stores it, so `__pace` inside the class `Post` is `_Post__pace`. Where several scopes would have one name, the later ones are numbered, as in `directions.<listcomp>#2`.
- An output replaces any earlier one. A run that's cut short may leave a script without its table, but never with another version's. It may also leave a file or an empty folder that only its owner can use.

### Folders and links
- Empty folders are copied too, and so are files whose names begin with a dot. Below `--tables`, only the folders that lead to a table are made.
- `--tables` may be `--out`, or either may lie inside the other.
- A link in an input folder goes by its own name, for its output's path and for whether it ends in `.py`. It may be spelled in any way, and only the file at the end of a chain of links counts. A link to a folder is refused, even if its name begins with a dot, and so is anything else that's neither a file nor a folder.
- A link is refused if its file is in a different folder from the link's own and either of them counts as a script, since Python looks for a script's modules beside the real file. If neither does, the file may even be in a folder that's left out.
- Nothing is written through a link below `--out` or `--tables`. A link that's in the way gives exit 2 if it leads into an input folder, to another output, or to an input within the same top folder. Any other gives 3, except that one in a table's place is replaced if it stays within that top folder.
- An earlier output that's a hard link to an input counts as that input, and gives exit 2.

### Permissions
- An output gets its original's nine read, write and execute permissions, whatever the umask or an earlier output had, and its owner may always read and write it. Its table gets the same, without execute. Set-ID and sticky bits aren't copied.
- Each folder below `--out` or `--tables` gets its original's nine permissions, and all three for its owner, before any file is saved in it.
- When the run makes `--out` or `--tables`, that folder goes by the umask, less each permission for group or others that any input folder lacks. So post at 750 gives 750. Folders that are made on the way to it go by the umask alone.
- An `--out` or a `--tables` that's also the copy of an original folder, as with `--out small --tables small/signs`, gets that folder's permissions, even if it exists already. But it gains none for group or others that an input folder lacks.
- A link's copy goes by the file that the link leads to, whether the link is in an input folder or is given by itself. The folders that hold the file but not the link won't guard the copy. So if one of those denies its group execute permission, the copy gives its group no permission, and likewise for others. A link to a 644 file in a 700 folder is copied as 600.
- If one input lies inside an input folder, the folders between the two limit its files in the same way.
