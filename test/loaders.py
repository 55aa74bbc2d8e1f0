#!/usr/bin/env python3
"""Loads a plug-in in many of the standard library's ways, gets the loader by each route, and looks inside."""
from itertools import product
from pathlib import Path

from posts import output_of, write_post
from program import shrink

# Left to itself, it would have its parameter renamed, and a global for the notice.
SIGNS = """
def _on_start(pace):
    minutes = pace * 2
    return minutes, 'closed for the season'
NOTICE = _on_start(1), 'closed for the season'
"""

# A module, a name in it, and code that uses that as ? to put the plug-in's globals in `found`.
LOADERS = [
    ("importlib.util", "spec_from_file_location", "found = vars(?('signs', 'signs.py').loader.load_module())"),
    ("importlib.util", "find_spec", "?('signs').loader.exec_module(m := types.ModuleType('signs')); found = vars(m)"),
    ("importlib.machinery", "SourceFileLoader", "found = vars(?('signs', 'signs.py').load_module())"),
    ("importlib.metadata", "EntryPoint", "found = vars(?('', 'signs', '').load())"),
    ("runpy", "run_path", "found = ?('signs.py')"),
    ("runpy", "run_module", "found = ?('signs')"),
    ("pkgutil", "resolve_name", "found = vars(?('signs'))"),
    ("pkgutil", "get_importer", "found = vars(?('.').find_spec('signs').loader.load_module())"),
    ("pydoc", "locate", "found = vars(?('signs'))"),
    ("pydoc", "importfile", "found = vars(?('signs.py'))"),
    ("imp", "load_source", "found = vars(?('signs', 'signs.py'))"),
    ("code", "InteractiveInterpreter", "found = {}; ?(found).runcode(open('signs.py').read())"),
    ("trace", "Trace", "found = {}; ?(0, 0).runctx(open('signs.py').read(), found, found)"),
    ("sys", "meta_path", "found = vars(?[-1].find_spec('signs').loader.load_module())"),
]

# What's in kit.py, what main.py imports, and how it then spells the loader.
ROUTES = [
    ("", "import {module}", "{module}.{name}"),
    ("", "from {module} import {name} as load", "load"),
    ("", "import {module} as held", "getattr(held, '{name}')"),
    ("from {module} import {name} as load", "from kit import *", "load"),
    ("import {module}", "import kit", "kit.{module}.{name}"),
]

LOOK = "print([(name, callable(each) and each(pace=2)) for name, each in found.items() if '__' not in name])"

for number, ((module, name, code), route) in enumerate(product(LOADERS, ROUTES)):
    kit, line, loader = (part.format(module=module, name=name) for part in route)
    main = "\n".join(["import types", line, code.replace("?", loader), LOOK])
    post, small = Path(f"post {number}"), Path(f"small {number}")
    write_post(post, {"main.py": main, "kit.py": kit, "signs.py": SIGNS})
    shrink([post], small)
    assert output_of(small) == output_of(post), main
    assert "minutes" not in (small / "signs.py").read_text(), f"a local variable was kept for\n{main}"
