import ./scripts { Original }

fn run_of(scripts: [(Str, Str)]) -> Run {
  Run.of(scripts.map(((name, source)) => Draft.whole(Original.read(name, source))))
}

const gate: (Str, Str) = ("gate.py", "")
const lender = "from builtins import locals as peek"

test "a script that's handed around whole has its globals opened" {
  source = each("import gate as g;dir(g)", "from posts import gate;gate.__dict__")
  expect run_of([("lake.py", source), gate]) == Run { all_globals_are_open: true }
  expect run_of([("lake.py", "import lake;vars(lake)"), gate]).all_globals_are_open
  expect run_of([("lake.py", "import posts;dir(posts)"), ("__init__.py", "")]).all_globals_are_open
}

test "a script that only uses names that it spells out opens nothing to the others" {
  source = each(
    "import gate;gate.open(getattr(gate,'pace'))",
    "import os;dir(os)",
    "from gate import*",
    "globals()",
    "def f():locals()",
    "def f():yield\ntry:f()\nfinally:pass",
  )

  expect run_of([("lake.py", source), gate]) == Run {}
}

test "a tool or its module stops all renaming if another script may borrow it" {
  tools = each("from builtins import locals as peek", "import inspect as peek")
  post = each(
    "from tools import peek as look",
    "from tools import*\npeek()",
    "import lib.tools\nx=lib;x.tools.peek()",
    "import tools\ngetattr(tools,x)",
    "from __main__ import peek",
  )

  expect run_of([("tools.py", tools), ("post.py", post)]).all_variables_are_open
  expect run_of([("__init__.py", tools), ("post.py", "from . import peek")]).all_variables_are_open
}

test "a tool counts if its lender takes it back from another script" {
  expect run_of([
    ("tools.py", "from builtins import locals as peek\nimport post\npost.peek()"),
    ("post.py", "from tools import*"),
  ]).all_variables_are_open
}

test "a tool that no other script borrows stops nothing" {
  tools = "import sys\nfrom inspect import stack\nfrom math import ceil\ndef f():stack()"
  post = each(
    "from tools import ceil",
    "from tools import*\nceil(sys.argv)",
    "import tools,inspect\ntools.sys.exit(tools.ceil(x['sys']));inspect.stack()",
    "if __name__=='__main__':x.stack",
  )

  expect not run_of([("tools.py", tools), ("post.py", post)]).all_variables_are_open
  expect not run_of([("__init__.py", "{tools};g(x.stack,str)")]).all_variables_are_open
}

test "a tool that a script keeps in a variable or a class is open to the others" {
  source = each(
    "import importlib\nload=importlib.import_module",
    "class Tools:from builtins import locals as peek",
    "import tools\nlook=vars(tools)['inspect']",
    "import tools\nlook=tools.__dict__['inspect']",
    "import tools\nx=tools;x.inspect.signature(f)",
  )

  expect run_of([("lake.py", source), gate]).all_variables_are_open
  expect run_of([("lake.py", "listing=globals"), gate]) == Run { all_globals_are_open: true }
}

test "a tool is borrowed through dotted and relative imports, even by the lender's namesake" {
  borrower = each(
    "from signs.north.util import peek",
    "from .north.util import peek",
    "from .north import util\nutil.peek()",
    "import signs.north.util\nsigns.north.util.peek()",
    "import signs.north.util\nfind(signs.north)",
    "for name in['signs.north.util']:load(name).peek()",
    "for name in['.util']:load(name,'signs.north').peek()",
  )

  expect run_of([
    ("signs/north/util.py", lender),
    ("signs/util.py", borrower),
  ]).all_variables_are_open
}

test "one package may borrow another's tool" {
  expect run_of([
    ("signs/__init__.py", lender),
    ("radio/__init__.py", "from signs import peek"),
  ]).all_variables_are_open
}

test "a tool in a package that nobody borrows stops nothing" {
  other = each("from signs.util import pace", "import signs\nx.peek", "open('util.txt').peek()")
  expect run_of([("signs/util.py", lender), ("radio/util.py", other)]) == Run {}
}

test "a script in a package is handed around by its own name, or by any package above it" {
  user = each("from .north import board;dir(board)", "import signs;f(signs)", "f(signs.north)")
  expect run_of([("signs/north/board.py", ""), ("main.py", user)]).all_globals_are_open
  expect run_of([("radio/link.py", ""), ("main.py", user)]) == Run {}
}

test "importing a private submodule sets a global in its package" {
  source =
    each("import signs._a", "import signs._a.b as c", "from signs._a import b", "from._a import b")
  expect run_of([("lake.py", source), gate]).outside_words.has("_a")

  top_level = each("import _a.b", "from _a import b")
  expect run_of([("lake.py", top_level), gate]) == Run {}
}

test "a private submodule counts even if no script in the run imports it" {
  submodule = each("signs/_a.py", "signs/_a/board.py")
  expect run_of([("signs/__init__.py", ""), (submodule, "")])
    == Run { outside_words: Set.of(["_a"]) }
  expect run_of([("radio/__init__.py", ""), (submodule, "")]) == Run {}
}

test "a tool is borrowed through a script that's named after a tool's module" {
  name = each("kit/inspect.py", "kit/inspect/__init__.py")
  user = each("from kit.inspect import peek", "from kit import inspect\ninspect.peek()")
  expect run_of([(name, lender), ("main.py", user)]).all_variables_are_open
  expect run_of([
    ("base.py", lender),
    (name, "from base import*"),
    ("main.py", user),
  ]).all_variables_are_open
  expect run_of([(name, "peek=1"), ("main.py", user)]) == Run {}
  expect run_of([(name, lender)]) == Run {}
}

test "a finalizer is inherited under any name that the run's imports give its class" {
  user = each("from kit import Keeper\nclass C(Keeper):pass", "import kit\nmake(kit.Keeper)")
  expect run_of([
    ("main.py", user),
    ("kit.py", "from base import Store as Keeper"),
    ("base.py", "from shelve import Shelf as Store"),
  ]) == Run { has_finalizer: true }
}

test "using a class that has a finalizer isn't inheriting from it" {
  source = each(
    "import io\nclass C(Exception):out=io.StringIO()",
    "import io\nclass C(io.UnsupportedOperation):pass",
    "from io import*\nclass C(dict):pass",
    "from io import IOBase\ndef f(x:IOBase)->list[IOBase]:isinstance(x,(IOBase,str))",
    "from furniture import Shelf\nclass C(Shelf):pass",
    "import shelve\nclass Shelf:pass\nclass C(Shelf):pass",
    "class C(dict):\n def m(self):kind=type(self);kind(self.__class__)",
  )

  expect run_of([("lake.py", source), gate]) == Run {}
}

test "a script that has the standard library load another opens all globals, and no variables" {
  source = each(
    "from runpy import*\nrun_path(x)",
    "import runpy\ngetattr(runpy,x)(y)",
    "from importlib import util\nf(util)",
    "import zipimport\nzipimport.zipimporter(x)",
    "type(__loader__)(x,y).load_module()",
    "from unittest import mock\nmock.patch(x)",
  )

  expect run_of([("lake.py", source), gate]) == Run { all_globals_are_open: true }
  expect run_of([("kit.py", "import runpy as r"), ("main.py", "from kit import r\nr.run_path(x)")])
    == Run { all_globals_are_open: true }
}

test "what only looks like a loader opens nothing" {
  source = each(
    "import gate\ngate.run_path(gate.load_module(x))",
    "import importlib.util\nimportlib.util.find_spec(importlib.util.resolve_name(x,y))",
    "import pkgutil\npkgutil.get_data(x,y)",
    "import logging,pickle\nf(logging,pickle)",
  )

  expect run_of([("lake.py", source), gate]) == Run {}
}

test "a tool is borrowed from a script that's loaded, but only if it's mentioned" {
  (tools, post, is_borrowed): (Text, Text, Bool) = each(
    (lender, "import runpy\nrunpy.run_path('tools.py')['peek']()", true),
    (lender, "import pkgutil\npkgutil.resolve_name('tools:peek')()", true),
    (lender, "import runpy\nrunpy.run_path('tools.py')['pace']", false),
    ("import sys as s\ns.exit()", "import runpy,sys as s\nrunpy.run_path(s.argv[1])", false),
    ("{lender}\nimport runpy\nrunpy.run_path(x)", "queue.peek()", false),
  )

  expect run_of([("tools.py", tools), ("post.py", post)]).all_variables_are_open == is_borrowed
}
