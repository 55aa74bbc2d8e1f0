// Lists each variable as its home's position, its name, and the scopes that mention it.
fn variables_in(source: Str) -> Text {
  variables = Python.read(source, []).variables
  variables.map(each => "{each.home}.{each.spelling}{each.mentioned_in}").join(" ")
}

test "scopes are listed after their parents" {
  expect Python.read("class Post:\n def go(self):\n  return [0 for _ in ()]", []).scopes == [
    Scope { kind: :module(0), name: "<module>", line: 1, parent: none },
    Scope { kind: :class, name: "Post", line: 1, parent: 0 },
    Scope { kind: :function(2), name: "go", line: 2, parent: 1 },
    Scope { kind: :comprehension, name: "<listcomp>", line: 3, parent: 2 },
  ]
}

test "nonlocal and global lead to the variable's home" {
  expect variables_in("def top(x, y):\n def g():\n  nonlocal x\n  global y\n  x = y")
    == "0.top[0] 1.x[1, 2] 1.y[1] 1.g[1] 0.y[2]"
  expect variables_in("def f(x):\n def top():\n  nonlocal x\n  x = 1")
    == "0.f[0] 1.x[1, 2] 1.top[1]"
}

test "a method doesn't see its class's variables, and private names are mangled" {
  expect variables_in("def f(x):\n class C:\n  x = 1\n  def m(__y): return x, _C__y")
    == "0.f[0] 1.x[1, 3] 1.C[1] 2.x[2] 2.m[2] 3._C__y[3]"
}

test "defaults, a first iterable and a walrus belong outside" {
  expect variables_in("lambda x=x: [(y := x) for x in x]") == "0.x[0] 1.x[1] 2.x[2] 1.y[2]"
}

test "scopes on one line get their own tables" {
  expect variables_in(`{(lambda k: v): (lambda v: k) for _ in ()}`)
    == "1._[1] 2.v[2] 0.k[2] 3.k[3] 0.v[3]"
}

test "annotations that are only text mention nothing" {
  source = "def f(x: (lambda: t)): y: x = lambda z: z"
  expect variables_in(source) == "0.f[0] 0.t[1] 2.x[2] 2.y[2] 3.z[3]"
  expect variables_in("from __future__ import annotations\n{source}")
    == "0.annotations[0] 0.f[0] 1.x[1] 1.y[1] 2.z[2]"
}

test "a tree may be deeper than Python's stack" {
  expect variables_in("x" + " + x".repeat(2000)) == "0.x[0]"
}

// Returns the names of the scopes that are inspected, when f evaluates the expression.
fn inspected(expression: Str, setup: Str = "") -> Text {
  scopes = Python.read("{setup}\ndef f(x): return {expression}\ndef g(y): pass", []).scopes
  scopes.filter(scope => scope.is_inspected).map(scope => scope.name).join(" ")
}

test "a function that looks at its own variables is found" {
  expect inspected(each("locals()", "vars()", "dir()", "vars(*x)", "eval(x)", "exec(x)")) == "f"
  expect inspected("b.locals()", "import builtins as b") == "f"
  expect inspected("peek()", "from builtins import locals as peek") == "f"
  expect inspected("sys._getframe().f_locals", "import sys") == "f"
  expect inspected("currentframe()", "from inspect import *") == "f"
  expect inspected("[eval(name) for name in x]") == "f <listcomp>"
}

test "look-alikes don't count" {
  expect inspected(each("vars(x)", "dir(x)", "x.eval()", "x.signature", "lambda dir: dir()")) == ""
  expect inspected("dir", each("dir = 'north'", "for dir in x: g(dir)")) == ""
  expect inspected(each("getattr(sys, 'frozen', 0)", "g(sys.argv)"), "'f_locals'; import sys") == ""
}

test "where there's no telling whose variables are seen, every scope counts" {
  expression = each("map(eval, x)", "x.f_back.f_locals", "getattr(x, 'f_locals')", "signature(x)")
  expect inspected(expression, "from inspect import signature") == "<module> f g"
  expect inspected("peek()", "peek = locals") == "<module> f g"
  expect inspected("sys._getframe(1).f_locals", "import sys") == "<module> f g"
}

test "the first line that can see any function's variables is found" {
  cause = each(
    "x.f_locals",
    "getattr(x, 'co_varnames')",
    "extract(capture_locals=1)",
    "inspect.signature(x)",
    "g(inspect)",
    "peek = locals",
    "class C: import sys",
  )

  // The reader flattens an f-string's lines, and visits a function's defaults before its
  // decorators.
  source = "import inspect\r\nf\"\"\"\r\n\"\"\"\r\n{cause}\r\nx.__closure__"
  expect Python.read(source, []).sees_any_variable_at == 4
  expect Python.read("@g(eval)\ndef f(x=locals): pass", []).sees_any_variable_at == 1
}

test "code that can list or set any global is found" {
  source = each("globals()", "dir()", "from m import *", "def f(): eval('x')", "f.__globals__")
  expect Python.read(source, []).own_globals_are_open
  expect not Python.read("def f(x): return locals(), dir(x)", []).own_globals_are_open
}

fn difference(source: Str, shrunk: Str) -> Text? {
  Python.first_difference(source, shrunk, Set(), [])
}

const original = "def f():\n one = two = 1\n return lambda: one + far.x"

test "the check accepts other names for locals" {
  expect difference(original, "def f():a=b=1;return lambda:a+far.x") is none
}

test "the check rejects any other change" {
  shrunk = each(
    "def f():a=a=1;return lambda:a+far.x",    // two variables are merged
    "def f():a=b=1;return lambda:b+far.x",    // a use moves to another variable
    "def f():a=far=1;return lambda:a+far.x",  // a global is captured
    "def g():a=b=1;return lambda:a+far.x",    // a public name changes
    "def f():a=b=1;return lambda:a+far.y",    // an attribute changes
    "def f():a=b=1.;return lambda:a+far.x",   // an equal value has another type
    "def f():a=b=1;return lambda:a+far.x;pass",
    "def f():a=b=1\nreturn lambda:a+far.x",
  )

  expect difference(original, shrunk) is not none
  expect difference("x\nimport a as b", "x;import c as b") == "it differs at line 2"
}

// Returns the spellings of each repeated literal.
fn literals_in(source: Str) -> List<Text> {
  script = Python.read(source, [])
  script.literals.map(literal => {
    literal.uses
      .map(use => script.statements[use.place.statement].tokens[use.place.token])
      .join(" ")
  })
}

test "literals are grouped by type and value" {
  expect literals_in(`x = 'ab', "a"  "b", b'ab', 16, 0x10, 16.0, 1, True, None, None`)
    == [`'ab' "a""b"`, "16 0x10", "None None"]
}

test "a literal isn't offered where a name would mean something else" {
  source = each(
    "'oak'",
    "def f(): 'oak'",
    `y = 'oak' f"{'oak'}"`,
    "match x:\n case 'oak' | \{'oak': 1}: pass",
    `y = {100, 200}`,
    "class C(Base): y = 'oak'",
  )

  expect literals_in("{source}\nx = 'oak', 100").is_empty()
}

test "a definition goes after a #! line, a docstring and future imports" {
  source = "#!py\n'Doc'\nfrom __future__ import division\n@d\nasync def f(): 'Doc'; pass"
  expect Python.read(source, []).scopes.map(scope => scope.kind) == [:module(3), :function(6)]
}

test "the check accepts a pool only if it's private, has the same value and captures nothing" {
  source = "'Doc';g(1,'Doc',_x)"
  expect difference(source, "'Doc';_a=1;_b='Doc';g(_a,_b,_x)") is none
  shrunk = each(
    "'Doc';a=1;g(a,'Doc',_x)",
    "'Doc';_a=True;g(_a,'Doc',_x)",
    "'Doc';_x=1;g(_x,'Doc',_x)",
    "'Doc';_a=2;_a=1;g(_a,'Doc',_x)",
    "'Doc';g(_a,'Doc',_x);_a=1",
    "_a='Doc';_a;g(1,_a,_x)",
  )

  expect difference(source, shrunk) is not none
}

test "the check finds variables where the compiler does" {
  (source, shrunk) = each(
    // A method's __class__ is its class, whatever is around that.
    ("def f(__class__,/):\n class C:m=lambda:__class__", "def f(a,/):\n class C:m=lambda:a"),
    // A class reads the global of a name that it hasn't set yet.
    ("g('fir');g('fir')\nclass C:_a=_a", "_a='fir';g(_a);g(_a)\nclass C:_a=_a"),
    ("def f():\n class C:x='fir';a=1", "def f():\n a='fir'\n class C:x=a;a=1"),
    ("def f():x=1;return lambda y=x,/:y", "def f():a=1;return lambda b=b,/:b"),
    ("def f():[(x:=y)for y in z];return x", "def f():[(a:=b)for b in z];return b"),
    ("def f():\n x=1\n def g():nonlocal x;x=2", "def f():\n a=1\n def g():global a;a=2"),
    ("def f():x=1;return g", "def f():a:g;return g"),
    ("def f():\n match v:\n  case[x,y]|[y,x]:g(x)", "def f():\n match v:\n  case[a,b]|[a,b]:g(a)"),
    ("if not __debug__:g()", "if not __debug__:h()"),
  )

  expect difference(source, source) is none
  expect difference(source, shrunk) is not none
}

test "the check rejects a change to a name that's kept as text" {
  (source, shrunk) = each(
    ("def f():\n class Post:pass", "def f():\n class a:pass"),
    ("def f():import os", "def f():import os as a"),
    ("def f():km=1;f'\{km=}'", "def f():a=1;f'\{a=}'"),
    ("def f():\n km=1\n def g(x:km):pass", "def f():\n a=1\n def g(x:a):pass"),
    ("x:'fir'='fir'", "_a='fir';x:_a=_a"),
  )

  future = "from __future__ import annotations\n"
  expect difference(future + source, future + source) is none
  expect difference(future + source, future + shrunk) is not none
}

test "the check copes with a deep tree, many variables, and a local that's named after an import" {
  sum = "x" + "+x".repeat(2000)
  expect difference(sum, sum) is none

  many = List.filled_by(300, n => "v{n}=0").join(";")
  expect difference("def f():{many};v299", "def f():{many};v43") is not none
  expect difference("import os\ndef f(os,/):os.g()", "import os\ndef f(a,/):a.g()") is none
}

// Each $ in the template is `name` in the original, and `a` in the output.
fn after_renaming(name: Str, template: Str, outside_words: Set<Text> = Set()) -> Text? {
  Python.first_difference(
    template.replace("$", name),
    template.replace("$", "a"),
    outside_words,
    [],
  )
}

test "the check accepts a new name for a parameter that no keyword can pass" {
  template = each(
    "def f($,/,**options):pass",
    "def f(*$):pass",
    "def _f($,pace):pass\n_f(1,pace=2);g(km=1)",
    "def _f($):pass\n_f(1)\ndef g(_f):_f(km=1)",
    "def f():\n def g(*,$=1):pass\n return lambda:g()",
  )

  expect after_renaming("km", template) is none
  expect after_renaming("self", "class C:\n @property\n def m($):pass") is none
}

test "the check rejects a new name for a parameter that a keyword could pass" {
  template = each(
    "def _f($):pass\n_f({each("km=1", "a=1", "**k")})",
    "def _f(*,$):pass\ndef g():return lambda:_f(km=1)",
    "def _f($):pass\n_f(1);{each("g=_f", "_f.__call__(**k)")}",
    "def _f($):pass\nclass C:g=_f;_f=1",
    "def _f($,**options):pass\n_f(1)",
    "def {each("f", "__getattr__")}($):pass",
    "def f():\n def g($):pass\n return g",
    "def f():\n global g\n def g($):pass",
    "@cache\ndef _f($):pass\n_f(1)",
    "_f=lambda $:1",
    "class C:\n def _m($):pass",
  )

  expect after_renaming("km", template) is some(reason) and reason.contains("a keyword could pass")
  expect after_renaming("km", "\ndef _f($):pass\n_f(1)", Set.of(["_f"]))
    == "it renames km at line 2, which a keyword could pass"
}

test "the check rejects a new name for a self that a keyword could pass" {
  member = each("def m($):pass\nC.m(self=1)", "def m(*,$):pass", "@staticmethod\n def m($):pass")
  expect after_renaming("self", "class C:\n {member}") is not none
  expect after_renaming("self", "class C:\n def m($):pass", Set.of(["self"])) is not none
}

test "the check rejects a new name in a function that inspects its variables" {
  (setup, look) = each(
    ("", "locals()"),
    ("", "vars()"),
    ("", "dir(*x)"),
    ("", "eval(x)"),
    ("", "exec(x)"),
    ("", "breakpoint()"),
    ("", "__builtins__.locals()"),
    ("import sys", "sys._getframe().f_locals"),
    ("import pdb as debugger", "debugger.set_trace()"),
    ("from builtins import locals as peek", "peek()"),
    ("from inspect import *", "currentframe()"),
  )

  expect after_renaming("km", "{setup}\ndef f():$=1;{look}")
    == "it changes the scope at line 2, which is inspected"
}

test "the check protects the scopes inside an inspector, and the outer variables that it uses" {
  template = each(
    "def f():locals();[1 for $ in x]",
    "def f():$=1;return lambda:(locals(),$)",
    "def f():$=1;return lambda:(locals(),lambda:$)",
    "def f():\n $=1\n def g():nonlocal $;locals()",
    "def f():import sys as $;$._getframe()",
    "class C:\n locals()\n def m():$=1",
  )

  expect after_renaming("km", template) is some(reason) and reason.contains("inspected")
}

test "the check rejects a pool that an inspector uses or could see" {
  (source, shrunk) = each(
    ("def f():locals();g(1)", "def f():a=1;locals();g(a)"),
    ("def f():locals();g(1)", "_a=1\ndef f():locals();g(_a)"),
    ("def f():return lambda:(locals(),1)", "def f():a=1;return lambda:(locals(),a)"),
    ("dir();g(1)", "_a=1;dir();g(_a)"),
    ("g(1)\ndef f():globals()", "_a=1;g(_a)\ndef f():globals()"),
    ("g(1)\ndef f():eval(x)", "_a=1;g(_a)\ndef f():eval(x)"),
  )

  expect difference(source, shrunk) is some(reason) and reason.contains("inspected")
}

test "the check accepts a new name that no inspector sees" {
  template = each(
    "def f():$=1;vars($);dir($);$.eval()",
    "def f(locals):$=1;locals()",
    "def f():$=1;return lambda:locals()",
    "dir();globals()\ndef f():$=1",
  )

  expect after_renaming("km", template) is none
}

test "a dropped docstring leaves no facts behind, and moves no line" {
  script = Python.read("'''_walk\n'''\ndef f():\n '__del__'\n pass", [1, 4])
  expect script.outside_words.is_empty() and not script.has_finalizer
  expect script.scopes.map(scope => (scope.kind, scope.line))
    == [(:module(0), 1), (:function(1), 3)]
}

test "the check accepts the loss of just the docstrings that were to go" {
  source = "'One';'Two';g(9)\ndef f():'Three'\nclass C:'Four'"
  right = "'Two';_a=9;g(_a)\ndef f():0\nclass C:'Four'"
  expect Python.first_difference(source, right, Set(), [1, 2]) is none

  wrong = each(
    "'One';'Two';g(9)\ndef f():0\nclass C:'Four'",
    "'One';g(9)\ndef f():0\nclass C:'Four'",
    "g(9)\ndef f():0\nclass C:'Four'",
    "'Two';g(9)\ndef f():'Three'\nclass C:'Four'",
    "'Two';g(9)\ndef f():pass\nclass C:'Four'",
    "'Two';g(9)\ndef f():0\nclass C:0",
  )

  expect Python.first_difference(source, wrong, Set(), [1, 2]) is not none
}

// Returns whose docstrings are read, or "any", in a script that has this line.
fn docstrings_read_by(code: Str) -> Text {
  owners = ["script", "walk", "rest", "Gate"]
  use = Python.docstring_use("'1'\ndef walk():'2'\ndef rest():'3'\nclass Gate:'4'\n{code}")
  if use.reads.any(read => read.through is none) { return "any" }
  owners.filter(owner => not use.unread.any(line => owners.get(line - 1) == owner)).join(" ")
}

test "a script that reads its own docstring is found" {
  code = each(
    "print(__doc__)",
    "def f():return f'\{__doc__}'",
    "__doc__+='!'",
    "def f():g(**globals())",
    "g({each("vars", "locals", "dir")}())",
  )

  expect docstrings_read_by(code) == "script"
}

test "a class that reads or lists its own docstring is found" {
  source = "class Gate:\n '1'\n x={each("__doc__", "dir()", "locals()", "vars()")}\n def m():'2'"
  expect Python.docstring_use(source) == DocstringUse { unread: [4], reads: [] }
}

test "a read through a function's or a class's own name is of that docstring alone" {
  expect docstrings_read_by("walk();g(walk.__name__,lambda:walk.__doc__)") == "walk"
  expect docstrings_read_by("walk.__doc__+='!';g(Gate,Gate.__doc__)") == "walk Gate"
  expect docstrings_read_by(each("g(vars(Gate))", "Gate.__dict__.items()")) == "Gate"
  expect Python.docstring_use("def f():'1'\ndef f():'2'\nf.__doc__")
    == DocstringUse { unread: [], reads: [DocstringRead { line: 3, through: "f" }] }
}

test "where there's no telling whose docstring is read, it may be any" {
  code = each(
    "def show(walk):g(walk.__doc__)",
    "Gate().__doc__",
    "{each("supplied", "__class__", "len=rest;len")}.__doc__",
    "walk=rest;walk.__doc__",
    "update_wrapper(walk,rest);walk.__doc__",
    "@wraps(rest)\ndef go():pass\ngo.__doc__",
    "from signs import*\nwalk.__doc__",
    "class C:\n x=walk.__doc__\n def walk():pass",
    "import signs;{each("signs.__doc__", "g(vars(signs))", "g(signs.__dict__)")}",
    "import inspect;inspect.getmembers(inspect)",
    "from signs import __doc__ as text",
    "match walk:\n case object(__doc__=text):pass",
    "getattr(walk,'__doc__')",
    "globals()['__doc__']",
    "'\{0.__doc__}'.format(walk)",
    "eval('walk.__doc__')",
    "x.getdoc(walk)",
    "from inspect import {each("getdoc as text", "*\ngetdoc(walk)")}",
    "help(walk)",
    "help(walk)\ndef help():pass",
    "import builtins;builtins.help(walk)",
    "from builtins import help as explain",
    "import {each("cmd", "doctest as d", "pydoc", "unittest.case")}",
    "from cmd import {each("Cmd", "*")}",
    "__import__('doctest').testmod()",
  )

  expect docstrings_read_by(code) == "any"
}

test "what only looks like a read of a docstring isn't one" {
  code = each(
    "walk.__doc__=__doc__='New'",
    "'Not __doc__'",
    "g(len.__doc__,vars(int),type.__dict__)",
    "globals()[x];vars(Gate)[x];Gate.__dict__[x];dir(Gate)",
    "def f(self):g(locals(),dir(),vars(self),self.__dict__,eval(x))",
    "def help():pass\nhelp()",
    "from signs import help,cmd;help();cmd.run()",
    "from .cmd import run",
    "g(x.help,help=1)",
    "from inspect import*;signature(walk)",
  )

  expect docstrings_read_by(code) == ""
}
