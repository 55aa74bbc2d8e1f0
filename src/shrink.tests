import ./scripts { Original }

fn shrink_alone(source: [u8]) -> Shrunk {
  draft = Draft.whole(Original.read("gate.py", source))
  shrink(draft, Run.of([draft]))
}

test "each step's savings are counted" {
  shrunk = shrink_alone("def f():\n    miles = 'pine', 'pine'  # one\n")
  expect shrunk.bytes == "def f():b='pine';a=b,b".bytes
  expect shrunk.savings == Savings { comments: 5, spacing: 11, names: 4, literals: 1 }
}

test "a script that wouldn't get shorter is kept as it is" {
  latin_1 = concat(["#coding:l1\nx='", List.filled(40, u8(0xe9)), "'"])
  for source in [latin_1, concat(["x=1if y else 2"]), concat([""])] {
    shrunk = shrink_alone(source)
    expect shrunk.bytes == source and shrunk.savings == Savings {}
  }
}

test "an output that fails its check is refused" {
  Python.first_difference.answer_next(some("it differs at line 1"))
  expect shrink_alone("x = 1") fails FailedCheck { difference: "it differs at line 1" }
}

// Gives the script a comment, so that it gets shorter and is checked.
fn text_of(source: Str) -> Text { shrink_alone("{source}#").bytes.utf8_lossy() }

test "a class that reads a name before setting it doesn't get a pool" {
  reader = each("_a=_a", "_a+=1")
  expect text_of("g('juniper','juniper')\nclass C:{reader}")
    == "_b='juniper';g(_b,_b)\nclass C:{reader}"
}

test "a class that reads a private function before setting its name may pass it on" {
  source = "def _f(km):pass\n_f(1)\nclass C:go=_f;_f=1\nC.go(km=1)"
  expect text_of(source) == source
}

test "a local keeps a name that means something to a class inside its function" {
  source = each(
    "def f():\n __class__=1\n class C:m=lambda:__class__",
    "def f():\n __qualname__=1\n class C:x=__qualname__",
    "class C:\n def m(a):super=g;super()",
  )

  expect text_of(source) == source
}

test "scopes that share a name are numbered in the order that they're written" {
  shrunk =
    shrink_alone("def f(): \{[0 for one in x]: [0 for two in x] for three in x}\ndef f(): four = 1")
  expect shrunk.short_names.map(each => "{each.scope} {each.original}") == [
    "f.<dictcomp> three",
    "f.<dictcomp>.<listcomp> one",
    "f.<dictcomp>.<listcomp>#2 two",
    "f#2 four",
  ]
}

test "the text of an f-string in a set isn't taken for a literal" {
  source = each(`x={f"{km} miles along",f"{pace} miles along"}`, `x={f"{km:>{w}}"},f"{km:>{w}}"`)
  expect text_of(source) == source
}

test "a private name that := sets in a comprehension is kept" {
  source = "class C:\n def m(a):return[(__km:=1)for __km in a]"
  expect text_of(source) == source
}

// A way to get at $name in $module.
table Route | setup: Str                       | tool: Str {
  attribute | "import $module"                 | "$module.$name"
  alias     | "import $module as m"            | "m.$name"
  imported  | "from $module import $name as t" | "t"
  star      | "from $module import *"          | "$name"
  by_name   | "import $module"                 | "getattr($module,'$name')"
  computed  | "import $module"                 | "getattr($module,x)"
  inline    | ""                               | "__import__('$module').$name"
  loaded    | "from importlib import import_module as load" | "load('$module').$name"
  cached    | "import sys"                     | "sys.modules['$module'].$name"
  listed    | "import $module"                 | "vars($module)['$name']"
  stored    | "import $module"                 | "$module.__dict__['$name']"
  copied    | "import $module;m=$module"       | "m.$name"
  borrowed  | "import gate"                    | "gate.$module.$name"
  in_class  | "from $module import *\nclass Tools:$name=$name" | "Tools.$name"
  replaced  | "from $module import *\nt=$name;$name=None" | "t"
}

// Puts the tool at the script's ?, after whatever the route needs.
fn Route.script(self, tool: Str, script: Str) -> Text {
  (module, some(name)) = tool.cut('.') else panic("a tool is given as module.name")
  "{@setup}\n{script.replace("?", @tool)}".replace("$module", module).replace("$name", name)
}

test "a function that inspects its variables is left alone, however it gets the tool" {
  (tool, use) = each(
    ("builtins.locals", "?()"),
    ("builtins.vars", "?()"),
    ("builtins.dir", "?()"),
    ("builtins.eval", "?('km')"),
    ("builtins.exec", "?('g(km)')"),
    ("builtins.breakpoint", "?()"),
    ("sys.breakpointhook", "?()"),
    ("sys._getframe", "?().f_code.co_name"),
    ("inspect.stack", "?()[0].function"),
    ("inspect.signature", "?(x)"),
    ("inspect.Signature", "?.from_callable(x)"),
    ("pdb.set_trace", "?()"),
    ("pdb.post_mortem", "?()"),
    ("pdb.Pdb", "?().set_trace()"),
    ("traceback.StackSummary", "?.extract(x,capture_locals=1)"),
    ("operator.attrgetter", "?('tb_frame.f_locals')(x)"),
    ("operator.attrgetter", "?('__closure__')(x)"),
  )

  function = " def show(*stops):km='juniper','juniper';"
  source = each(Route.all).script(tool, "def f():\n{function}{use}\n show()")
  expect text_of(source).contains(function)
}

test "no global is added to a script that can list its globals, however it gets the tool" {
  (tool, use) = each(
    ("builtins.globals", "?()"),
    ("builtins.__import__", "vars(?(__name__))"),
    ("builtins.getattr", "?(f,'__globals__')"),
    ("importlib.import_module", "vars(?(__name__))"),
    ("inspect.getmodule", "vars(?(f))"),
    ("sys.modules", "vars(?[__name__])"),
  )

  source = each(Route.all).script(tool, "def f():{use}\ng('juniper','juniper')")
  expect text_of(source).ends_with("g('juniper','juniper')")
}

test "a parameter is kept if code in a string passes it by keyword" {
  source = each(
    "'>>> _walk(km=1)'\ndef _walk(km):pass\n_walk(1);doctest.testmod()",
    "class C:\n def m(self):pass\neval('C.m(self=1)')",
  )

  expect text_of(source) == source
}

test "a local is kept if a class with a metaclass looks it up" {
  source = "def f():\n km=3\n class C({each("metaclass=Preset", "Base")}):x=km"
  expect text_of(source) == source
}
