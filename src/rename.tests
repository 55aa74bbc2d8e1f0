import ./layout
import ./python { Python }
import ./rewrite { rewritten }

// Also expects the check to accept the result.
fn short(source: Str) -> Text {
  script = Python.read(source, [])
  outside_words = Set.of(script.outside_words)
  text = layout.write(rewritten(script, choose_names(script, Run { outside_words }), []))
  expect Python.first_difference(source, text, outside_words, []) is none
  text
}

fn is_unchanged(source: Str) -> Bool { short(source) == source }

test "the busiest local gets the first name, and each function starts again" {
  expect short("def f():rare=1;busy=rare;return busy*busy\ndef g():other=1")
    == "def f():b=1;a=b;return a*a\ndef g():a=1"
}

test "globals, class variables and attributes keep their spelling" {
  expect is_unchanged("_trail=1\nclass Post:height=2\ndef f():global seen;seen=Post.height")
}

test "a short name doesn't capture a global or an outer variable" {
  expect short("def f():here=1;return lambda:a+here") == "def f():b=1;return lambda:a+b"
  expect short("def f():outer=1;return[outer+item for item in[k for k in()]],outer")
    == "def f():a=1;return[a+b for b in[a for a in()]],a"
  expect short("def f():[(last:=item)for item in()]") == "def f():[(b:=a)for a in()]"
  expect short("def f():here=ª") == "def f():b=ª"  // Python reads ª as a.
}

test "a comprehension's variable isn't named after one that enters the scope around it" {
  expect short("def f():[one for one in x],[a for _ in x]")
    == "def f():[b for b in x],[a for b in x]"
  expect short("def f():km=1;lambda:([one for one in x],lambda:km)")
    == "def f():a=1;lambda:([b for b in x],lambda:a)"
  expect short("class C:\n def m(self):[super().m()for item in x]")
    == "class C:\n def m(a):[super().m()for b in x]"
}

test "comprehensions share names with each other, and with their function's own variables" {
  expect short("def f():km=[one for one in x],\{two for two in x};lambda:(km,(k for k in x))")
    == "def f():a=[a for a in x],\{a for a in x};lambda:(a,(a for a in x))"
}

test "a name that Python 3.12 may already mix up is kept, and no other" {
  expect is_unchanged("def f():[km for km in x],[km for a in x]")
  expect short("def f():[km for km in km]") == "def f():[a for a in km]"
  expect short("[id for id in x]\ndef f():id(x)") == "[a for a in x]\ndef f():id(x)"
}

test "every way of binding a name is renamed" {
  source = """
    def f():
     import os.path as one
     try:del one
     except(E)as two:pass
     match 1:
      case[*three]|\{1:_,**three,}:pass
      case(1 as four)|\{**four}|four:pass
     def five():nonlocal two,three
     five()
    """
  expect short(source) == """
    def f():
     import os.path as c
     try:del c
     except(E)as d:pass
     match 1:
      case[*a]|\{1:_,**a,}:pass
      case(1 as b)|\{**b}|b:pass
     def e():nonlocal d,a
     e()
    """
}

test "names in f-strings are renamed, unless their text is printed" {
  expect short(`def f():km=1;return f"é km={km!r:>{km}} {{km}} {f'{km}'}"`)
    == `def f():a=1;return f"é km={a!r:>{a}} {{km}} {f'{a}'}"`
  expect short("def f():km=1;return f'''\{km}\n km \{\n km}''',km")
    == "def f():a=1;return f'''\{a}\n km \{\n a}''',a"
  expect is_unchanged("def f():km=1;return f'\{{each("km=", "(km) = ", "1,km=", "km+1=:>3")}}'")
}

test "a name that the script can read back is kept" {
  expect is_unchanged("def f():\n import os\n class Post:pass\n def visit():pass\n return visit")
  expect is_unchanged("def f():\n @register\n def visit():pass\n visit()")

  definition = each("async def visit():pass", "def visit():yield", "def visit():return lambda:1")
  expect is_unchanged("def f():\n {definition}\n return visit().__qualname__")
}

test "a function that inspects its variables is left alone, with the outer ones that it sees" {
  expect is_unchanged("def f():here=1;return locals(),[item for item in()]")
  expect short("def f():seen=unseen=1;return lambda:(eval('seen'),lambda:seen)\ndef g():here=1")
    == "def f():seen=a=1;return lambda:(eval('seen'),lambda:seen)\ndef g():a=1"
  expect short("dir()\ndef f():here=1") == "dir()\ndef f():a=1"
}

test "a function is left alone if it inspects its variables in a roundabout way" {
  look = each("__import__('pdb').set_trace()", "getattr(builtins,'locals')()", "Tools.eval('km')")
  setup = if look.contains("Tools") { "class Tools:eval=eval" } else { "import builtins" }
  expect is_unchanged("{setup}\ndef f():km=1;{look}")
}

test "a local function that inspects itself keeps its own name" {
  expect is_unchanged("import sys\ndef f():\n def show():sys._getframe().f_code.co_name\n show()")
}

test "a private function's parameters are renamed, except those that are passed by keyword" {
  expect short("def _f(km,a,*,pace=1):return km*a*pace\n_f(1,a=2)")
    == "def _f(b,a,*,c=1):return b*a*c\n_f(1,a=2)"
  expect short("def f():\n def inner(km,pace):pass\n inner(1,pace=2)")
    == "def f():\n def a(a,pace):pass\n a(1,pace=2)"
}

test "parameters are kept if a call that's out of sight could pass them by keyword" {
  expect is_unchanged(
    each(
      "def f(km):pass\nf(1)",
      "def __getattr__(km):pass\n__getattr__(1)",
      "def _hook(km):pass",
      "f=lambda km:1",
      "@cache\ndef _f(km,/):pass\n_f(1)",
      "class C:\n def _m(km):pass\n _m(1)",
      "class C:\n def m():\n  global f\n  def f(km):pass\n  f(1)",
    )
  )

  use = each("g=_f", "_f(**k)", "_f(a=1)", "me._f(km=1)", "__all__=['_f']", "eval(x)", "globals()")
  expect is_unchanged("def _f(km):pass\n_f(1);{use}")
  expect is_unchanged("def f():\n def inner(km):pass\n return lambda:(inner(1),eval(x))")
}

test "a call with a keyword that no parameter takes still fails" {
  expect short("def _f(a,/,km=1):km\n_f(1,a=2)") == "def _f(a,/,km=1):km\n_f(1,a=2)"
  expect short("def _f(km=1,*a):km\n_f(a=2)") == "def _f(km=1,*a):km\n_f(a=2)"
}

test "parameters that can't take a keyword are renamed in any function" {
  expect short("def f(km,/,pace,*rest,**options):return options")
    == "def f(b,/,pace,*c,**a):return a"
  expect is_unchanged("def f(km:int,/):pass")
}

test "a method's self is renamed, unless a keyword could meet it" {
  expect short("class C:\n @property\n def m(self,km):return self.km")
    == "class C:\n @property\n def m(a,km):return a.km"
  expect is_unchanged("class C:\n def m(self):pass\nC.m(self=C())")
  expect is_unchanged("class C:\n def m(self):pass\nC.m(**\{'self':C()})")
  expect is_unchanged("class C:\n def m(self):pass\n def n(self):C.m(**locals())")
  expect is_unchanged("class C:\n @staticmethod\n def m(cls):pass")
  expect is_unchanged("class C:\n def m(*,cls):pass")
  expect short("class C:\n def m(self,**options):pass") == "class C:\n def m(self,**a):pass"
}
