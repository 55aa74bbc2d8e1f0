import ./layout
import ./python { Python }

fn short(source: Str) -> Text {
  script = Python.read(source)
  layout.write(renamed(script, choose_names(script)))
}

fn is_unchanged(source: Str) -> Bool { short(source) == source }

test "the busiest local gets the first name, and each function starts again" {
  expect short("def f():rare=1;busy=rare;return busy*busy\ndef g():other=1")
    == "def f():b=1;a=b;return a*a\ndef g():a=1"
}

test "globals, class variables and attributes keep their spelling" {
  expect is_unchanged("_trail=1\nclass Post:height=2\ndef f():global seen;seen=Post.height")
}

test "a short name doesn't capture a global or an outer variable" {
  expect short("def f():here=1;return lambda:a+here") == "def f():b=1;return lambda:a+b"
  expect short("def f():outer=1;return[outer+item for item in[k for k in()]],outer")
    == "def f():a=1;return[a+b for b in[a for a in()]],a"
  expect short("def f():[(last:=item)for item in()]") == "def f():[(b:=a)for a in()]"
  expect short("def f():here=ª") == "def f():b=ª"  // Python reads ª as a.
}

test "every way of binding a name is renamed" {
  source = """
    def f():
     import os.path as one
     try:del one
     except(E)as two:pass
     match 1:
      case[*three]|\{1:_,**three,}:pass
      case(1 as four)|\{**four}|four:pass
     async def five():nonlocal two,three
     five()
    """
  expect short(source) == """
    def f():
     import os.path as c
     try:del c
     except(E)as d:pass
     match 1:
      case[*a]|\{1:_,**a,}:pass
      case(1 as b)|\{**b}|b:pass
     async def e():nonlocal d,a
     e()
    """
}

test "names in f-strings are renamed, unless their text is printed" {
  expect short(`def f():km=1;return f"é km={km!r:>{km}} {{km}} {f'{km}'}"`)
    == `def f():a=1;return f"é km={a!r:>{a}} {{km}} {f'{a}'}"`
  expect short("def f():km=1;return f'''\{km}\n km \{\n km}''',km")
    == "def f():a=1;return f'''\{a}\n km \{\n a}''',a"
  expect is_unchanged("def f():km=1;return f'\{{each("km=", "(km) = ", "1,km=", "km+1=:>3")}}'")
}

test "a name that the script can read back is kept" {
  expect is_unchanged("def f():\n import os\n class Post:pass\n def visit():pass\n return visit")
  expect is_unchanged("def f():\n @register\n def visit():pass\n visit()")
}

test "a function that inspects its variables is left alone, with the outer ones that it sees" {
  expect is_unchanged("def f():here=1;return locals(),[item for item in()]")
  expect short("def f():seen=unseen=1;return lambda:(eval('seen'),lambda:seen)\ndef g():here=1")
    == "def f():seen=a=1;return lambda:(eval('seen'),lambda:seen)\ndef g():a=1"
  expect short("dir()\ndef f():here=1") == "dir()\ndef f():a=1"
}
