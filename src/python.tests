// Lists each variable as its home's position, its name, and the scopes that mention it.
fn variables_in(source: Str) -> Text {
  variables = Python.read(source).variables
  variables.map(each => "{each.home}.{each.spelling}{each.mentioned_in}").join(" ")
}

test "scopes are listed after their parents" {
  expect Python.read("class Post:\n def go(self):\n  return [0 for _ in ()]").scopes == [
    Scope { kind: :module, name: "<module>", line: 1, parent: none },
    Scope { kind: :class, name: "Post", line: 1, parent: 0 },
    Scope { kind: :function, name: "go", line: 2, parent: 1 },
    Scope { kind: :expression, name: "<listcomp>", line: 3, parent: 2 },
  ]
}

test "nonlocal and global lead to the variable's home" {
  expect variables_in("def top(x, y):\n def g():\n  nonlocal x\n  global y\n  x = y")
    == "0.top[0] 1.x[1, 2] 1.y[1] 1.g[1] 0.y[2]"
  expect variables_in("def f(x):\n def top():\n  nonlocal x\n  x = 1")
    == "0.f[0] 1.x[1, 2] 1.top[1]"
}

test "a method doesn't see its class's variables, and private names are mangled" {
  expect variables_in("def f(x):\n class C:\n  x = 1\n  def m(__y): return x, _C__y")
    == "0.f[0] 1.x[1, 3] 1.C[1] 2.x[2] 2.m[2] 3._C__y[3]"
}

test "defaults, a first iterable and a walrus belong outside" {
  expect variables_in("lambda x=x: [(y := x) for x in x]") == "0.x[0] 1.x[1] 2.x[2] 1.y[2]"
}

test "scopes on one line get their own tables" {
  expect variables_in(`{(lambda k: v): (lambda v: k) for _ in ()}`)
    == "1._[1] 2.v[2] 0.k[2] 3.k[3] 0.v[3]"
}

test "annotations that are only text mention nothing" {
  source = "def f(x: (lambda: t)): y: x = lambda z: z"
  expect variables_in(source) == "0.f[0] 0.t[1] 2.x[2] 2.y[2] 3.z[3]"
  expect variables_in("from __future__ import annotations\n{source}")
    == "0.annotations[0] 0.f[0] 1.x[1] 1.y[1] 2.z[2]"
}

test "a tree may be deeper than Python's stack" {
  expect variables_in("x" + " + x".repeat(2000)) == "0.x[0]"
}
