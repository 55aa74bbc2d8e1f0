fn run_with(source: Str, other_name: Str = "gate.py") -> Run {
  Run.of([Original.read("lake.py", source), Original.read(other_name, "")])
}

test "a script that's handed around whole has its globals opened" {
  expect run_with(each("import gate as g;dir(g)", "from posts import gate;gate.__dict__"))
    == Run { globals_are_open: true }
  expect run_with("import lake;vars(lake)").globals_are_open
  expect run_with("import posts;dir(posts)", "__init__.py").globals_are_open
}

test "a script that only uses names that it spells out opens nothing to the others" {
  source = each(
    "import gate;gate.open(getattr(gate,'pace'))",
    "import os;dir(os)",
    "from gate import*",
    "globals()",
    "def f():locals()",
    "def f():yield\ntry:f()\nfinally:pass",
  )

  expect run_with(source) == Run {}
}
