// When a script keeps its private keywords, or gains no global, for another's sake.
import server/scenarios { read_file, run_command, write_file }
import ./helpers { expect_report, rows_for, with_files }

test "a private function that another script uses keeps its parameters" with scenarios {
  with_files([], () => {
    write_file("lib.py", "def _walk(km): pass\n_walk(1)\n")
    expect run_command("lib.py -o small").exit_code == 0
    expect read_file("small/lib.py") == "def _walk(a):pass\n_walk(1)"

    write_file(
      "user.py",
      each("from lib import _walk as go\ngo(km=1)", "import lib\nlib._walk(km=1)"),
    )
    expect run_command("lib.py user.py -o small").exit_code == 0
    expect read_file("small/lib.py") == "def _walk(km):pass\n_walk(1)"
  })
}

test "a pool isn't given a name that another script could set" with scenarios {
  with_files([], () => {
    write_file("lib.py", "def f(): return 'juniper trail'\ndef g(): return 'juniper trail'\n")
    write_file("user.py", "import lib\nlib._a = 1")
    expect run_command("lib.py user.py -o small").exit_code == 0
    expect read_file("small/lib.py") == "_b='juniper trail'\ndef f():return _b\ndef g():return _b"
  })
}

test "a script gains no global, and keeps its keywords, if another can reach any of its globals"
    with scenarios {
  with_files([], () => {
    lib = "def _walk(km):return'juniper trail'\n_walk('juniper trail')"
    write_file("lib.py", "{lib}  # one")
    write_file(
      "user.py",
      each("exec(open('lib.py').read())", "import lib\ngetattr(lib, '_' + action)(km=1)"),
    )
    expect run_command("lib.py user.py -o small").exit_code == 0
    expect read_file("small/lib.py") == lib
  })
}

test "a script gains no global if it borrows globals from another" with scenarios {
  with_files([], () => {
    post = "from tools import listing;print('juniper trail','juniper trail',*listing())"
    _ = rows_for([("tools.py", "from builtins import globals as listing"), ("post.py", post)])
    expect read_file("small/post.py") == post
  })
}

test "a script gains no global if another lists it under a name that a third gave it"
    with scenarios {
  with_files([], () => {
    lib = "x='juniper trail','juniper trail'"
    post = "import tools;print(dir(tools.shared))"
    _ = rows_for([("lib.py", lib), ("tools.py", "import lib as shared"), ("post.py", post)])
    expect read_file("small/lib.py") == lib
  })
}

test "a script that's listed whole still has its local variables shortened" with scenarios {
  lib_py = """
    def sign():
        trail = "closed for the season"
        return trail
    NOTE = "closed for the season"

    """
  files: [(Str, [u8])] = [
    ("post/lib.py", lib_py),
    ("post/main.py", "import tools\nprint(dir(tools.shared))\n"),
    ("post/tools.py", "import lib as shared\n"),
  ]

  stdout = """
    script    before  comments  spacing  names  literals  after
    lib.py        96         0       14      8         0     74
    main.py       38         0        1      0         0     37
    tools.py      21         0        1      0         0     20
    total        155         0       16      8         0    131

    """
  expect_report(files, stdout)
}

test "a script that's loaded by its path gains no global" with scenarios {
  main_py = """
    import importlib.util
    spec = importlib.util.spec_from_file_location("signs", "signs.py")
    signs = importlib.util.module_from_spec(spec)
    spec.loader.exec_module(signs)
    print([name for name in vars(signs) if not name.startswith("__")])

    """
  signs_py = """
    FALLS = "closed for the season"
    RIDGE = "closed for the season"

    """
  stdout = """
    script    before  comments  spacing  names  literals  after
    main.py      233         0        7      9         0    217
    signs.py      64         0        5      0         0     59
    total        297         0       12      9         0    276

    """
  expect_report([("post/main.py", main_py), ("post/signs.py", signs_py)], stdout)
}

test "a script that's run by its path keeps its keywords" with scenarios {
  main_py = """
    import runpy
    for name, hook in runpy.run_path("hooks.py").items():
        if name.startswith("_on_"): print(hook(pace=2))

    """
  hooks_py = """
    def _on_start(pace): return pace * 2
    _on_start(1)

    """
  stdout = """
    script    before  comments  spacing  names  literals  after
    hooks.py      50         0        4      0         0     46
    main.py      119         0        6      0         0    113
    total        169         0       10      0         0    159

    """
  expect_report([("post/main.py", main_py), ("post/hooks.py", hooks_py)], stdout)
}

test "a script that's loaded by its name gains no global" with scenarios {
  main_py = """
    import pkgutil
    signs = pkgutil.resolve_name("signs")
    print([name for name in vars(signs) if not name.startswith("__")])

    """
  signs_py = """
    FALLS = "closed for the season"
    RIDGE = "closed for the season"

    """
  stdout = """
    script    before  comments  spacing  names  literals  after
    main.py      120         0        4      9         0    107
    signs.py      64         0        5      0         0     59
    total        184         0        9      9         0    166

    """
  expect_report([("post/main.py", main_py), ("post/signs.py", signs_py)], stdout)
}

test "a script that inherits a finalizer gains no global" with scenarios {
  main_py = """
    import sys, log
    sys.excepthook = lambda *error: log.out.write("crash")
    log.out.write("opened")

    """
  log_py = """
    import io
    class Log(io.TextIOBase):
        lines = []
        def write(self, text): self.lines.append(text + " (north gate)")
        def close(self): print(*self.lines, "closed" + " (north gate)", sep="\\n")
    out = Log()

    """
  stdout = """
    script   before  comments  spacing  names  literals  after
    log.py      210         0       23     12         0    175
    main.py      95         0        6      4         0     85
    total       305         0       29     16         0    260

    """
  expect_report([("post/main.py", main_py), ("post/log.py", log_py)], stdout)
}

test "a finalizer counts if its class comes through another script" with scenarios {
  main_py = """
    import sys, visits
    sys.excepthook = lambda *error: visits.book.sync()

    """
  base_py = """
    from shelve import Shelf as Store

    """
  visits_py = """
    from base import Store
    class Book(Store):
        def sync(self): print("visitor count saved")
    NOTE = "visitor count saved"
    book = Book(\{})

    """
  stdout = """
    script     before  comments  spacing  names  literals  after
    base.py        34         0        1      0         0     33
    main.py        70         0        6      4         0     60
    visits.py     136         0        9      3         0    124
    total         240         0       16      7         0    217

    """
  expect_report(
    [("post/main.py", main_py), ("post/base.py", base_py), ("post/visits.py", visits_py)],
    stdout,
  )
}

test "inheriting from an ordinary class costs no savings" with scenarios {
  main_py = """
    import signs
    print(signs.FALLS, signs.Closed(signs.RIDGE))

    """
  signs_py = """
    class Closed(Exception): pass
    FALLS = "closed for the season"
    RIDGE = "closed for the season"
    def _on_start(pace): return pace * 2
    _on_start(1)

    """
  stdout = """
    script    before  comments  spacing  names  literals  after
    main.py       59         0        2      0         0     57
    signs.py     144         0        9      6        15    114
    total        203         0       11      6        15    171

    """
  expect_report([("post/main.py", main_py), ("post/signs.py", signs_py)], stdout)
}
