// These tests run the real main on a simulated machine.
import server/scenarios { CommandResult, read_file, run_command, write_file }
import ./scenes/helpers { expect_report, gate, rows_for, set_mode, two_scripts, with_files }

test "scripts are saved in the folder, and the savings are printed" with scenarios {
  with_files(two_scripts, () => {
    stdout = """
      script   before  comments  spacing  names  literals  after
      gate.py      13         5        5      0         0      3
      lake.py      14         0        6      0         0      8
      total        27         5       11      0         0     11

      """
    expect run_command("gate.py posts/lake.py --out small") == CommandResult { stdout }
    expect read_file("small/gate.py") == "x=1" and read_file("small/lake.py") == "if x:y()"
  })
}

test "each script gets a table of its original names" with scenarios {
  with_files(two_scripts, () => {
    write_file(
      "post.py",
      """
        class Post:
            def show(self, title):
                return [word + "a, bcd" + "a, bcd" for word in title]
        """,
    )
    expect run_command("post.py gate.py -o small").exit_code == 0
    expect read_file("small/post.py")
      == "class Post:\n def show(a,title):b=\"a, bcd\";return[a+b+b for a in title]"
    expect read_file("small/post.py.names.csv")
      == [
        "scope,line,name,original",
        "Post.show,2,a,self",
        `Post.show,2,b,"""a, bcd"""`,
        "Post.show.<listcomp>,3,a,word\n",
      ].join("\n")
    expect read_file("small/gate.py.names.csv") == "scope,line,name,original\n"
  })
}

test "a private function that another script uses keeps its parameters" with scenarios {
  with_files([], () => {
    write_file("lib.py", "def _walk(km): pass\n_walk(1)\n")
    expect run_command("lib.py -o small").exit_code == 0
    expect read_file("small/lib.py") == "def _walk(a):pass\n_walk(1)"

    write_file(
      "user.py",
      each("from lib import _walk as go\ngo(km=1)", "import lib\nlib._walk(km=1)"),
    )
    expect run_command("lib.py user.py -o small").exit_code == 0
    expect read_file("small/lib.py") == "def _walk(km):pass\n_walk(1)"
  })
}

test "a pool isn't given a name that another script could set" with scenarios {
  with_files([], () => {
    write_file("lib.py", "def f(): return 'juniper trail'\ndef g(): return 'juniper trail'\n")
    write_file("user.py", "import lib\nlib._a = 1")
    expect run_command("lib.py user.py -o small").exit_code == 0
    expect read_file("small/lib.py") == "_b='juniper trail'\ndef f():return _b\ndef g():return _b"
  })
}

test "a script gains no global, and keeps its keywords, if another can reach any of its globals"
    with scenarios {
  with_files([], () => {
    lib = "def _walk(km):return'juniper trail'\n_walk('juniper trail')"
    write_file("lib.py", "{lib}  # one")
    write_file(
      "user.py",
      each("exec(open('lib.py').read())", "import lib\ngetattr(lib, '_' + action)(km=1)"),
    )
    expect run_command("lib.py user.py -o small").exit_code == 0
    expect read_file("small/lib.py") == lib
  })
}

test "a script gains no global if it borrows globals from another" with scenarios {
  with_files([], () => {
    post = "from tools import listing;print('juniper trail','juniper trail',*listing())"
    _ = rows_for([("tools.py", "from builtins import globals as listing"), ("post.py", post)])
    expect read_file("small/post.py") == post
  })
}

test "a script gains no global if another lists it under a name that a third gave it"
    with scenarios {
  with_files([], () => {
    lib = "x='juniper trail','juniper trail'"
    post = "import tools;print(dir(tools.shared))"
    _ = rows_for([("lib.py", lib), ("tools.py", "import lib as shared"), ("post.py", post)])
    expect read_file("small/lib.py") == lib
  })
}

test "every bad script is reported, and nothing is written" with scenarios {
  with_files(two_scripts, () => {
    write_file("bad.py", "x = 1\nreturn\n")
    stderr =
      "shrink: bad.py:2: 'return' outside function\nshrink: gone.py: no such file or folder\n"
    expect run_command("gate.py bad.py gone.py -o small") == CommandResult { exit_code: 1, stderr }
    expect read_file("small/gate.py") is none
  })
}

test "a script that trips up the Python side is named, and nothing is written" with scenarios {
  with_files(two_scripts, () => {
    write_file("odd.py", "\u{ff2e}one = 1")  // Python reads this as a variable that's named None.
    outcome = run_command("gate.py odd.py -o small")
    expect outcome.exit_code == 1 and outcome.stderr.starts_with("shrink: odd.py: ")
    expect read_file("small/gate.py") is none
  })
}

test "a folder that can't be made is reported" with scenarios {
  with_files(two_scripts, () => {
    expect run_command("posts/lake.py -o gate.py").exit_code == 3
  })
}

test "scripts and a folder are both required" with scenarios {
  with_files(two_scripts, () => {
    expect run_command(each("gate.py", "-o small")).exit_code == 2
  })
}

test "a crash or a failing disk never leaves part of a file, or another version's table"
    with scenarios {
  with_files([], () => {
    write_file("post.py", "def f(): old = 1")
    expect run_command("post.py -o small").exit_code == 0
    before = saved_post()

    write_file("post.py", "def f(): new = 2")
    after: (Text?, Text?) = ("def f():a=2", "scope,line,name,original\nf,1,a,new\n")
    var exit_code = -1
    simulate(() => { exit_code = run_command("post.py -o small").exit_code })
    expect [before, (before.0, none), (after.0, none), after].has(saved_post())
    if exit_code == 0 { expect saved_post() == after }

    expect run_command("post.py -o small").exit_code == 0 and saved_post() == after
  })
}

fn saved_post() -> (Text?, Text?) {
  (read_file("small/post.py"), read_file("small/post.py.names.csv"))
}

test "with --tables, the tables go there" with scenarios {
  with_files(two_scripts, () => {
    (tables, saved) = each(
      ("names", "names"),
      ("small/../names/new", "names/new"),
      ("small/names", "small/names"),
      ("./small/", "small"),
    )

    set_mode("gate.py", 0o750)
    expect run_command("gate.py posts/lake.py -o small --tables {tables}").exit_code == 0
    expect read_file("small/gate.py") == "x=1"
    expect read_file("{saved}/lake.py.names.csv") == "scope,line,name,original\n"
    expect (read_file("small/lake.py.names.csv") is none) == (saved != "small")
  })
}

test "keeping comprehensions' variables apart from outer ones costs no savings" with scenarios {
  with_files([], () => {
    outer = """
      def board(stops):
          pace = 14
          def show():
              print([stop.title() for stop in stops])
              print([len(stop) * pace for stop in stops])
          show()
      board(["falls", "ridge"])

      """
    expect rows_for([("main.py", outer)]) == ["main.py 185 0 33 24 0 128"]

    global = """
      a = 14
      def times(stops):
          return [stop.title() for stop in stops], [len(stop) * a for stop in stops]
      print(times(["falls"]))
      def board(stops):
          pace = 12
          def show():
              return [stop.title() for stop in stops], (lambda: pace)()
          return show()
      print(board(["ridge"]))

      """
    expect rows_for([("main.py", global)]) == ["main.py 284 0 37 24 0 223"]
  })
}

test "a script that inherits a finalizer gains no global" with scenarios {
  main_py = """
    import sys, log
    sys.excepthook = lambda *error: log.out.write("crash")
    log.out.write("opened")

    """
  log_py = """
    import io
    class Log(io.TextIOBase):
        lines = []
        def write(self, text): self.lines.append(text + " (north gate)")
        def close(self): print(*self.lines, "closed" + " (north gate)", sep="\\n")
    out = Log()

    """
  stdout = """
    script   before  comments  spacing  names  literals  after
    log.py      210         0       23     12         0    175
    main.py      95         0        6      4         0     85
    total       305         0       29     16         0    260

    """
  expect_report([("post/main.py", main_py), ("post/log.py", log_py)], stdout)
}

test "a finalizer counts if its class comes through another script" with scenarios {
  main_py = """
    import sys, visits
    sys.excepthook = lambda *error: visits.book.sync()

    """
  base_py = """
    from shelve import Shelf as Store

    """
  visits_py = """
    from base import Store
    class Book(Store):
        def sync(self): print("visitor count saved")
    NOTE = "visitor count saved"
    book = Book(\{})

    """
  stdout = """
    script     before  comments  spacing  names  literals  after
    base.py        34         0        1      0         0     33
    main.py        70         0        6      4         0     60
    visits.py     136         0        9      3         0    124
    total         240         0       16      7         0    217

    """
  expect_report(
    [("post/main.py", main_py), ("post/base.py", base_py), ("post/visits.py", visits_py)],
    stdout,
  )
}

test "inheriting from an ordinary class costs no savings" with scenarios {
  main_py = """
    import signs
    print(signs.FALLS, signs.Closed(signs.RIDGE))

    """
  signs_py = """
    class Closed(Exception): pass
    FALLS = "closed for the season"
    RIDGE = "closed for the season"
    def _on_start(pace): return pace * 2
    _on_start(1)

    """
  stdout = """
    script    before  comments  spacing  names  literals  after
    main.py       59         0        2      0         0     57
    signs.py     144         0        9      6        15    114
    total        203         0       11      6        15    171

    """
  expect_report([("post/main.py", main_py), ("post/signs.py", signs_py)], stdout)
}

test "a script that's loaded by its path gains no global" with scenarios {
  main_py = """
    import importlib.util
    spec = importlib.util.spec_from_file_location("signs", "signs.py")
    signs = importlib.util.module_from_spec(spec)
    spec.loader.exec_module(signs)
    print([name for name in vars(signs) if not name.startswith("__")])

    """
  signs_py = """
    FALLS = "closed for the season"
    RIDGE = "closed for the season"

    """
  stdout = """
    script    before  comments  spacing  names  literals  after
    main.py      233         0        7      9         0    217
    signs.py      64         0        5      0         0     59
    total        297         0       12      9         0    276

    """
  expect_report([("post/main.py", main_py), ("post/signs.py", signs_py)], stdout)
}

test "a script that's run by its path keeps its keywords" with scenarios {
  main_py = """
    import runpy
    for name, hook in runpy.run_path("hooks.py").items():
        if name.startswith("_on_"): print(hook(pace=2))

    """
  hooks_py = """
    def _on_start(pace): return pace * 2
    _on_start(1)

    """
  stdout = """
    script    before  comments  spacing  names  literals  after
    hooks.py      50         0        4      0         0     46
    main.py      119         0        6      0         0    113
    total        169         0       10      0         0    159

    """
  expect_report([("post/main.py", main_py), ("post/hooks.py", hooks_py)], stdout)
}

test "a script that's loaded by its name gains no global" with scenarios {
  main_py = """
    import pkgutil
    signs = pkgutil.resolve_name("signs")
    print([name for name in vars(signs) if not name.startswith("__")])

    """
  signs_py = """
    FALLS = "closed for the season"
    RIDGE = "closed for the season"

    """
  stdout = """
    script    before  comments  spacing  names  literals  after
    main.py      120         0        4      9         0    107
    signs.py      64         0        5      0         0     59
    total        184         0        9      9         0    166

    """
  expect_report([("post/main.py", main_py), ("post/signs.py", signs_py)], stdout)
}
