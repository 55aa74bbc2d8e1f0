// What --drop-docstrings drops, and what it keeps.
import server/scenarios { CommandResult, read_file, read_file_bytes, run_command, write_file }
import ./helpers { expect_report, refusal, rows, two_scripts, with_files }

test "docstrings are dropped and counted only with --drop-docstrings" with scenarios {
  signs = [
    `"""Signs for the Falls trail."""`,
    "",
    "def minutes(distance, pace=14):",
    `    """Returns the walking time.`,
    "",
    "    The pace is in minutes for each kilometre.",
    `    """`,
    "    total = distance * pace  # not rounded yet",
    "    return round(total)",
    "",
    "print(minutes(2.5))\n",
  ].join("\n")

  with_files([("signs.py", signs)], () => {
    stdout = """
      script    before  comments  spacing  docstrings  names  literals  after
      signs.py     247        17       23         118      8         0     81

      """
    expect run_command("signs.py --out small --drop-docstrings") == CommandResult { stdout }
    expect read_file("small/signs.py")
      == "def minutes(distance,pace=14):a=distance*pace;return round(a)\nprint(minutes(2.5))"
    expect read_file("small/signs.py.names.csv") == "scope,line,name,original\nminutes,3,a,total\n"
    expect read_file("signs.py") == signs

    usual = """
      script    before  comments  spacing  names  literals  after
      signs.py     247        17       23      8         0    199

      """
    expect run_command("signs.py --out small") == CommandResult { stdout: usual }
  })
}

test "--drop-docstrings is in the help, and takes no value" with scenarios {
  with_files(two_scripts, () => {
    expect run_command("--help").stdout.contains("--drop-docstrings  remove docstrings")
    _ = refusal(2, "gate.py -o small --drop-docstrings={each("yes", "true", "")}")
  })
}

// Returns a script's row in the report, and its output.
fn with_docstrings_dropped(source: [u8]) -> (Text, Text) {
  write_file("post.py", source)
  outcome = run_command("post.py --out small --drop-docstrings")
  expect outcome.exit_code == 0 and outcome.stderr == ""
  output = read_file_bytes("small/post.py") else panic("a run that succeeds saves its script")
  (rows(outcome.stdout)[0], output.utf8_lossy())
}

test "docstrings go at any depth, and what's left empty gets a 0" with scenarios {
  with_files([], () => {
    source = [
      "class Closed:",
      `    """The trail is shut."""`,
      "",
      "class Gate:",
      "    'A gate on a trail.'",
      "    def swing(self):",
      `        r"""Does nothing \ yet."""`,
      "    def width(self):",
      `        """In metres."""`,
      "        def _half():",
      `            """One leaf."""`,
      "            return 2",
      "        return _half() * 2",
      "",
      "print(Gate().swing(), Gate().width())\n",
    ].join("\n")
    shrunk = """
      class Closed:0
      class Gate:
       def swing(a):0
       def width(b):
        def a():return 2
        return a()*2
      print(Gate().swing(),Gate().width())
      """
    expect with_docstrings_dropped(source) == ("post.py 319 0 72 105 14 0 128", shrunk)
  })
}

test "other strings stay" with scenarios {
  with_files([], () => {
    source = """
      def north():
          f"Ridge"
          return 1

      def south():
          b"Falls"
          return 2

      def east():
          "Lake".upper()
          "Meadow"
          return 3

      """
    expect with_docstrings_dropped(source).0 == "post.py 137 0 34 0 0 0 103"
  })
}

test "a literal is named where it would be if there had been no docstring" with scenarios {
  with_files([], () => {
    source = """
      #!/usr/bin/env python3
      ("Café trail, "  # first piece
       "2 km.")
      from __future__ import annotations
      print("closed for the season")
      print("closed for the season")
      print("closed for the season")

      """
    shrunk = """
      #!/usr/bin/env python3
      from __future__ import annotations;_a="closed for the season";print(_a);print(_a);print(_a)
      """
    expect with_docstrings_dropped(source) == ("post.py 193 13 5 25 0 36 114", shrunk)
  })
}

test "a folder's scripts lose their docstrings, and its other files don't" with scenarios {
  files: List<(Str, [u8])> = [
    (
      "post/main.py",
      "\"\"\"Starts the post.\"\"\"\nfrom signs import board\nprint(board.title())\n",
    ),
    ("post/signs.txt", "\"\"\"Falls, 2 km\"\"\"\n"),
    ("post/signs/__init__.py", "\"\"\"The signs.\"\"\"\n"),
    ("post/signs/board.py", "def title():\n    \"\"\"The top line.\"\"\"\n    return \"Falls\"\n"),
  ]

  with_files(files, () => {
    stdout = """
      script             before  comments  spacing  docstrings  names  literals  after
      main.py                68         0        1          23      0         0     44
      signs.txt              18         0        0           0      0         0     18
      signs/__init__.py      17         0        1          16      0         0      0
      signs/board.py         56         0       11          20      0         0     25
      total                 159         0       13          59      0         0     87

      """
    expect run_command("--drop-docstrings post --out small --tables names")
      == CommandResult { stdout }
    expect read_file("small/signs/__init__.py") == ""
    expect read_file("small/signs.txt") == read_file("post/signs.txt")
  })
}

test "a script that would grow even without its docstring is copied" with scenarios {
  with_files([], () => {
    source = concat(["#coding:l1\n'Doc';x='", List.filled(40, u8(0xe9)), "'"])
    expect with_docstrings_dropped(source).0 == "post.py 61 0 0 0 0 0 61"
    expect read_file_bytes("small/post.py") == source
  })
}

test "a script keeps just the docstrings that it reads" with scenarios {
  with_files([], () => {
    source = "'Post'\ndef walk():'Go'\ndef rest():'Sit';km=1;locals()\nprint(__doc__,walk.__doc__)"
    expect with_docstrings_dropped(source)
      == ("post.py 81 0 0 6 0 0 75", source.replace("'Sit';", ""))
  })
}

const falls = [
  `"""The Falls post."""`,
  "def walk():",
  `    """Walks to the falls."""`,
  "    return 1",
  "def rest():",
  `    """Sits on the bench."""`,
  "    return 2",
  "print(walk.__doc__, rest())\n",
].join("\n")

test "a docstring that's read by its function's name is the only one to stay" with scenarios {
  stdout = """
    script   before  comments  spacing  docstrings  names  literals  after
    main.py     159         0       20          47      0         0     92

    """
  expect_report([("post/main.py", falls)], stdout, options: "--drop-docstrings")
}

test "every docstring stays once another script mentions that function" with scenarios {
  menu = "\"\"\"The menu.\"\"\"\nfrom main import walk\n"
  stdout = """
    script   before  comments  spacing  docstrings  names  literals  after
    main.py     159         0       20           0      0         0    139
    menu.py      38         0        1           0      0         0     37
    total       197         0       21           0      0         0    176

    """
  stderr = "shrink: post/main.py:8: could read any docstring, so none is dropped in this run\n"
  expect_report(
    [("post/main.py", falls), ("post/menu.py", menu)],
    stdout,
    stderr,
    "--drop-docstrings",
  )
}

test "every docstring stays if a script could read any of them" with scenarios {
  with_files([], () => {
    lib = "'Signs'\ndef walk():'Go'\ndef rest():'Sit'\ndef show():print(walk.__doc__)"
    write_file("lib.py", "{lib}  # one")
    write_file("user.py", "import lib\n{each("print(lib.rest.__doc__)", "lib.walk = lib.rest")}")
    expect run_command("lib.py user.py -o small --drop-docstrings").exit_code == 0
    expect read_file("small/lib.py") == lib
  })
}

test "each script that keeps all docstrings is named, but only if they were to be dropped"
    with scenarios {
  with_files(two_scripts, () => {
    write_file("posts/menu.py", "def walk(): 'Go'\nwalk.__doc__\n@g(help)\ndef f(x=help): pass")
    write_file("shell.py", "import cmd")
    cause = "could read any docstring, so none is dropped in this run"
    expect run_command("shell.py gate.py posts -o small --drop-docstrings").stderr
      == "shrink: shell.py:1: {cause}\nshrink: posts/menu.py:3: {cause}\n"
    expect run_command("shell.py gate.py posts -o small").stderr == ""
  })
}
