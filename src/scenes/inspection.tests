// When one script can see another's variables, and how the run says so.
import server/scenarios { CommandResult, read_file, run_command, write_file }
import ./helpers { blames, expect_report, rows_for, two_scripts, with_files }

test "a function is left alone if another script reads its variables for it" with scenarios {
  with_files([], () => {
    write_file("lib.py", "import sys\ndef say(text): print(text % sys._getframe(1).f_locals)")
    write_file("user.py", "from lib import say\ndef f(): km = 3; say('%(km)s')")
    expect run_command("lib.py user.py -o small").exit_code == 0
    expect read_file("small/user.py") == "from lib import say\ndef f():km=3;say('%(km)s')"
  })
}

test "a function is left alone if it borrows locals from another script" with scenarios {
  with_files([], () => {
    post = """
      from tools import peek
      def sign():
          trail = 'Falls'
          return '\{trail}'.format(**peek())
      print(sign())

      """
    expect rows_for([("tools.py", "from builtins import locals as peek\n"), ("post.py", post)])
      == ["tools.py 36 0 1 0 0 35", "post.py 107 0 13 0 0 94", "total 143 0 14 0 0 129"]
  })
}

test "a signature is kept if the tool that shows it comes through a star" with scenarios {
  with_files([], () => {
    post = "from tools import *\ndef route(*stops):\n    return stops\nprint(signature(route))\n"
    expect rows_for([("tools.py", "from inspect import signature\n"), ("post.py", post)])
      == ["tools.py 30 0 1 0 0 29", "post.py 80 0 7 0 0 73", "total 110 0 8 0 0 102"]
  })
}

test "a function is left alone if its eval comes through two scripts" with scenarios {
  with_files([], () => {
    post = """
      import tools
      def minutes():
          distance = 3
          return tools.work_out('distance * 14')
      print(minutes())

      """
    found = rows_for([
      ("post.py", post),
      ("tools.py", "from base import compute as work_out\n"),
      ("base.py", "from builtins import eval as compute\n"),
    ])

    expect found == [
      "post.py 105 0 12 0 0 93",
      "tools.py 37 0 1 0 0 36",
      "base.py 37 0 1 0 0 36",
      "total 179 0 14 0 0 165",
    ]
  })
}

test "a tool is borrowed between scripts that share a file name" with scenarios {
  borrower = """
    from signs.util import peek
    def sign():
        trail = 'Falls'
        return '\{trail}'.format(**peek())

    """
  files: [(Str, [u8])] = [
    ("post/main.py", "from radio.util import sign\nprint(sign())\n"),
    ("post/radio/util.py", borrower),
    ("post/signs/util.py", "from builtins import locals as peek\n"),
  ]

  stdout = """
    script         before  comments  spacing  names  literals  after
    main.py            42         0        1      0         0     41
    radio/util.py      98         0       13      0         0     85
    signs/util.py      36         0        1      0         0     35
    total             176         0       15      0         0    161

    """
  expect_report(files, stdout, stderr: blames("post/signs/util.py:1"))
}

const lender = "from builtins import locals as peek\n"

test "a tool is borrowed from a script that's run by its path" with scenarios {
  main_py = """
    import runpy
    def sign():
        trail = "Falls"
        return runpy.run_path("tools.py")["peek"]()
    print(sign())

    """
  stdout = """
    script    before  comments  spacing  names  literals  after
    main.py      107         0       12      0         0     95
    tools.py      36         0        1      0         0     35
    total        143         0       13      0         0    130

    """
  stderr = blames("post/tools.py:1")
  expect_report([("post/main.py", main_py), ("post/tools.py", lender)], stdout, stderr)
}

test "a tool is borrowed from a script that's named after a tool's module" with scenarios {
  main_py = """
    from kit.inspect import peek
    def sign():
        trail = "Falls"
        return peek()
    print(sign())

    """
  stdout = """
    script          before  comments  spacing  names  literals  after
    kit/inspect.py      36         0        1      0         0     35
    main.py             93         0       12      0         0     81
    total              129         0       13      0         0    116

    """
  stderr = blames("post/kit/inspect.py:1")
  expect_report([("post/main.py", main_py), ("post/kit/inspect.py", lender)], stdout, stderr)
}

test "borrowing an ordinary function costs no savings" with scenarios {
  with_files([], () => {
    post = """
      from tools import up
      def minutes():
          distance = 2.5
          return up(distance * 14)
      print(minutes())

      """
    expect rows_for([("tools.py", "from math import ceil as up\n"), ("post.py", post)])
      == ["tools.py 28 0 1 0 0 27", "post.py 101 0 14 14 0 73", "total 129 0 15 14 0 100"]
  })
}

const logger = "import sys\ndef say(text):\n    print(text.format(**sys._getframe(1).f_locals))\n"

test "the script that stops all renaming is named, and the report is as usual" with scenarios {
  with_files([], () => {
    write_file("post.py", "def minutes():\n    distance = 3\n    return distance * 14\n")
    write_file("lib/log.py", logger)
    stdout = """
      script   before  comments  spacing  names  literals  after
      post.py      57         0       14      0         0     43
      log.py       78         0        6      0         0     72
      total       135         0       20      0         0    115

      """
    expect run_command("post.py lib/log.py --out small")
      == CommandResult { stdout, stderr: blames("lib/log.py:3") }
  })
}

test "each such script is named once, with its path as given, in the command line's order"
    with scenarios {
  with_files(two_scripts, () => {
    write_file("lib/log.py", "{logger}peek = locals")
    write_file(
      "tools.py",
      "from inspect import stack\nfrom builtins import eval as peek\nf.__closure__",
    )
    write_file("post.py", "from tools import peek")
    expect run_command("tools.py gate.py post.py ./lib/log.py -o small").stderr
      == blames("tools.py:2") + blames("./lib/log.py:3")
  })
}

test "a function that inspects only its own variables isn't blamed" with scenarios {
  with_files([], () => {
    call = each("locals()", "eval(x)", "peek()", "sys._getframe().f_locals")
    write_file("post.py", "import sys\nfrom builtins import vars as peek\ndef f(): {call}")
    write_file("user.py", "import post\npost.f()")
    outcome = run_command("post.py user.py -o small")
    expect outcome.exit_code == 0 and outcome.stderr == ""
  })
}

test "a run that fails blames no script" with scenarios {
  with_files(two_scripts, () => {
    write_file("log.py", logger)
    outcome = run_command(each("log.py gone.py -o small", "log.py -o .", "log.py -o gate.py"))
    expect outcome.exit_code != 0 and not outcome.stderr.contains("can see")
  })
}
