// These tests run the real main on a simulated machine. Those in scenes/ take one topic each.
import server/scenarios { CommandResult, read_file, run_command, write_file }
import ./scenes/helpers { expect_report, rows_for, set_mode, two_scripts, with_files }

test "scripts are saved in the folder, and the savings are printed" with scenarios {
  with_files(two_scripts, () => {
    stdout = """
      script   before  comments  spacing  names  literals  after
      gate.py      13         5        5      0         0      3
      lake.py      14         0        6      0         0      8
      total        27         5       11      0         0     11

      """
    expect run_command("gate.py posts/lake.py --out small") == CommandResult { stdout }
    expect read_file("small/gate.py") == "x=1" and read_file("small/lake.py") == "if x:y()"
  })
}

test "each script gets a table of its original names" with scenarios {
  with_files(two_scripts, () => {
    write_file(
      "post.py",
      """
        class Post:
            def show(self, title):
                return [word + "a, bcd" + "a, bcd" for word in title]
        """,
    )
    expect run_command("post.py gate.py -o small").exit_code == 0
    expect read_file("small/post.py")
      == "class Post:\n def show(a,title):b=\"a, bcd\";return[a+b+b for a in title]"
    expect read_file("small/post.py.names.csv")
      == [
        "scope,line,name,original",
        "Post.show,2,a,self",
        `Post.show,2,b,"""a, bcd"""`,
        "Post.show.<listcomp>,3,a,word\n",
      ].join("\n")
    expect read_file("small/gate.py.names.csv") == "scope,line,name,original\n"
  })
}

test "each function and script is shrunk only as far as is safe, and pays" with scenarios {
  main_py = """
    def seen():
        trail = "Falls"
        return locals()
    def low():
        tree = max("oak", "oak")
        return tree
    def high():
        return max("pine", "pine")
    print(seen(), low(), high())

    """
  stdout = """
    script   before  comments  spacing  names  literals  after
    main.py     180         0       32      6         1    141
    tiny.py      14         0        0      0         0     14
    total       194         0       32      6         1    155

    """
  expect_report([("post/main.py", main_py), ("post/tiny.py", "x=1if 2 else 3")], stdout)
}

test "with --tables, the tables go there" with scenarios {
  with_files(two_scripts, () => {
    (tables, saved) = each(
      ("names", "names"),
      ("small/../names/new", "names/new"),
      ("small/names", "small/names"),
      ("./small/", "small"),
    )

    set_mode("gate.py", 0o750)
    expect run_command("gate.py posts/lake.py -o small --tables {tables}").exit_code == 0
    expect read_file("small/gate.py") == "x=1"
    expect read_file("{saved}/lake.py.names.csv") == "scope,line,name,original\n"
    expect (read_file("small/lake.py.names.csv") is none) == (saved != "small")
  })
}

test "keeping comprehensions' variables apart from outer ones costs no savings" with scenarios {
  with_files([], () => {
    outer = """
      def board(stops):
          pace = 14
          def show():
              print([stop.title() for stop in stops])
              print([len(stop) * pace for stop in stops])
          show()
      board(["falls", "ridge"])

      """
    expect rows_for([("main.py", outer)]) == ["main.py 185 0 33 24 0 128"]

    global = """
      a = 14
      def times(stops):
          return [stop.title() for stop in stops], [len(stop) * a for stop in stops]
      print(times(["falls"]))
      def board(stops):
          pace = 12
          def show():
              return [stop.title() for stop in stops], (lambda: pace)()
          return show()
      print(board(["ridge"]))

      """
    expect rows_for([("main.py", global)]) == ["main.py 284 0 37 24 0 223"]
  })
}

test "scripts and a folder are both required" with scenarios {
  with_files(two_scripts, () => {
    expect run_command(each("gate.py", "-o small")).exit_code == 2
  })
}

test "every bad script is reported, and nothing is written" with scenarios {
  with_files(two_scripts, () => {
    write_file("bad.py", "x = 1\nreturn\n")
    stderr =
      "shrink: bad.py:2: 'return' outside function\nshrink: gone.py: no such file or folder\n"
    expect run_command("gate.py bad.py gone.py -o small") == CommandResult { exit_code: 1, stderr }
    expect read_file("small/gate.py") is none
  })
}

test "a script that trips up the Python side is named, and nothing is written" with scenarios {
  with_files(two_scripts, () => {
    write_file("odd.py", "\u{ff2e}one = 1")  // Python reads this as a variable that's named None.
    outcome = run_command("gate.py odd.py -o small")
    expect outcome.exit_code == 1 and outcome.stderr.starts_with("shrink: odd.py: ")
    expect read_file("small/gate.py") is none
  })
}

test "a folder that can't be made is reported" with scenarios {
  with_files(two_scripts, () => {
    expect run_command("posts/lake.py -o gate.py").exit_code == 3
  })
}

fn saved_post() -> (Text?, Text?) {
  (read_file("small/post.py"), read_file("small/post.py.names.csv"))
}

test "a crash or a failing disk never leaves part of a file, or another version's table"
    with scenarios {
  with_files([], () => {
    write_file("post.py", "def f(): old = 1")
    expect run_command("post.py -o small").exit_code == 0
    before = saved_post()

    write_file("post.py", "def f(): new = 2")
    after: (Text?, Text?) = ("def f():a=2", "scope,line,name,original\nf,1,a,new\n")
    var exit_code = -1
    simulate(() => { exit_code = run_command("post.py -o small").exit_code })
    expect [before, (before.0, none), (after.0, none), after].has(saved_post())
    if exit_code == 0 { expect saved_post() == after }

    expect run_command("post.py -o small").exit_code == 0 and saved_post() == after
  })
}
