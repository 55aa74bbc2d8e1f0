// These tests run the real main on a simulated machine.
import server/scenarios { CommandResult, read_file, run_command, write_file }

const gate = "x = 1  # one\n"

fn with_scripts(scene: fn()) {
  files: [(Str, [u8])] = [("gate.py", gate), ("posts/lake.py", "if x:\n    y()\n")]
  scenarios.run(main, autostart: false, files: files, scene)
}

test "scripts are saved in the folder, and the savings are printed" with scenarios {
  with_scripts(() => {
    stdout = """
      script   before  comments  spacing  names  literals  after
      gate.py      13         5        5      0         0      3
      lake.py      14         0        6      0         0      8
      total        27         5       11      0         0     11

      """
    expect run_command("gate.py posts/lake.py --out small") == CommandResult { stdout }
    expect read_file("small/gate.py") == "x=1" and read_file("small/lake.py") == "if x:y()"
  })
}

test "each script gets a table of its original names" with scenarios {
  with_scripts(() => {
    write_file(
      "post.py",
      """
        class Post:
            def show(self, title):
                return [word + "a, bcd" + "a, bcd" for word in title]
        """,
    )
    expect run_command("post.py gate.py -o small").exit_code == 0
    expect read_file("small/post.py")
      == "class Post:\n def show(a,title):b=\"a, bcd\";return[a+b+b for a in title]"
    expect read_file("small/post.py.names.csv")
      == [
        "scope,line,name,original",
        "Post.show,2,a,self",
        `Post.show,2,b,"""a, bcd"""`,
        "Post.show.<listcomp>,3,a,word\n",
      ].join("\n")
    expect read_file("small/gate.py.names.csv") == "scope,line,name,original\n"
  })
}

test "a private function that another script uses keeps its parameters" with scenarios {
  with_scripts(() => {
    write_file("lib.py", "def _walk(km): pass\n_walk(1)\n")
    expect run_command("lib.py -o small").exit_code == 0
    expect read_file("small/lib.py") == "def _walk(a):pass\n_walk(1)"

    write_file(
      "user.py",
      each("from lib import _walk as go\ngo(km=1)", "import lib\nlib._walk(km=1)"),
    )
    expect run_command("lib.py user.py -o small").exit_code == 0
    expect read_file("small/lib.py") == "def _walk(km):pass\n_walk(1)"
  })
}

test "a pool isn't given a name that another script could set" with scenarios {
  with_scripts(() => {
    write_file("lib.py", "def f(): return 'juniper trail'\ndef g(): return 'juniper trail'\n")
    write_file("user.py", "import lib\nlib._a = 1")
    expect run_command("lib.py user.py -o small").exit_code == 0
    expect read_file("small/lib.py") == "_b='juniper trail'\ndef f():return _b\ndef g():return _b"
  })
}

test "a function is left alone if another script reads its variables for it" with scenarios {
  with_scripts(() => {
    write_file("lib.py", "import sys\ndef say(text): print(text % sys._getframe(1).f_locals)")
    write_file("user.py", "from lib import say\ndef f(): km = 3; say('%(km)s')")
    expect run_command("lib.py user.py -o small").exit_code == 0
    expect read_file("small/user.py") == "from lib import say\ndef f():km=3;say('%(km)s')"
  })
}

test "a script gains no global, and keeps its keywords, if another can reach any of its globals"
    with scenarios {
  with_scripts(() => {
    lib = "def _walk(km):return'juniper trail'\n_walk('juniper trail')"
    write_file("lib.py", "{lib}  # one")
    write_file(
      "user.py",
      each("exec(open('lib.py').read())", "import lib\ngetattr(lib, '_' + action)(km=1)"),
    )
    expect run_command("lib.py user.py -o small").exit_code == 0
    expect read_file("small/lib.py") == lib
  })
}

test "every bad script is reported, and nothing is written" with scenarios {
  with_scripts(() => {
    write_file("bad.py", "x = 1\nreturn\n")
    stderr =
      "shrink: bad.py:2: 'return' outside function\nshrink: gone.py: no such file or folder\n"
    expect run_command("gate.py bad.py gone.py -o small") == CommandResult { exit_code: 1, stderr }
    expect read_file("small/gate.py") is none
  })
}

test "a script that trips up the Python side is named, and nothing is written" with scenarios {
  with_scripts(() => {
    write_file("odd.py", "\u{ff2e}one = 1")  // Python reads this as a variable that's named None.
    outcome = run_command("gate.py odd.py -o small")
    expect outcome.exit_code == 1 and outcome.stderr.starts_with("shrink: odd.py: ")
    expect read_file("small/gate.py") is none
  })
}

test "an original is never overwritten" with scenarios {
  with_scripts(() => {
    stderr = "shrink: gate.py would overwrite an input, so choose another --out\n"
    expect run_command("posts/lake.py gate.py -o {each(".", "posts/..")}")
      == CommandResult { exit_code: 2, stderr }
    expect read_file("gate.py") == gate and read_file("lake.py") is none
  })
}

test "two scripts with one name are refused" with scenarios {
  with_scripts(() => {
    write_file("lake.py", "")
    expect run_command("lake.py posts/lake.py -o small")
      == CommandResult { exit_code: 2, stderr: "shrink: two outputs would be named lake.py\n" }

    write_file("gate.py.names.csv", "")
    expect run_command("gate.py gate.py.names.csv -o small").exit_code == 2
  })
}

test "a folder that can't be made is reported" with scenarios {
  with_scripts(() => {
    expect run_command("posts/lake.py -o gate.py").exit_code == 3
  })
}

test "scripts and a folder are both required" with scenarios {
  with_scripts(() => {
    expect run_command(each("gate.py", "-o small")).exit_code == 2
  })
}

test "a crash or a failing disk never leaves part of a file, or another version's table"
    with scenarios {
  with_scripts(() => {
    write_file("post.py", "def f(): old = 1")
    expect run_command("post.py -o small").exit_code == 0
    before = saved_post()

    write_file("post.py", "def f(): new = 2")
    after: (Text?, Text?) = ("def f():a=2", "scope,line,name,original\nf,1,a,new\n")
    var exit_code = -1
    simulate(() => { exit_code = run_command("post.py -o small").exit_code })
    expect [before, (before.0, none), (after.0, none), after].has(saved_post())
    if exit_code == 0 { expect saved_post() == after }

    expect run_command("post.py -o small").exit_code == 0 and saved_post() == after
  })
}

fn saved_post() -> (Text?, Text?) {
  (read_file("small/post.py"), read_file("small/post.py.names.csv"))
}
