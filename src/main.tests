// These tests run the real main on a simulated machine.
import server/scenarios { CommandResult, check_all_or_nothing, read_file, run_command, write_file }

const gate = "x = 1  # one\n"

fn with_scripts(scene: fn()) {
  files: [(Str, [u8])] = [("gate.py", gate), ("posts/lake.py", "if x:\n    y()\n")]
  scenarios.run(main, autostart: false, files: files, scene)
}

test "scripts are saved in the folder, and the savings are printed" with scenarios {
  with_scripts(() => {
    stdout = """
      script   before  comments  spacing  names  literals  after
      gate.py      13         5        5      0         0      3
      lake.py      14         0        6      0         0      8
      total        27         5       11      0         0     11

      """
    expect run_command("gate.py posts/lake.py --out small") == CommandResult { stdout }
    expect read_file("small/gate.py") == "x=1" and read_file("small/lake.py") == "if x:y()"
  })
}

test "a private function that another script uses keeps its parameters" with scenarios {
  with_scripts(() => {
    write_file("lib.py", "def _walk(km): pass\n_walk(1)\n")
    expect run_command("lib.py -o small").exit_code == 0
    expect read_file("small/lib.py") == "def _walk(a):pass\n_walk(1)"

    write_file(
      "user.py",
      each("from lib import _walk as go\ngo(km=1)", "import lib\nlib._walk(km=1)"),
    )
    expect run_command("lib.py user.py -o small").exit_code == 0
    expect read_file("small/lib.py") == "def _walk(km):pass\n_walk(1)"
  })
}

test "every bad script is reported, and nothing is written" with scenarios {
  with_scripts(() => {
    write_file("bad.py", "x = 1\nreturn\n")
    stderr =
      "shrink: bad.py:2: 'return' outside function\nshrink: gone.py: no such file or folder\n"
    expect run_command("gate.py bad.py gone.py -o small") == CommandResult { exit_code: 1, stderr }
    expect read_file("small/gate.py") is none
  })
}

test "an original is never overwritten" with scenarios {
  with_scripts(() => {
    stderr = "shrink: gate.py would overwrite an input, so choose another --out\n"
    expect run_command("posts/lake.py gate.py -o {each(".", "posts/..")}")
      == CommandResult { exit_code: 2, stderr }
    expect read_file("gate.py") == gate and read_file("lake.py") is none
  })
}

test "two scripts with one name are refused" with scenarios {
  with_scripts(() => {
    write_file("lake.py", "")
    expect run_command("lake.py posts/lake.py -o small")
      == CommandResult { exit_code: 2, stderr: "shrink: two outputs would be named lake.py\n" }
  })
}

test "a folder that can't be made is reported" with scenarios {
  with_scripts(() => {
    expect run_command("posts/lake.py -o gate.py").exit_code == 3
  })
}

test "scripts and a folder are both required" with scenarios {
  with_scripts(() => {
    expect run_command(each("gate.py", "-o small")).exit_code == 2
  })
}

test "a crash or a failing disk never leaves part of a script" with scenarios {
  with_scripts(() => check_all_or_nothing("gate.py -o small"))
}
