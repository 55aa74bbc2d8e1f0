// What's taken from an input folder, and where it goes.
import file_details
import server/scenarios { CommandResult, main_host, read_file, run_command, write_file }
import ./helpers { make_folder, mode_of, refusal, rows, set_mode, small_post, tree, with_files }

const post_folder: List<(Str, [u8])> = [
  (
    "post/main.py",
    "from signs import board\nfrom radio import link\nprint(board.text(), link.ping())\n",
  ),
  ("post/radio/__init__.py", ""),
  ("post/radio/link.py", "def ping():\n    answer = 'ok'\n    return answer\n"),
  ("post/signs.txt", "# not a comment\nFalls   2.5 km\n"),
  ("post/signs/__init__.py", "# The signs.\nfrom . import board\n"),
  ("post/signs/board.py", "def text():\n    words = 'Falls'\n    return words\n"),
  ("post/.post-id", "7\n"),
  ("post/signs/__pycache__/old.py", "this isn't a script\n"),
  ("post/.git/hooks/check.py", "nor is this one!\n"),
]

test "a folder is shrunk whole, and shrinking that again changes nothing" with scenarios {
  with_files(post_folder, () => {
    make_folder("post/logs/old")
    stdout = """
      script             before  comments  spacing  names  literals  after
      .post-id                2         0        0      0         0      2
      main.py                80         0        2      0         0     78
      radio/__init__.py       0         0        0      0         0      0
      radio/link.py          48         0       12     10         0     26
      signs.txt              31         0        0      0         0     31
      signs/__init__.py      33        12        4      0         0     17
      signs/board.py         49         0       12      8         0     29
      total                 243        12       30     18         0    183

      """
    expect run_command("post --out small --tables names") == CommandResult { stdout }
    expect tree("small").join(" ")
      == ".post-id logs/ logs/old/ main.py radio/ radio/__init__.py radio/link.py signs.txt "
        + "signs/ signs/__init__.py signs/board.py"
    expect tree("names").join(" ")
      == "main.py.names.csv radio/ radio/__init__.py.names.csv radio/link.py.names.csv "
        + "signs/ signs/__init__.py.names.csv signs/board.py.names.csv"
    expect read_file("small/signs.txt") == read_file("post/signs.txt")
    expect read_file("small/signs/board.py") == "def text():a='Falls';return a"
    expect read_file("names/signs/board.py.names.csv")
      == "scope,line,name,original\ntext,1,a,words\n"

    again = """
      script             before  comments  spacing  names  literals  after
      .post-id                2         0        0      0         0      2
      main.py                78         0        0      0         0     78
      radio/__init__.py       0         0        0      0         0      0
      radio/link.py          26         0        0      0         0     26
      signs.txt              31         0        0      0         0     31
      signs/__init__.py      17         0        0      0         0     17
      signs/board.py         29         0        0      0         0     29
      total                 183         0        0      0         0    183

      """
    expect run_command("small/ --out again") == CommandResult { stdout: again }
    expect refusal(2, "post --out small --tables small/../post/names")
      == "shrink: small/../post/names would be written inside the input folder post\n"
  })
}

test "scripts and folders mix, a #! line can mark a script, and an input may lie inside --out"
    with scenarios {
  files: [(Str, [u8])] = [
    ("extra/tuning.py", "pace = 14\n"),
    ("post/lib/walk.py", "def _minutes(distance):\n    total = distance * 14\n    return total\n"),
    (
      "post/start",
      "#!/usr/bin/env python3\nfrom lib.walk import _minutes\nprint(_minutes(distance = 2))\n",
    ),
    ("post/stop", "#!/bin/sh\n# python is stopped here\necho   bye\n"),
  ]

  with_files(files, () => {
    stdout = """
      script       before  comments  spacing  names  literals  after
      tuning.py        10         0        3      0         0      7
      lib/walk.py      67         0       14      8         0     45
      start            83         0        3      0         0     80
      stop             46         0        0      0         0     46
      total           206         0       20      8         0    178

      """
    write_file("stop.names.csv", "mine")
    expect run_command("extra/tuning.py post --out .") == CommandResult { stdout }
    expect read_file("start.names.csv") is not none and read_file("stop.names.csv") == "mine"
  })
}

test "a folder's files come in the byte order of their paths" with scenarios {
  with_files([], () => {
    // The next to last is the byte 0x80, which isn't UTF-8, and so is shown as U+FFFD.
    names = ["B.py", "a-b", "a.txt", "a/b/c", "a/z", "a0", "\u{10fe80}", "é"]
    for name in names.reversed() { write_file("post/{name}", "") }
    found = rows(run_command("post -o small").stdout)
    expect found[..found.size - 1].map(row => copy row.cut(' ').0)
      == names.map(name => name.replace("\u{10fe80}", "\u{fffd}"))
  })
}

test "a bad script in a folder is named by the folder as given, with one slash" with scenarios {
  with_files([("post/main.py", "pace = 14\n"), ("post/signs/bad.py", "pace = 14\ndef (\n")], () => {
    expect refusal(1, "{each("post", "post/", "post//")} --out small")
      == "shrink: post/signs/bad.py:2: invalid syntax\n"
  })
}

test "each input folder has to have a script" with scenarios {
  files: [(Str, [u8])] = [
    ("post/main.py", "pace = 14\n"),
    ("maps/falls.txt", "2.5 km\n"),
    ("maps/.old/draw.py", "pace = 14\n"),
  ]

  with_files(files, () => {
    expect refusal(1, "post maps --out small") == "shrink: maps: there's no script in this folder\n"
  })
}

test "everything in a folder that can't be read is named" with scenarios {
  with_files(small_post, () => {
    write_file("post/notes.txt", "")
    main_host()
      .run_function(() => file_details.make_pipe("post/pipe", 0o600) catch e { panic("{e}") })
    set_mode("post/notes.txt", 0)
    set_mode("post/signs", each(0, 0o400, 0o100))
    set_mode("post/.kept", 0)
    set_mode("poster", 0)
    stderr = """
      shrink: post/signs: access is denied
      shrink: post/notes.txt: access is denied
      shrink: post/pipe: it's neither a file nor a folder
      shrink: poster: access is denied

      """
    expect run_command("post poster -o small") == CommandResult { exit_code: 1, stderr }
    expect mode_of("small") is none
  })
}

test "two runs at once both save the whole folder" with scenarios {
  with_files(small_post, () => {
    scenarios.check_concurrent("post -o small", "post -o small --tables names")
  })
}
