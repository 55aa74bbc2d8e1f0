// Which links in an input folder are taken.
import system
import server/scenarios { read_file, run_command, write_file }
import ./helpers {
  gate, make_folder, make_link, mode_of, refusal, set_mode, small_post, tree, with_files,
}

test "a link to a file within its input counts as that file" with scenarios {
  with_files(small_post, () => {
    for path in ["post/signs/board", "post/.kept/board"] { write_file(path, gate) }
    make_link("current", "post")
    make_link("post/old", "signs/board")
    target = each("board", "../old", "../../current/old", "/here/post/old", "../.kept/board")
    (name, text) = if target.contains(".kept") { ("new", gate) } else { ("new.py", "x=1") }
    make_link("post/signs/{name}", target)
    make_link("post/.kept/ignored", "nowhere")
    set_mode("post/signs/board", 0o750)
    set_mode("post/.kept/board", 0o750)
    expect run_command("{each("post", "current")} -o small --tables names").exit_code == 0
    expect tree("small").join(" ") == "main.py old signs/ signs/board signs/board.py signs/{name}"
    expect read_file("small/signs/{name}") == text and mode_of("small/signs/{name}") == 0o750
  })
}

fn strays(link: Str) -> Text {
  "shrink: {link}: it's a link to a file in another folder, and one of the two is a script\n"
}

test "a script that's started through a link in another folder is refused" with scenarios {
  files: [(Str, [u8])] = [
    ("post/signs.py", "TEXT = 'open'\n"),
    ("post/v2/signs.py", "TEXT = 'closed'\n"),
    ("post/v2/start.py", "import signs\nprint(signs.TEXT)\n"),
  ]

  with_files(files, () => {
    make_link("post/main.py", "v2/start.py")
    expect refusal(1, "post --out small") == strays("post/main.py")
  })
}

test "a link to a file is refused just if they're in two folders, and either is a script"
    with scenarios {
  (here, there) = each(
    ("a/", "a/"),
    ("", ""),
    ("", "a/"),
    ("a/", ""),
    ("a/", "ab/"),
    ("a/", "a/.kept/"),
    ("a/c/", "b/c/"),
  )
  (link, file) = ("{here}{each("start", "start.py")}", "{there}{each("go", "go.py")}")
  text = each("x=1", "#!/usr/bin/python3\nx=1")
  with_files([("post/main.py", gate), ("post/{file}", text)], () => {
    make_folder(system.any_path("post/{here}"))
    make_link(system.any_path("post/{link}"), "/here/post/{file}")
    if here != there and (link.ends_with(".py") or file.ends_with(".py") or text != "x=1") {
      expect refusal(1, "post -o small") == strays("post/{link}")
    } else {
      expect run_command("post -o small").exit_code == 0
      expect read_file("small/{link}") == text
    }
  })
}

test "any other link in a folder is refused" with scenarios {
  with_files(small_post, () => {
    make_link(
      "post/.odd",
      each("../poster/gate.py", "signs", ".", "gone.py", ".odd", "gone/../main.py", "main.py/"),
    )
    expect refusal(1, "post poster -o small")
      == "shrink: post/.odd: it's a link, and not to a file in post\n"
  })
}
