// What a run refuses to write, since it would take the place of something else.
import server/scenarios { CommandResult, main_host, read_file, run_command, write_file }
import ./helpers {
  gate, make_folder, make_link, mode_of, refusal, set_mode, small_post, two_scripts, with_files,
}

test "an original is never overwritten" with scenarios {
  with_files(two_scripts, () => {
    stderr = "shrink: gate.py would overwrite an input, so choose another --out\n"
    expect run_command("posts/lake.py gate.py -o {each(".", "posts/..")}")
      == CommandResult { exit_code: 2, stderr }
    expect read_file("gate.py") == gate and read_file("lake.py") is none
  })
}

test "two scripts with one name are refused" with scenarios {
  with_files(two_scripts, () => {
    write_file("lake.py", "")
    expect run_command("lake.py posts/lake.py -o small")
      == CommandResult { exit_code: 2, stderr: "shrink: two outputs would be named lake.py\n" }

    write_file("gate.py.names.csv", "")
    expect run_command("gate.py gate.py.names.csv -o small").exit_code == 2
  })
}

test "two outputs, tables or folders can't have one path" with scenarios {
  with_files([("post/main.py", "pace = 14\n"), ("post/lib/a.txt", "")], () => {
    (extra, arguments, name) = each(
      ("post/main.py.names.csv", "post", "main.py.names.csv"),
      ("post/main.py.names.csv/a", "post", "main.py.names.csv"),
      ("more/lib/b.py", "post more", "lib"),
      ("lib", "lib post", "lib"),
      ("main.py", "post main.py", "main.py"),
      ("post/names", "post --tables small/names", "names"),
      ("post/lib/main.py.names.csv", "post --tables small/lib", "main.py.names.csv"),
    )

    write_file(extra, "notes = 1\n")
    expect refusal(2, "{arguments} --out small") == "shrink: two outputs would be named {name}\n"
  })
}

test "two input folders can't both have a folder with one path" with scenarios {
  with_files([("post/lib/walk.py", "pace = 14\n"), ("more/lib/rest.py", "minutes = 5\n")], () => {
    expect refusal(2, "post more --out small") == "shrink: two outputs would be named lib\n"
  })
}

test "a table takes the place of no input or output, and no output takes that of --tables"
    with scenarios {
  with_files(two_scripts, () => {
    write_file("posts/gate.py.names.csv", "x = 1")
    (options, problem) = each(
      ("small/../posts", "gate.py.names.csv would overwrite an input, so choose another --tables"),
      ("posts/../small", "two outputs would be named gate.py.names.csv"),
      ("small/gate.py/names", "two outputs would be named gate.py"),
    )

    expect run_command("gate.py posts/gate.py.names.csv -o small --tables {options}")
      == CommandResult { exit_code: 2, stderr: "shrink: {problem}\n" }
    expect mode_of("small") is none
  })
}

test "nothing is written inside an input folder, by any spelling" with scenarios {
  with_files(small_post, () => {
    make_link("current", "post")
    make_link("later", "small/../post/new")  // This leads nowhere until small is made.
    inside = each(
      "post",
      "post/new/deeper",
      "post/.kept",
      "./post/signs/..",
      "/here/post",
      "current/new",
      "small/../current/new",
      "later",
    )

    options = each("-o {inside}", "-o small --tables {inside}")
    expect refusal(2, "{each("post", "current/")} {options}").contains("inside the input folder")
  })
}

test "nothing is written inside an input folder by another case of its name" with scenarios {
  with_files(small_post, () => {
    main_host().edit_disk(disk => { disk.ignores_case = true })
    expect refusal(2, "post -o POST/new").contains("inside the input folder")
  })
}

test "nothing is written inside an input folder by a link below --out or --tables" with scenarios {
  with_files(small_post, () => {
    for top in ["small", "names"] { make_folder("./{top}") }
    at: Path = each("small/main.py", "small/signs", "names/main.py.names.csv", "names/signs")
    make_link(at, each("../post", "../post/main.py", "../post/.kept", "../post/new"))
    expect refusal(2, "post -o small --tables names")
      == "shrink: {at.display()} would be written inside the input folder post\n"
  })
}

test "nothing lands in an input folder that's inside --out" with scenarios {
  with_files(small_post, () => {
    (folder, arguments) = each(("post/post", "post"), ("poster/post", "post poster"))
    write_file("{folder}/data.txt", "")
    expect refusal(2, "{arguments} -o .")
      == "shrink: ./post would be written inside the input folder post\n"
  })
}

test "what's in a folder's place is left alone" with scenarios {
  with_files(small_post, () => {
    write_file("small/mine/notes", "mine")
    match each("file", "link", "stray link") {
      "file" => write_file("small/signs", "mine")
      "link" => make_link("small/signs", "mine")
      else => make_link("small/signs", "../poster")
    }

    set_mode("post/signs", 0o711)
    before = mode_of("small/signs")
    expect refusal(3, "post -o small").starts_with("shrink: small/signs: ")
    expect mode_of("small/signs") == before
  })
}

test "a file in a folder's place keeps what it holds" with scenarios {
  with_files([("post/signs/board.py", "pace = 14\n"), ("small/signs", "my own notes\n")], () => {
    expect refusal(3, "post --out small").starts_with("shrink: small/signs: ")
    expect read_file("small/signs") == "my own notes\n"
  })
}
