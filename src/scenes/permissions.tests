// Who may get at the copies.
import file_details
import io
import system
import server/scenarios { CommandResult, main_host, read_file, run_command, write_file }
import ./helpers { gate, make_folder, make_link, mode_of, set_mode, small_post, with_files }

test "an output gets its original's permissions, and its table gets them without execute"
    with scenarios {
  (original, output, names) = each(
    (0o755, 0o755, 0o644),
    (0o600, 0o600, 0o600),
    (0o444, 0o644, 0o644),
    (0o500, 0o700, 0o600),
    (0o7777, 0o777, 0o666),
  )

  with_files([], () => {
    write_file("start.py", "#!/usr/bin/env python3\nprint( 'Falls' )\n")
    set_mode("start.py", original)
    stdout = """
      script    before  comments  spacing  names  literals  after
      start.py      40         0        3      0         0     37

      """
    expect run_command("start.py --out small") == CommandResult { stdout }
    expect mode_of("small/start.py") == output and mode_of("small/start.py.names.csv") == names
    expect mode_of("start.py") == original
  })
}

type Bits = Int where 0 <= it <= 0o777

test "no umask, earlier output, crash or failing disk lets anyone new at a script" (
  original: Bits,
  earlier: Bits,
  umask: Bits,
) with scenarios {
  with_files([], () => {
    for name in ["key.py", "key.py.names.csv"] {
      write_file("small/{name}", "earlier")
      set_mode("small/{name}", earlier)
    }

    // The second is copied as it is.
    write_file("key.py", each("def f(): key = 7", "key=7"))
    set_mode("key.py", original | 0o400)
    main_host().edit_disk(disk => { disk.default_umask = umask })

    // Whatever a run leaves when it's stopped was there for a moment, hidden files and all.
    var exit_code = -1
    simulate(() => { exit_code = run_command("key.py -o small").exit_code })
    for name in main_host().run_function(() => io.list_names("small") catch e { panic("{e}") }) {
      if read_file("small/{name}") != "earlier" {
        expect mode_of("small/{name}") is some(mode) and (mode & 0o077 & ~original) == 0
      }
    }

    if exit_code != 0 { expect run_command("key.py -o small").exit_code == 0 }
    expect mode_of("small/key.py") == (original | 0o600)
    expect mode_of("small/key.py.names.csv") == ((original | 0o600) & 0o666)
    expect mode_of("key.py") == (original | 0o400)
  })
}

// Has the path, permissions and contents of all that's in a folder.
fn snapshot(folder: Path) -> List<(Text, Int?, List<u8>?)> {
  main_host().run_function(() => {
    {
      io
        .walk(folder, _ => true)
        .map(
          entry => (
            entry.name,
            file_details.metadata(entry.path, follow: false)?.mode,
            if entry.stat.kind == :file { some(io.read(entry.path)) } else { none },
          )
        )
    } catch e {
      panic("{e}")
    }
  })
}

// The folder's mode may shut out even its owner, so it's lifted for a moment.
fn is_empty(folder: Path, mode: Int) -> Bool {
  main_host().run_function(() => {
    {
      file_details.chmod(folder, 0o700)
      names = io.list_names(folder)
      file_details.chmod(folder, mode)
      names.is_empty()
    } catch e {
      panic("{e}")
    }
  })
}

test "no umask, earlier run, crash or failing disk changes a folder, or lets anyone new into its copy" (
  original: Bits,
  earlier: Bits?,
  umask: Bits,
) with scenarios {
  with_files([("post/keys/key.py", "def f(): key = 7"), ("post/keys/key.bin", "7")], () => {
    copies: List<Path> = ["small/keys", "names/keys"]
    for top in ["small", "names"] { make_folder("./{top}") }
    if earlier is some(mode) {
      for folder in copies {
        make_folder(folder)
        set_mode(folder, mode)
      }
    }

    set_mode("post/keys/key.bin", original | 0o400)
    set_mode("post/keys", original | 0o3500)
    main_host().edit_disk(disk => { disk.default_umask = umask })
    before = snapshot("post")

    command = "post -o small --tables names"
    var exit_code = -1
    simulate(() => { exit_code = run_command(command).exit_code })
    expect snapshot("post") == before
    for folder in copies {
      if mode_of(folder) is some(mode) and (mode & 0o077 & ~original) != 0 {
        expect mode == earlier and is_empty(folder, mode)
      }
    }

    if exit_code != 0 { expect run_command(command).exit_code == 0 }
    for folder in copies { expect mode_of(folder) == (original | 0o700) }
    expect mode_of("small/keys/key.bin") == (original | 0o600)
    expect read_file("small/keys/key.bin") == "7"
      and read_file("small/keys/key.py") == "def f():a=7"
    expect snapshot("post") == before
  })
}

test "a private input folder gets private copies" with scenarios {
  with_files(small_post, () => {
    (post, made) = each((0o700, 0o700), (0o750, 0o750), (0o777, 0o755))
    set_mode("post", post)
    expect run_command("post --out small --tables names").exit_code == 0
    expect mode_of("small") == made
      and mode_of("names") == made
      and mode_of("small/main.py") == 0o644
  })
}

test "each new top folder goes by all the input folders, however it's spelled, and no other does"
    with scenarios {
  with_files(small_post, () => {
    (one, other) = each(
      ("new/a", "new/b/"),
      ("new/a/.", "new/a"),
      ("new/a/b/c", "/here/new/a"),
      ("new/a", "new/a/signs"),
    )

    (out, tables) = each((one, other), (other, one))
    set_mode("post", 0o571)
    set_mode("poster", 0o734)
    for _ in 0..2 {
      expect run_command("post poster -o {out} --tables {tables}").exit_code == 0
      for top in [out, tables] { expect mode_of(system.any_path(top)) == 0o710 }
      expect mode_of("new") == 0o755
    }
  })
}

test "a top folder keeps its permissions if it exists, and goes by the umask if there's no input folder"
    with scenarios {
  with_files(small_post, () => {
    set_mode("post", 0o700)
    make_folder("small")
    set_mode("small", 0o775)
    expect run_command("post -o small --tables names").exit_code == 0
    expect mode_of("small") == 0o775 and mode_of("names") == 0o700
    expect run_command("post/main.py -o alone").exit_code == 0 and mode_of("alone") == 0o755
  })
}

test "no crash or failing disk leaves a new top folder more open than its input" with scenarios {
  with_files([("post/main.py", gate)], () => {
    set_mode("post", 0o750)
    command = "post -o small --tables names"
    simulate(() => { _ = run_command(command) })
    expect run_command(command).exit_code == 0
    expect mode_of("small") == 0o750 and mode_of("names") == 0o750
  })
}

test "a link's copy is as private as the folder that holds its file" with scenarios {
  with_files([("post/main.py", gate), ("post/.keys/key.txt", "7")], () => {
    (keys, key) = each((0o700, 0o600), (0o750, 0o640), (0o744, 0o600), (0o711, 0o644))
    set_mode("post/.keys", keys)
    make_link("post/key.txt", ".keys/key.txt")
    expect run_command("post --out small").exit_code == 0 and mode_of("small/key.txt") == key
  })
}

test "only the folders that hold a link's file and not the link limit its copy" with scenarios {
  with_files([("post/main.py", gate), ("post/a/b/c/key", "7")], () => {
    set_mode("post/a", 0o700)
    set_mode("post/a/b", 0o705)
    make_link("post/a/key", "b/c/key")
    make_link("post/a/b/key", "../key")
    expect run_command("post --out small").exit_code == 0
    expect mode_of("small/a/key") == 0o604 and mode_of("small/a/b/key") == 0o644
  })
}

// Returns the permissions of a file that its group and others can use, given the folders on its
// way.
fn access_to(path: Str) -> Int {
  var mode = mode_of(system.any_path(path)) else panic("{path} is missing")
  var rest = path
  while rest.cut_last('/') is (folder, some(_)) {
    folder_mode = mode_of(system.any_path(folder)) else panic("{folder} is missing")
    for class in [0o070, 0o007] {
      if (folder_mode & class & 0o111) == 0 { mode &= ~class }
    }

    rest = folder
  }

  mode & 0o077
}

test "a run into new folders opens no file to anyone whom the input folders shut out" (
  modes: [Bits; 6],
  umask: Bits,
) with scenarios {
  set_time_limit(120s)

  // Each file, and the name of its copy.
  copies = [
    ("more/more.py", "more.py"),
    ("post/a/plain.py", "a/plain.py"),
    ("post/a/deep/key", "key"),
    ("post/.b/deep/code", "a/code"),
    ("post/.b/alone.py", "alone.py"),
    ("post/.b/alone.py", "linked.py"),
    ("post/.b/deep/inner.py", "inner.py"),
  ]

  with_files([], () => {
    for (path, _) in copies { write_file(path, gate) }
    make_link("post/key", "a/deep/key")
    make_link("post/a/code", "../.b/deep/code")
    make_link("linked.py", "post/.b/alone.py")
    folders: List<Path> = ["more", "post", "post/a", "post/a/deep", "post/.b", "post/.b/deep"]
    for at, folder in folders { set_mode(folder, ~modes[at] & 0o077 | 0o700) }
    main_host().edit_disk(disk => { disk.default_umask = umask & 0o077 })

    given = "post/.b/alone.py linked.py post/.b/deep post more"
    expect run_command("{given} -o small --tables names").exit_code == 0
    for (path, name) in copies {
      expect (access_to("small/{name}") & ~access_to(path)) == 0
      if name.ends_with(".py") {
        expect (access_to("names/{name}.names.csv") & ~access_to(path)) == 0
      }
    }
  })
}
