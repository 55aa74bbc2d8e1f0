// shrink INPUT... --out FOLDER [--tables FOLDER] [--drop-docstrings]
import cli
import file_details
import glue
import io
import system
import ./clashes { Clash, Tree, refuse_clashes }
import ./inputs { Folder, Inputs }
import ./lending { line_that_keeps_names }
import ./real_paths { RealPath }
import ./report
import ./routes { Routes }
import ./run { Run }
import ./scripts { Draft }
import ./shrink { FailedCheck, Shrunk }

// Shrinks Python scripts, or whole folders of them, and prints the bytes that each step saved.
data Options {
  inputs: Paths,
  out: cli.File,          // where the shrunk scripts and the folders' other files go
  tables: cli.File?,      // where the tables of original names go, if not beside their scripts
  drop_docstrings: Bool,  // remove docstrings, except those that the scripts read
}

type Paths = List<cli.File> where it.size > 0

Options is cli.Cli {
  inputs as "INPUT", out as "-o --out FOLDER", tables as "--tables FOLDER"
}

// Nothing is written, removed or given permissions until its name has been compared with the
// inputs.
claim before io.save_private(path, _) {
  any refuse_clashes(out, tables, _) returned _ { out.has(path) or tables.has(path) }
}

claim before io.remove(path, _) {
  any refuse_clashes(out, tables, _) returned _ { out.has(path) or tables.has(path) }
}

claim before file_details.chmod(path, _) {
  any refuse_clashes(out, tables, _) returned _ { out.has(path) or tables.has(path) }
}

// A folder below the top ones also begins as its owner's alone.
claim before file_details.make_folder(path, mode, _) {
  any refuse_clashes(out, tables, _) returned _ {
    ((out.has(path) or tables.has(path)) and mode == 0o700)
      or out.leads_to_top(path)
      or tables.leads_to_top(path)
  }
}

claim before io.make_folders(path, _) {
  any refuse_clashes(out, tables, _) returned _ {
    identical(path, out.top.path()) or identical(path, tables.top.path())
  }
}

// Each script is shrunk in the knowledge of what all the others can do to it.
claim before shrink.shrink(_, run) {
  any inputs.read_all(_, _) returned found { run.allows_for(found.scripts) }
}

// Each file begins as its owner's alone, and only `save` lets anyone else in.
claim never uses file_details.chmod except [save]

claim never uses files except [
  files.read,
  io.make_folders,
  file_details.make_folder,
  io.save_private,
  io.remove,
  file_details.chmod,
  io.File.sync,
  io.sync_parent,
]

// A file that was read, and what's to be saved for it.
data Output { file: read inputs.File, shrunk: Shrunk }

// Returns none once it has reported a failure.
fn shrink_all(found: Inputs) -> List<Output>? {
  run = Run.of(found.scripts)
  var outputs = List<Output>()
  for file in found.files {
    outputs.push(output_for(file, found.scripts, run) catch e {
      problem = match e {
        FailedCheck { difference } => "a bug in the shrinker spoiled the output, as {difference}"
        glue.LibraryError(error) => "Python couldn't check the output: {error.message}"
      }

      complain("{file.shown}: {problem}")
      return none
    })
  }

  outputs
}

fn output_for(file: inputs.File, drafts: [Draft], run: Run) -> Output {
  from file
  claim if succeeds { identical(result.file, file) }
  claim if succeeds and file.content is :other(bytes) { result.shrunk.bytes == bytes }

  shrunk = match file.content {
    :script(at) => shrink.shrink(drafts[at], run)
    :other(bytes) => shrink.unchanged(bytes)
  }

  Output { file, shrunk }
}

fn save(outputs: [Output], found: Inputs, options: Options) {
  // Each output is saved at its own path, with the bytes that the report counts.
  claim if succeeds {
    every output in outputs {
      any io.save_private(path, bytes) returned _ {
        bytes == output.shrunk.bytes
          and options.out.path().inside(output.file.name) is some(own)
          and identical(path, own)
      }
    }
  }

  // No output, table or folder gets a permission for its group or others that its original lacks.
  claim before file_details.chmod(path, mode) {
    any refuse_clashes(out, tables, _) returned _ {
      (any output in outputs {
        (identical(path, out.path(output.file.name))
            or identical(path, tables.path(table_name(output))))
          and (mode & 0o077 & ~output.file.mode) == 0
      })
        or any folder in found.folders {
          (identical(path, out.path(folder.name)) or identical(path, tables.path(folder.name)))
            and (mode & 0o077 & ~folder.mode) == 0
        }
    }
  }

  out = Tree {
    option: "--out",
    top: options.out,
    folders: found.folders,
    files: outputs.map(output => output.file.name),
  }

  table_names =
    outputs.filter_map(output => if output.file.is_script() { table_name(output) } else { none })
  tables = Tree {
    option: if options.tables is none { "--out" } else { "--tables" },
    top: options.tables else options.out,
    folders: folders_above(table_names, found.folders),
    files: table_names,
  }

  refuse_clashes(out, tables, found)
  tops = [RealPath.of(out.top.text()), RealPath.of(tables.top.text())]
  make_top(out, tops, found)
  make_top(tables, tops, found)

  // Every folder has its permissions before it holds a file.
  for folder in out.folders {
    save_folder(out.path(folder.name), folder, tables.top, found)
  }

  for folder in tables.folders {
    save_folder(tables.path(folder.name), folder, out.top, found)
  }

  for output in outputs {
    // A run that's cut short may leave a script without a table, but not with another version's.
    table_path = tables.path(table_name(output))
    if output.file.is_script() { io.remove(table_path) }
    mode = (output.file.mode & 0o777) | 0o600
    save_file(out.path(output.file.name), output.shrunk.bytes, mode)
    if output.file.is_script() {
      save_file(table_path, report.original_names(output.shrunk), mode & 0o666)
    }
  }
}

fn folders_above(files: [Text], folders: [Folder]) -> List<Folder> {
  var names = Set<Text>()
  for file in files {
    var name = file[..]
    while name.cut_last('/') is (parent, some(_)) {
      names.add(parent)
      name = parent
    }
  }

  folders.filter(folder => names.has(folder.name))
}

// Either top folder may be on the way to the other. Each has its mode from the start, since a later
// run would keep whatever a crash had left.
fn make_top(tree: Tree, tops: [RealPath], found: Inputs) {
  for step in real_paths.steps_along(tree.top.text()) {
    if io.exists(step.path) { continue }
    mode = if tops.has(RealPath.of(step.spelling)) { found.top_mode() } else { 0o777 }
    file_details.make_folder(step.path, mode) catch io.Error { reason: :exists, .. } {}
  }

  // This syncs one that was there, and fails if it isn't a folder.
  io.make_folders(tree.top.path())
}

fn save_folder(path: Path, original: Folder, other_top: cli.File, found: Inputs) {
  claim before file_details.chmod(changed, given) {
    identical(changed, path) and (given & 0o077 & ~original.mode) == 0
  }

  file_details.make_folder(path, 0o700) catch io.Error { reason: :exists, .. } {
    if io.stat_no_follow(path)?.kind != :folder { fail io.error(path, :not_folder) }
    io.sync_parent(path)  // The run that made it may have been cut short.
  }

  var mode = original.mode & 0o777

  // A copy that's also a top folder gains no permission that an input folder lacks.
  if io.is_same_file(path, other_top.path()) {
    mode &= found.top_mode() | RealPath.of(other_top.text()).mode()
  }

  set_permissions(path, mode | 0o700)
}

// An ordinary save would begin with the umask's permissions, or with an earlier output's.
fn save_file(path: Path, bytes: [u8], mode: Int) {
  io.save_private(path, bytes)
  set_permissions(path, mode)
}

fn set_permissions(path: Path, mode: Int) {
  file_details.chmod(path, mode)
  io.open(path).sync()  // Or a power cut could undo the mode.
}

fn table_name(output: Output) -> Text { "{output.file.name}.names.csv" }

// `lines` has one for each script, which is none if it isn't to blame.
fn blame(found: Inputs, cause: Str, lines: [Size?]) {
  for file in found.files {
    :script(at) = file.content else continue
    if lines[at] is some(line) { complain("{file.shown}:{line}: {cause}") }
  }
}

fn complain(message: Str) { Log.line("shrink: {system.unquoted_line(message)}") }

fn main() -> u8 {
  options = cli.read<Options>("shrink") catch e { return cli.report(e) }
  found = inputs.read_all(options.inputs, options.drop_docstrings) catch e {
    for message in e.messages { complain(message) }
    return 1
  }

  outputs = shrink_all(found) else return 1
  save(outputs, found, options) catch e {
    (code, message): (u8, Text) = match e {
      Clash(:same_name(name)) => (2, "two outputs would be named {name}")
      Clash(:is_an_input(name, option)) =>
        (2, "{name} would overwrite an input, so choose another {option}")
      Clash(:inside_an_input(path, folder)) =>
        (2, "{path} would be written inside the input folder {folder}")
      io.Error(error) => (3, "{error.unquoted()}")
    }

    complain(message)
    return code
  }

  rows = outputs.map(output => report.Row { name: output.file.name, shrunk: output.shrunk })
  io.write_stdout(report.savings(rows, options.drop_docstrings)) catch e {
    return io.report(3, "shrink: the report was lost: {e}")
  }

  routes = Routes.of(found.scripts)
  names_kept = "can see any function's variables, so no names are shortened in this run"
  blame(found, names_kept, found.scripts.map(script => line_that_keeps_names(script, routes)))

  docstrings_kept = "could read any docstring, so none is dropped in this run"
  blame(found, docstrings_kept, found.lines_that_keep_docstrings)
  0
}
