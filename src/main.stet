// shrink SCRIPT... --out FOLDER [--tables FOLDER]
import cli
import file_details
import glue
import io
import system
import ./clashes { Clash, Tree, refuse_clashes }
import ./places { Identity }
import ./python { InvalidScript }
import ./report { Output }
import ./run { Original, Run, revealing_line }
import ./shrink { FailedCheck }

// Shrinks Python scripts, and prints the bytes that each step saved.
data Options {
  scripts: Scripts,
  out: cli.File,      // where the shrunk scripts go
  tables: cli.File?,  // where their tables of original names go, if not beside them
}

type Scripts = List<cli.File> where it.size > 0

Options is cli.Cli {
  scripts as "SCRIPT", out as "-o --out FOLDER", tables as "--tables FOLDER"
}

// No file is written, removed or given permissions until its name has been compared with the
// inputs.
claim before io.save_private(path, _) {
  any refuse_clashes(out, tables, _) returned _ { out.has(path) or tables.has(path) }
}

claim before io.remove(path, _) {
  any refuse_clashes(out, tables, _) returned _ { out.has(path) or tables.has(path) }
}

claim before file_details.chmod(path, _) {
  any refuse_clashes(out, tables, _) returned _ { out.has(path) or tables.has(path) }
}

// Each file begins as its owner's alone, and only `save` lets anyone else in.
claim never uses file_details.chmod except [save]

claim never uses files except [
  files.read,
  io.make_folders,
  io.save_private,
  io.remove,
  file_details.chmod,
  io.File.sync,
]

fn file_name(script: cli.File) -> Text {
  (whole, last) = script.text().cut_last('/')
  last else whole
}

// One handle gives both, so the permissions are those of the file that was read.
fn read(script: cli.File) -> Original {
  file = io.open(script.path())
  Original.read(file_name(script), file_details.metadata_of(file).mode, file.read_all())
}

// Reports each script that can't be read, and returns none if there were any.
fn read_all(scripts: [cli.File]) -> List<Original>? {
  var originals = List<Original>()
  for script in scripts {
    original = read(script) catch e {
      complain(match e {
        io.Error(error) => "{error.unquoted()}"
        InvalidScript { line: some(line), message } => "{script.text()}:{line}: {message}"
        InvalidScript { line: none, message } => "{script.text()}: {message}"
        glue.LibraryError(error) => "{script.text()}: Python couldn't read it: {error.message}"
      })

      continue
    }

    originals.push(original)
  }

  if originals.size == scripts.size { originals } else { none }
}

// Returns none once it has reported a failure.
fn shrink_all(scripts: [cli.File]) -> List<Output>? {
  // Each script is shrunk in the knowledge of what all the others can do to it.
  claim before shrink.shrink(_, run) {
    any read_all(_) returned some(originals) { run.allows_for(originals) }
  }

  originals = try read_all(scripts)
  run = Run.of(originals)
  var outputs = List<Output>()
  for at, script in scripts {
    shrunk = shrink.shrink(originals[at], run) catch e {
      problem = match e {
        FailedCheck { difference } => "a bug in the shrinker spoiled the output, as {difference}"
        glue.LibraryError(error) => "Python couldn't check the output: {error.message}"
      }

      complain("{script.text()}: {problem}")
      return none
    }

    outputs.push(Output {
      name: originals[at].name,
      original_mode: originals[at].mode,
      revealing_line: revealing_line(originals[at], originals),
      shrunk,
    })
  }

  outputs
}

fn identities(scripts: [cli.File]) -> Set<Identity> {
  Set.of(
    scripts.filter_map(script => io.stat(script.path()).map(stat => (stat.device, stat.inode)))
  )
}

fn save(outputs: [Output], options: Options) {
  // No output or table gets a permission for its group or others that its original lacks.
  claim before file_details.chmod(path, mode) {
    any refuse_clashes(out, tables, _) returned _ {
      any output in outputs {
        (identical(path, out.path(output.name)) or identical(path, tables.path(table_name(output))))
          and (mode & 0o077 & ~output.original_mode) == 0
      }
    }
  }

  out = Tree { option: "--out", top: options.out, files: outputs.map(output => output.name) }
  tables = Tree {
    option: if options.tables is none { "--out" } else { "--tables" },
    top: options.tables else options.out,
    files: outputs.map(output => table_name(output)),
  }

  refuse_clashes(out, tables, identities(options.scripts))
  io.make_folders(out.top.path())
  io.make_folders(tables.top.path())
  for output in outputs {
    // A run that's cut short may leave a script without a table, but not with another version's.
    table_path = tables.path(table_name(output))
    io.remove(table_path)
    mode = (output.original_mode & 0o777) | 0o600
    save_file(out.path(output.name), output.shrunk.bytes, mode)
    save_file(table_path, report.original_names(output.shrunk), mode & 0o666)
  }
}

// An ordinary save would begin with the umask's permissions, or with an earlier output's.
fn save_file(path: Path, bytes: [u8], mode: Int) {
  io.save_private(path, bytes)
  file_details.chmod(path, mode)
  io.open(path).sync()  // Or a power cut could undo the mode.
}

fn table_name(output: Output) -> Text { "{output.name}.names.csv" }

fn explain_kept_names(outputs: [Output], scripts: [cli.File]) {
  cause = "can see any function's variables, so no names are shortened in this run"
  for at, output in outputs {
    if output.revealing_line is some(line) { complain("{scripts[at].text()}:{line}: {cause}") }
  }
}

fn complain(message: Str) { Log.line("shrink: {system.unquoted_line(message)}") }

fn main() -> u8 {
  options = cli.read<Options>("shrink") catch e { return cli.report(e) }
  outputs = shrink_all(options.scripts) else return 1
  save(outputs, options) catch e {
    (code, message): (u8, Text) = match e {
      Clash(:same_name(name)) => (2, "two outputs would be named {name}")
      Clash(:is_an_input(name, option)) =>
        (2, "{name} would overwrite an input, so choose another {option}")
      io.Error(error) => (3, "{error.unquoted()}")
    }

    complain(message)
    return code
  }

  io.write_stdout(report.savings(outputs)) catch e {
    return io.report(3, "shrink: the report was lost: {e}")
  }

  explain_kept_names(outputs, options.scripts)
  0
}
