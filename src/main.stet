// shrink SCRIPT... --out FOLDER
import cli
import file_details
import glue
import io
import system
import ./python { InvalidScript }
import ./report { Output }
import ./run { Original, Run, revealing_line }
import ./shrink { FailedCheck }

// Shrinks Python scripts, and prints the bytes that each step saved.
data Options {
  scripts: Scripts,
  out: cli.File,  // where the shrunk scripts go, each with a table of its original names
}

type Scripts = List<cli.File> where it.size > 0

Options is cli.Cli { scripts as "SCRIPT", out as "-o --out FOLDER" }

// No file is written, removed or given permissions until its name has been compared with the
// inputs.
claim before io.save_private(path, _) {
  any refuse_clashes(names, folder, _) returned _ { is_among(path, folder, names) }
}

claim before io.remove(path, _) {
  any refuse_clashes(names, folder, _) returned _ { is_among(path, folder, names) }
}

claim before file_details.chmod(path, _) {
  any refuse_clashes(names, folder, _) returned _ { is_among(path, folder, names) }
}

// Each file begins as its owner's alone, and only `save` lets anyone else in.
claim never uses file_details.chmod except [save]

claim never uses files except [
  files.read,
  io.make_folders,
  io.save_private,
  io.remove,
  file_details.chmod,
  io.File.sync,
]

spec fn is_among(path: Path, folder: Path, names: [Text]) -> Bool {
  any name in names { identical(path, path_in(folder, name)) }
}

fn path_in(folder: Path, name: Str) -> Path { "{folder}/{name}" }

// An output would take the place of something that the user needs.
type Clash = same_name(Text) | is_an_input(Text)

fn file_name(script: cli.File) -> Text {
  (whole, last) = script.text().cut_last('/')
  last else whole
}

// One handle gives both, so the permissions are those of the file that was read.
fn read(script: cli.File) -> Original {
  file = io.open(script.path())
  Original.read(file_name(script), file_details.metadata_of(file).mode, file.read_all())
}

// Reports each script that can't be read, and returns none if there were any.
fn read_all(scripts: [cli.File]) -> List<Original>? {
  var originals = List<Original>()
  for script in scripts {
    original = read(script) catch e {
      complain(match e {
        io.Error(error) => "{error.unquoted()}"
        InvalidScript { line: some(line), message } => "{script.text()}:{line}: {message}"
        InvalidScript { line: none, message } => "{script.text()}: {message}"
        glue.LibraryError(error) => "{script.text()}: Python couldn't read it: {error.message}"
      })

      continue
    }

    originals.push(original)
  }

  if originals.size == scripts.size { originals } else { none }
}

// Returns none once it has reported a failure.
fn shrink_all(scripts: [cli.File]) -> List<Output>? {
  // Each script is shrunk in the knowledge of what all the others can do to it.
  claim before shrink.shrink(_, run) {
    any read_all(_) returned some(originals) { run.allows_for(originals) }
  }

  originals = try read_all(scripts)
  run = Run.of(originals)
  var outputs = List<Output>()
  for at, script in scripts {
    shrunk = shrink.shrink(originals[at], run) catch e {
      problem = match e {
        FailedCheck { difference } => "a bug in the shrinker spoiled the output, as {difference}"
        glue.LibraryError(error) => "Python couldn't check the output: {error.message}"
      }

      complain("{script.text()}: {problem}")
      return none
    }

    outputs.push(Output {
      name: originals[at].name,
      original_mode: originals[at].mode,
      revealing_line: revealing_line(originals[at], originals),
      shrunk,
    })
  }

  outputs
}

// Inputs are compared by identity, since a link or another spelling can lead to the same file.
fn refuse_clashes(names: [Text], folder: Path, scripts: [cli.File]) {
  var inputs = Set<(Int, Int)>(), seen = Set<Text>()
  for script in scripts {
    if io.stat(script.path()) is some(stat) { inputs.add((stat.device, stat.inode)) }
  }

  for name in names {
    if seen.has(name) { fail Clash.same_name(name) }
    seen.add(name)
    if io.stat(path_in(folder, name)) is some(stat) and inputs.has((stat.device, stat.inode)) {
      fail Clash.is_an_input(name)
    }
  }
}

fn save(outputs: [Output], folder: Path, scripts: [cli.File]) {
  // No output or table gets a permission for its group or others that its original lacks.
  claim before file_details.chmod(path, mode) {
    any output in outputs {
      is_among(path, folder, [output.name, table_name(output)])
        and (mode & 0o077 & ~output.original_mode) == 0
    }
  }

  // The folder comes first, because a path such as new/.. leads nowhere until it's made.
  io.make_folders(folder)
  names = outputs.map(output => output.name) + outputs.map(output => table_name(output))
  refuse_clashes(names, folder, scripts)
  for output in outputs {
    // A run that's cut short may leave a script without a table, but not with another version's.
    table_path = path_in(folder, table_name(output))
    io.remove(table_path)
    mode = (output.original_mode & 0o777) | 0o600
    save_file(path_in(folder, output.name), output.shrunk.bytes, mode)
    save_file(table_path, report.original_names(output.shrunk), mode & 0o666)
  }
}

// An ordinary save would begin with the umask's permissions, or with an earlier output's.
fn save_file(path: Path, bytes: [u8], mode: Int) {
  io.save_private(path, bytes)
  file_details.chmod(path, mode)
  io.open(path).sync()  // Or a power cut could undo the mode.
}

fn table_name(output: Output) -> Text { "{output.name}.names.csv" }

fn explain_kept_names(outputs: [Output], scripts: [cli.File]) {
  cause = "can see any function's variables, so no names are shortened in this run"
  for at, output in outputs {
    if output.revealing_line is some(line) { complain("{scripts[at].text()}:{line}: {cause}") }
  }
}

fn complain(message: Str) { Log.line("shrink: {system.unquoted_line(message)}") }

fn main() -> u8 {
  options = cli.read<Options>("shrink") catch e { return cli.report(e) }
  outputs = shrink_all(options.scripts) else return 1
  save(outputs, options.out.path(), options.scripts) catch e {
    (code, message): (u8, Text) = match e {
      Clash(:same_name(name)) => (2, "two outputs would be named {name}")
      Clash(:is_an_input(name)) => (2, "{name} would overwrite an input, so choose another --out")
      io.Error(error) => (3, "{error.unquoted()}")
    }

    complain(message)
    return code
  }

  io.write_stdout(report.savings(outputs)) catch e {
    return io.report(3, "shrink: the report was lost: {e}")
  }

  explain_kept_names(outputs, options.scripts)
  0
}
