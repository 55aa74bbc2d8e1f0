// shrink SCRIPT... --out FOLDER
import cli
import glue
import io
import system
import ./python { InvalidScript }
import ./report { Output }
import ./run { Original, Run }
import ./shrink { FailedCheck }

// Shrinks Python scripts, and prints the bytes that each step saved.
data Options {
  scripts: Scripts,
  out: cli.File,  // where the shrunk scripts go, each with a table of its original names
}

type Scripts = List<cli.File> where it.size > 0

Options is cli.Cli { scripts as "SCRIPT", out as "-o --out FOLDER" }

// No file is written or removed until its own name has been compared with the inputs.
claim before io.save(path, _) {
  any refuse_clashes(names, folder, _) returned _ { is_among(path, folder, names) }
}

claim before io.remove(path, _) {
  any refuse_clashes(names, folder, _) returned _ { is_among(path, folder, names) }
}

claim never uses files except [io.read, io.stat, io.make_folders, io.save, io.remove]

spec fn is_among(path: Path, folder: Path, names: [Text]) -> Bool {
  any name in names { identical(path, path_in(folder, name)) }
}

fn path_in(folder: Path, name: Str) -> Path { "{folder}/{name}" }

// An output would take the place of something that the user needs.
type Clash = same_name(Text) | is_an_input(Text)

fn file_name(script: cli.File) -> Text {
  (whole, last) = script.text().cut_last('/')
  last else whole
}

// Reports each script that can't be read, and returns none if there were any.
fn read_all(scripts: [cli.File]) -> List<Original>? {
  var originals = List<Original>()
  for script in scripts {
    original = Original.read(file_name(script), io.read(script.path())) catch e {
      complain(match e {
        io.Error(error) => "{error.unquoted()}"
        InvalidScript { line: some(line), message } => "{script.text()}:{line}: {message}"
        InvalidScript { line: none, message } => "{script.text()}: {message}"
        glue.LibraryError(error) => "{script.text()}: Python couldn't read it: {error.message}"
      })

      continue
    }

    originals.push(original)
  }

  if originals.size == scripts.size { originals } else { none }
}

// Returns none once it has reported a failure.
fn shrink_all(scripts: [cli.File]) -> List<Output>? {
  // Each script is shrunk in the knowledge of what all the others can do to it.
  claim before shrink.shrink(_, run) {
    any read_all(_) returned some(originals) { run.allows_for(originals) }
  }

  originals = try read_all(scripts)
  run = Run.of(originals)
  var outputs = List<Output>()
  for at, script in scripts {
    shrunk = shrink.shrink(originals[at], run) catch e {
      problem = match e {
        FailedCheck { difference } => "a bug in the shrinker spoiled the output, as {difference}"
        glue.LibraryError(error) => "Python couldn't check the output: {error.message}"
      }

      complain("{script.text()}: {problem}")
      return none
    }

    outputs.push(Output { name: originals[at].name, shrunk })
  }

  outputs
}

// Inputs are compared by identity, since a link or another spelling can lead to the same file.
fn refuse_clashes(names: [Text], folder: Path, scripts: [cli.File]) {
  var inputs = Set<(Int, Int)>(), seen = Set<Text>()
  for script in scripts {
    if io.stat(script.path()) is some(stat) { inputs.add((stat.device, stat.inode)) }
  }

  for name in names {
    if seen.has(name) { fail Clash.same_name(name) }
    seen.add(name)
    if io.stat(path_in(folder, name)) is some(stat) and inputs.has((stat.device, stat.inode)) {
      fail Clash.is_an_input(name)
    }
  }
}

fn save(outputs: [Output], folder: Path, scripts: [cli.File]) {
  // The folder comes first, because a path such as new/.. leads nowhere until it's made.
  io.make_folders(folder)
  names = outputs.map(output => output.name) + outputs.map(output => table_name(output))
  refuse_clashes(names, folder, scripts)
  for output in outputs {
    // A run that's cut short may leave a script without a table, but not with another version's.
    table_path = path_in(folder, table_name(output))
    io.remove(table_path)
    io.save(path_in(folder, output.name), output.shrunk.bytes)
    io.save(table_path, report.original_names(output.shrunk))
  }
}

fn table_name(output: Output) -> Text { "{output.name}.names.csv" }

fn complain(message: Str) { Log.line("shrink: {system.unquoted_line(message)}") }

fn main() -> u8 {
  options = cli.read<Options>("shrink") catch e { return cli.report(e) }
  outputs = shrink_all(options.scripts) else return 1
  save(outputs, options.out.path(), options.scripts) catch e {
    (code, message): (u8, Text) = match e {
      Clash(:same_name(name)) => (2, "two outputs would be named {name}")
      Clash(:is_an_input(name)) => (2, "{name} would overwrite an input, so choose another --out")
      io.Error(error) => (3, "{error.unquoted()}")
    }

    complain(message)
    return code
  }

  io.write_stdout(report.savings(outputs)) catch e {
    return io.report(3, "shrink: the report was lost: {e}")
  }

  0
}
