// shrink INPUT... --out FOLDER [--tables FOLDER] [--drop-docstrings]
import cli
import file_details
import glue
import io
import system
import ./clashes { Clash, refuse_clashes }
import ./inputs { Inputs }
import ./lending { line_that_keeps_names }
import ./outputs { Output }
import ./report
import ./routes { Routes }
import ./run { Run }
import ./saving { save }
import ./shrink { FailedCheck }

// Shrinks Python scripts, or whole folders of them, and prints the bytes that each step saved.
data Options {
  inputs: Paths,
  out: cli.File,          // where the shrunk scripts and the folders' other files go
  tables: cli.File?,      // where the tables of original names go, if not beside their scripts
  drop_docstrings: Bool,  // remove docstrings, except those that the scripts read
}

type Paths = List<cli.File> where it.size > 0

Options is cli.Cli {
  inputs as "INPUT", out as "-o --out FOLDER", tables as "--tables FOLDER"
}

// Nothing is written, removed or given permissions until its name has been compared with the
// inputs.
claim before io.save_private(path, _) {
  any refuse_clashes(out, tables, _) returned _ { out.has(path) or tables.has(path) }
}

claim before io.remove(path, _) {
  any refuse_clashes(out, tables, _) returned _ { out.has(path) or tables.has(path) }
}

claim before file_details.chmod(path, _) {
  any refuse_clashes(out, tables, _) returned _ { out.has(path) or tables.has(path) }
}

// A folder below the top ones also begins as its owner's alone.
claim before file_details.make_folder(path, mode, _) {
  any refuse_clashes(out, tables, _) returned _ {
    ((out.has(path) or tables.has(path)) and mode == 0o700)
      or out.leads_to_top(path)
      or tables.leads_to_top(path)
  }
}

claim before io.make_folders(path, _) {
  any refuse_clashes(out, tables, _) returned _ {
    identical(path, out.top.path()) or identical(path, tables.top.path())
  }
}

// Each script is shrunk in the knowledge of what all the others can do to it.
claim before shrink.shrink(_, run) {
  any inputs.read_all(_, _) returned found { run.allows_for(found.scripts) }
}

// Each file begins as its owner's alone, and only `save` lets anyone else in.
claim never uses file_details.chmod except [save]

claim never uses files except [
  files.read,
  io.make_folders,
  file_details.make_folder,
  io.save_private,
  io.remove,
  file_details.chmod,
  io.File.sync,
  io.sync_parent,
]

// Returns none once it has reported a failure.
fn shrink_all(found: Inputs) -> List<Output>? {
  run = Run.of(found.scripts)
  var outputs = List<Output>()
  for file in found.files {
    outputs.push(Output.of(file, found.scripts, run) catch e {
      problem = match e {
        FailedCheck { difference } => "a bug in the shrinker spoiled the output, as {difference}"
        glue.LibraryError(error) => "Python couldn't check the output: {error.message}"
      }

      complain("{file.shown}: {problem}")
      return none
    })
  }

  outputs
}

// `lines` has one for each script, which is none if it isn't to blame.
fn blame(found: Inputs, cause: Str, lines: [Size?]) {
  for file in found.files {
    :script(at) = file.content else continue
    if lines[at] is some(line) { complain("{file.shown}:{line}: {cause}") }
  }
}

fn complain(message: Str) { Log.line("shrink: {system.unquoted_line(message)}") }

fn main() -> u8 {
  options = cli.read<Options>("shrink") catch e { return cli.report(e) }
  found = inputs.read_all(options.inputs, options.drop_docstrings) catch e {
    for message in e.messages { complain(message) }
    return 1
  }

  outputs = shrink_all(found) else return 1
  save(outputs, found, options.out, options.tables) catch e {
    (code, message): (u8, Text) = match e {
      Clash(:same_name(name)) => (2, "two outputs would be named {name}")
      Clash(:is_an_input(name, option)) =>
        (2, "{name} would overwrite an input, so choose another {option}")
      Clash(:inside_an_input(path, folder)) =>
        (2, "{path} would be written inside the input folder {folder}")
      io.Error(error) => (3, "{error.unquoted()}")
    }

    complain(message)
    return code
  }

  rows = outputs.map(output => report.Row { name: output.file.name, shrunk: output.shrunk })
  io.write_stdout(report.savings(rows, options.drop_docstrings)) catch e {
    return io.report(3, "shrink: the report was lost: {e}")
  }

  routes = Routes.of(found.scripts)
  names_kept = "can see any function's variables, so no names are shortened in this run"
  blame(found, names_kept, found.scripts.map(script => line_that_keeps_names(script, routes)))

  docstrings_kept = "could read any docstring, so none is dropped in this run"
  blame(found, docstrings_kept, found.lines_that_keep_docstrings)
  0
}
