// shrink SCRIPT
import cli
import io
import ./layout
import ./python { Python }

// Prints a Python script without its comments and spare spaces.
data Options { script: cli.File }

Options is cli.Cli { script as "SCRIPT" }

fn main() -> u8 {
  options = cli.read<Options>("shrink") catch e { return cli.report(e) }
  source = io.read(options.script.path()) catch e { return io.report(1, "shrink: {e}") }
  script = Python.read(source) catch e { return io.report(1, "shrink: {e.message}") }
  Console.print(layout.write(script.statements))
  0
}
