// The tests in this folder and in main.tests run the real main on a simulated machine, and share
// these helpers.
import file_details
import io
import system
import server/scenarios { CommandResult, main_host, run_command, write_file }
import ../main

pub const gate = "x = 1  # one\n"

pub const two_scripts: List<(Str, [u8])> = [
  ("gate.py", gate),
  ("posts/lake.py", "if x:\n    y()\n"),
]

pub const small_post: List<(Str, [u8])> = [
  ("post/main.py", gate),
  ("post/signs/board.py", gate),
  ("post/.kept/board.py", gate),
  ("poster/gate.py", gate),
]

pub fn with_files(files: [(Str, [u8])], scene: fn()) {
  scenarios.run(main.main, autostart: false, files: files, scene)
}

// Shrinks the folder post into small, which has to succeed and print just this.
pub fn expect_report(files: [(Str, [u8])], stdout: Str, stderr: Str = "", options: Str = "") {
  with_files(files, () => {
    expect run_command("post --out small {options}") == CommandResult { stdout, stderr }
  })
}

// Runs a command that has to leave the machine's files as they were, and returns its messages.
pub fn refusal(exit_code: Int, command: Str) -> Text {
  before = tree(".")
  outcome = run_command(command)
  expect outcome.exit_code == exit_code and outcome.stdout == "" and tree(".") == before
  outcome.stderr
}

// Returns a report's rows without its heading, and with one space between their cells.
pub fn rows(report: Str) -> List<Text> {
  report.lines().map(row => row.words().list().join(" ")).split_off(1)
}

// Returns the report's rows for a run of the scripts in this order.
pub fn rows_for(scripts: [(Str, Str)]) -> List<Text> {
  for (path, source) in scripts { write_file(path, source) }
  outcome = run_command("{scripts.map(script => script.0).join(" ")} --out small")
  expect outcome.exit_code == 0
  rows(outcome.stdout)
}

pub fn blames(place: Str) -> Text {
  "shrink: {place}: can see any function's variables, so no names are shortened in this run\n"
}

// Lists all that's below a folder, with a slash after each folder's name.
pub fn tree(folder: Path) -> List<Text> {
  main_host().run_function(() => {
    entries = io.walk(folder, _ => true) catch e { panic("{e}") }
    entries
      .map(entry => if entry.stat.kind == :folder { "{entry.name}/" } else { entry.name })
      .sorted()
  })
}

pub fn make_folder(path: Path) {
  main_host().run_function(() => io.make_folders(path) catch e { panic("{e}") })
}

pub fn make_link(at: Path, target: Str) {
  main_host().run_function(() => {
    file_details.make_symlink(system.any_path(target), at) catch e { panic("{e}") }
  })
}

pub fn set_mode(path: Path, mode: Int) {
  main_host().run_function(() => {
    {
      // Without the sync, a power cut would undo it.
      file = io.open(path)
      file_details.chmod(path, mode)
      file.sync()
    } catch e {
      panic("{e}")
    }
  })
}

pub fn mode_of(path: Path) -> Int? {
  main_host().run_function(() => {
    (file_details.metadata(path, follow: true) catch e { panic("{e}") })?.mode
  })
}
