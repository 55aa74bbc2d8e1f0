// Reads the scripts and folders that the command line names.
import cli
import file_details
import glue
import io
import system
import ./places { Identity }
import ./python { InvalidScript }
import ./run { Original, reading_line }

// In this module, `name` is a path below --out, and `shown` is how a message names the original.
pub data File { shown: Text, identity: Identity, content: Content }

pub type Content =
  | script(Size)  // its position in `scripts`
  | other(name: Text, mode: Int, bytes: List<u8>)

pub data Folder { name: Text, shown: Text, identity: Identity, mode: Int }

pub data Inputs {
  drops_docstrings: Bool,
  files: List<File> = [],  // in the report's order
  scripts: List<Original> = [],
  tops: List<Folder> = [],     // the folders that are inputs themselves
  folders: List<Folder> = [],  // those below them, each after the one that holds it
  problems: List<Text> = [],   // a message for each thing that can't be taken
}

pub fn read_all(given: [cli.File], drops_docstrings: Bool) -> Inputs {
  claim if not drops_docstrings { Original.drop_docstrings never called }

  var inputs = Inputs { drops_docstrings }
  for input in given {
    inputs.add(input) catch e { inputs.problems.push(problem(input.text(), e)) }
  }

  if drops_docstrings and inputs.problems.is_empty() { inputs.drop_docstrings() }
  inputs
}

fn Inputs.drop_docstrings(edit self) {
  claim if (old @scripts).any(script => script.reads_any_docstring()) {
    Original.drop_docstrings never called
  }

  if @scripts.any(script => reading_line(script, @scripts) is not none) { return }
  for file in @files {
    :script(at) = file.content else continue
    if reading_problem(file.shown, () => @scripts[at].drop_docstrings()) is some(message) {
      @problems.push(message)
    }
  }
}

fn Inputs.add(edit self, input: cli.File) {
  if io.stat(input.path())?.kind == :folder { return @add_folder(input) }
  @add_file(last_name(input.text()), input.text(), io.open(input.path()), _ => true)
}

fn Inputs.add_folder(edit self, top: cli.File) {
  scripts_before = @scripts.size
  problems_before = @problems.size
  @tops.push(read_folder("", top.text(), top.path()))
  entries = io.walk(
    top.path(),
    enter: name => not is_left_out(name),
    on_failure: (name, error) => @problems.push(problem(shown_below(top, name), error)),
  )

  for entry in entries.sorted_by(entry => system.raw_name_bytes(entry.name)) {
    shown = shown_below(top, entry.name)
    @add_entry(top, entry, shown) catch e { @problems.push(problem(shown, e)) }
  }

  if @scripts.size == scripts_before and @problems.size == problems_before {
    @problems.push("{top.text()}: there's no script in this folder")
  }
}

fn Inputs.add_entry(edit self, top: cli.File, entry: io.WalkEntry, shown: Str) {
  (real_name, path): (Text, Path) = match entry.stat.kind {
    :folder if is_left_out(entry.name) => return
    :folder => return @folders.push(read_folder(entry.name, shown, entry.path))
    :file => (entry.name, entry.path)
    :link => linked_file(shown, top.path())
      else return @problems.push("{shown}: it's a link, and not to a file in {top.text()}")
    else => return @problems.push("{shown}: it's neither a file nor a folder")
  }

  // Python looks for a script's modules beside the real file, and the copy wouldn't be there.
  if folder_of(real_name) != folder_of(entry.name) {
    bytes = file_details.open_regular_file(path).read_all()
    if is_script(entry.name, bytes) or is_script(real_name, bytes) {
      reason = "it's a link to a file in another folder, and one of the two is a script"
      return @problems.push("{shown}: {reason}")
    }
  }

  file = file_details.open_regular_file(path)
  @add_file(entry.name, shown, file, bytes => is_script(entry.name, bytes))
}

// Returns the file's name below the folder, and its path.
fn linked_file(link: Str, folder: Path) -> (Text, Path)? {
  name = try places.target_within(link, folder)
  path = try folder.inside(name)
  if io.stat(path)?.kind == :file { (name, path) } else { none }
}

// One handle gives both, so the permissions are those of the file that was read.
fn Inputs.add_file(
  edit self,
  name: Str,
  shown: Str,
  file: io.File,
  is_to_shrink: fn([u8]) -> Bool,
) {
  details = file_details.metadata_of(file)
  bytes = file.read_all()
  identity = (details.device, details.inode)
  if not is_to_shrink(bytes) {
    return @files.push(File { shown, identity, content: :other(name, details.mode, bytes) })
  }

  at = @scripts.size
  failure = reading_problem(shown, () => {
    @scripts.push(Original.read(name, details.mode, bytes, @drops_docstrings))
  })

  if failure is some(message) { return @problems.push(message) }
  @files.push(File { shown, identity, content: :script(at) })
}

fn read_folder(name: Str, shown: Str, path: Path) -> Folder {
  details = file_details.metadata(path, follow: true) else fail io.error(path, :missing)
  Folder { name, shown, identity: (details.device, details.inode), mode: details.mode }
}

fn is_script(name: Str, bytes: [u8]) -> Bool {
  name.ends_with(".py") or (bytes.starts_with("#!") and bytes.cut('\n').0.contains("python"))
}

fn is_left_out(folder: Str) -> Bool {
  name = last_name(folder)
  name == "__pycache__" or name.starts_with(".")
}

fn last_name(path: Str) -> Str {
  (whole, last) = path.cut_last('/')
  last else whole
}

fn folder_of(name: Str) -> Str { name.trim_suffix(last_name(name)) }

fn shown_below(top: cli.File, name: Str) -> Text {
  var folder = top.text()
  while folder.strip_suffix("/") is some(shorter) { folder = shorter }
  "{folder}/{name}"
}

// Has Python read a script, and returns the message if it can't.
fn reading_problem(shown: Str, read_script: fn() fails InvalidScript | glue.LibraryError) -> Text? {
  read_script() catch e {
    return match e {
      InvalidScript { line: some(line), message } => "{shown}:{line}: {message}"
      InvalidScript { line: none, message } => "{shown}: {message}"
      glue.LibraryError(error) => "{shown}: Python couldn't read it: {error.message}"
    }
  }

  none
}

fn problem(shown: Str, error: io.Error) -> Text { io.Error { ..error, path: shown }.unquoted() }
