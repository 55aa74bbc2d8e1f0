// Reads the scripts and folders that the command line names.
import cli
import file_details
import glue
import io
import system
import ./access
import ./places { Identity }
import ./python { InvalidScript }
import ./run { Original, reading_line }

// In this module, `name` is a path below --out, and `shown` is how a message names the original.
// A file's `mode` is less the permissions that access.stet rules out.
pub data File { name: Text, shown: Text, identity: Identity, mode: Int, content: Content }

pub type Content =
  | script(Size)  // its position in `scripts`
  | other(List<u8>)

pub fn File.is_script(self) -> Bool { @content is :script(_) }

pub data Folder { name: Text, shown: Text, identity: Identity, mode: Int }

pub data Inputs {
  drops_docstrings: Bool,
  files: List<File> = [],  // in the report's order
  scripts: List<Original> = [],
  tops: List<Folder> = [],     // the folders that are inputs themselves
  folders: List<Folder> = [],  // those below them, each after the one that holds it
  problems: List<Text> = [],   // a message for each thing that can't be taken
}

pub fn read_all(given: [cli.File], drops_docstrings: Bool) -> Inputs {
  claim if not drops_docstrings { Original.drop_docstrings never called }

  var inputs = Inputs { drops_docstrings }
  folders = Set.of(given.filter_map(input => identity_if_folder(input)))
  for input in given {
    inputs.add(input, folders) catch e { inputs.problems.push(problem(input.text(), e)) }
  }

  if drops_docstrings and inputs.problems.is_empty() { inputs.drop_docstrings() }
  inputs
}

fn Inputs.drop_docstrings(edit self) {
  claim if (old @scripts).any(script => script.reads_any_docstring()) {
    Original.drop_docstrings never called
  }

  if @scripts.any(script => reading_line(script, @scripts) is not none) { return }
  for file in @files {
    :script(at) = file.content else continue
    if reading_problem(file.shown, () => @scripts[at].drop_docstrings()) is some(message) {
      @problems.push(message)
    }
  }
}

// Any failure is reported when the input is added.
fn identity_if_folder(input: cli.File) -> Identity? {
  stat = try (io.stat(input.path()) catch _ { none })
  if stat.kind == :folder { (stat.device, stat.inode) } else { none }
}

// The most that a new --out or --tables may have.
pub fn Inputs.top_mode(self) -> Int {
  claim 0o700 <= result <= 0o777
  claim every top in @tops { (result & 0o077 & ~top.mode) == 0 }

  var mode = 0o777
  for top in @tops {
    invariant 0o700 <= mode <= 0o777

    mode &= top.mode | 0o700
  }

  mode
}

fn Inputs.add(edit self, input: cli.File, input_folders: Set<Identity>) {
  given = input.text()
  if io.stat(input.path())?.kind == :folder {
    return @add_folder(input, access.below_inputs(given, input_folders))
  }

  file = io.open(input.path())

  // The file has been opened, so only the way to something such as /dev/stdin can be denied.
  mask = {
    is_link = io.stat_no_follow(input.path())?.kind == :link
    link_mask = if is_link {
      access.through_link(given, folder_of(given))
    } else {
      access.unlimited
    }

    link_mask & access.below_inputs(given, input_folders)
  } catch io.Error { reason: :denied, .. } {
    access.unlimited
  }

  @add_file(last_name(given), given, file, mask, _ => true)
}

fn Inputs.add_folder(edit self, top: cli.File, mask: Int) {
  scripts_before = @scripts.size
  problems_before = @problems.size
  @tops.push(read_folder("", top.text(), top.path()))
  entries = io.walk(
    top.path(),
    enter: name => not is_left_out(name),
    on_failure: (name, error) => @problems.push(problem(shown_below(top, name), error)),
  )

  for entry in entries.sorted_by(entry => system.raw_name_bytes(entry.name)) {
    shown = shown_below(top, entry.name)
    @add_entry(top, entry, shown, mask) catch e { @problems.push(problem(shown, e)) }
  }

  if @scripts.size == scripts_before and @problems.size == problems_before {
    @problems.push("{top.text()}: there's no script in this folder")
  }
}

fn Inputs.add_entry(edit self, top: cli.File, entry: io.WalkEntry, shown: Str, top_mask: Int) {
  (real_name, path): (Text, Path) = match entry.stat.kind {
    :folder if is_left_out(entry.name) => return
    :folder => return @folders.push(read_folder(entry.name, shown, entry.path))
    :file => (entry.name, entry.path)
    :link => linked_file(shown, top.path())
      else return @problems.push("{shown}: it's a link, and not to a file in {top.text()}")
    else => return @problems.push("{shown}: it's neither a file nor a folder")
  }

  var mask = top_mask
  if folder_of(real_name) != folder_of(entry.name) {
    // Python looks for a script's modules beside the real file, and the copy wouldn't be there.
    bytes = file_details.open_regular_file(path).read_all()
    if is_script(entry.name, bytes) or is_script(real_name, bytes) {
      reason = "it's a link to a file in another folder, and one of the two is a script"
      return @problems.push("{shown}: {reason}")
    }

    mask &= access.through_link(shown, folder_of(shown))
  }

  file = file_details.open_regular_file(path)
  @add_file(entry.name, shown, file, mask, bytes => is_script(entry.name, bytes))
}

// Returns the file's name below the folder, and its path.
fn linked_file(link: Str, folder: Path) -> (Text, Path)? {
  name = try places.target_within(link, folder)
  path = try folder.inside(name)
  if io.stat(path)?.kind == :file { (name, path) } else { none }
}

// One handle gives both, so the permissions are those of the file that was read.
fn Inputs.add_file(
  edit self,
  name: Str,
  shown: Str,
  file: io.File,
  mask: Int,
  is_to_shrink: fn([u8]) -> Bool,
) {
  details = file_details.metadata_of(file)
  bytes = file.read_all()
  identity = (details.device, details.inode)
  mode = details.mode & mask
  if not is_to_shrink(bytes) {
    return @files.push(File { name, shown, identity, mode, content: :other(bytes) })
  }

  at = @scripts.size
  failure =
    reading_problem(shown, () => { @scripts.push(Original.read(name, bytes, @drops_docstrings)) })

  if failure is some(message) { return @problems.push(message) }
  @files.push(File { name, shown, identity, mode, content: :script(at) })
}

fn read_folder(name: Str, shown: Str, path: Path) -> Folder {
  details = file_details.metadata(path, follow: true) else fail io.error(path, :missing)
  Folder { name, shown, identity: (details.device, details.inode), mode: details.mode }
}

fn is_script(name: Str, bytes: [u8]) -> Bool {
  name.ends_with(".py") or (bytes.starts_with("#!") and bytes.cut('\n').0.contains("python"))
}

fn is_left_out(folder: Str) -> Bool {
  name = last_name(folder)
  name == "__pycache__" or name.starts_with(".")
}

fn last_name(path: Str) -> Str {
  (whole, last) = path.cut_last('/')
  last else whole
}

fn folder_of(name: Str) -> Str { name.trim_suffix(last_name(name)) }

fn shown_below(top: cli.File, name: Str) -> Text {
  var folder = top.text()
  while folder.strip_suffix("/") is some(shorter) { folder = shorter }
  "{folder}/{name}"
}

// Has Python read a script, and returns the message if it can't.
fn reading_problem(shown: Str, read_script: fn() fails InvalidScript | glue.LibraryError) -> Text? {
  read_script() catch e {
    return match e {
      InvalidScript { line: some(line), message } => "{shown}:{line}: {message}"
      InvalidScript { line: none, message } => "{shown}: {message}"
      glue.LibraryError(error) => "{shown}: Python couldn't read it: {error.message}"
    }
  }

  none
}

fn problem(shown: Str, error: io.Error) -> Text { io.Error { ..error, path: shown }.unquoted() }
