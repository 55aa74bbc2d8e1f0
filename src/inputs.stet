// Reads the scripts and folders that the command line names.
import cli
import file_details
import io
import system
import ./permissions
import ./real_paths { Identity, folder_of, last_name }
import ./python { InvalidScript }
import ./scripts { Draft, Original, line_that_keeps_docstrings }

// In this module, `name` is a path below --out, and `shown` is how a message names the original.
// A file's `mode` is limited by its mask, which permissions.stet works out.
pub data File { name: Text, shown: Text, identity: Identity, mode: Int, content: Content }

pub type Content =
  | script(Size)  // its position in `scripts`
  | other(List<u8>)

// The content has to come from the same handle, so that the mode is that of the file that was read.
fn File.of(name: Str, shown: Str, handle: io.File, mask: Int, take content: Content) -> File {
  claim if succeeds { result.name == name and identical(result.content, content) }
  claim if succeeds {
    any file_details.metadata_of(_) returned details { result.mode == (details.mode & mask) }
  }

  details = file_details.metadata_of(handle)
  File {
    name,
    shown,
    identity: (details.device, details.inode),
    mode: details.mode & mask,
    content,
  }
}

pub fn File.is_script(self) -> Bool { @content is :script(_) }

pub data Folder { name: Text, shown: Text, identity: Identity, mode: Int }

pub data Inputs {
  files: List<File>,  // in the report's order
  scripts: List<Draft>,
  lines_that_keep_docstrings: List<Size?>,  // one for each script
  tops: List<Folder>,                       // the folders that are inputs themselves
  folders: List<Folder>,                    // those below them, each after the one that holds it
}

// Has a message for each thing that can't be taken.
pub data Problems { messages: List<Text> }

// What's been found so far.
type Search {
  drops_docstrings: Bool,
  files: List<File> = [],
  originals: List<Original> = [],
  tops: List<Folder> = [],
  folders: List<Folder> = [],
  problems: List<Text> = [],
}

pub fn read_all(given: [cli.File], drops_docstrings: Bool) -> Inputs {
  claim if not drops_docstrings { Draft.without_docstrings never called }

  var search = Search { drops_docstrings }
  input_folders = Set.of(given.filter_map(input => identity_if_folder(input)))
  for input in given {
    search.add(input, input_folders) catch e { search.problems.push(problem(input.text(), e)) }
  }

  Search { files, originals, tops, folders, problems, .. } = take search
  if not problems.is_empty() { fail Problems { messages: problems } }

  (drafts, lines_that_keep_docstrings) = make_drafts(originals, files, drops_docstrings)
  Inputs { files, scripts: drafts, lines_that_keep_docstrings, tops, folders }
}

// Also returns the line at which each script keeps all of the run's docstrings, if it does.
fn make_drafts(
  take originals: List<Original>,
  files: [File],
  drops_docstrings: Bool,
) -> (List<Draft>, List<Size?>) {
  claim if not drops_docstrings or originals.any(original => original.reads_any_docstring()) {
    Draft.without_docstrings never called
  }

  lines = originals.map(original => line_that_keeps_docstrings(original, originals))
  keeps_all = not drops_docstrings or lines.any(line => line is not none)
  shown = files.filter_map(file => if file.is_script() { file.shown[..] } else { none })
  var drafts = List<Draft>(), messages = List<Text>()
  for at, original in take originals {
    if keeps_all {
      drafts.push(Draft.whole(original))
      continue
    }

    drafts.push(Draft.without_docstrings(original) catch e {
      messages.push(script_problem(shown[at], e))
      continue
    })
  }

  if not messages.is_empty() { fail Problems { messages } }
  (drafts, lines)
}

// Any failure is reported when the input is added.
fn identity_if_folder(input: cli.File) -> Identity? {
  stat = try (io.stat(input.path()) catch _ { none })
  if stat.kind == :folder { (stat.device, stat.inode) } else { none }
}

fn Search.add(edit self, input: cli.File, input_folders: Set<Identity>) {
  given = input.text()
  if io.stat(input.path())?.kind == :folder {
    return @add_folder(input, permissions.input_mask(given, input_folders))
  }

  handle = io.open(input.path())

  // The file has been opened, so only the way to something such as /dev/stdin can be denied.
  mask = {
    is_link = io.stat_no_follow(input.path())?.kind == :link
    permissions.file_mask(given, is_link, permissions.input_mask(given, input_folders))
  } catch io.Error { reason: :denied, .. } {
    permissions.unlimited
  }

  name = last_name(given)
  content = @add_script(name, given, handle.read_all()) else return
  @files.push(File.of(name, given, handle, mask, content))
}

fn Search.add_folder(edit self, top: cli.File, mask: Int) {
  scripts_before = @originals.size
  problems_before = @problems.size
  @tops.push(read_folder("", top.text(), top.path()))
  entries = io.walk(
    top.path(),
    enter: name => not is_left_out(name),
    on_failure: (name, error) => @problems.push(problem(shown_below(top, name), error)),
  )

  for entry in entries.sorted_by(entry => system.raw_name_bytes(entry.name)) {
    shown = shown_below(top, entry.name)
    @add_entry(top, entry, shown, mask) catch e { @problems.push(problem(shown, e)) }
  }

  if @originals.size == scripts_before and @problems.size == problems_before {
    @problems.push("{top.text()}: there's no script in this folder")
  }
}

fn Search.add_entry(edit self, top: cli.File, entry: io.WalkEntry, shown: Str, top_mask: Int) {
  (real_name, path): (Text, Path) = match entry.stat.kind {
    :folder if is_left_out(entry.name) => return
    :folder => return @folders.push(read_folder(entry.name, shown, entry.path))
    :file => (entry.name, entry.path)
    :link => linked_file(shown, top.path())
      else return @problems.push("{shown}: it's a link, and not to a file in {top.text()}")
    else => return @problems.push("{shown}: it's neither a file nor a folder")
  }

  handle = file_details.open_regular_file(path)
  bytes = handle.read_all()
  is_to_shrink = is_script(entry.name, bytes)

  // Python looks for a script's modules beside the real file, and the copy wouldn't be there.
  leads_elsewhere = folder_of(real_name) != folder_of(entry.name)
  if leads_elsewhere and (is_to_shrink or is_script(real_name, bytes)) {
    reason = "it's a link to a file in another folder, and one of the two is a script"
    return @problems.push("{shown}: {reason}")
  }

  mask = permissions.file_mask(shown, leads_elsewhere, top_mask)
  content: Content = if is_to_shrink {
    @add_script(entry.name, shown, bytes) else return
  } else {
    :other(bytes)
  }

  @files.push(File.of(entry.name, shown, handle, mask, content))
}

// Returns the file's name below the folder, and its path.
fn linked_file(link: Str, folder: Path) -> (Text, Path)? {
  name = try real_paths.target_within(link, folder)
  path = try folder.inside(name)
  if io.stat(path)?.kind == :file { (name, path) } else { none }
}

// Returns none once it has noted a problem.
fn Search.add_script(edit self, name: Str, shown: Str, bytes: [u8]) -> Content? {
  at = @originals.size
  @originals.push(Original.read(name, bytes, @drops_docstrings) catch e {
    @problems.push(script_problem(shown, e))
    return none
  })

  :script(at)
}

fn read_folder(name: Str, shown: Str, path: Path) -> Folder {
  details = file_details.metadata(path, follow: true) else fail io.error(path, :missing)
  Folder { name, shown, identity: (details.device, details.inode), mode: details.mode }
}

fn is_script(name: Str, bytes: [u8]) -> Bool {
  name.ends_with(".py") or (bytes.starts_with("#!") and bytes.cut('\n').0.contains("python"))
}

fn is_left_out(folder: Str) -> Bool {
  name = last_name(folder)
  name == "__pycache__" or name.starts_with(".")
}

fn shown_below(top: cli.File, name: Str) -> Text {
  var folder = top.text()
  while folder.strip_suffix("/") is some(shorter) { folder = shorter }
  "{folder}/{name}"
}

fn script_problem(shown: Str, invalid: InvalidScript) -> Text {
  match invalid.line {
    some(line) => "{shown}:{line}: {invalid.message}"
    none => "{shown}: {invalid.message}"
  }
}

fn problem(shown: Str, error: io.Error) -> Text { io.Error { ..error, path: shown }.unquoted() }
