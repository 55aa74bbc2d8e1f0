// Finds, before anything is written, what would take the place of something that the user needs.
import io
import ./inputs { Inputs }
import ./real_paths { Identity, RealPath }
import ./trees { Tree }

pub type Clash =
  | same_name(Text)
  | is_an_input(name: Text, option: Text)
  | inside_an_input(path: Text, folder: Text)

// Inputs are compared by identity, since a hard link or a mount leads to the same thing too.
type Survey {
  input_files: Set<Identity>,
  input_folders: Map<Identity, Text>,
  tops: List<RealPath>,
  written: Map<RealPath, Identity?> = Map(),  // each with its original, if it's a folder
  stray: Path? = none,  // the first path that a link leads out of its top folder
}

pub fn refuse_clashes(out: Tree, tables: Tree, found: Inputs) {
  trees = [out, tables]
  var survey = Survey {
    input_files: Set.of(found.files.map(file => file.identity)),
    input_folders: Map.of(found.folders + found.tops, folder => (folder.identity, folder.shown)),
    tops: trees.map(tree => RealPath.of(tree.top.text())),
  }

  for at, tree in trees {
    top = copy survey.tops[at]
    survey.refuse_inside_input(top, tree.top.path())
    for folder in tree.folders { survey.add(tree, top, folder.name, folder.identity) }
    for name in tree.files { survey.add(tree, top, name, none) }
  }

  // No write may follow such a link, but a clash is the better thing to report.
  if survey.stray is some(path) { fail io.error(path, :denied) }
}

fn Survey.add(edit self, tree: Tree, top: RealPath, name: Str, original_folder: Identity?) {
  real_path = top.follow(name)
  @refuse_inside_input(real_path, tree.path(name))

  // A folder's copy may hold tables as well as outputs, and may hold the other top folder.
  is_file = original_folder is none
  is_taken = @written.get(real_path) is some(earlier) and (is_file or earlier != original_folder)
  if is_taken or (is_file and @tops.any(each => each.is_within(real_path))) {
    fail Clash.same_name(name)
  }

  if not real_path.is_within(top) {
    @stray = @stray else tree.path(name)
  } else if real_path.identity() is some(identity) and @input_files.has(identity) {
    fail Clash.is_an_input(name, tree.option)
  }

  @written[real_path] = original_folder
}

fn Survey.refuse_inside_input(self, real_path: RealPath, path: Path) {
  for step in real_path.way_down() {
    if step.identity() is some(identity) and @input_folders.get(identity) is some(folder) {
      fail Clash.inside_an_input(path.display(), folder)
    }
  }
}
