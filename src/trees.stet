// Plans what's to be written below --out and --tables.
import cli
import ./inputs { Folder }
import ./outputs { Output }
import ./real_paths

// Its folders and files go by their paths below the top folder.
pub data Tree { option: Text, top: cli.File, folders: List<Folder>, files: List<Text> }

pub fn Tree.path(self, name: Str) -> Path {
  @top.path().inside(name) else panic("each name is made of the names of real files")
}

pub spec fn Tree.has(self, path: Path) -> Bool {
  (any name in @files { identical(path, @path(name)) })
    or any folder in @folders { identical(path, @path(folder.name)) }
}

// Says whether a path is the top folder, or one on the way to it.
pub spec fn Tree.leads_to_top(self, path: Path) -> Bool {
  any step in real_paths.steps_along(@top.text()) { identical(path, step.path) }
}

pub fn Tree.of_outputs(outputs: [Output], folders: [Folder], out: cli.File) -> Tree {
  Tree { option: "--out", top: out, folders, files: outputs.map(output => output.file.name) }
}

pub fn Tree.of_tables(
  outputs: [Output],
  folders: [Folder],
  out: cli.File,
  tables: cli.File?,
) -> Tree {
  files =
    outputs.filter_map(output => if output.file.is_script() { output.table_name() } else { none })
  Tree {
    option: if tables is none { "--out" } else { "--tables" },
    top: tables else out,
    folders: folders_above(files, folders),
    files,
  }
}

fn folders_above(files: [Text], folders: [Folder]) -> List<Folder> {
  var names = Set<Text>()
  for file in files {
    var name = file[..]
    while name.cut_last('/') is (parent, some(_)) {
      names.add(parent)
      name = parent
    }
  }

  folders.filter(folder => names.has(folder.name))
}
