// Saves a run's outputs and tables, and the folders that hold them.
import cli
import file_details
import io
import ./clashes { refuse_clashes }
import ./inputs { Folder, Inputs }
import ./outputs { Output }
import ./permissions
import ./real_paths { RealPath }
import ./report
import ./trees { Tree }

pub fn save(outputs: [Output], found: Inputs, out_top: cli.File, tables_top: cli.File?) {
  // Each output is saved at its own path, with the bytes that the report counts.
  claim if succeeds {
    every output in outputs {
      any io.save_private(path, bytes) returned _ {
        bytes == output.shrunk.bytes
          and out_top.path().inside(output.file.name) is some(own)
          and identical(path, own)
      }
    }
  }

  // No output, table or folder gets a permission for its group or others that its original lacks.
  claim before file_details.chmod(path, mode) {
    any refuse_clashes(out, tables, _) returned _ {
      (any output in outputs {
        (identical(path, out.path(output.file.name))
            or identical(path, tables.path(output.table_name())))
          and (mode & 0o077 & ~output.file.mode) == 0
      })
        or any folder in found.folders {
          (identical(path, out.path(folder.name)) or identical(path, tables.path(folder.name)))
            and (mode & 0o077 & ~folder.mode) == 0
        }
    }
  }

  out = Tree.of_outputs(outputs, found.folders, out_top)
  tables = Tree.of_tables(outputs, found.folders, out_top, tables_top)
  refuse_clashes(out, tables, found)

  // Every folder has its permissions before it holds a file.
  save_folders(out, tables, found)
  for output in outputs { save_output(output, out, tables) }
}

fn save_folders(out: Tree, tables: Tree, found: Inputs) {
  tops = [RealPath.of(out.top.text()), RealPath.of(tables.top.text())]
  make_top(out, tops, found)
  make_top(tables, tops, found)
  for folder in out.folders {
    save_folder(out.path(folder.name), folder, tables.top, found)
  }

  for folder in tables.folders {
    save_folder(tables.path(folder.name), folder, out.top, found)
  }
}

// Either top folder may be on the way to the other. Each has its mode from the start, since a later
// run would keep whatever a crash had left.
fn make_top(tree: Tree, tops: [RealPath], found: Inputs) {
  for step in real_paths.steps_along(tree.top.text()) {
    if io.exists(step.path) { continue }
    mode = if tops.has(RealPath.of(step.spelling)) {
      permissions.for_new_top(found.tops)
    } else {
      permissions.for_way_to_top
    }

    file_details.make_folder(step.path, mode) catch io.Error { reason: :exists, .. } {}
  }

  // This syncs one that was there, and fails if it isn't a folder.
  io.make_folders(tree.top.path())
}

fn save_folder(path: Path, original: Folder, other_top: cli.File, found: Inputs) {
  claim before file_details.chmod(changed, given) {
    identical(changed, path) and (given & 0o077 & ~original.mode) == 0
  }

  file_details.make_folder(path, permissions.for_new_copy) catch io.Error { reason: :exists, .. } {
    if io.stat_no_follow(path)?.kind != :folder { fail io.error(path, :not_folder) }
    io.sync_parent(path)  // The run that made it may have been cut short.
  }

  mode = if io.is_same_file(path, other_top.path()) {
    current = RealPath.of(other_top.text()).mode()
    permissions.for_folder_that_is_a_top(original.mode, current, found.tops)
  } else {
    permissions.for_folder(original.mode)
  }

  set_permissions(path, mode)
}

fn save_output(output: Output, out: Tree, tables: Tree) {
  Output { file, shrunk } = output

  // A run that's cut short may leave a script without a table, but not with another version's.
  table_path = tables.path(output.table_name())
  if file.is_script() { io.remove(table_path) }
  save_file(out.path(file.name), shrunk.bytes, permissions.for_output(file.mode))
  if file.is_script() {
    save_file(table_path, report.original_names(shrunk), permissions.for_table(file.mode))
  }
}

// An ordinary save would begin with the umask's permissions, or with an earlier output's.
fn save_file(path: Path, bytes: [u8], mode: Int) {
  io.save_private(path, bytes)
  set_permissions(path, mode)
}

fn set_permissions(path: Path, mode: Int) {
  file_details.chmod(path, mode)
  io.open(path).sync()  // Or a power cut could undo the mode.
}
