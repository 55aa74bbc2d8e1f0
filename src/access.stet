// Which permissions a copy may have, given the folders that guarded its original and won't guard
// it. Each function returns a mask for its mode.
import ./real_paths { Identity, RealPath }

pub const unlimited = 0o7777

// Goes by the folders that hold a link's file, and don't hold the link.
pub fn through_link(link: Str, link_folder: Str) -> Int {
  own = RealPath.of(link_folder)
  through(RealPath.of(link).folders_above().filter(folder => not own.is_within(folder)))
}

// Goes by the folders between an input and any input folder that holds it.
pub fn below_inputs(input: Str, input_folders: Set<Identity>) -> Int {
  if input_folders.is_empty() { return unlimited }
  above = RealPath.of(input).folders_above()
  outermost = above.find_where(folder => folder.identity() is some(id) and input_folders.has(id))
    else return unlimited
  through(above[outermost + 1..])
}

fn through(folders: [RealPath]) -> Int {
  var mask = unlimited
  for folder in folders {
    mode = folder.mode()
    if (mode & 0o010) == 0 { mask &= ~0o070 }
    if (mode & 0o001) == 0 { mask &= ~0o007 }
  }

  mask
}
