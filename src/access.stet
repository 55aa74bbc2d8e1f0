// Which permissions a copy may have, given the folders that guarded its original and won't guard
// it. Each function returns a mask for its mode.
import ./real_paths { Identity, RealPath }

pub const unlimited = 0o7777

// A file inherits its input's mask. A link that may lead to another folder also goes by the
// folders that hold its file, and don't hold the link.
pub fn file_mask(path: Str, may_lead_elsewhere: Bool, inherited: Int) -> Int {
  if not may_lead_elsewhere { return inherited }
  own = RealPath.of(real_paths.folder_of(path))
  inherited & through(RealPath.of(path).folders_above().filter(folder => not own.is_within(folder)))
}

// Goes by the folders between an input and any input folder that holds it.
pub fn input_mask(input: Str, input_folders: Set<Identity>) -> Int {
  if input_folders.is_empty() { return unlimited }
  above = RealPath.of(input).folders_above()
  outermost = above.find_where(folder => folder.identity() is some(id) and input_folders.has(id))
    else return unlimited
  through(above[outermost + 1..])
}

fn through(folders: [RealPath]) -> Int {
  var mask = unlimited
  for folder in folders {
    mode = folder.mode()
    if (mode & 0o010) == 0 { mask &= ~0o070 }
    if (mode & 0o001) == 0 { mask &= ~0o007 }
  }

  mask
}
