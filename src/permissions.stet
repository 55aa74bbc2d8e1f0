// Decides the permissions of everything that's written.
import ./inputs { Folder }
import ./real_paths { Identity, RealPath }

const owner = 0o700
const group = 0o070
const others = 0o007
const everyone = owner | group | others  // which leaves out the set-ID and sticky bits
const read_and_write = 0o666
const execute = 0o111

// `original` is a mode. A file's has already been limited by its mask, which is worked out below.
pub fn for_output(original: Int) -> Int {
  claim (result & 0o077 & ~original) == 0

  (original & everyone) | (owner & read_and_write)
}

pub fn for_table(original: Int) -> Int {
  claim (result & 0o077 & ~original) == 0

  for_output(original) & read_and_write
}

pub fn for_folder(original: Int) -> Int {
  claim (result & 0o077 & ~original) == 0

  (original & everyone) | owner
}

// A copy that's also --out or --tables gains no permission that an input folder lacks.
pub fn for_folder_that_is_a_top(original: Int, current: Int, input_folders: [Folder]) -> Int {
  claim (result & 0o077 & ~original) == 0

  for_folder(original & (current | for_new_top(input_folders)))
}

// New folders are made with the next three, less the umask. A copy is then given its own.
pub const for_new_copy = owner
pub const for_way_to_top = everyone

pub fn for_new_top(input_folders: [Folder]) -> Int {
  claim 0o700 <= result <= 0o777
  claim every folder in input_folders { (result & 0o077 & ~folder.mode) == 0 }

  var mode = everyone
  for folder in input_folders {
    invariant 0o700 <= mode <= 0o777

    mode &= folder.mode | owner
  }

  mode
}

// A file's mask has the permissions that its copy may keep, given the folders that guarded the
// original and won't guard the copy.
pub const unlimited = 0o7777

// A file inherits its input's mask. A link that may lead to another folder also goes by the
// folders that hold its file, and don't hold the link.
pub fn file_mask(path: Str, may_lead_elsewhere: Bool, inherited: Int) -> Int {
  if not may_lead_elsewhere { return inherited }
  own = RealPath.of(real_paths.folder_of(path))
  inherited & through(RealPath.of(path).folders_above().filter(folder => not own.is_within(folder)))
}

// Goes by the folders between an input and any input folder that holds it.
pub fn input_mask(input: Str, input_folders: Set<Identity>) -> Int {
  if input_folders.is_empty() { return unlimited }
  above = RealPath.of(input).folders_above()
  outermost = above.find_where(folder => folder.identity() is some(id) and input_folders.has(id))
    else return unlimited
  through(above[outermost + 1..])
}

fn through(folders: [RealPath]) -> Int {
  var mask = unlimited
  for folder in folders {
    mode = folder.mode()
    if (mode & group & execute) == 0 { mask &= ~group }
    if (mode & others & execute) == 0 { mask &= ~others }
  }

  mask
}
