// Where a path leads, however it's spelled, and whether or not anything is there yet.
import file_details
import io
import system

const max_links = 40  // Linux follows no more than this in one path.

// The names from the root down. None of them is a link, `.` or `..`.
pub type RealPath { names: List<Text> }

// A device and an inode, which stay the same by whatever name a file or a folder is reached.
pub type Identity = (Int, Int)

pub fn RealPath.of(path: Str) -> RealPath {
  root = RealPath { names: [] }
  if path.starts_with("/") { return root.follow(path) }

  here = io.real_path(".")
  _ = io.stat(system.any_path(here))  // If this is denied, no link from here on would be seen.
  root.follow(here).follow(path)
}

// Takes each missing name for a folder, as it may be by the time that the path is used.
pub fn RealPath.follow(self, path: Str) -> RealPath {
  var real_path = copy self, pending = names_in(path).reversed(), links = 0
  while pending.pop() is some(name) {
    if name == ".." {
      _ = real_path.names.pop()
      continue
    }

    real_path.names.push(name)
    if real_path.stat()?.kind != :link { continue }

    links += 1
    if links > max_links { fail io.error(real_path.path(), :invalid) }
    target = system.decode_file_name(file_details.link_target(real_path.path()))
    real_path.names.truncate(if target.starts_with("/") { 0 } else { real_path.names.size - 1 })
    pending.append(names_in(target).reversed())
  }

  real_path
}

fn names_in(path: Str) -> List<Text> {
  path.split('/').filter(name => name != "" and name != ".").map(name => "{name}")
}

pub data Step { spelling: Text, path: Path }

// Returns a, a/b and a/b/c for a/b/c. Those before a `..` are left out, as they needn't be above
// it.
pub fn steps_along(path: Str) -> List<Step> {
  root = if path.starts_with("/") { "/" } else { "" }
  names = names_in(path)
  first = names.find_last_where(name => name == "..") else 0
  List.filled_by(names.size - first, at => {
    spelling = "{root}{names[..first + at + 1].join("/")}"
    Step { spelling, path: system.any_path(spelling) }
  })
}

pub fn RealPath.is_within(self, folder: RealPath) -> Bool {
  @names.first_items(folder.names.size) == folder.names
}

// Returns the path of each step from the root to this one, with both ends.
pub fn RealPath.way_down(self) -> List<RealPath> {
  List.filled_by(@names.size + 1, depth => RealPath { names: @names[..depth] })
}

pub fn RealPath.folders_above(self) -> List<RealPath> { @way_down()[..@names.size] }

pub fn RealPath.mode(self) -> Int {
  file_details.metadata(@path(), follow: false)?.mode else fail io.error(@path(), :missing)
}

pub fn RealPath.identity(self) -> Identity? { @stat().map(stat => (stat.device, stat.inode)) }

// A folder that's closed to its owner hides what it holds, but can't be written through either.
fn RealPath.stat(self) -> io.Stat? {
  io.stat_no_follow(@path()) catch io.Error { reason: :not_folder | :denied, .. } { none }
}

fn RealPath.path(self) -> Path { system.any_path("/{@names.join("/")}") }

// Returns the path below the folder of what a link leads to, or none if that's elsewhere or
// missing.
pub fn target_within(link: Str, folder: Path) -> Text? {
  target = io.real_path(system.any_path(link)) catch io.Error {
    reason: :missing | :not_folder | :invalid,
    ..,
  } {
    return none
  }

  try target.strip_prefix("{io.real_path(folder).trim_suffix("/")}/")
}

pub fn last_name(path: Str) -> Str {
  (whole, last) = path.cut_last('/')
  last else whole
}

pub fn folder_of(name: Str) -> Str { name.trim_suffix(last_name(name)) }
