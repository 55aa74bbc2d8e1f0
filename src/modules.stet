// The names by which one script can import another.

// For signs/north/board.py, the packages are signs and north.
pub data Module { file_name: Text, packages: List<Text> }

pub fn Module.at(path: Str) -> Module {
  var packages: List<Text> = path.split('/').map(part => "{part}")
  file_name = packages.pop() else panic("a split has at least one part")
  Module { file_name, packages }
}

// Returns signs, north and board for signs/north/board.py.
pub fn Module.parts(self) -> List<Str> {
  @packages.map(package => package.trim_suffix(".py")) + [@file_name.trim_suffix(".py")]
}

// A package is imported by the name of its folder, which could be anything on the post.
pub spec fn Module.may_be(self, name: Str) -> Bool {
  @file_name == "__init__.py" or @file_name.strip_suffix(".py") == name
}

pub fn Module.is_among(self, names: Set<Text>) -> Bool {
  claim every name in names { result or not @may_be(name) }

  if @file_name == "__init__.py" { return not names.is_empty() }
  @file_name.strip_suffix(".py") is some(name) and names.has(name)
}

// Whoever has a package has the scripts below it, even if it has no __init__.py.
pub fn Module.is_held_by(self, names: Set<Text>) -> Bool {
  claim every name in names { result or not (@may_be(name) or @packages.has(name)) }

  @is_among(names) or @packages.any(package => names.has(package))
}
