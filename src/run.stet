// The scripts that are shrunk together, and what they could see of each other.
import ./layout
import ./python { DocstringUse, Python, Script }

// `name` is its path on the post, such as signs/board.py.
pub type Original {
  pub readonly name: Text,
  pub readonly source: List<u8>,
  pub readonly script: Script,            // without the docstrings that have been dropped
  pub readonly dropped: List<Size> = [],  // the lines where those began
  pub readonly docstring_bytes: Int = 0,  // how much shorter that made its text
  docstring_use: DocstringUse,            // empty unless they're to be dropped
  packages: List<Text>,                   // the folders in its name
  file_name: Text,
  is_named_like_tools: Bool,  // as signs/inspect.py is
}

// The reader has the same list, as TOOL_MODULES.
const tool_modules: List<Text> = ["builtins", "importlib", "inspect", "pdb", "sys"]

pub fn Original.read(name: Str, source: [u8], drops_docstrings: Bool = false) -> Original {
  claim if succeeds {
    result.name == name and result.source == source and result.dropped.is_empty()
  }

  var packages: List<Text> = name.split('/').map(part => "{part}")
  file_name = packages.pop() else panic("a split has at least one part")
  is_named_like_tools = name.split('/').any(part => tool_modules.has(part.trim_suffix(".py")))
  Original {
    name,
    source,
    script: Python.read(source, []),
    docstring_use: if drops_docstrings { Python.docstring_use(source) } else { DocstringUse {} },
    packages,
    file_name,
    is_named_like_tools,
  }
}

// Drops the docstrings that the script doesn't read itself.
pub fn Original.drop_docstrings(edit self) {
  claim @name == old @name and @source == old @source
  claim @dropped == old @dropped or @dropped == old @docstring_use.unread

  if @docstring_use.unread.is_empty() { return }
  script = Python.read(@source, @docstring_use.unread)
  @docstring_bytes += layout.write(@script.statements).size - layout.write(script.statements).size
  @dropped = @docstring_use.unread
  @script = script
}

pub spec fn Original.reads_any_docstring(self) -> Bool {
  any read in @docstring_use.reads { read.through is none }
}

// Returns the first line at which a script could read any docstring in its run. Another script that
// mentions a function or a class could put something else in its place.
pub fn reading_line(original: Original, originals: [Original]) -> Size? {
  claim if original.reads_any_docstring() { result is not none }

  unknown = original.docstring_use.reads.filter(read => {
    name = read.through else return true
    originals.any(other => other.name != original.name and other.script.mentioned_words.has(name))
  })

  unknown.map(read => read.line).min()
}

// Any script may import or call any other, so these hold for all of them.
pub data Run {
  outside_words: Set<Text> = Set(),
  globals_are_open: Bool = false,    // a script can list or set another's globals
  variables_are_open: Bool = false,  // a script can see the variables of another's functions
  has_finalizer: Bool = false,       // a script may call another's code after its globals are gone
}

pub fn Run.of(originals: [Original]) -> Run {
  claim result.allows_for(originals)

  words = originals.flat_map(original => original.script.outside_words)
  whole_modules = handed_around(originals)
  loaders = offered_loaders(originals)
  bases = inherited(originals)
  Run {
    outside_words: Set.of(words + private_submodules(originals)),
    globals_are_open: whole_modules.has("__main__")
      or originals.any(original => original.script.mentioned_words.has_any(loaders))
      or originals.any(original => {
        original.script.sees_any_global or is_held_by(original, whole_modules)
      }),
    variables_are_open: originals.any(original => revealing_line(original, originals) is not none),
    has_finalizer: originals.any(original => {
      original.script.has_finalizer
        or original.script.finalizing_classes.any(name => bases.has(name))
    }),
  }
}

// Says whether nothing that a script can do to the others has been left out.
pub spec fn Run.allows_for(self, originals: [Original]) -> Bool {
  every original in originals {
    (every word in original.script.outside_words { @outside_words.has(word) })
      and (@variables_are_open or original.script.sees_any_variable_at is none)
      and (every tool in original.script.tools {
        @variables_are_open or not is_borrowed(tool.name, original, originals)
      })
      and (@globals_are_open or not original.script.sees_any_global)
      and (every loader in original.script.loaders {
        @globals_are_open or not originals.any(other => other.script.mentioned_words.has(loader))
      })
      and (@has_finalizer or not original.script.has_finalizer)
      and (every name in original.script.finalizing_classes {
        @has_finalizer or not inherited(originals).has(name)
      })
      and every module in handed_around(originals) {
        @globals_are_open
          or not (may_be(module, original.file_name) or original.packages.has(module))
      }
  }
}

// However a loader is passed on, one script has to import its package, and one has to mention it.
fn offered_loaders(originals: [Original]) -> Set<Text> {
  claim every original in originals {
    every loader in original.script.loaders { result.has(loader) }
  }

  Set.of(originals.flat_map(original => original.script.loaders.keys()))
}

// Importing signs._a sets the global _a in signs/__init__.py, even if the firmware imports it.
fn private_submodules(originals: [Original]) -> List<Text> {
  names = Set.of(originals.map(original => original.name))
  var found = List<Text>()
  for original in originals {
    var folder = ""
    for part in original.name.split('/') {
      if names.has("{folder}__init__.py") { found.push(part.trim_suffix(".py")) }
      folder.add("{part}/")
    }
  }

  found.filter(module => module.starts_with("_") and not module.ends_with("__"))
}

// Returns the modules that are used whole, under any name that the run's imports give them.
fn handed_around(originals: [Original]) -> Set<Text> {
  claim every original in originals {
    (every module in original.script.whole_modules { result.has(module) })
      and every alias in original.script.aliases {
        result.has(alias.module) or not result.has(alias.name)
      }
  }

  follow_aliases(originals.flat_map(original => original.script.whole_modules.keys()), originals)
}

// Returns the classes that a script may inherit from, under any name that the run's imports give
// them.
fn inherited(originals: [Original]) -> Set<Text> {
  claim every original in originals {
    (every base in original.script.possible_bases { result.has(base) })
      and every alias in original.script.aliases {
        result.has(alias.module) or not result.has(alias.name)
      }
  }

  follow_aliases(originals.flat_map(original => original.script.possible_bases.keys()), originals)
}

fn follow_aliases(names: [Text], originals: [Original]) -> Set<Text> {
  claim every name in names { result.has(name) }
  claim every original in originals {
    every alias in original.script.aliases {
      result.has(alias.module) or not result.has(alias.name)
    }
  }

  var reached = Set.of(names)
  aliases = originals.flat_map(original => original.script.aliases)
  loop {
    found = aliases.filter(alias => reached.has(alias.name) and not reached.has(alias.module))
    if found.is_empty() { return reached }
    for alias in found { reached.add(alias.module) }
  }
}

// Returns the first line at which a script stops all renaming in its run.
pub fn revealing_line(original: Original, originals: [Original]) -> Size? {
  claim if original.script.sees_any_variable_at is some(line) { result is some(at) and at <= line }
  claim every tool in original.script.tools {
    if is_borrowed(tool.name, original, originals) { result is some(at) and at <= tool.line }
  }

  var first = original.script.sees_any_variable_at
  for tool in original.script.tools {
    if is_borrowed(tool.name, original, originals) { first = min(first else tool.line, tool.line) }
  }

  first
}

// However many scripts an import passes through, one of them has to mention the lender, and one
// has to take the tool by the lender's name for it. So the steps between needn't be followed.
fn is_borrowed(tool: Str, lender: Original, originals: [Original]) -> Bool {
  // The reader takes `from .inspect import peek` to be from Python's own module, and no mention.
  if originals.size > 1 and originals.any(other => other.is_named_like_tools) { return true }

  is_imported = originals.any(other => {
    words = other.script.mentioned_words
    other.name != lender.name and (is_among(lender.file_name, words) or words.has("__main__"))
  })

  if not is_imported { return is_borrowed_by_loading(tool, lender, originals) }
  originals.any(other => {
    other.script.mentioned_words.has(tool) or is_held_by(lender, other.script.whole_modules)
  })
}

// A loader may be given the lender's path, which isn't a mention.
fn is_borrowed_by_loading(tool: Str, lender: Original, originals: [Original]) -> Bool {
  is_wanted = originals.any(other => {
    other.script.mentioned_words.has(tool) and not other.script.tools.any(own => own.name == tool)
  })

  if not is_wanted { return false }
  loaders = offered_loaders(originals)
  originals.any(
    other => other.name != lender.name and other.script.mentioned_words.has_any(loaders)
  )
}

// Whoever has a package has the scripts below it, even if it has no __init__.py.
fn is_held_by(original: Original, modules: Set<Text>) -> Bool {
  claim every module in modules {
    result or not (may_be(module, original.file_name) or original.packages.has(module))
  }

  is_among(original.file_name, modules) or original.packages.any(package => modules.has(package))
}

// A package is imported by the name of its folder, which could be anything on the post.
spec fn may_be(module: Str, file_name: Str) -> Bool {
  file_name == "__init__.py" or file_name.strip_suffix(".py") == module
}

fn is_among(file_name: Str, modules: Set<Text>) -> Bool {
  claim every module in modules { result or not may_be(module, file_name) }

  if file_name == "__init__.py" { return not modules.is_empty() }
  file_name.strip_suffix(".py") is some(module) and modules.has(module)
}
