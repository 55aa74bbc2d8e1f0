// The scripts that are shrunk together, and what they could see of each other.
import ./scripts { Draft }

// The reader has the same list, as TOOL_MODULES.
const tool_modules: List<Text> = ["builtins", "importlib", "inspect", "pdb", "sys"]

// Any script may import or call any other, so these hold for all of them.
pub data Run {
  outside_words: Set<Text> = Set(),
  globals_are_open: Bool = false,    // a script can list or set another's globals
  variables_are_open: Bool = false,  // a script can see the variables of another's functions
  has_finalizer: Bool = false,       // a script may call another's code after its globals are gone
}

pub fn Run.of(drafts: [Draft]) -> Run {
  claim result.allows_for(drafts)

  words = drafts.flat_map(draft => draft.script.outside_words)
  whole_modules = handed_around(drafts)
  loaders = offered_loaders(drafts)
  bases = inherited(drafts)
  Run {
    outside_words: Set.of(words + private_submodules(drafts)),
    globals_are_open: whole_modules.has("__main__")
      or drafts.any(draft => draft.script.mentioned_words.has_any(loaders))
      or drafts.any(draft => {
        draft.script.sees_any_global or draft.module.is_held_by(whole_modules)
      }),
    variables_are_open: drafts.any(draft => revealing_line(draft, drafts) is not none),
    has_finalizer: drafts.any(draft => {
      draft.script.has_finalizer or draft.script.finalizing_classes.any(name => bases.has(name))
    }),
  }
}

// Says whether nothing that a script can do to the others has been left out.
pub spec fn Run.allows_for(self, drafts: [Draft]) -> Bool {
  every draft in drafts {
    (every word in draft.script.outside_words { @outside_words.has(word) })
      and (@variables_are_open or draft.script.sees_any_variable_at is none)
      and (every tool in draft.script.tools {
        @variables_are_open or not is_borrowed(tool.name, draft, drafts)
      })
      and (@globals_are_open or not draft.script.sees_any_global)
      and (every loader in draft.script.loaders {
        @globals_are_open or not drafts.any(other => other.script.mentioned_words.has(loader))
      })
      and (@has_finalizer or not draft.script.has_finalizer)
      and (every name in draft.script.finalizing_classes {
        @has_finalizer or not inherited(drafts).has(name)
      })
      and every module in handed_around(drafts) {
        @globals_are_open or not (draft.module.may_be(module) or draft.module.packages.has(module))
      }
  }
}

// However a loader is passed on, one script has to import its package, and one has to mention it.
fn offered_loaders(drafts: [Draft]) -> Set<Text> {
  claim every draft in drafts {
    every loader in draft.script.loaders { result.has(loader) }
  }

  Set.of(drafts.flat_map(draft => draft.script.loaders.keys()))
}

// Importing signs._a sets the global _a in signs/__init__.py, even if the firmware imports it.
fn private_submodules(drafts: [Draft]) -> List<Text> {
  with_init = Set.of(drafts.filter_map(draft => {
    if draft.module.file_name == "__init__.py" { draft.module.packages } else { none }
  }))

  var found = List<Text>()
  for draft in drafts {
    for depth, part in draft.module.parts() {
      if with_init.has(draft.module.packages[..depth]) { found.push(part) }
    }
  }

  found.filter(module => module.starts_with("_") and not module.ends_with("__"))
}

// Returns the modules that are used whole, under any name that the run's imports give them.
fn handed_around(drafts: [Draft]) -> Set<Text> {
  claim every draft in drafts {
    (every module in draft.script.whole_modules { result.has(module) })
      and every alias in draft.script.aliases {
        result.has(alias.module) or not result.has(alias.name)
      }
  }

  follow_aliases(drafts.flat_map(draft => draft.script.whole_modules.keys()), drafts)
}

// Returns the classes that a script may inherit from, under any name that the run's imports give
// them.
fn inherited(drafts: [Draft]) -> Set<Text> {
  claim every draft in drafts {
    (every base in draft.script.possible_bases { result.has(base) })
      and every alias in draft.script.aliases {
        result.has(alias.module) or not result.has(alias.name)
      }
  }

  follow_aliases(drafts.flat_map(draft => draft.script.possible_bases.keys()), drafts)
}

fn follow_aliases(names: [Text], drafts: [Draft]) -> Set<Text> {
  claim every name in names { result.has(name) }
  claim every draft in drafts {
    every alias in draft.script.aliases { result.has(alias.module) or not result.has(alias.name) }
  }

  var reached = Set.of(names)
  aliases = drafts.flat_map(draft => draft.script.aliases)
  loop {
    found = aliases.filter(alias => reached.has(alias.name) and not reached.has(alias.module))
    if found.is_empty() { return reached }
    for alias in found { reached.add(alias.module) }
  }
}

// Returns the first line at which a script stops all renaming in its run.
pub fn revealing_line(draft: Draft, drafts: [Draft]) -> Size? {
  claim if draft.script.sees_any_variable_at is some(line) { result is some(at) and at <= line }
  claim every tool in draft.script.tools {
    if is_borrowed(tool.name, draft, drafts) { result is some(at) and at <= tool.line }
  }

  var first = draft.script.sees_any_variable_at
  for tool in draft.script.tools {
    if is_borrowed(tool.name, draft, drafts) { first = min(first else tool.line, tool.line) }
  }

  first
}

// However many scripts an import passes through, one of them has to mention the lender, and one
// has to take the tool by the lender's name for it. So the steps between needn't be followed.
fn is_borrowed(tool: Str, lender: Draft, drafts: [Draft]) -> Bool {
  // The reader takes `from .inspect import peek` to be from Python's own module, and no mention.
  if drafts.size > 1
      and drafts.any(other => other.module.parts().any(part => tool_modules.has(part))) {
    return true
  }

  is_imported = drafts.any(other => {
    words = other.script.mentioned_words
    other.module != lender.module and (lender.module.is_among(words) or words.has("__main__"))
  })

  if not is_imported { return is_borrowed_by_loading(tool, lender, drafts) }
  drafts.any(other => {
    other.script.mentioned_words.has(tool) or lender.module.is_held_by(other.script.whole_modules)
  })
}

// A loader may be given the lender's path, which isn't a mention.
fn is_borrowed_by_loading(tool: Str, lender: Draft, drafts: [Draft]) -> Bool {
  is_wanted = drafts.any(other => {
    other.script.mentioned_words.has(tool) and not other.script.tools.any(own => own.name == tool)
  })

  if not is_wanted { return false }
  loaders = offered_loaders(drafts)
  drafts.any(
    other => other.module != lender.module and other.script.mentioned_words.has_any(loaders)
  )
}
