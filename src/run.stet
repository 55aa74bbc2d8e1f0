// The scripts that are shrunk together, and what they could see of each other.
import ./aliases { used_as }
import ./lending { is_borrowed, line_that_keeps_names }
import ./routes { Routes }
import ./scripts { Draft }

// Any script may import or call any other, so these hold for all of them.
pub data Run {
  outside_words: Set<Text> = Set(),
  all_globals_are_open: Bool = false,  // a script can list or set another's globals
  all_variables_are_open: Bool = false,  // a script can see the variables of another's functions
  has_finalizer: Bool = false,  // a script may call another's code after its globals are gone
}

pub fn Run.of(drafts: [Draft]) -> Run {
  claim result.allows_for(drafts)

  words = drafts.flat_map(draft => draft.script.outside_words)
  whole_modules = used_as(:whole, drafts)
  routes = Routes.of(drafts)
  bases = used_as(:base, drafts)
  Run {
    outside_words: Set.of(words + private_submodules(drafts)),
    all_globals_are_open: whole_modules.has("__main__")
      or not routes.loader_users.is_empty()
      or drafts.any(draft => {
        draft.script.sees_any_global or draft.module.is_held_by(whole_modules)
      }),
    all_variables_are_open: drafts.any(draft => line_that_keeps_names(draft, routes) is not none),
    has_finalizer: drafts.any(draft => {
      draft.script.has_finalizer or draft.script.finalizing_classes.any(name => bases.has(name))
    }),
  }
}

// Says whether nothing that a script can do to the others has been left out.
pub spec fn Run.allows_for(self, drafts: [Draft]) -> Bool {
  every draft in drafts {
    (every word in draft.script.outside_words { @outside_words.has(word) })
      and (@all_variables_are_open or draft.script.sees_any_variable_at is none)
      and (every tool in draft.script.tools {
        @all_variables_are_open or not is_borrowed(tool.name, draft, Routes.of(drafts))
      })
      and (@all_globals_are_open or not draft.script.sees_any_global)
      and (every loader in draft.script.loaders {
        @all_globals_are_open or not drafts.any(other => other.script.mentioned_words.has(loader))
      })
      and (@has_finalizer or not draft.script.has_finalizer)
      and (every name in draft.script.finalizing_classes {
        @has_finalizer or not used_as(:base, drafts).has(name)
      })
      and every module in used_as(:whole, drafts) {
        @all_globals_are_open
          or not (draft.module.may_be(module) or draft.module.packages.has(module))
      }
  }
}

// Importing signs._a sets the global _a in signs/__init__.py, even if the firmware imports it.
fn private_submodules(drafts: [Draft]) -> List<Text> {
  with_init = Set.of(drafts.filter_map(draft => {
    if draft.module.file_name == "__init__.py" { draft.module.packages } else { none }
  }))

  var found = List<Text>()
  for draft in drafts {
    for depth, part in draft.module.parts() {
      if with_init.has(draft.module.packages[..depth]) { found.push(part) }
    }
  }

  found.filter(module => module.starts_with("_") and not module.ends_with("__"))
}
