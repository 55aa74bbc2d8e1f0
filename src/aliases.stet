// Follows the names that a run's imports give to modules and classes.
import ./python { Script }
import ./scripts { Draft }

pub type Use =
  | whole  // a module is handed to code that can pick any of its names
  | base   // a class may be inherited from

fn Use.names_in(self, script: Script) -> read Set<Text> {
  match self {
    :whole => script.whole_modules
    :base => script.possible_bases
  }
}

// Returns the names that the scripts use in this way, and all that those lead to.
pub fn used_as(use: Use, drafts: [Draft]) -> Set<Text> {
  claim every draft in drafts {
    (use != :whole or every module in draft.script.whole_modules { result.has(module) })
      and (use != :base or every base in draft.script.possible_bases { result.has(base) })
      and every alias in draft.script.aliases {
        result.has(alias.target) or not result.has(alias.name)
      }
  }

  var reached = Set.of(drafts.flat_map(draft => use.names_in(draft.script).keys()))
  aliases = drafts.flat_map(draft => draft.script.aliases)
  loop {
    found = aliases.filter(alias => reached.has(alias.name) and not reached.has(alias.target))
    if found.is_empty() { return reached }
    for alias in found { reached.add(alias.target) }
  }
}
