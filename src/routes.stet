// How the scripts in a run can get hold of each other.
import ./modules { Module }
import ./scripts { Draft }

pub type Route =
  | unseen     // an import that isn't a mention, since it looks like one of a tool's module
  | by_name    // a mention of the script, or of __main__
  | by_loader  // a loader, which may be given the script's path

pub type Routes {
  pub readonly drafts: [Draft],
  pub readonly loader_users: List<Module>,
  has_unseen_imports: Bool,
}

pub fn Routes.of(drafts: [Draft]) -> Routes {
  Routes {
    drafts,
    loader_users: loader_users(drafts),
    has_unseen_imports: drafts.size > 1 and drafts.any(is_named_like_tool_module),
  }
}

// However a loader is passed on, one script has to import its package, and one has to mention it.
fn loader_users(drafts: [Draft]) -> List<Module> {
  claim every draft in drafts {
    every loader in draft.script.loaders {
      not result.is_empty() or not drafts.any(other => other.script.mentioned_words.has(loader))
    }
  }

  offered = Set.of(drafts.flat_map(draft => draft.script.loaders.keys()))
  drafts.filter_map(draft => {
    if draft.script.mentioned_words.has_any(offered) { draft.module } else { none }
  })
}

// The reader takes `from .inspect import peek` to be from Python's own module.
fn is_named_like_tool_module(draft: Draft) -> Bool {
  draft.module.parts().any(part => draft.script.tool_modules.has(part))
}

// Returns the route by which another script can get the most out of this one, if there is any.
pub fn Routes.to(self, module: Module) -> Route? {
  if @has_unseen_imports { return :unseen }

  is_mentioned = @drafts.any(other => {
    words = other.script.mentioned_words
    (module.is_among(words) or words.has("__main__")) and other.module != module
  })

  if is_mentioned { return :by_name }
  if @loader_users.any(user => user != module) { :by_loader } else { none }
}
