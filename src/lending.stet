// Finds the tools for inspection that one script lends to another, which stop all renaming.
import ./routes { Routes }
import ./scripts { Draft }

// Returns the first line at which a script stops all renaming in its run.
pub fn line_that_keeps_names(draft: Draft, routes: Routes) -> Size? {
  claim if draft.script.sees_any_variable_at is some(line) { result is some(at) and at <= line }
  claim every tool in draft.script.tools {
    if is_borrowed(tool.name, draft, routes) { result is some(at) and at <= tool.line }
  }

  var first = draft.script.sees_any_variable_at
  for tool in draft.script.tools {
    if is_borrowed(tool.name, draft, routes) { first = min(first else tool.line, tool.line) }
  }

  first
}

// However many scripts a tool passes through, one of them has to get hold of the lender, and one
// has to take the tool by the lender's name for it. So the steps between needn't be followed.
pub fn is_borrowed(tool: Str, lender: Draft, routes: Routes) -> Bool {
  route = routes.to(lender.module) else return false
  routes.drafts.any(other => {
    script = other.script
    match route {
      :unseen => true
      :by_name => script.mentioned_words.has(tool) or lender.module.is_held_by(script.whole_modules)
      :by_loader =>
        script.mentioned_words.has(tool) and not script.tools.any(own => own.name == tool)
    }
  })
}
