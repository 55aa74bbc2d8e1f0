// What a script's scopes allow: which are left alone, and which of them a variable reaches.
import ./python { Scope }

// A scope that's inspected is left alone, with all that's inside it. The module is an exception,
// since seeing the globals doesn't show any function's variables.
pub fn is_left_alone(scopes: [Scope], id: Size) -> Bool {
  claim if scopes[id].is_inspected and scopes[id].parent is not none { result }

  parent = scopes[id].parent else return false
  scopes[id].is_inspected or is_left_alone(scopes, parent)
}

// Says whether Python looks in `scope` as it goes outward from `start` to a variable's home.
pub spec fn looks_through(scopes: [Scope], start: Size, home: Size, scope: Size) -> Bool {
  decreases start

  if scope == start { return true }
  if start == home or start >= scopes.size { return false }
  scopes[start].parent is some(parent)
    and parent < start
    and looks_through(scopes, parent, home, scope)
}

// Returns a variable's home, and each scope that Python looks through on its way there.
pub fn reach(scopes: [Scope], home: Size, mentioned_in: [Size]) -> List<Size> {
  claim result.has(home)
  claim every start in mentioned_in {
    every scope: Size {
      if looks_through(scopes, start, home, scope) { result.has(scope) }
    }
  }

  var reached = Set.of([home])
  for at, start in mentioned_in {
    invariant reached.has(home)
    invariant every done in mentioned_in[..at] {
      every scope: Size {
        if looks_through(scopes, done, home, scope) { reached.has(scope) }
      }
    }

    spec before = reached
    var scope = start
    while scope != home {
      invariant every each: Size {
        if before.has(each) { reached.has(each) }
      }

      invariant every each: Size {
        if looks_through(scopes, start, home, each) {
          reached.has(each) or looks_through(scopes, scope, home, each)
        }
      }

      reached.add(scope)
      scope = scopes[scope].parent else panic("a variable is only mentioned inside its home")
    }
  }

  reached.keys()
}

// Returns the outermost `def` that's around a scope, or is the scope itself.
pub fn outermost_function(scopes: [Scope], id: Size) -> Size? {
  parent = try scopes[id].parent
  outermost_function(scopes, parent) else if scopes[id].kind is :function(_) { id } else { none }
}

// Returns a name such as Post.show.<listcomp>, or Post.show.<listcomp>#2 for the second of those.
pub fn full_name(scopes: [Scope], id: Size) -> Text {
  scope = scopes[id]
  number = if scope.namesakes_before > 0 { "#{scope.namesakes_before + 1}" } else { "" }
  if scope.parent is some(parent) and scopes[parent].parent is not none {
    return "{full_name(scopes, parent)}.{scope.name}{number}"
  }

  "{scope.name}{number}"
}
