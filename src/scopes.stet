// What a script's scopes allow: which are left alone, and which of them a variable reaches.
import ./names { Site }
import ./python { Scope, Scopes }

// Says whether `inner` is `outer`, or is written somewhere inside it.
pub spec fn is_within(scopes: [Scope], inner: Size, outer: Size) -> Bool {
  decreases inner

  if inner == outer { return true }
  if inner >= scopes.size { return false }
  scopes[inner].parent is some(parent) and parent < inner and is_within(scopes, parent, outer)
}

// Says whether a scope is inspected, or is inside one that is. The module doesn't count, since
// seeing the globals doesn't show any function's variables.
pub spec fn is_in_inspector(scopes: [Scope], id: Size) -> Bool {
  any outer in 1..scopes.size { scopes[outer].is_inspected and is_within(scopes, id, outer) }
}

pub fn is_left_alone(scopes: Scopes, id: Size) -> Bool {
  claim result == is_in_inspector(scopes, id)

  parent = scopes[id].parent else return false
  scopes[id].is_inspected or is_left_alone(scopes, parent)
}

// Says whether Python looks in `scope` as it goes outward from `start` to a variable's home.
pub spec fn looks_through(scopes: [Scope], start: Size, home: Size, scope: Size) -> Bool {
  decreases start

  if scope == start { return true }
  if start == home or start >= scopes.size { return false }
  scopes[start].parent is some(parent)
    and parent < start
    and looks_through(scopes, parent, home, scope)
}

// Says whether a variable that's mentioned in `start` comes into `scope` from outside. A global
// is outside even the module's own code.
pub spec fn enters(scopes: [Scope], start: Size, home: Size, scope: Size) -> Bool {
  looks_through(scopes, start, home, scope) and (scope != home or home == 0)
}

// Says whether `inner` is a comprehension that Python 3.12 compiles as a part of `host`.
pub spec fn is_inlined_in(scopes: [Scope], inner: Size, host: Size) -> Bool {
  decreases inner

  if inner >= scopes.size or scopes[inner].kind is not :comprehension { return false }
  scopes[inner].parent is some(parent)
    and parent < inner
    and (parent == host or is_inlined_in(scopes, parent, host))
}

// Says whether `reach` has each site at which a variable could be taken for another.
pub spec fn covers(scopes: [Scope], reach: [Site], home: Size, mentioned_in: [Size]) -> Bool {
  reach.has(:scope(home))
    and (every host: Size {
      if is_inlined_in(scopes, home, host) { reach.has(:inlined_in(host)) }
    })
    and every start in mentioned_in {
      every scope: Size {
        (if looks_through(scopes, start, home, scope) { reach.has(:scope(scope)) })
          and if enters(scopes, start, home, scope) { reach.has(:entering(scope)) }
      }
    }
}

pub fn reach(scopes: Scopes, home: Size, mentioned_in: [Size]) -> List<Site> {
  claim covers(scopes, result, home, mentioned_in)

  passed = looked_through(scopes, home, mentioned_in)
  entered = passed.filter(scope => scope != home or home == 0)
  passed.map(scope => Site.scope(scope))
    + entered.map(scope => Site.entering(scope))
    + hosts(scopes, home).map(host => Site.inlined_in(host))
}

fn hosts(scopes: Scopes, id: Size) -> List<Size> {
  claim every host: Size {
    if is_inlined_in(scopes, id, host) { result.has(host) }
  }

  Scope { kind: :comprehension, parent: some(parent), .. } = scopes[id] else return []
  hosts(scopes, parent) + [parent]
}

// Returns a variable's home, and each scope that Python looks through on its way there.
pub fn looked_through(scopes: [Scope], home: Size, mentioned_in: [Size]) -> List<Size> {
  claim result.has(home) and every start in mentioned_in {
    every scope: Size {
      if looks_through(scopes, start, home, scope) { result.has(scope) }
    }
  }

  var reached = Set.of([home])
  for at, start in mentioned_in {
    invariant reached.has(home)
    invariant every done in mentioned_in[..at] {
      every scope: Size {
        if looks_through(scopes, done, home, scope) { reached.has(scope) }
      }
    }

    spec before = reached
    var scope = start
    while scope != home {
      invariant every each: Size {
        if before.has(each) { reached.has(each) }
      }

      invariant every each: Size {
        if looks_through(scopes, start, home, each) {
          reached.has(each) or looks_through(scopes, scope, home, each)
        }
      }

      reached.add(scope)
      scope = scopes[scope].parent else panic("a variable is only mentioned inside its home")
    }
  }

  reached.keys()
}

// Returns the outermost `def` that's around a scope, or is the scope itself.
pub fn outermost_function(scopes: Scopes, id: Size) -> Size? {
  claim if result is some(function) {
    function > 0 and if is_in_inspector(scopes, function) { is_in_inspector(scopes, id) }
  }

  parent = try scopes[id].parent
  outermost_function(scopes, parent) else if scopes[id].kind is :function(_) { id } else { none }
}

// Returns a name such as Post.show.<listcomp>, or Post.show.<listcomp>#2 for the second of those.
pub fn full_name(scopes: [Scope], id: Size) -> Text {
  scope = scopes[id]
  number = if scope.namesakes_before > 0 { "#{scope.namesakes_before + 1}" } else { "" }
  if scope.parent is some(parent) and scopes[parent].parent is not none {
    return "{full_name(scopes, parent)}.{scope.name}{number}"
  }

  "{scope.name}{number}"
}
