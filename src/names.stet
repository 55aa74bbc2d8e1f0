// Hands out short names, and reuses each one wherever the scopes allow.
//
// Python finds a variable by looking outward from the scope that mentions it, as far as the
// variable's home. The sites on those paths are its *reach*. Two variables can have one name so
// long as their reaches don't meet.

const first_letters = "abcdefghijklmnopqrstuvwxyzABCDEFGHIJKLMNOPQRSTUVWXYZ"
const later_letters = "abcdefghijklmnopqrstuvwxyzABCDEFGHIJKLMNOPQRSTUVWXYZ0123456789_"

const keywords: Set<Text> = Set.of([
  "False", "None", "True", "and", "as", "assert", "async", "await", "break", "class", "continue",
  "def", "del", "elif", "else", "except", "finally", "for", "from", "global", "if", "import", "in",
  "is", "lambda", "nonlocal", "not", "or", "pass", "raise", "return", "try", "while", "with",
  "yield",
])

// From 3.12 on, Python compiles a comprehension into the scope around it. There it can mix up the
// comprehension's variable with a namesake that enters from outside, as a global or a closure's
// does.
pub type Site = scope(Size) | entering(Size) | inlined_in(Size)

// Two reaches meet if one has a site, and the other has its rival.
pub table rival(site: Site) -> Site {
  :scope(id)      => :scope(id)
  :entering(id)   => :inlined_in(id)
  :inlined_in(id) => :entering(id)
}

// A variable that needs a name. It may have to keep its spelling.
pub data Request { spelling: Text, is_kept: Bool, uses: Size, reach: List<Site> }

// For a site and a prefix, how many of the first names can't be given there. The search for a free
// name starts after them, or its time would grow with the square of a scope's names.
type UsedRanks = Map<(Site, Text), Size>

pub type Names {
  pub readonly variables: List<Request>,
  pub readonly given: List<Text>,  // the name of each variable
  taken: Set<(Site, Text)>,        // each site, with each name that reaches it
  used_ranks: UsedRanks,
}
  claim @given.size == @variables.size
  claim every id, variable in @variables {
    if variable.is_kept { @given[id] == variable.spelling }
  }
  claim every id, variable in @variables { occupies(@taken, @given[id], variable.reach) }

  // A variable that was given a name doesn't meet any other of that name.
  claim every id, variable in @variables {
    every other_id, other in @variables {
      if not variable.is_kept and other_id != id and @given[other_id] == @given[id] {
        are_apart(variable.reach, other.reach)
      }
    }
  }

pub spec fn are_apart(reach: [Site], other: [Site]) -> Bool {
  every site in reach { not other.has(rival(site)) }
}

spec fn occupies(taken: Set<(Site, Text)>, name: Text, reach: [Site]) -> Bool {
  every site in reach { taken.has((site, name)) }
}

// Gives the shortest names to the busiest variables. Of two that tie, the earlier goes first.
pub fn Names.assign(take variables: List<Request>) -> Names {
  claim result.variables == old variables

  var given = variables.map(variable => variable.spelling), taken = Set<(Site, Text)>()
  for at, variable in variables {
    invariant every id in 0..at {
      if variables[id].is_kept { occupies(taken, given[id], variables[id].reach) }
    }

    if variable.is_kept { occupy(edit taken, variable.spelling, variable.reach) }
  }

  order = busiest_first(variables)
  var used_ranks = UsedRanks()
  for at, next in order {
    invariant every id, variable in variables {
      if variable.is_kept or order[..at].has(id) { occupies(taken, given[id], variable.reach) }
    }

    invariant every id, variable in variables {
      every other_id, other in variables {
        if not variable.is_kept
            and order[..at].has(id)
            and (other.is_kept or order[..at].has(other_id))
            and other_id != id
            and given[other_id] == given[id] {
          are_apart(variable.reach, other.reach)
        }
      }
    }

    if variables[next].is_kept { continue }
    name = first_free(taken, used_ranks, "", variables[next].reach)
    occupy(edit taken, name, variables[next].reach)
    count_used(edit used_ranks, taken, "", variables[next].reach)
    given[next] = name
  }

  Names { variables, given, taken, used_ranks }
}

// Keeps a name from being given to any later variable that reaches the scope.
pub fn Names.reserve(edit self, scope: Size, name: Str) { @taken.add((:scope(scope), name)) }

pub spec fn Names.is_taken(self, site: Site, name: Text) -> Bool { @taken.has((site, name)) }

pub spec fn Names.is_free(self, name: Text, reach: [Site]) -> Bool {
  every site in reach { not @is_taken(rival(site), name) }
}

pub fn Names.shortest_free(self, prefix: Str, reach: [Site]) -> Text {
  claim result.starts_with(prefix) and @is_free(result, reach)

  first_free(@taken, @used_ranks, prefix, reach)
}

// Adds a variable that the original doesn't have.
pub fn Names.add(edit self, prefix: Str, name: Text, take reach: List<Site>) {
  proved require @is_free(name, reach)
  claim @given == old @given + [name]
  claim @variables
    == old @variables + [Request { spelling: name, is_kept: false, uses: 0, reach: old reach }]
  claim every entry: (Site, Text) {
    if (old self).is_taken(entry.0, entry.1) { @is_taken(entry.0, entry.1) }
  }

  occupy(edit @taken, name, reach)
  count_used(edit @used_ranks, @taken, prefix, reach)
  @variables.push(Request { spelling: name, is_kept: false, uses: 0, reach })
  @given.push(name)
}

fn busiest_first(variables: [Request]) -> List<Int> {
  claim every id in 0..variables.size { result.has(id) }

  List.filled_by(variables.size, id => id).sorted_by(id => -variables[id].uses)
}

fn occupy(edit taken: Set<(Site, Text)>, name: Text, reach: [Site]) {
  claim occupies(taken, name, reach)
  claim every entry: (Site, Text) {
    if (old taken).has(entry) { taken.has(entry) }
  }

  for site in reach { taken.add((site, name)) }
}

fn count_used(edit used_ranks: UsedRanks, taken: Set<(Site, Text)>, prefix: Str, reach: [Site]) {
  for site in reach {
    edit used = used_ranks.get_or_insert((site, prefix), 0)
    while not can_give(taken, "{prefix}{name_at(used)}", [site]) { used += 1 }
  }
}

fn can_give(taken: Set<(Site, Text)>, name: Text, reach: [Site]) -> Bool {
  reach.all(site => not taken.has((rival(site), name))) and not keywords.has(name)
}

fn first_free(taken: Set<(Site, Text)>, used_ranks: UsedRanks, prefix: Str, reach: [Site]) -> Text {
  claim result.starts_with(prefix)
  claim every site in reach { not taken.has((rival(site), result)) }

  var rank: Int = reach.map(site => used_ranks.get((site, prefix)) else 0).max() else 0
  loop {
    name = "{prefix}{name_at(rank)}"
    if can_give(taken, name, reach) { return name }
    rank += 1
  }
}

// Counts through the names that begin with a letter, shortest first.
fn name_at(rank: Int) -> Text {
  require rank >= 0

  var name = "{Char(first_letters[rank % first_letters.size])}", rest = rank / first_letters.size
  while rest > 0 {
    name.push_char(Char(later_letters[(rest - 1) % later_letters.size]))
    rest = (rest - 1) / later_letters.size
  }

  name
}
