// Hands out short names, and reuses each one wherever the scopes allow.
//
// Python finds a variable by looking outward from the scope that mentions it, as far as the
// variable's home. The scopes on those paths are its *reach*. Two variables can have one name so
// long as their reaches don't meet.

const first_letters = "abcdefghijklmnopqrstuvwxyzABCDEFGHIJKLMNOPQRSTUVWXYZ"
const later_letters = "abcdefghijklmnopqrstuvwxyzABCDEFGHIJKLMNOPQRSTUVWXYZ0123456789_"

const keywords: Set<Text> = Set.of([
  "False", "None", "True", "and", "as", "assert", "async", "await", "break", "class", "continue",
  "def", "del", "elif", "else", "except", "finally", "for", "from", "global", "if", "import", "in",
  "is", "lambda", "nonlocal", "not", "or", "pass", "raise", "return", "try", "while", "with",
  "yield",
])

// A variable that needs a name. It may have to keep its spelling.
pub data Request { spelling: Text, is_kept: Bool, uses: Size, reach: List<Size> }

pub type Names {
  pub readonly variables: List<Request>,
  pub readonly given: List<Text>,  // the name of each variable
  taken: Set<(Size, Text)>,        // each scope, with each name that reaches it
}

// Gives the shortest names to the busiest variables. Of two that tie, the earlier goes first.
pub fn Names.assign(take variables: List<Request>) -> Names {
  var given = variables.map(variable => variable.spelling), taken = Set<(Size, Text)>()
  for variable in variables {
    if variable.is_kept { occupy(edit taken, variable.spelling, variable.reach) }
  }

  for id in busiest_first(variables) {
    if variables[id].is_kept { continue }
    given[id] = first_free(taken, "", variables[id].reach)
    occupy(edit taken, given[id], variables[id].reach)
  }

  Names { variables, given, taken }
}

// Returns the shortest name after the prefix that a new variable could have.
pub fn Names.shortest_free(self, prefix: Str, reach: [Size]) -> Text {
  first_free(@taken, prefix, reach)
}

// Adds a variable that the original doesn't have.
pub fn Names.add(edit self, name: Str, take reach: List<Size>) {
  require reach.all(scope => not @taken.has((scope, name)))

  occupy(edit @taken, name, reach)
  @variables.push(Request { spelling: name, is_kept: false, uses: 0, reach })
  @given.push(name)
}

fn busiest_first(variables: [Request]) -> List<Int> {
  List.filled_by(variables.size, id => id).sorted_by(id => -variables[id].uses)
}

fn occupy(edit taken: Set<(Size, Text)>, name: Str, reach: [Size]) {
  for scope in reach { taken.add((scope, name)) }
}

fn first_free(taken: Set<(Size, Text)>, prefix: Str, reach: [Size]) -> Text {
  var rank = 0
  loop {
    name = "{prefix}{name_at(rank)}"
    if reach.all(scope => not taken.has((scope, name))) and not keywords.has(name) { return name }
    rank += 1
  }
}

// Counts through the names that begin with a letter, shortest first.
fn name_at(rank: Int) -> Text {
  require rank >= 0

  var name = "{Char(first_letters[rank % first_letters.size])}", rest = rank / first_letters.size
  while rest > 0 {
    name.push_char(Char(later_letters[(rest - 1) % later_letters.size]))
    rest = (rest - 1) / later_letters.size
  }

  name
}
