// Decides which variables may be renamed, and writes their new names into the script.
import ./names { Names, Request }
import ./python { Script, Statement, Variable }
import ./scopes

pub fn choose_names(script: Script, outside_words: Set<Text>) -> Names {
  Names.assign(script.variables.map(variable => request(script, variable, outside_words)))
}

fn request(script: Script, variable: Variable, outside_words: Set<Text>) -> Request {
  reach = scopes.reach(script.scopes, variable.home, variable.mentioned_in)
  is_local = script.scopes[variable.home].kind is :function(_) | :expression

  // locals() also shows the outer variables that a function uses, or passes on to an inner one.
  is_inspected = reach.any(scope => scopes.is_left_alone(script.scopes, scope))
  is_visible = match variable.exposure {
    :hidden => false
    :visible => true
    :unless_used(word) => outside_words.has(word)
  }

  is_kept = not is_local or is_inspected or is_visible
  Request { spelling: variable.spelling, is_kept, uses: variable.places.size, reach }
}

pub fn renamed(script: Script, names: Names) -> List<Statement> {
  var statements = copy script.statements
  for id, variable in script.variables {
    if names.variables[id].is_kept { continue }
    for place in variable.places {
      statements[place.statement].tokens[place.token] = names.given[id]
    }
  }

  statements
}
