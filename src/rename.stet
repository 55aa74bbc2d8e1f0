// Decides which variables may be renamed, and what to.
import ./names { Names, Request }
import ./python { Script, Variable }
import ./run { Run }
import ./scopes

pub fn choose_names(script: Script, run: Run) -> Names {
  claim result.given.size == script.variables.size and knows_variables(result, script)

  // A variable is kept if it's a global or a class's, if its spelling can be seen, or if it
  // belongs to or is used in a function that's inspected, or any scope inside one. So is every
  // variable, if a script in the run can see any function's.
  claim every id, variable in script.variables {
    if must_keep(script, variable, run) {
      result.variables[id].is_kept and result.given[id] == variable.spelling
    }
  }

  // No capture: on the way from a mention to its variable's home, Python meets no other variable of
  // the same name, unless the two are both spelled as they were in the original.
  claim every id, variable in script.variables {
    every other_id, other in script.variables {
      every start in variable.mentioned_in {
        if other_id != id
            and result.given[other_id] == result.given[id]
            and scopes.looks_through(script.scopes, start, variable.home, other.home) {
          result.given[id] == variable.spelling and result.given[other_id] == other.spelling
        }
      }
    }
  }

  // Nor does it enter a scope where Python 3.12 has put a comprehension's variable of that name.
  claim every id, variable in script.variables {
    every other_id, other in script.variables {
      every start in variable.mentioned_in {
        every host: Size {
          if other_id != id
              and result.given[other_id] == result.given[id]
              and scopes.enters(script.scopes, start, variable.home, host)
              and scopes.is_inlined_in(script.scopes, other.home, host) {
            result.given[id] == variable.spelling and result.given[other_id] == other.spelling
          }
        }
      }
    }
  }

  Names.assign(script.variables.map(variable => request(script, variable, run)))
}

// Says whether `names` begins with the script's variables, and knows each scope that they reach.
pub spec fn knows_variables(names: Names, script: Script) -> Bool {
  names.variables.size >= script.variables.size and every id, variable in script.variables {
    scopes.covers(script.scopes, names.variables[id].reach, variable.home, variable.mentioned_in)
  }
}

spec fn must_keep(script: Script, variable: Variable, run: Run) -> Bool {
  home = script.scopes.get(variable.home) else return false
  home.kind is :module(_) | :class
    or scopes.is_in_inspector(script.scopes, variable.home)
    or (any start in variable.mentioned_in { scopes.is_in_inspector(script.scopes, start) })
    or variable.exposure == :visible
    or (variable.exposure is :unless_passed(word) and run.outside_words.has(word))
    or (variable.exposure is :unless_shared(word) and run.outside_words.has(word))
    or (variable.exposure is :unless_shared(_) and run.all_globals_are_open)
    or run.all_variables_are_open
}

fn request(script: Script, variable: Variable, run: Run) -> Request {
  passed = scopes.looked_through(script.scopes, variable.home, variable.mentioned_in)
  is_local = script.scopes[variable.home].kind is :function(_) | :expression | :comprehension

  // locals() also shows the outer variables that a function uses, or passes on to an inner one.
  is_inspected =
    run.all_variables_are_open or passed.any(scope => scopes.is_left_alone(script.scopes, scope))
  is_visible = match variable.exposure {
    :hidden => false
    :visible => true
    :unless_passed(word) => run.outside_words.has(word)
    :unless_shared(word) => run.all_globals_are_open or run.outside_words.has(word)
  }

  is_kept = not is_local or is_inspected or is_visible
  reach = scopes.reach(script.scopes, variable.home, variable.mentioned_in)
  Request { spelling: variable.spelling, is_kept, uses: variable.places.size, reach }
}
