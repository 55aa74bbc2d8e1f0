// Writes the chosen names into a script.
part proofs/rewrite

import ./layout
import ./names { Names }
import ./pools { Pool }
import ./python { Place, Script, Statement }
import ./sizes { text_size }
import ./tokens { Replacement }

// Returns the script with its variables renamed and its literals pooled.
pub fn rewritten(script: Script, names: Names, chosen: [Pool]) -> List<Statement> {
  proved require names.variables.size == script.variables.size
  proved require pools.are_weighed(script.statements, chosen)
  claim result == defined(with_new_names(script, names, chosen), chosen, script.statements.size)
  claim text_size(result) == renamed_size(script, names) - chosen.sum(pool => pool.saving)

  statements = with_new_names(script, names, chosen)
  proof defining_pools(statements, script.statements, chosen, statements.size, [])
  proof savings_add_up(script.statements, chosen)
  with_definitions(statements, chosen)
}

// Each literal that's named makes the written script shorter than it is with only the earlier ones.
pub proof fn every_pool_saves_bytes(script: Script, names: Names, chosen: [Pool], at: Size) {
  require names.variables.size == script.variables.size
  require pools.are_weighed(script.statements, chosen) and at < chosen.size
  claim if rewritten(script, names, chosen[..at]) returns without_it {
    if rewritten(script, names, chosen[..at + 1]) returns with_it {
      layout.write(with_it).size < layout.write(without_it).size
    }
  }

  earlier_are_weighed(script.statements, chosen, at + 1)
}

fn with_new_names(script: Script, names: Names, chosen: [Pool]) -> List<Statement> {
  proved require names.variables.size == script.variables.size
  claim sizes.have_same_shape(result, script.statements)

  // Each name is written at all of its places.
  claim every id, variable in script.variables {
    every place in variable.places {
      names.variables[id].is_kept or tokens.holds(result, place, names.given[id])
    }
  }

  claim every pool in chosen {
    every use in pool.uses { tokens.holds(result, use.place, pool.name) }
  }

  // No other token changes.
  claim every place: Place {
    if tokens.has_place(script.statements, place)
        and not is_renamed(script, names, place)
        and not is_pooled(chosen, place) {
      tokens.holds(result, place, tokens.token_at(script.statements, place))
    }
  }

  claim text_size(result) == renamed_size(script, names) - saved_by_pools(script.statements, chosen)

  tokens.replaced(script.statements, variable_names(script, names) + pool_names(chosen))
}

spec fn renamed_size(script: Script, names: Names) -> Int {
  text_size(script.statements) - tokens.saved_by(script.statements, variable_names(script, names))
}

spec fn saved_by_pools(statements: [Statement], chosen: [Pool]) -> Int {
  chosen.sum(pool => pools.saved_at_uses(statements, pool.uses, pool.name))
}

spec fn is_renamed(script: Script, names: Names, place: Place) -> Bool {
  any id, variable in script.variables {
    names.variables.get(id) is some(request) and not request.is_kept and variable.places.has(place)
  }
}

spec fn is_pooled(chosen: [Pool], place: Place) -> Bool {
  any pool in chosen {
    any use in pool.uses { use.place == place }
  }
}

fn variable_names(script: Script, names: Names) -> List<Replacement> {
  claim every each in result { is_renamed(script, names, each.place) }
  claim every id, variable in script.variables {
    every place in variable.places {
      names.variables[id].is_kept
        or any each in result { each.place == place and each.token == names.given[id] }
    }
  }

  var list = List<Replacement>()
  for id, variable in script.variables {
    if names.variables[id].is_kept { continue }
    list.append(variable.places.map(place => Replacement { place, token: names.given[id] }))
  }

  list
}

fn pool_names(chosen: [Pool]) -> List<Replacement> {
  claim every script: Script {
    tokens.saved_by(script.statements, result) == saved_by_pools(script.statements, chosen)
  }

  claim every each in result { is_pooled(chosen, each.place) }
  claim every pool in chosen {
    every use in pool.uses {
      any each in result { each.place == use.place and each.token == pool.name }
    }
  }

  var list = List<Replacement>()
  for pool in chosen {
    list.append(pool.uses.map(use => Replacement { place: use.place, token: pool.name }))
  }

  list
}

fn with_definitions(take statements: List<Statement>, chosen: [Pool]) -> List<Statement> {
  claim result == defined(old statements, chosen, (old statements).size)

  by_start = chosen.group_by(pool => pool.start)
  var combined = List<Statement>()
  for at, statement in take statements {
    invariant combined == defined(old statements, chosen, at)

    if by_start.get(at) is some(group) {
      combined.append(group.map(pool => definition(pool, statement.depth)))
    }

    combined.push(statement)
  }

  combined
}

// The first `count` statements, each with the definitions of the pools that start there before it.
spec fn defined(statements: [Statement], chosen: [Pool], count: Int) -> [Statement] {
  if not 0 < count <= statements.size { return [] }
  last = statements[count - 1]
  defined(statements, chosen, count - 1) + definitions_at(chosen, count - 1, last.depth) + [last]
}

spec fn definitions_at(chosen: [Pool], start: Int, depth: Size) -> [Statement] {
  chosen.filter(pool => pool.start == start).map(pool => definition(pool, depth))
}

fn definition(pool: Pool, depth: Size) -> Statement {
  Statement { depth, is_simple: true, tokens: [pool.name, "=", pool.literal] }
}
