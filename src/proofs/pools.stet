// The terms that carry a pool's saving and its reach from one proof to the next.
part of pools

// Says whether each pool's saving is what it saves on top of those before it, and is above zero.
pub spec fn are_weighed(statements: [Statement], pools: [Pool]) -> Bool {
  pool = pools.last() else return true
  earlier = pools[..pools.size - 1]
  are_weighed(statements, earlier) and pays(statements, earlier, pool)
}

spec fn pays(statements: [Statement], earlier: [Pool], pool: Pool) -> Bool {
  pool.start < statements.size
    and pool.saving > 0
    and pool.saving
      == saved_at_uses(statements, pool.uses, pool.name)
        - definition_cost(statements, earlier, pool)
}

pub spec fn saved_at_uses(statements: [Statement], uses: [LiteralUse], name: Token) -> Int {
  uses.sum(use => sizes.saved_at(statements, use.place, name))
}

pub spec fn definition_cost(statements: [Statement], earlier: [Pool], pool: Pool) -> Int {
  is_first = not earlier.any(other => other.start == pool.start)
  pool.name.size
    + 1
    + pool.literal.size
    + if is_first { sizes.new_gap(statements, pool.start) } else { 1 }
}

spec fn knows_pool(names: Names, script: Script, id: Int, pool: Pool) -> Bool {
  0 <= id < names.variables.size
    and not names.variables[id].is_kept
    and names.given[id] == pool.name
    and scopes.covers(
      script.scopes,
      names.variables[id].reach,
      pool.home,
      pool.uses.map(use => use.scope),
    )
}

// A pool's reach doesn't meet that of any namesake, and the reaches cover all that Python looks at.
proof fn pools_are_apart(planner: Planner) {
  claim every pool in planner.pools {
    every id, variable in planner.script.variables {
      if planner.names.given[id] == pool.name {
        is_apart(planner.script, pool, variable.home, variable.mentioned_in)
      }
    }
  }

  claim every at, pool in planner.pools {
    every other_at, other in planner.pools {
      if other_at != at and other.name == pool.name { not hides(planner.script, other.home, pool) }
    }
  }

  Planner { script, names, pools, .. } = planner
  first = script.variables.size
  prove every at, pool in pools {
    every id, variable in script.variables {
      if names.given[id] == pool.name {
        is_apart(script, pool, variable.home, variable.mentioned_in)
      }
    }
  } by {
    namesake_is_apart(names, script, first + at, pool, id, variable.home, variable.mentioned_in)
  }

  prove every at, pool in pools {
    every other_at, other in pools {
      if other_at != at and other.name == pool.name { not hides(script, other.home, pool) }
    }
  } by {
    namesake_is_apart(
      names,
      script,
      first + at,
      pool,
      first + other_at,
      other.home,
      other.uses.map(use => use.scope),
    )
  }
}

spec fn is_apart(script: Script, pool: Pool, home: Size, mentioned_in: [Size]) -> Bool {
  not hides(script, home, pool)
    and not is_inlined_on_way(script, home, pool)
    and every start in mentioned_in {
      not scopes.looks_through(script.scopes, start, home, pool.home)
    }
}

proof fn namesake_is_apart(
  names: Names,
  script: Script,
  pool_id: Int,
  pool: Pool,
  id: Int,
  home: Size,
  mentioned_in: [Size],
) {
  require knows_pool(names, script, pool_id, pool)
  require 0 <= id < names.variables.size and id != pool_id and names.given[id] == pool.name
  require scopes.covers(script.scopes, names.variables[id].reach, home, mentioned_in)
  claim is_apart(script, pool, home, mentioned_in)

  // Names promises this, since a pool is never kept.
  prove are_apart(names.variables[pool_id].reach, names.variables[id].reach)
}
