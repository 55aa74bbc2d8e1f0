// The terms that carry a pool's saving and its reach from one proof to the next.
part of pools

// Says whether each pool's saving is what it saves on top of those before it, and is above zero.
pub spec fn are_weighed(statements: [Statement], pools: [Pool]) -> Bool {
  pool = pools.last() else return true
  earlier = pools[..pools.size - 1]
  are_weighed(statements, earlier) and pays(statements, earlier, pool)
}

spec fn pays(statements: [Statement], earlier: [Pool], pool: Pool) -> Bool {
  pool.start < statements.size
    and pool.saving > 0
    and pool.saving
      == saved_at_uses(statements, pool.uses, pool.name)
        - definition_cost(statements, earlier, pool)
}

pub spec fn saved_at_uses(statements: [Statement], uses: [LiteralUse], name: Token) -> Int {
  uses.sum(use => sizes.saved_at(statements, use.place, name))
}

pub spec fn definition_cost(statements: [Statement], earlier: [Pool], pool: Pool) -> Int {
  is_first = not earlier.any(other => other.start == pool.start)
  pool.name.size
    + 1
    + pool.literal.size
    + if is_first { sizes.new_gap(statements, pool.start) } else { 1 }
}

spec fn knows_pool(names: Names, script: Script, id: Int, pool: Pool) -> Bool {
  0 <= id < names.variables.size
    and not names.variables[id].is_kept
    and names.given[id] == pool.name
    and scopes.covers(
      script.scopes,
      names.variables[id].reach,
      pool.home,
      pool.uses.map(use => use.scope),
    )
}
