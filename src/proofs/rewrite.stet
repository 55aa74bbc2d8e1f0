// Why the pools' definitions take exactly the bytes that they were weighed at.
part of rewrite

// The cost of the definitions that go before the first `count` statements.
spec fn cost_before(statements: [Statement], chosen: [Pool], count: Int) -> Int {
  claim if count <= 0 { result == 0 }

  pool = chosen.last() else return 0
  earlier = chosen[..chosen.size - 1]
  own = if pool.start < count { pools.definition_cost(statements, earlier, pool) } else { 0 }
  cost_before(statements, earlier, count) + own
}

proof fn earlier_are_weighed(statements: [Statement], chosen: [Pool], count: Int) {
  require pools.are_weighed(statements, chosen) and 0 <= count <= chosen.size
  claim pools.are_weighed(statements, chosen[..count])

  if count < chosen.size {
    earlier_are_weighed(statements, chosen[..chosen.size - 1], count)
  }
}

proof fn savings_add_up(statements: [Statement], chosen: [Pool]) {
  require pools.are_weighed(statements, chosen)
  claim chosen.sum(pool => pool.saving)
    == saved_by_pools(statements, chosen) - cost_before(statements, chosen, statements.size)

  if chosen.size > 0 { savings_add_up(statements, chosen[..chosen.size - 1]) }
}

proof fn defining_pools(
  statements: [Statement],
  original: [Statement],
  chosen: [Pool],
  count: Int,
  rest: [Statement],
) {
  require sizes.have_same_shape(statements, original) and 0 <= count <= statements.size
  claim text_size(defined(statements, chosen, count) + rest)
    == text_size(statements[..count] + rest) + cost_before(original, chosen, count)

  if count > 0 {
    last = statements[count - 1]
    added = definitions_at(chosen, count - 1, last.depth)
    defining_pools(statements, original, chosen, count - 1, added + [last] + rest)
    defining_pools_at(statements, original, chosen, count - 1, rest)
  }
}

proof fn defining_pools_at(
  statements: [Statement],
  original: [Statement],
  chosen: [Pool],
  at: Int,
  rest: [Statement],
) {
  require sizes.have_same_shape(statements, original) and 0 <= at < statements.size
  claim text_size(
    statements[..at] + definitions_at(chosen, at, statements[at].depth) + ([statements[at]] + rest)
  )
    == text_size(statements[..at + 1] + rest)
      + cost_before(original, chosen, at + 1)
      - cost_before(original, chosen, at)

  depth = statements[at].depth
  after = [statements[at]] + rest
  if chosen.last() is some(pool) {
    earlier = chosen[..chosen.size - 1]
    defining_pools_at(statements, original, earlier, at, rest)
    added = definitions_at(earlier, at, depth)
    prove chosen == earlier + [pool]
    if pool.start == at {
      before = statements[..at] + added
      prove definitions_at(chosen, at, depth) == added + [definition(pool, depth)]
      prove statements[..at] + definitions_at(chosen, at, depth) + after
        == before + [definition(pool, depth)] + after
      sizes.inserting_a_statement(before, definition(pool, depth), after)
      prove sizes.line_size(definition(pool, depth).tokens, 3)
        == pool.name.size + 1 + pool.literal.size
      prove (added.size > 0) == earlier.any(other => other.start == at)
      prove sizes.new_gap(before + after, before.size)
        == if added.size > 0 { 1 } else { sizes.new_gap(original, at) }
    } else {
      prove definitions_at(chosen, at, depth) == added
    }
  } else {
    prove statements[..at] + definitions_at(chosen, at, depth) + after
      == statements[..at + 1] + rest
  }
}
