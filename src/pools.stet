// Names a repeated literal once, wherever that saves bytes.
part proofs/pools

import ./layout
import ./names { Names, Site, are_apart }
import ./python { LiteralUse, Script, Statement, Token }
import ./rename
import ./run { Run }
import ./scopes
import ./sizes
import ./tokens { token_at }

const module_scope = 0

// A definition such as `a="trail"` at the top of its home, and the uses that it replaces.
pub data Pool {
  name: Token,
  literal: Token,
  home: Size,
  start: Size,  // the statement that its definition goes before
  uses: List<LiteralUse>,
  saving: Int,  // in bytes, after paying for the definition
}

// Holds the pools that have been chosen so far.
type Planner {
  script: read Script,
  run: read Run,
  names: Names,  // the variables', and then the pools'
  pools: List<Pool>,
  starts: Set<Size>,
}
  claim rename.knows_variables(@names, @script)
  claim @names.variables.size == @script.variables.size + @pools.size
  claim every at, pool in @pools {
    knows_pool(@names, @script, @script.variables.size + at, pool)
  }
  claim every word in @run.outside_words { @names.is_taken(:scope(module_scope), word) }
  claim every pool in @pools { is_private(pool, @run) }
  claim every pool in @pools { is_out_of_sight(@script, @run, pool.home, pool.uses) }
  claim every pool in @pools { stands_for_a_literal(@script, pool) }
  claim every start: Size {
    @starts.has(start) == @pools.any(pool => pool.start == start)
  }
  claim every start in @starts { start < @script.statements.size }
  claim are_weighed(@script.statements, @pools)

// The busiest literals go first, and take the shortest names that the variables have left.
pub fn choose_pools(script: Script, take names: Names, run: Run) -> List<Pool> {
  proved require names.given.size == script.variables.size and rename.knows_variables(names, script)
  claim every pool in result { is_out_of_sight(script, run, pool.home, pool.uses) }
  claim every pool in result { stands_for_a_literal(script, pool) }
  claim are_weighed(script.statements, result)
  claim every pool in result { is_private(pool, run) }

  // No variable captures a pool's name, and no pool captures a variable's.
  claim every pool in result {
    every id, variable in script.variables {
      if (old names).given[id] == pool.name {
        not hides(script, variable.home, pool) and every start in variable.mentioned_in {
          not scopes.looks_through(script.scopes, start, variable.home, pool.home)
        }
      }
    }
  }

  // No pool enters a scope where Python 3.12 has put a comprehension's variable of its name.
  claim every pool in result {
    every id, variable in script.variables {
      if (old names).given[id] == pool.name { not is_inlined_on_way(script, variable.home, pool) }
    }
  }

  // No pool captures another's name.
  claim every at, pool in result {
    every other_at, other in result {
      if other_at != at and other.name == pool.name { not hides(script, other.home, pool) }
    }
  }

  if run.all_variables_are_open { return [] }

  // Another script could read or set a global of any of these names, as in `gate._a = 1`.
  for word in run.outside_words { names.reserve(module_scope, word) }

  var planner = Planner { script, run, names, pools: [], starts: Set() }
  for literal in script.literals.sorted_by(literal => -literal.uses.size) {
    uses = literal.uses.filter(use => not scopes.is_left_alone(script.scopes, use.scope))
    for pool in planner.best_pools(uses) { planner.add(pool.home, pool.uses) }
  }

  proof pools_are_apart(planner)
  planner.pools
}

// Weighs one global name against a local name in each function, which is shorter but is defined
// more often.
fn Planner.best_pools(self, uses: [LiteralUse]) -> List<Pool> {
  proved require not @run.all_variables_are_open
  proved require every use in uses { not scopes.is_in_inspector(@script.scopes, use.scope) }
  claim every pool in result { is_out_of_sight(@script, @run, pool.home, pool.uses) }
  claim every pool in result {
    every use in pool.uses { uses.has(use) }
  }

  var locals = List<Pool>()
  for home, group in uses.group_by(use => scopes.outermost_function(@script.scopes, use.scope)) {
    // Each pool takes only uses of this literal.
    invariant every pool in locals {
      every use in pool.uses { uses.has(use) }
    }

    invariant every pool in locals { is_out_of_sight(@script, @run, pool.home, pool.uses) }

    prove uses.has(group[0]) and scopes.outermost_function(@script.scopes, group[0].scope) == home
    if home is some(function) and @paying_pool(function, group) is some(pool) { locals.push(pool) }
  }

  if @script.own_globals_are_open or @run.all_globals_are_open or @run.has_finalizer {
    return locals
  }

  global = @paying_pool(module_scope, uses) else return locals
  if global.saving > locals.sum(pool => pool.saving) { [global] } else { locals }
}

// Returns none if the pool wouldn't make the script shorter.
fn Planner.paying_pool(self, home: Size, uses: [LiteralUse]) -> Pool? {
  claim if result is some(pool) { pool.home == home and pool.uses == uses }
  claim if result is some(pool) {
    pays(@script.statements, @pools, pool) and is_defined_well(@script, pool)
  }

  claim if result is some(pool) {
    pool.name.starts_with(prefix(home)) and @names.is_free(pool.name, @reach(home, uses))
  }

  if uses.size < 2 { return none }
  statements = @script.statements
  literal = try uses.map(use => token_at(statements, use.place)).min_by(token => token.size)
  name = @names.shortest_free(prefix(home), @reach(home, uses))

  var saved = 0
  for at, use in uses {
    invariant saved == saved_at_uses(statements, uses[..at], name)

    saved += layout.width(statements, use.place, token_at(statements, use.place))
      - layout.width(statements, use.place, name)
  }

  // After another definition, it only takes a semicolon.
  start = body_start(@script, home)
  gap = if @starts.has(start) { 1 } else { layout.added_gap(statements, start) }
  saving = saved - (name.size + "=".size + literal.size + gap)
  if saving > 0 { Pool { name, literal, home, start, uses, saving } } else { none }
}

// Weighs the pool again, so that its name and its saving don't depend on when it was proposed.
fn Planner.add(edit self, home: Size, uses: [LiteralUse]) {
  proved require is_out_of_sight(@script, @run, home, uses) and have_one_value(@script, uses)
  claim identical(@script, old @script) and identical(@run, old @run)
  claim (old @names.given).is_prefix_of(@names.given)

  pool = @paying_pool(home, uses) else return
  @names.add(prefix(home), pool.name, @reach(home, uses))
  @starts.add(pool.start)
  @pools.push(pool)
}

// The underscore keeps a global out of what `from script import *` hands to another script.
fn prefix(home: Size) -> Str {
  if home == module_scope { "_" } else { "" }
}

fn Planner.reach(self, home: Size, uses: [LiteralUse]) -> List<Site> {
  scopes.reach(@script.scopes, home, uses.map(use => use.scope))
}

fn body_start(script: Script, home: Size) -> Size {
  match script.scopes[home].kind {
    :module(start) | :function(start) => start
    :class | :expression | :comprehension => panic("a pool's home is the module or a function")
  }
}

// A pool's uses all have one value, and it's defined as one of them is spelled, at its home's
// start.
spec fn stands_for_a_literal(script: Script, pool: Pool) -> Bool {
  have_one_value(script, pool.uses) and is_defined_well(script, pool)
}

spec fn have_one_value(script: Script, uses: [LiteralUse]) -> Bool {
  any literal in script.literals {
    every use in uses { literal.uses.has(use) }
  }
}

spec fn is_defined_well(script: Script, pool: Pool) -> Bool {
  home = script.scopes.get(pool.home) else return false
  (home.kind == :module(pool.start) or home.kind == :function(pool.start))
    and any use in pool.uses { tokens.holds(script.statements, use.place, pool.literal) }
}

// A global pool's name isn't public, and no script in the run has it as an outside word.
spec fn is_private(pool: Pool, run: Run) -> Bool {
  pool.home != module_scope or (pool.name.starts_with("_") and not run.outside_words.has(pool.name))
}

// Says whether Python would meet a name in `scope` before it finds the pool, or in the same place.
spec fn hides(script: Script, scope: Size, pool: Pool) -> Bool {
  scope == pool.home or any use in pool.uses {
    scopes.looks_through(script.scopes, use.scope, pool.home, scope)
  }
}

spec fn is_inlined_on_way(script: Script, scope: Size, pool: Pool) -> Bool {
  any use in pool.uses {
    any host: Size {
      scopes.enters(script.scopes, use.scope, pool.home, host)
        and scopes.is_inlined_in(script.scopes, scope, host)
    }
  }
}

// No pool is used or defined in a function that's inspected, or in any scope inside one. And
// there's no global pool if this script or another can list or set any of its globals, or
// could use the pool after Python has cleared it.
pub spec fn is_out_of_sight(script: Script, run: Run, home: Size, uses: [LiteralUse]) -> Bool {
  (every use in uses { not scopes.is_in_inspector(script.scopes, use.scope) })
    and not scopes.is_in_inspector(script.scopes, home)
    and not run.all_variables_are_open
    and not (home == module_scope and (script.own_globals_are_open or run.all_globals_are_open))
    and not (home == module_scope and run.has_finalizer)
}
