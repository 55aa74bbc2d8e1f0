// How long layout.write's text is, and how that changes with a new token or a new statement. This
// is only for proofs.
import ./layout { needs_space }
import ./python { Place, Statement, Token }

pub spec fn text_size(statements: [Statement]) -> Int {
  statements.sum(statement => line_size(statement.tokens, statement.tokens.size)) + gaps(statements)
}

// The size of the first `count` tokens, with their spaces.
pub spec fn line_size(tokens: [Token], count: Int) -> Int {
  if not 0 < count <= tokens.size { return 0 }
  before = if count > 1 { space(tokens[count - 2], tokens[count - 1]) } else { 0 }
  line_size(tokens, count - 1) + before + tokens[count - 1].size
}

pub spec fn space(left: Token, right: Token) -> Int {
  opaque

  if needs_space(left, right) { 1 } else { 0 }
}

// The size of all the separators.
pub spec fn gaps(statements: [Statement]) -> Int {
  if statements.size < 2 { return 0 }
  gap(statements[0], statements[1], fits(statements[1].depth, statements[1..]))
    + gaps(statements[1..])
}

pub spec fn gap(previous: Statement, next: Statement, does_fit: Bool) -> Int {
  if previous.is_simple and next.is_simple and previous.depth == next.depth { return 1 }
  if previous.depth < next.depth and does_fit { 0 } else { 1 + next.depth }
}

// Says whether there are only simple statements until the block at `depth` ends.
pub spec fn fits(depth: Int, rest: [Statement]) -> Bool {
  if rest.size == 0 or rest[0].depth < depth { return true }
  rest[0].is_simple and fits(depth, rest[1..])
}

// The size that `token` would have at a position, with its spaces.
pub spec fn width_at(tokens: [Token], at: Int, token: Token) -> Int {
  before = if 0 < at <= tokens.size { space(tokens[at - 1], token) } else { 0 }
  after = if 0 <= at < tokens.size - 1 { space(token, tokens[at + 1]) } else { 0 }
  before + token.size + after
}

pub spec fn saved_at(statements: [Statement], place: Place, token: Token) -> Int {
  statement = statements.get(place.statement) else return 0
  written = statement.tokens.get(place.token) else return 0
  width_at(statement.tokens, place.token, written) - width_at(statement.tokens, place.token, token)
}

// The separator that a new simple statement adds just before the one at `at`.
pub spec fn new_gap(statements: [Statement], at: Int) -> Int {
  next = statements.get(at) else return 0
  follows_simple =
    at > 0 and statements[at - 1].is_simple and statements[at - 1].depth == next.depth
  if next.is_simple or follows_simple { 1 } else { 1 + next.depth }
}

// Says whether two scripts differ at most in the text of their tokens.
pub spec fn have_same_shape(statements: [Statement], others: [Statement]) -> Bool {
  statements.size == others.size and every at, statement in statements {
    statement.depth == others[at].depth
      and statement.is_simple == others[at].is_simple
      and statement.tokens.size == others[at].tokens.size
  }
}

pub proof fn replacing_a_token(tokens: [Token], at: Int, token: Token, count: Int) {
  require 0 <= at < tokens.size and 0 <= count <= tokens.size
  claim line_size(tokens.with_item_at(at, token), count)
    == line_size(tokens, count)
      + if count <= at {
        0
      } else {
        width_at(tokens[..count], at, token) - width_at(tokens[..count], at, tokens[at])
      }

  if count > 0 { replacing_a_token(tokens, at, token, count - 1) }
}

pub proof fn gaps_go_by_shape(statements: [Statement], others: [Statement]) {
  require have_same_shape(statements, others)
  claim gaps(statements) == gaps(others)
  claim every depth: Int { fits(depth, statements) == fits(depth, others) }

  if statements.size > 0 { gaps_go_by_shape(statements[1..], others[1..]) }
}

pub proof fn inserting_a_statement(before: [Statement], added: Statement, after: [Statement]) {
  require after.size > 0 and added.is_simple and added.depth == after[0].depth
  claim gaps(before + [added] + after)
    == gaps(before + after) + new_gap(before + after, before.size)
  claim every depth: Int {
    fits(depth, before + [added] + after) == fits(depth, before + after)
  }

  if before.size > 0 { inserting_a_statement(before[1..], added, after) }
}
