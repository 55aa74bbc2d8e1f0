// Replaces some of a script's tokens, and leaves the rest as they were.
import ./python { Place, Statement, Token }

pub data Replacement { place: Place, token: Token }

pub fn token_at(statements: [Statement], place: Place) -> Str {
  statements[place.statement].tokens[place.token]
}

pub spec fn has_place(statements: [Statement], place: Place) -> Bool {
  place.statement < statements.size and place.token < statements[place.statement].tokens.size
}

pub spec fn holds(statements: [Statement], place: Place, token: Str) -> Bool {
  has_place(statements, place) and statements[place.statement].tokens[place.token] == token
}

// Says whether two scripts differ at most in the text of their tokens.
pub spec fn have_same_shape(statements: [Statement], others: [Statement]) -> Bool {
  statements.size == others.size and every at, statement in statements {
    statement.depth == others[at].depth
      and statement.is_simple == others[at].is_simple
      and statement.tokens.size == others[at].tokens.size
  }
}

pub fn replaced(original: [Statement], replacements: [Replacement]) -> List<Statement> {
  claim have_same_shape(result, original)
  claim every each in replacements { holds(result, each.place, each.token) }
  claim every place: Place {
    if has_place(original, place) and not replacements.any(each => each.place == place) {
      holds(result, place, token_at(original, place))
    }
  }

  var statements: List<Statement> = copy original, written = Set<Place>()
  for at, each in replacements {
    invariant have_same_shape(statements, original)
    invariant every done in replacements[..at] {
      written.has(done.place) and holds(statements, done.place, done.token)
    }

    invariant every place in written { replacements[..at].any(done => done.place == place) }
    invariant every place: Place {
      if has_place(original, place) and not written.has(place) {
        holds(statements, place, token_at(original, place))
      }
    }

    place = each.place
    if written.has(place) { panic("a token is only one name or literal") }
    written.add(place)
    statements[place.statement].tokens[place.token] = each.token
  }

  statements
}
