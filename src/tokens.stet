// Replaces some of a script's tokens, and leaves the rest as they were.
import ./python { Place, Statement, Token }
import ./sizes { have_same_shape, saved_at, text_size }

pub data Replacement { place: Place, token: Token }

pub fn token_at(statements: [Statement], place: Place) -> Str {
  statements[place.statement].tokens[place.token]
}

pub spec fn has_place(statements: [Statement], place: Place) -> Bool {
  place.statement < statements.size and place.token < statements[place.statement].tokens.size
}

pub spec fn holds(statements: [Statement], place: Place, token: Str) -> Bool {
  has_place(statements, place) and statements[place.statement].tokens[place.token] == token
}

pub fn replaced(original: [Statement], replacements: [Replacement]) -> List<Statement> {
  claim have_same_shape(result, original)
  claim every each in replacements { holds(result, each.place, each.token) }
  claim every place: Place {
    if has_place(original, place) and not replacements.any(each => each.place == place) {
      holds(result, place, token_at(original, place))
    }
  }

  claim text_size(result) == text_size(original) - saved_by(original, replacements)

  var statements: List<Statement> = copy original, written = Set<Place>()
  for at, each in replacements {
    // No token is added or removed, so every place stays where it was.
    invariant have_same_shape(statements, original)
    invariant text_size(statements) == text_size(original) - saved_by(original, replacements[..at])
    invariant every done in replacements[..at] {
      written.has(done.place) and holds(statements, done.place, done.token)
    }

    invariant every place: Place {
      if has_place(original, place) and not written.has(place) {
        holds(statements, place, token_at(original, place))
      }
    }

    place = each.place
    if touches(written, place) {
      panic("Python has another token between any two names or literals")
    }

    written.add(place)

    spec before = statements
    statements[place.statement].tokens[place.token] = each.token

    spec line = before[place.statement].tokens
    prove every near in max(place.token - 1, 0)..min(place.token + 2, line.size) {
      holds(before, Place { ..place, token: near }, original[place.statement].tokens[near])
    }

    prove saved_at(before, place, each.token) == saved_at(original, place, each.token)
    proof sizes.replacing_a_token(line, place.token, each.token, line.size)
    proof sizes.gaps_go_by_shape(statements, before)
    prove text_size(statements) == text_size(before) - saved_at(before, place, each.token)
  }

  statements
}

pub spec fn saved_by(original: [Statement], replacements: [Replacement]) -> Int {
  replacements.sum(each => saved_at(original, each.place, each.token))
}

// A token's spaces depend on its neighbors, so savings only add up if those stay as they were.
fn touches(written: Set<Place>, place: Place) -> Bool {
  written.has(place)
    or written.has(Place { ..place, token: place.token + 1 })
    or (place.token > 0 and written.has(Place { ..place, token: place.token - 1 }))
}
