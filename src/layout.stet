// Writes statements with as little space as Python allows.
import ./python { Place, Statement, Token }
import ./sizes

pub fn write(statements: [Statement]) -> Text {
  // Apart from spaces, line breaks and semicolons, the text is just the tokens, in order.
  claim ink(result.bytes) == statements.flat_map(statement => tokens_ink(statement.tokens))
  claim result.size == sizes.text_size(statements)

  var text = ""
  for at, statement in statements {
    invariant ink(text.bytes) == statements[..at].flat_map(done => tokens_ink(done.tokens))
    invariant text.size + sizes.gaps(statements[max(at - 1, 0)..])
      == statements[..at].sum(done => sizes.line_size(done.tokens, done.tokens.size))
        + sizes.gaps(statements)

    if at > 0 { text.add(separator(statements[at - 1], statements[at..])) }
    spec earlier = text
    for position, token in statement.tokens {
      invariant ink(text.bytes) == ink(earlier.bytes) + tokens_ink(statement.tokens[..position])
      invariant text.size == earlier.size + sizes.line_size(statement.tokens, position)

      if position > 0 and needs_space(statement.tokens[position - 1], token) { text.push(' ') }

      text.add(token)
    }
  }

  text
}

spec fn ink(bytes: [u8]) -> [u8] { bytes.filter(byte => byte is not ' ' | '\n' | ';') }

spec fn tokens_ink(tokens: [Token]) -> [u8] { tokens.flat_map(token => ink(token.bytes)) }

// Returns the bytes that `token` would take at a place, with any spaces that it needs there.
pub fn width(statements: [Statement], place: Place, token: Token) -> Int {
  claim result == sizes.width_at(statements[place.statement].tokens, place.token, token)

  tokens = statements[place.statement].tokens
  space_before = tokens.get(place.token - 1) is some(left) and needs_space(left, token)
  space_after = tokens.get(place.token + 1) is some(right) and needs_space(token, right)
  token.size + [space_before, space_after].count(is_needed => is_needed)
}

// Returns the bytes of separator that a new simple statement would add, just before this one.
pub fn added_gap(statements: [Statement], at: Size) -> Int {
  claim at < statements.size and result == sizes.new_gap(statements, at)

  next = statements[at]
  follows_simple =
    statements.get(at - 1) is some(previous) and previous.is_simple and previous.depth == next.depth
  if next.is_simple or follows_simple { ";".size } else { "\n".size + next.depth }
}

// Returns what goes between `previous` and the first of `rest`.
fn separator(previous: Statement, rest: [Statement]) -> Text {
  claim ink(result.bytes).size == 0
  claim result.size == sizes.gap(previous, rest[0], sizes.fits(rest[0].depth, rest))

  next = rest[0]
  if previous.is_simple and next.is_simple and previous.depth == next.depth { return ";" }
  if previous.depth < next.depth and fits_beside_its_head(rest) { return "" }
  "\n" + " ".repeat(next.depth)
}

// Says whether the block that `rest` begins with has only simple statements.
fn fits_beside_its_head(rest: [Statement]) -> Bool {
  claim result == sizes.fits(rest[0].depth, rest)

  depth = rest[0].depth
  end = rest.first_where(each => each.depth < depth or not each.is_simple) else return true
  end.depth < depth
}

// Says whether two tokens would be read differently with nothing between them.
pub fn needs_space(left: Str, right: Str) -> Bool {
  require left.size > 0 and right.size > 0

  if is_number(left) { return is_word_byte(right[0]) or right[0] == '.' }
  is_word_byte(left[left.size - 1]) and is_word_byte(right[0])
}

fn is_number(token: Str) -> Bool {
  token.trim_prefix(".").get(0) is some(first) and first.is_digit()
}

fn is_word_byte(byte: u8) -> Bool {
  byte.is_letter() or byte.is_digit() or byte == '_' or byte >= 0x80
}
