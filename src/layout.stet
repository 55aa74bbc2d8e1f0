// Writes statements with as little space as Python allows.
import ./python { Statement }

pub fn write(statements: [Statement]) -> Text {
  var text = ""
  for at, statement in statements {
    if at > 0 { text.add(separator(statements[at - 1], statements[at..])) }
    for position, token in statement.tokens {
      if position > 0 and needs_space(statement.tokens[position - 1], token) { text.push(' ') }

      text.add(token)
    }
  }

  text
}

// Returns what goes between `previous` and the first of `rest`.
fn separator(previous: Statement, rest: [Statement]) -> Text {
  next = rest[0]
  if previous.is_simple and next.is_simple and previous.depth == next.depth { return ";" }
  if previous.depth < next.depth and fits_beside_its_head(rest) { return "" }
  "\n" + " ".repeat(next.depth)
}

// Says whether the block that `rest` begins with has only simple statements.
fn fits_beside_its_head(rest: [Statement]) -> Bool {
  depth = rest[0].depth
  end = rest.first_where(each => each.depth < depth or not each.is_simple) else return true
  end.depth < depth
}

// Says whether two tokens would be read differently with nothing between them.
fn needs_space(left: Str, right: Str) -> Bool {
  require left.size > 0 and right.size > 0

  if is_number(left) { return is_word_byte(right[0]) or right[0] == '.' }
  is_word_byte(left[left.size - 1]) and is_word_byte(right[0])
}

fn is_number(token: Str) -> Bool {
  token.trim_prefix(".").get(0) is some(first) and first.is_digit()
}

fn is_word_byte(byte: u8) -> Bool {
  byte.is_letter() or byte.is_digit() or byte == '_' or byte >= 0x80
}
