// What Python's own parser knows about a script. python.py answers the port, with the modules in
// reader/. They report facts, and leave it to Stet to decide what to change.

pub data Token { text: Text } where text.size > 0

// A simple statement, such as `x = 1`, or else something that needs a line of its own: the head of
// a block, a decorator or a `#!` line.
pub data Statement { depth: Size, is_simple: Bool, tokens: List<Token> }

pub data Script {
  statements: List<Statement>,
  comment_bytes: Size,  // the size of the comments, which the statements leave out
}

pub data InvalidScript { line: Size?, message: Text }

pub port Python {
  read(source: [u8]) readonly -> Script fails InvalidScript
}
