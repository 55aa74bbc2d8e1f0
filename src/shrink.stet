// Takes one script through the steps, and counts what each of them saves.
import ./layout
import ./names { Names }
import ./pools { Pool }
import ./python { Python, Script }
import ./rename
import ./rewrite { rewritten }
import ./run { Run }
import ./scopes
import ./scripts { Draft }

pub data Savings {
  comments: Int = 0,
  spacing: Int = 0,
  docstrings: Int = 0,
  names: Int = 0,
  literals: Int = 0,
}

// A short name, and the variable or the literal that it stands for. `line` is where its scope
// begins in the original.
pub data ShortName { scope: Text, line: Size, name: Text, original: Text }

pub type Shrunk {
  pub readonly original_size: Size,
  pub readonly bytes: List<u8>,
  pub readonly savings: Savings,
  pub readonly short_names: List<ShortName>,
}
  // The output is never longer than the input, and the savings add up to the difference.
  claim @bytes.size <= @original_size
  claim @savings.comments
      + @savings.spacing
      + @savings.docstrings
      + @savings.names
      + @savings.literals
    == @original_size - @bytes.size

// This is a bug in the shrinker, and not in the script.
pub data FailedCheck { difference: Text }

pub fn shrink(draft: Draft, run: Run) -> Shrunk {
  claim if succeeds { result.original_size == draft.source.size }

  // The output is the original, or else the script with the chosen names written into it.
  claim if succeeds {
    result.bytes == draft.source or result.bytes == shrunk_text(draft.script, run).bytes
  }

  // Any output but the original itself has passed the check.
  claim if succeeds {
    result.bytes == draft.source
      or any Python.first_difference(before, after, words, dropped) returned none {
        before == draft.source
          and after.bytes == result.bytes
          and identical(words, run.outside_words)
          and dropped == draft.dropped
      }
  }

  Draft { source, script, dropped, docstring_bytes, .. } = draft
  compact = layout.write(script.statements)

  chosen_names = rename.choose_names(script, run)
  renamed = layout.write(rewritten(script, chosen_names, []))

  chosen_pools = pools.choose_pools(script, chosen_names, run)
  text = layout.write(rewritten(script, chosen_names, chosen_pools))

  // A script can grow by being converted to UTF-8, or by gaining the space in `1if`.
  if text.size >= source.size { return unchanged(source) }

  if Python.first_difference(source, text, run.outside_words, dropped) is some(difference) {
    fail FailedCheck { difference }
  }

  savings = Savings {
    comments: script.comment_bytes,
    spacing: source.size - script.comment_bytes - (compact.size + docstring_bytes),
    docstrings: docstring_bytes,
    names: compact.size - renamed.size,
    literals: renamed.size - text.size,
  }

  short_names = list_short_names(script, chosen_names, chosen_pools)
  Shrunk { original_size: source.size, bytes: text.into_bytes(), savings, short_names }
}

pub fn unchanged(bytes: [u8]) -> Shrunk {
  claim result.bytes == bytes and result.original_size == bytes.size

  Shrunk { original_size: bytes.size, bytes, savings: Savings {}, short_names: [] }
}

spec fn shrunk_text(script: Script, run: Run) -> Text {
  chosen = rename.choose_names(script, run)
  layout.write(rewritten(script, chosen, pools.choose_pools(script, chosen, run)))
}

fn list_short_names(script: Script, chosen_names: Names, chosen_pools: [Pool]) -> List<ShortName> {
  var list = chosen_pools.map(pool => short_name(script, pool.home, pool.name, pool.literal))
  for id, variable in script.variables {
    name = chosen_names.given[id]
    if name != variable.spelling {
      list.push(short_name(script, variable.home, name, variable.spelling))
    }
  }

  list.sorted_by(each => (each.line, each.scope[..], each.name.size, each.name[..]))
}

fn short_name(script: Script, home: Size, name: Str, original: Str) -> ShortName {
  scope = scopes.full_name(script.scopes, home)
  ShortName { scope, line: script.scopes[home].line, name, original }
}
