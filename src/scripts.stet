// A script just as it was written, and as it's to be shrunk.
import glue
import ./layout
import ./modules { Module }
import ./python { DocstringUse, InvalidScript, Python, Script }

pub type Original {
  pub readonly module: Module,
  pub readonly source: List<u8>,
  pub readonly script: Script,
  pub readonly docstring_use: DocstringUse,  // empty unless they're to be dropped
}

// `name` is its path on the post, such as signs/board.py.
pub fn Original.read(name: Str, source: [u8], drops_docstrings: Bool = false) -> Original {
  claim if succeeds { result.module == Module.at(name) and result.source == source }

  ask_python(() => Original {
    module: Module.at(name),
    source,
    script: Python.read(source, []),
    docstring_use: if drops_docstrings { Python.docstring_use(source) } else { DocstringUse {} },
  })
}

pub spec fn Original.reads_any_docstring(self) -> Bool {
  any read in @docstring_use.reads { read.through is none }
}

// Returns the first line at which a script could read any docstring in its run. Another script that
// mentions a function or a class could put something else in its place.
pub fn line_that_keeps_docstrings(original: Original, originals: [Original]) -> Size? {
  claim if original.reads_any_docstring() { result is not none }

  unknown = original.docstring_use.reads.filter(read => {
    name = read.through else return true
    originals.any(
      other => other.script.mentioned_words.has(name) and other.module != original.module
    )
  })

  unknown.map(read => read.line).min()
}

// An original, less any docstrings that have been dropped.
pub type Draft {
  pub readonly module: Module,
  pub readonly source: List<u8>,  // the original's
  pub readonly script: Script,
  pub readonly dropped: List<Size> = [],  // the lines where the dropped docstrings began
  pub readonly docstring_bytes: Int = 0,  // how much shorter dropping them made the text
}

pub fn Draft.whole(take original: Original) -> Draft {
  claim result.module == original.module and result.source == original.source
  claim result.dropped.is_empty()

  Original { module, source, script, .. } = take original
  Draft { module, source, script }
}

// Keeps just the docstrings that the script reads itself.
pub fn Draft.without_docstrings(take original: Original) -> Draft {
  claim if succeeds {
    result.module == original.module and result.source == original.source
  }

  claim if succeeds { result.dropped == original.docstring_use.unread }

  if original.docstring_use.unread.is_empty() { return Draft.whole(original) }
  Original { module, source, script: whole, docstring_use } = take original
  script = ask_python(() => Python.read(source, docstring_use.unread))
  docstring_bytes = layout.write(whole.statements).size - layout.write(script.statements).size
  Draft { module, source, script, dropped: docstring_use.unread, docstring_bytes }
}

// A script that trips up the Python side is reported as an invalid one is.
fn ask_python<T>(question: fn() -> T fails InvalidScript | glue.LibraryError) -> T {
  question() catch glue.LibraryError(error) {
    fail InvalidScript { line: none, message: "Python couldn't read it: {error.message}" }
  }
}
