// What Python's own parser knows about a script. python.py answers the port, with the modules in
// reader/. They report facts, and leave it to Stet to decide what to change. The modules in
// checker/ judge the result, and share no code with them.
import glue

// An f-string is cut into several tokens, so that each name inside it has its own.
pub type Token = Text where it.size > 0

// A simple statement, such as `x = 1`, or else something that needs a line of its own: the head of
// a block, a decorator or a `#!` line.
pub data Statement { depth: Size, is_simple: Bool, tokens: List<Token> }

// An expression is a lambda or a generator expression, and a comprehension makes a list, a set or a
// dict. Both have local variables but no statements.
// The number is the statement before which a definition can go: the body's first, unless that's a
// docstring or a `__future__` import.
pub type ScopeKind = module(Size) | class | function(Size) | expression | comprehension

pub data Scope {
  kind: ScopeKind,
  name: Text,
  line: Size,
  parent: Size?,
  namesakes_before: Size = 0,  // the scopes that begin earlier, and have the same name and parent
  is_inspected: Bool = false,  // something such as locals() or eval() can see its variables by name
}

// The module is first, and each scope comes after its parent.
pub type Scopes = List<Scope>
  where every id, scope in it {
    if scope.parent is some(parent) { parent < id } else { id == 0 }
  }

pub data Place { statement: Size, token: Size }

// Whether a variable's spelling can matter to the running script, apart from inspection.
pub type Exposure =
  | hidden
  | visible
  | unless_passed(Text)  // a method's self or cls, unless that's among a script's outside words
  | unless_shared(Text)  // a parameter, unless a script can reach the private global of this name

// `home` and `mentioned_in` are positions in the script's scopes. A builtin's home is the module.
pub data Variable {
  spelling: Text,
  home: Size,
  mentioned_in: List<Size>,
  exposure: Exposure,
  places: List<Place>,  // empty if it's visible
}

// The places where one value is written, however it's spelled, and a name could stand in for it.
pub data Literal { uses: List<LiteralUse> }
pub data LiteralUse { place: Place, scope: Size }

// `import lib.gate as g` makes g lead to gate, and `import lib.gate` makes lib lead to it. The
// target may be anything that's imported, as with Shelf in `from shelve import Shelf as Store`.
pub data Alias { name: Text, target: Text }

// The name under which a script imports a tool for inspection, or a tool's module.
pub data Tool { name: Text, line: Size }

pub data Script {
  statements: List<Statement>,
  scopes: Scopes,
  variables: List<Variable>,
  literals: List<Literal>,  // only those that are repeated
  own_globals_are_open: Bool,  // globals(), `import *` or the like can list or set any of them
  outside_words: List<Text>,  // such as _load in `lib._load` or `"_load"`, and self in `f(self=x)`
  whole_modules: Set<Text>,  // such as lib in `dir(lib)`, with other names that may not be modules
  aliases: List<Alias>,
  tools: List<Tool>,
  mentioned_words: Set<Text>,  // such as lib and peek in `from lib import peek` or `lib.peek`
  tool_modules: Set<Text>,  // such as inspect. What's taken straight from one isn't a mention
  loaders: Set<Text>,  // such as run_path, if it imports anything from runpy
  sees_any_global: Bool,  // any script's, as with eval() or sys.modules
  sees_any_variable_at: Size?,  // the first line that can, in any script, as with f_back.f_locals
  has_finalizer: Bool,  // code such as a __del__, which may run while Python clears the globals
  finalizing_classes: Set<Text>,  // such as Shelf, if it imports anything from shelve
  possible_bases: Set<Text>,  // such as Shelf in `class Book(Shelf)` or `Base = lib.Shelf`
  comment_bytes: Size,  // the size of the comments, which the statements leave out
}

// `walk.__doc__` reads through the name walk, if that can only be a builtin, or the script's own
// function or class. A read with no name may be of any docstring, in any script.
pub data DocstringRead { line: Size, through: Text? }

pub data DocstringUse {
  unread: List<Size> = [],  // the lines of the docstrings that the script isn't known to read
  reads: List<DocstringRead> = [],
}

pub data InvalidScript { line: Size?, message: Text }

pub port Python {
  // Describes the script as if it had never had the docstrings that begin on the lines in
  // `dropped`, but with the original's line numbers. No two docstrings can begin on one line.
  read(source: [u8], dropped: [Size]) readonly -> Script fails InvalidScript | glue.LibraryError

  // The script has to be one that `read` accepts.
  docstring_use(source: [u8]) readonly -> DocstringUse fails glue.LibraryError

  // Compiles both, and describes the first difference other than the names of local variables and
  // of pooled literals. Those count too if a keyword could pass them, or their function is
  // inspected. The original has to be one that `read` accepts, and the words are those of the whole
  // run. The docstrings on the lines in `dropped` have to be gone, and no others.
  first_difference(original: [u8], shrunk: Str, outside_words: Set<Text>, dropped: [Size]) readonly
    -> Text? fails glue.LibraryError
}
