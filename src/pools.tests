import ./python { Python }
import ./rename
import ./rewrite { rewritten }

// Also checks that the pools save exactly what they were weighed at, and that each of them pays.
fn with_pools(source: Str) -> Text {
  script = Python.read(source, [])
  given = rename.choose_names(script, Run {})
  statements = rewritten(script, given, [])
  pools = choose_pools(script, given, Run {})
  text = layout.write(rewritten(script, given, pools))
  expect layout.write(statements).size - text.size == pools.sum(pool => pool.saving)
  for left_out in pools {
    others = pools.filter(pool => pool != left_out)
    expect layout.write(rewritten(script, given, others)).size > text.size
  }

  expect Python.first_difference(source, text, Set(), []) is none
  text
}

fn is_unchanged(source: Str) -> Bool { with_pools(source) == source }

test "a literal is named only if that saves at least a byte" {
  expect is_unchanged("def f():g('oak','oak')")
  expect with_pools("def f():g('pine','pine')") == "def f():a='pine';g(a,a)"
  expect is_unchanged("g('spruce','spruce')")
  expect with_pools("g('juniper','juniper')") == "_a='juniper';g(_a,_a)"
}

test "the spaces that a name needs are counted, and so is a new line" {
  expect is_unchanged("def f():return'pine',g('pine')")
  expect is_unchanged("def f():\n if x:g('pine','pine')")
  expect with_pools("def f():\n if x:g('birch','birch')") == "def f():\n a='birch'\n if x:g(a,a)"
}

test "the shortest spelling is used, and the busiest literal gets the first name" {
  expect with_pools(`def f():g('''marsh''',"mar" "sh",'marsh',1_000,1000,1000,1000)`)
    == "def f():a=1000;b='marsh';g(b,b,b,a,a,a,a)"
}

test "functions share a global, unless their own names save more" {
  expect with_pools("def f():g('juniper')\ndef h():g('juniper')")
    == "_a='juniper'\ndef f():g(_a)\ndef h():g(_a)"
  expect with_pools("def f():g(10,10,10,10,10,10)\ndef h():g(10,10,10,10,10,10)")
    == "def f():a=10;g(a,a,a,a,a,a)\ndef h():a=10;g(a,a,a,a,a,a)"
}

test "a pool's name captures nothing, and isn't captured" {
  expect with_pools("def f():g(a,['pine'for item in'pine'],'pine')")
    == "def f():c='pine';g(a,[c for b in c],c)"
  expect with_pools("_a=1\nclass C:_b='juniper','juniper'") == "_c='juniper';_a=1\nclass C:_b=_c,_c"
}

test "a default is evaluated outside its function" {
  expect with_pools("def f(x='juniper'):g('juniper')") == "_a='juniper'\ndef f(x=_a):g(_a)"
}

test "docstrings and future imports stay first" {
  expect with_pools("'Doc';from __future__ import division;g('juniper','juniper')")
    == "'Doc';from __future__ import division;_a='juniper';g(_a,_a)"
  expect with_pools("def f():'pine';g('pine','pine')") == "def f():'pine';a='pine';g(a,a)"
}

test "no name is added where the script could see it" {
  expect is_unchanged("def f():g('juniper','juniper',locals())")
  expect is_unchanged("{each("globals()", "dir()", "from m import*")};g('juniper','juniper')")
  expect with_pools("globals()\ndef f():g('pine','pine')") == "globals()\ndef f():a='pine';g(a,a)"
}

table Value | text: Str {
  number    | "12345"
  fraction  | ".125"
  tree      | "'oak'"
  quoted    | `"""oak"""`
  bytes     | "b'oak'"
  nothing   | "None"
}

table Context | before: Str   | after: Str {
  argument    | "g("          | ")"
  spaced      | "assert "     | " if x else y"
  attribute   | "x = "        | " .real"
  block       | "while "      | ": pass"
  inner       | "lambda: "    | ""
  inner_class | "class C: x=" | ""
}

table Owner  | head: Str             | indent: Str {
  module     | ""                    | ""
  function   | "def f():"            | " "
  documented | "def f():\n 'Doc'"    | " "
  method     | "class C:\n def m():" | "  "
}

test "savings are exact in any surroundings" (parts: List<(Owner, List<(Context, Value)>)>) {
  set_time_limit(120s)
  var source = ""
  for (owner, lines) in parts {
    source.add("{owner.head}\n")
    for (context, value) in lines {
      source.add("{owner.indent}{context.before}{value.text}{context.after}\n")
    }

    source.add("{owner.indent}pass\n")
  }

  _ = with_pools(source)
}
