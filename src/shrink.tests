fn shrink_alone(source: [u8]) -> Shrunk {
  original = Original.read(source)
  shrink(original, all_outside_words([original]))
}

test "each step's savings are counted" {
  shrunk = shrink_alone("def f():\n    miles = 'pine', 'pine'  # one\n")
  expect shrunk.bytes == "def f():b='pine';a=b,b".bytes
  expect shrunk.savings == Savings { comments: 5, spacing: 11, names: 4, literals: 1 }
}

test "a script that wouldn't get shorter is kept as it is" {
  latin_1 = concat(["#coding:l1\nx='", List.filled(40, u8(0xe9)), "'"])
  for source in [latin_1, concat(["x=1if y else 2"]), concat([""])] {
    shrunk = shrink_alone(source)
    expect shrunk.bytes == source and shrunk.savings == Savings {}
  }
}

test "an output that fails its check is refused" {
  Python.first_difference.answer_next(some("it differs at line 1"))
  expect shrink_alone("x = 1") fails FailedCheck { difference: "it differs at line 1" }
}

// Gives the script a comment, so that it gets shorter and is checked.
fn text_of(source: Str) -> Text { shrink_alone("{source}#").bytes.utf8_lossy() }

test "a class that reads a name before setting it doesn't get a pool" {
  reader = each("_a=_a", "_a+=1")
  expect text_of("g('juniper','juniper')\nclass C:{reader}")
    == "_b='juniper';g(_b,_b)\nclass C:{reader}"
}

test "a class that reads a private function before setting its name may pass it on" {
  source = "def _f(km):pass\n_f(1)\nclass C:go=_f;_f=1\nC.go(km=1)"
  expect text_of(source) == source
}

test "a local keeps a name that means something to a class inside its function" {
  source = each(
    "def f():\n __class__=1\n class C:m=lambda:__class__",
    "def f():\n __qualname__=1\n class C:x=__qualname__",
    "class C:\n def m(a):super=g;super()",
  )

  expect text_of(source) == source
}

test "scopes that share a name are numbered in the order that they're written" {
  shrunk =
    shrink_alone("def f(): \{[0 for one in x]: [0 for two in x] for three in x}\ndef f(): four = 1")
  expect shrunk.short_names.map(each => "{each.scope} {each.original}") == [
    "f.<dictcomp> three",
    "f.<dictcomp>.<listcomp> one",
    "f.<dictcomp>.<listcomp>#2 two",
    "f#2 four",
  ]
}

test "the text of an f-string in a set isn't taken for a literal" {
  source = each(`x={f"{km} miles along",f"{pace} miles along"}`, `x={f"{km:>{w}}"},f"{km:>{w}}"`)
  expect text_of(source) == source
}

test "a private name that := sets in a comprehension is kept" {
  source = "class C:\n def m(a):return[(__km:=1)for __km in a]"
  expect text_of(source) == source
}
