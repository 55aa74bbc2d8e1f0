fn shrink_alone(source: [u8]) -> Shrunk {
  original = Original.read(source)
  shrink(original, all_outside_words([original]))
}

test "each step's savings are counted" {
  shrunk = shrink_alone("def f():\n    miles = 'pine', 'pine'  # one\n")
  expect shrunk.bytes == "def f():b='pine';a=b,b".bytes
  expect shrunk.savings == Savings { comments: 5, spacing: 11, names: 4, literals: 1 }
}

test "a script that wouldn't get shorter is kept as it is" {
  latin_1 = concat(["#coding:l1\nx='", List.filled(40, u8(0xe9)), "'"])
  for source in [latin_1, concat(["x=1if y else 2"]), concat([""])] {
    shrunk = shrink_alone(source)
    expect shrunk.bytes == source and shrunk.savings == Savings {}
  }
}

test "an output that fails its check is refused" {
  Python.first_difference.answer_next(some("it differs at line 1"))
  expect shrink_alone("x = 1") fails FailedCheck { difference: "it differs at line 1" }
}
