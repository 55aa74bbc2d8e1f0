#!/usr/bin/env python3
"""Runs random scripts that are full of comprehensions on each Python, before and after they're shrunk.

Some share a name in a way that 3.12 or 3.13 gets wrong. Those too have to do what they did.
"""
from drawn import BaseWriter, indented, seeds
from posts import compare_on_each_python, write_post
from program import shrink

# Each ? is an expression, each $ sets a name, and each ~ uses one.
EXPRESSIONS = [
    *["(?, ?)", "[? for $ in [?]]"] * 4,
    "{1: ? for $ in [?]}",
    "{repr(?) for $ in [?] for $ in [?]}",
    "list(? for $ in [?])",
    "(lambda: ?)()",
    "later(lambda: ?)",
    "[($ := ?) for $ in [1]]",
]
STATEMENTS = [*["log(?)"] * 6, *["$ = ?"] * 3, "del ~"]
BLOCKS = [
    *[("def walk():", "pass", "walk()")] * 3,
    ("def walk(a, b):", "pass", "walk(?, ?)"),
    ("def walk($, /):", "pass", "walk(?)"),
    ("def walk():", "global $", "walk()"),
    ("def walk():", "nonlocal ~", "walk()"),
    ("class Post:", "pass", "log([each for each in vars(Post) if '__' not in each])"),
]
# Only from 3.12 on can a comprehension call super().
METHOD = "class Sign(str):\n  def show($, /): return [(super().upper(), ?) for $ in [?]]\nlog(Sign('fir').show())"
SHARED_NAMES = ["a", "b", "_a", "stop"]


class Writer(BaseWriter):
    MOST_STATEMENTS = 3

    def __init__(self, seed):
        super().__init__(seed)
        self.sharing = self.random.choice([0, 0.2, 0.7])

    def parts(self, depth):
        return super().parts(depth) | {"~": lambda: self.random.choice(self.names)}

    def new_name(self):
        is_shared = self.random.random() < self.sharing
        self.names.append(self.random.choice(SHARED_NAMES) if is_shared else f"km{self.random.randrange(1000)}")
        return self.names[-1]

    def expression(self, depth):
        if depth == 0 or self.random.random() < 0.3:
            return self.random.choice([*self.names[-5:], "'juniper trail'", str(self.random.randrange(100))])
        template, known = self.random.choice(EXPRESSIONS), len(self.names)
        text = self.fill("".join(self.new_name() if char == "$" else char for char in template), depth - 1)
        del self.names[known:]
        return text

    def statement(self, depth):
        if depth > 0 and self.random.random() < 0.5:
            (head, first, after), known = self.random.choice(BLOCKS), len(self.names)
            lines = [self.fill(head, 0), *indented([self.fill(first, 0), *self.block(depth - 1)])]
            del self.names[known:]
            lines.append(self.fill(after, 0))
        else:
            lines = self.fill(self.random.choice([*STATEMENTS, METHOD]), self.random.randint(0, 3)).split("\n")
        return ["try:", *indented(lines), "except Exception as error: log(type(error))"]

    def attempt(self):
        self.names = ["a"]
        return "\n".join([self.random.choice(["a = 1", "def start(): global a; a = 1\nstart()"]), *self.block(3)])


scripts = write_post(".", {f"{seed}.py": Writer(seed).script() for seed in seeds(1500)})
*_, names, literals, _ = shrink(scripts, "small")
assert names > 0 and literals > 0, "a step did nothing"
compare_on_each_python(scripts, "small")
