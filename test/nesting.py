#!/usr/bin/env python3
"""Puts every kind of expression inside every other. Each has to be shrunk, and give the same value."""
import re
from itertools import product

from drawn import compiles
from posts import write_post
from program import shrink

# Each ? is a smaller expression.
FORMS = [
    "?",
    "[?, *[?]]",
    "(?, 1)",
    "{?, ?}",
    "{?: ?, **{1: ?}}",
    "[?][0:1][0]",
    "? .__class__",
    "(? + ?)",
    "(not ?)",
    "(? in {?} == ?)",
    "(? or ?)",
    "(? if ? else ?)",
    "(found := ?)",
    "dict(key=?)",
    "(lambda item=?, /: (item, ?))()",
    "[? for item in [?] if ?]",
    "{? for item in [1]}",
    "{item: ? for item in [1]}",
    "list(? for item in [1])",
    'f"""{ ? }juniper trail"""',
    'f"""{ ? !r:>{miles}}é\n{ ? = }"""',
]

# Each has a variable to rename, or a literal that's worth naming, or text that looks like one.
LEAVES = [
    "miles",
    "100000",
    "'juniper trail'",
    "'juniper' ' trail'",
    "f'{miles}juniper trail'",
    "'juniper trail' f'{miles:>{miles}}'",
]


def functions(outer):
    for number, (inner, leaf) in enumerate(product(FORMS, LEAVES)):
        expression = outer.replace("?", inner).replace("?", leaf)
        body = f"miles = 3; return {expression}, 'juniper trail', 100000"
        yield f"def case_{number}(): {body}\n"

        # The same with one name for every variable, which Python stores as _Post__km.
        body = re.sub("miles|item|found", "__km", body)
        yield f"class Post:\n    def show(): {body}\ncase_{number}_private = Post.show\n"


def values(script):
    namespace, found = {}, {}
    exec(script.read_bytes(), namespace)
    for name in namespace:
        if name.startswith("case_"):
            try:
                found[name] = namespace[name]()
            except (NameError, TypeError, ValueError) as error:
                found[name] = type(error)
    return found


def main():
    # An f-string can't hold its own quotes, and := can't go everywhere.
    texts = ["".join(filter(compiles, functions(outer))) for outer in FORMS]
    scripts = write_post(".", {f"{number}.py": text for number, text in enumerate(texts)})
    totals = shrink(scripts, "small")
    assert all(total > 0 for total in totals[2:]), f"a step did nothing: {totals}"
    for script in scripts:
        before, after = values(script), values("small" / script)
        assert before and after == before, [(script, name) for name in before if after[name] != before[name]]


main()
