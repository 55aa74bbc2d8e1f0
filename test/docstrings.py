#!/usr/bin/env python3
"""Gives random scripts docstrings, and has the built program drop them."""
import random
import re
from pathlib import Path

from drawn import Writer, behavior, seeds, shrink_unrelated
from posts import write_post
from program import shrink

# Some have words that would keep a name, or text that's a literal elsewhere.
DOCSTRINGS = [
    "''",
    "'juniper'",
    "'Call _helper1 or _a, with self=post.';",
    '"""Café\n\nat the summit.\n"""',
    "(r'\\d'  # one\n u'__del__')",
]


def documented(draw, text):
    """Returns a script with a docstring wherever one can go, and its twin with blank lines for them."""
    script, twin = [], []
    for line in ["#!/usr/bin/env python3", *text.splitlines()]:
        script.append(line)
        twin.append(line)
        if head := re.match(r"#!|( *)(def|class) ", line):
            docstring = draw.choice(DOCSTRINGS)
            script.append((f"{head[1]}    " if head[2] else "") + docstring)
            twin.append("\n" * docstring.count("\n"))
    return "\n".join(script), "\n".join(twin)


def with_reads(draw, text):
    """Logs the docstrings of some functions and classes after they're used, and perhaps the script's."""

    def add_read(use):
        return use[0] + (f"; log({use[1]}.__doc__)" if draw.random() < 0.4 else "")

    text = re.sub(r"log\((_helper\d+|public\d+|Post)\(.*", add_read, text)
    return text + draw.choice(["", "log(__doc__)\n"])


def save(folder, texts):
    return write_post(folder, {f"{number}.py": text for number, text in enumerate(texts)})


def contents(folder):
    return {path.name: path.read_bytes() for path in Path(folder).iterdir()}


def check_as_if_never_there(pairs):
    scripts, twins = save("documented", [pair[0] for pair in pairs]), save("twins", [pair[1] for pair in pairs])
    before, *savings, after = shrink_unrelated(scripts, "dropped", "--drop-docstrings")
    assert all(saving > 0 for saving in savings) and sum(savings) == before - after, savings
    assert savings[:2] == shrink_unrelated(scripts, "kept")[1:3], "comments and spacing aren't as usual"
    assert [*savings[3:], after] == shrink_unrelated(twins, "small_twins")[3:]

    found, expected = contents("dropped"), contents("small_twins")
    assert found == expected, [name for name in expected if found[name] != expected[name]]


def check_same_behavior(texts):
    """Each gets its own run, since one that could read any docstring keeps the others' too."""
    scripts = save("readers", texts)
    saved = [shrink([script], "small_readers", "--drop-docstrings")[3] for script in scripts]
    assert saved.count(0) < len(saved) / 2, "most scripts kept all their docstrings"
    for script in scripts:
        before, after = script.read_bytes(), Path("small_readers", script.name).read_bytes()
        assert behavior(after) == behavior(before), f"{script}:\n{before.decode()}\n{after.decode()}"


def main():
    draw, texts = random.Random(0), [Writer(seed).script() for seed in seeds(60)]

    # Outside a function, dir() shows whether there's a docstring, so that one stays.
    check_as_if_never_there([documented(draw, text) for text in texts if "dir()" not in text])
    check_same_behavior([documented(draw, with_reads(draw, text))[0] for text in texts])


main()
