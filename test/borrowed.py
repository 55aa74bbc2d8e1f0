#!/usr/bin/env python3
"""Hands a function down a random chain of scripts, and runs the last one before and after shrinking."""
import random
from pathlib import Path

from drawn import seeds
from posts import output_of, write_post
from program import shrink

# Each use, with the function at its ?, shows any change to the borrower's names or globals.
TOOLS = [
    ("builtins", "locals", "sorted(?())"),
    ("builtins", "vars", "sorted(?())"),
    ("builtins", "dir", "?()"),
    ("builtins", "eval", "?('distance')"),
    ("builtins", "exec", "?('print(distance)')"),
    ("builtins", "globals", "list(?())"),
    ("builtins", "__import__", "?('inspect').signature(show)"),
    ("importlib", "import_module", "?('inspect').signature(show)"),
    ("inspect", "currentframe", "?().f_code.co_name"),
    ("inspect", "getmodule", "dir(?(show))"),
    ("inspect", "signature", "?(show)"),
    ("inspect", "stack", "?()[0].function"),
    ("sys", "_getframe", "?().f_code.co_name"),
    ("sys", "modules", "dir(?[__name__])"),
]
ORDINARY = [("math", "ceil", "?(2.5)"), ("os", "getcwd", "type(?())")]

# A whole script can be handed on too.
SCRIPTS = [("base", "gate", "dir(?)"), ("base", "__main__", "dir(?)")]
BASE, GATE = "import gate, __main__", "signs = 'juniper trail', 'juniper trail'"

BORROWER = """
def outer():
    global show
    def show(*stops):
        distance = 'juniper trail'
        def helper():
            return distance, {use}
        return helper()
    return show(1)
print(outer(), 'juniper trail', 'juniper trail')
"""

# A way to take a name from a module, and what then stands for it.
IMPORTS = [
    ("from {module} import {name}", "{name}"),
    ("from {module} import {name} as {new}", "{new}"),
    ("from {module} import *", "{name}"),
    ("import {module}", "{module}.{name}"),
    ("import {module} as {new}", "{new}.{name}"),
    ("def load():\n global {new}\n from {module} import {name} as {new}\nload()", "{new}"),
]
OTHER_WAYS = [
    ("class {new}:\n from {module} import {name} as held", "{new}.held"),
    ("class {new}:\n import {module} as held", "{new}.held.{name}"),
    ("import {module}\n{new} = {module}", "{new}.{name}"),
    ("import {module}\n{new} = {module}.{name}", "{new}"),
    ("import {module}\n{new} = getattr({module}, '{name}')", "{new}"),
    ("import {module}\n{new} = vars({module})['{name}']", "{new}"),
    ("import importlib\n{new} = importlib.import_module('{module}').{name}", "{new}"),
]


def write_chain(draw, lent, ways, places):
    """Returns each script's text by its path. The last is post.py, which uses what's lent."""
    module, expression, use = lent
    paths = [draw.choice(places).format(number) for number in range(draw.randint(1, 3))]
    paths = [*{Path(path).name: path for path in paths}.values(), "post.py"]
    texts = {}
    for number, path in enumerate(paths):
        name, dot, rest = expression.partition(".")
        line, held = draw.choice([way for way in ways if not ("*" in way[0] and name.startswith("_"))])
        words = dict(module=module, name=name, new=f"new{number}")
        texts[path], expression = line.format(**words) + "\n", held.format(**words) + dot + rest
        module = path.removesuffix(".py").removesuffix("/__init__").replace("/", ".")
    texts["post.py"] += BORROWER.format(use=use.replace("?", expression))
    return texts


def compare(folder, draw, texts):
    """Returns the bytes that shorter names saved."""
    scripts = write_post(folder, texts)
    before = output_of(folder, "post.py")
    assert before, f"the original doesn't run: {texts}"

    _, _, _, names, _, _ = shrink(draw.sample(scripts, len(scripts)), folder / "small")
    for script in scripts:
        (folder / "small" / script.name).replace(script)
    assert output_of(folder, "post.py") == before, f"{folder}: {texts}"
    return names


def main():
    places = ["tools{0}.py", "lib/tools{0}.py"]
    for seed in seeds(4 * len(TOOLS)):
        draw = random.Random(seed)
        ways = draw.choice([IMPORTS, IMPORTS + OTHER_WAYS])
        texts = write_chain(draw, TOOLS[seed % len(TOOLS)], ways, [*places, "kit{0}/__init__.py"])
        compare(Path(f"tool {seed}"), draw, texts)

    for seed in seeds(20):
        draw = random.Random(seed)
        texts = write_chain(draw, draw.choice(SCRIPTS), draw.choice([IMPORTS, IMPORTS + OTHER_WAYS]), places)
        compare(Path(f"script {seed}"), draw, {"base.py": BASE, "gate.py": GATE, **texts})

    for seed in seeds(20):
        draw = random.Random(seed)
        texts = write_chain(draw, draw.choice(ORDINARY), IMPORTS, places)
        # Tools that nobody borrows cost nothing either.
        texts[next(iter(texts))] += "import sys, inspect as look\nfrom builtins import locals as peek\n"
        assert compare(Path(f"ordinary {seed}"), draw, texts) > 0, f"no names were shortened: {texts}"


main()
