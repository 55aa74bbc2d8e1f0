#!/usr/bin/env python3
"""Runs random scripts that import each other, before and after the built program shrinks them together."""
import builtins
import importlib
import sys
from pathlib import Path

from drawn import Preset, Writer, indented, seeds
from posts import write_post
from program import shrink

MODULES = ["gate", "lake", "ridge"]

# What each script offers the others. Left to itself, it would have all its parameters renamed, and
# a global pool for the notice.
OFFER = """
def _walk_{me}(km, pace=1):
    return km, pace, 'notice from {me}'
def rest_{me}(km, pace=1):
    return _walk_{me}(km, pace), 'notice from {me}'
def ask_{me}(question, /):
    height = 'notice from {me}'
    return list(question())
class Sign_{me}:
    def read(self, km):
        return km, 'notice from {me}'
    @classmethod
    def make(cls):
        return cls()
"""

USES = [
    "log({other}._walk_{other}(?))",
    "log({other}._walk_{other}(?, pace=?))",
    "log(getattr({other}, '_walk_{other}')(**dict(km=?)))",
    "from {other} import _walk_{other} as go; log(go(km=?))",
    "from {other} import rest_{other}; log(rest_{other}(pace=?, km=?))",
    "log({other}.Sign_{other}.make().read(km=?))",
    "log({other}.Sign_{other}.read(self=?, km=?))",
    "log({other}.Sign_{other}.read(**{{'self': ?, 'km': ?}}))",
    "log((lambda self, km: {other}.Sign_{other}.read(**locals()))(?, ?))",
    "log({other}.Sign_{other}.make.__func__(cls=list))",
    "{other}.{short} = ?",
    "setattr({other}, '{short}', ?)",
    "del {other}.{short}",
    "log(hasattr({other}, '{short}'))",
    "from {other} import {short} as found; log(found)",
    "import timeit; timeit.timeit('go(km=1)', 'from {other} import _walk_{other} as go', number=1)",
    "import pkgutil; log(pkgutil.resolve_name('{other}:_walk_{other}')(km=?))",
    "import pkgutil; log(pkgutil.resolve_name('{other}.{short}'))",
]

# Each of these stops much of the shrinking in its whole run, so the random sets leave them out.
WIDE_USES = [
    "log(eval('{other}._walk_{other}(km=1)'))",
    "log(eval('{other}.Sign_{other}.read(self = 1, km = 2)'))",
    "log([name for name in dir({other}) if '__' not in name])",
    "import {other} as post; log([name for name in post.__dict__ if '__' not in name])",
    "log([getattr(post, '_' + 'walk_{other}')(km=?) for post in [{other}]])",
    "log(eval('{other}.%swalk_{other}(km=1)' % '_'))",
    "import sys; log(len(vars(sys.modules['{other}'])))",
    "log(len(vars(__import__('{other}'.strip()))))",
    "from {other} import rest_{other} as rest; log(len(rest.__globals__))",
    "one = {{}}; exec(open({other}.__file__).read(), one); log(len(one))",
    "import sys; log({other}.ask_{other}(lambda: sys._getframe(1).f_locals))",
    "log({other}.ask_{other}(locals))",
    "import inspect; log(str(inspect.signature({other}.Sign_{other}.read)))",
]


def visit(uses):
    body = [line for use in uses for line in ["try: " + use, "except Exception as error: log(type(error))"]]
    return "\n".join(["def visit():", *indented(body), ""])


def write_script(writer, me):
    """The scripts import each other in a circle, and each has a `visit` that uses the others."""
    choose = writer.random.choice
    others = [each for each in MODULES if each != me]
    uses = []
    for _ in range(writer.random.randint(1, 3)):
        use = choose(USES).format(other=choose(others), short=choose(["_a", "_b", "_c"]))
        uses.append(writer.fill(use, 0))
    imports = [f"import {', '.join(others)}", choose(["", "", "", f"from {choose(others)} import *"])]
    return "\n".join([OFFER.format(me=me), *imports, writer.script(), visit(uses)])


def write_plain_script(use, me):
    """Only lake uses another script, and only in one way, so nothing else can protect that use."""
    use = use.format(other="gate", short="_a").replace("?", "1") if me == "lake" else "pass"
    return "\n".join([OFFER.format(me=me), "import gate" * (me == "lake"), visit([use])])


def behavior(folder):
    """Returns what the scripts log, and what each then offers."""
    events = []
    builtins.log, builtins.later = lambda value: events.append(repr(value)), lambda closure: None
    builtins.Preset = Preset
    sys.path.insert(0, str(folder))
    modules = [importlib.import_module(name) for name in MODULES]
    for module in modules:
        module.visit()
    for name, module in zip(MODULES, modules):
        events.append(getattr(module, f"rest_{name}")(km=1))
        events.append([each for each in vars(module) if not each.startswith("_")])
        del sys.modules[name]
    sys.path.pop(0)
    return events


def compare(title, texts):
    """Each set gets a run of its own, or one's use of `self` would protect all the others."""
    before, after = Path(title), Path(title, "small")
    scripts = write_post(before, {f"{name}.py": text for name, text in zip(MODULES, texts)})
    shrink(scripts, after)

    outputs = "\n\n".join((after / script.name).read_text() for script in scripts)
    assert behavior(after) == behavior(before), f"{title}:\n{outputs}"
    return outputs


def main():
    for number, use in enumerate(USES + WIDE_USES):
        compare(f"use {number}", [write_plain_script(use, name) for name in MODULES])

    renamed = pooled = 0
    for seed in seeds(40):
        writer = Writer(seed)
        outputs = compare(f"seed {seed}", [write_script(writer, name) for name in MODULES])
        renamed += "def _walk_gate(km," not in outputs
        pooled += "='notice from gate'" in outputs

    assert renamed and pooled, "nothing that the scripts share was shrunk"


main()
