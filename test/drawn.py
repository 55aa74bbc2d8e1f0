"""Draws random scripts, and has the built program shrink them.

The scripts nest every kind of scope, and use few names, among them the shrinker's favorites. They
pass what they compute to `log`, and closures to `later`, and may use `Preset`. Whoever runs them
has to provide all three.
"""
import random
import sys
import warnings

from program import shrink

NAMES = ["a", "b", "c", "_a", "trail", "miles", "summit", "__pace"]
LITERALS = ["'juniper'", "'juni' 'per'", "b'juniper'", "100000", "100000.0", "True", "None", "1"]

warnings.simplefilter("ignore")


class Preset(type):
    """Gives a class's body some names that it never set."""

    def __prepare__(name, bases):
        return {each: f"preset {each}" for each in ["a", "c", "e", "_b", "trail"]}


class BaseWriter:
    """A subclass gives `expression`, `new_name`, `statement` and `attempt`."""

    MOST_STATEMENTS = 4  # in one block

    def __init__(self, seed):
        self.random = random.Random(seed)

    def parts(self, depth):
        return {"?": lambda: self.expression(depth), "$": self.new_name}

    def fill(self, template, depth):
        """Replaces each character that's among the parts, such as ? with an expression and $ with a name."""
        parts = self.parts(depth)
        return "".join(parts[char]() if char in parts else char for char in template)

    def block(self, depth):
        return [line for _ in range(self.random.randint(1, self.MOST_STATEMENTS)) for line in self.statement(depth)]

    def script(self):
        """Tries until an attempt gives one that compiles, since `nonlocal` and := can't go everywhere."""
        while True:
            if (text := self.attempt()) and compiles(text):
                return text


class Writer(BaseWriter):
    def __init__(self, seed):
        super().__init__(seed)
        self.functions = 0

    def new_name(self):
        return self.random.choice(NAMES)

    def expression(self, depth):
        if depth == 0 or self.random.random() < 0.5:
            return self.random.choice(self.random.choice([NAMES, NAMES, LITERALS]))
        if self.random.random() < 0.02:
            return self.fill(self.random.choice(["sorted(dir())", "eval('$')"]), 0)
        templates = [
            "(?, ?)",
            "($ := ?)",
            "[? for $ in [?]]",
            "list(? for $ in [?] for $ in [?] if ?)",
            "{1: ? for $ in [?]}",
            "(lambda $, /, $=?: ?)(?)",
            "(lambda *$: ?)()",
            "later(lambda: ?)",
            'f"{type($).__name__} $ {$ is None!r:>9}"',
            'f"{$ is None = }"',
            "(? if ? else ?)",
        ]
        return self.fill(self.random.choice(templates), depth - 1)

    def statement(self, depth):
        if depth > 0 and self.random.random() < 0.45:
            lines = self.random.choice([self.function, self.function, self.class_])(depth - 1)
        else:
            templates = [
                *["$ = ?", "log(?)  # a comment"] * 4,
                "del $",
                "import math as $",
                "for $ in [?]: log(?)",
                "try: 1 / 0\nexcept ZeroDivisionError as $: log(?)",
                "match [?, ?]:\n  case ['juniper', $]: log(?)\n  case [*$]: log(?)",
            ]
            lines = self.fill(self.random.choice(templates), 2).split("\n")
        return ["try:", *indented(lines), "except (NameError, TypeError) as error: log(type(error))"]

    def function(self, depth):
        self.functions += 1
        name = self.random.choice(["_helper", "public"]) + str(self.functions)
        first, second = self.random.sample(NAMES, 2)
        rest = self.random.choice(["", "", ", **options"])
        arguments = self.random.choice(["?", "?, ?", f"?, {second}=?", "?, $=?", "?, **{'$': ?}"])
        declaration = self.random.choice(["'Doc'", "pass", "pass", "global $", "nonlocal $"])
        body = [self.fill(declaration, 0), *self.block(depth), self.fill("return ?", 2)]
        return [
            self.fill(f"def {name}({first}, {second}=?{rest}):", 1),
            *indented(body),
            self.fill(f"log({name}({arguments}))", 1),
        ]

    def class_(self, depth):
        method = ["def show(self, miles):", *indented([*self.block(depth), "return type(self)"])]
        head = self.random.choice(["class Post:", "class Post:", "class Post(metaclass=Preset):"])
        return [head, *indented([*self.block(depth), *method]), "log(Post().show(miles=1))"]

    def attempt(self):
        lines = [f"{name} = {name!r}" for name in self.random.sample(NAMES, 6)] + self.block(3)
        text = "\n".join(lines) + "\n"
        return text if "def " in text else None


def compiles(text):
    try:
        compile(text, "script", "exec")
    except SyntaxError:
        return False
    return True


def indented(lines):
    return ["    " + line for line in lines]


def behavior(source):
    """Returns what a script logs, what its closures return afterward, and its public names."""
    events, closures = [], []
    namespace = {"log": lambda value: events.append(repr(value)), "later": closures.append, "Preset": Preset}
    exec(source, namespace)
    for closure in closures:
        try:
            events.append(repr(closure()))
        except NameError as error:
            events.append(type(error))
    return events, [name for name in namespace if not name.startswith("_")]


def seeds(usual_count):
    """An argument sets how many there are."""
    return range(int(sys.argv[1]) if len(sys.argv) > 1 else usual_count)


def shrink_unrelated(scripts, folder, *options):
    """Gives those with an eval their own run, or no script would get a global name for a literal."""
    with_eval = [script for script in scripts if "eval(" in script.read_text()]
    if with_eval:
        shrink(with_eval, folder, *options)
    return shrink([script for script in scripts if script not in with_eval], folder, *options)
