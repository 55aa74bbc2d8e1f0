"""Finds code that may run as Python exits, when it has begun to set each module's globals to None."""
import ast

from reader.library import FINALIZING_CLASSES, offered_by
from reader.meanings import last_word

MAKES_CLASS = {"builtins.type", "abc.ABCMeta", "types.new_class"}
TESTS_CLASS = {"builtins.isinstance", "builtins.issubclass"}
GIVES_RELATED_CLASS = {"__base__", "__bases__", "__mro__", "__subclasses__", "mro"}
STREAMS = {f"sys.{name}" for stream in ("stdin", "stdout", "stderr") for name in (stream, f"__{stream}__")}


def has_finalizer(scopes):
    generators, cleaning_up = set(), set()
    for node, scope in scopes.scope_of.items():
        match node:
            case ast.FunctionDef(name="__del__") | ast.Name(id="__del__"):
                return True
            case ast.Attribute(attr="__del__") | ast.Constant(value="__del__"):
                return True
            case ast.alias(name="weakref") | ast.ImportFrom(module="weakref"):
                return True
            case ast.Yield() | ast.YieldFrom():
                generators.add(scope)
            case ast.Try() | ast.TryStar() | ast.With() | ast.AsyncWith():
                cleaning_up.add(scope)

    # A generator or a coroutine that's dropped halfway still runs its `finally` and the like.
    return any(scope in generators or isinstance(scope.node, ast.AsyncFunctionDef) for scope in cleaning_up)


def finalizing_classes(packages):
    """A package that has such a class counts too, since whoever is handed it can take any."""
    return offered_by(packages, FINALIZING_CLASSES) | (packages & FINALIZING_CLASSES.keys())


class Inheritance:
    def __init__(self, scopes, meanings):
        self.scopes, self.meanings = scopes, meanings
        bases, tests = [], []
        for node in scopes.scope_of:
            match node:
                case ast.ClassDef():
                    bases += node.bases
                case ast.Call() if meanings.of(node.func) & MAKES_CLASS:
                    bases += node.args[1:2]
                case ast.Call() if meanings.of(node.func) & TESTS_CLASS:
                    tests += node.args[1:]
                case ast.arg(annotation=ast.expr()) | ast.AnnAssign():
                    tests.append(node.annotation)
                case ast.FunctionDef(returns=ast.expr()) | ast.AsyncFunctionDef(returns=ast.expr()):
                    tests.append(node.returns)
        self.in_bases = {inner for node in bases for inner in ast.walk(node)}
        self.in_tests = {inner for node in tests for inner in ast.walk(node)}  # or in annotations

    def possible_bases(self):
        """Returns the name of each imported thing that's a base, or is passed on and so may become one."""
        scopes, meanings = self.scopes, self.meanings
        names = {last_word(alias.name) for alias in meanings.aliases if scopes.scope_of[alias].is_class}
        for node in meanings.found.keys() - self.in_tests:
            if meanings.used_whole(node) or getattr(scopes.parent_of[node], "attr", None) in GIVES_RELATED_CLASS:
                names.update(map(last_word, meanings.of(node)))

        # A module may be held in a variable, and `import *` may replace one of the script's own names.
        for node in self.in_bases:
            if isinstance(node, ast.Attribute) and not meanings.of(node):
                names.add(node.attr)
            elif isinstance(node, ast.Name) and meanings.star_imports and not meanings.of(node):
                names.add(node.id)
        return names

    def has_unknown_base(self):
        """Says whether a class may inherit from some object's class, as from type(sys.stdout)."""
        base_names = {node.id for node in self.in_bases if isinstance(node, ast.Name)}
        for node, parent in self.scopes.parent_of.items():
            match node:
                case ast.Call(func=ast.Name(id="type"), args=[owner]) | ast.Attribute(value=owner, attr="__class__"):
                    names = {getattr(target, "id", None) for target in getattr(parent, "targets", [])}
                    if node in self.in_bases or names & base_names or self.meanings.of(owner) & STREAMS:
                        return True
        return False
