"""Finds each name's variable from the instructions that Python's compiler gives it."""
import ast
import dis
import inspect
import sys
from itertools import zip_longest
from types import CodeType
from typing import NamedTuple

from checker.trees import POOL_PREFIX, differs_at

# Python compiles text that's three times as deep as its recursion limit, but a tree only up to it.
USUAL_RECURSION_LIMIT = sys.getrecursionlimit()
TREE_RECURSION_LIMIT = 4 * USUAL_RECURSION_LIMIT

ACTIONS = ("LOAD", "STORE", "DELETE")
LOCAL_OPERATIONS = {f"{action}_{kind}" for action in ACTIONS for kind in ("FAST", "DEREF")} | {"LOAD_CLASSDEREF"}
GLOBAL_OPERATIONS = {f"{action}_{kind}" for action in ACTIONS for kind in ("GLOBAL", "NAME")}


class Variable(NamedTuple):
    """A builtin counts as one of the module's."""

    home: "Scope"
    name: str


class Mention(NamedTuple):
    operation: str
    node: ast.AST | None  # the original's, or None where the compiler gives no position
    variable: Variable


class Scope:
    def __init__(self, index, code, node, parent):
        self.index, self.code, self.node, self.parent = index, code, node, parent
        self.module = parent.module if parent else self
        self.is_function = bool(code.co_flags & inspect.CO_OPTIMIZED)
        self.mentions = []

        # In `case [x, y] | [y, x]`, these are all that says which item goes to which name.
        self.swaps = []

        own = dict.fromkeys(code.co_varnames + code.co_cellvars)
        self.slots = [Variable(self, name) for name in own] + [parent.cells[name] for name in code.co_freevars]
        self.cells = {variable.name: variable for variable in reversed(self.slots)}

    def parameters(self):
        code = self.code
        stars = sum(bool(code.co_flags & flag) for flag in (inspect.CO_VARARGS, inspect.CO_VARKEYWORDS))
        return self.slots[: code.co_argcount + code.co_kwonlyargcount + stars]

    def variables(self, operation, argument):
        """Returns the variables that an instruction may use."""
        if operation in LOCAL_OPERATIONS:
            return [self.slots[argument]]

        name = self.code.co_names[argument >> 1 if operation == "LOAD_GLOBAL" else argument]
        if operation.endswith("_GLOBAL") or self is self.module:
            return [Variable(self.module, name)]
        # A class that hasn't set a name yet reads the global.
        return [Variable(home, name) for home in ([self, self.module] if operation == "LOAD_NAME" else [self])]


def compile_scopes(tree, nodes):
    """Returns the module first, and each scope after its parent. `nodes` are what `align` returned."""
    sys.setrecursionlimit(TREE_RECURSION_LIMIT)
    try:
        scopes = [Scope(0, compile(tree, "script", "exec", dont_inherit=True, optimize=0), tree, None)]
    finally:
        sys.setrecursionlimit(USUAL_RECURSION_LIMIT)

    for scope in scopes:  # This goes on to the scopes that it adds.
        scope.mentions += [Mention("PARAMETER", scope.node, each) for each in scope.parameters()]
        for operation, argument, column in instructions(scope.code):
            node = nodes[column or 0]
            if operation in LOCAL_OPERATIONS or operation in GLOBAL_OPERATIONS:
                scope.mentions += [Mention(operation, node, each) for each in scope.variables(operation, argument)]
            elif operation == "SWAP" and isinstance(node, ast.pattern):
                scope.swaps.append((node, argument))
            elif operation == "LOAD_CONST" and isinstance(code := scope.code.co_consts[argument], CodeType):
                scopes.append(Scope(len(scopes), code, node, scope))
    return scopes


def instructions(code):
    """Gives what's needed of dis.get_instructions, which is several times slower."""
    data, high_bits = code.co_code, 0
    for opcode, low_bits, (_, _, column, _) in zip(data[::2], data[1::2], code.co_positions()):
        if opcode == dis.EXTENDED_ARG:
            high_bits = (high_bits | low_bits) << 8
        elif opcode >= dis.HAVE_ARGUMENT:
            yield dis.opname[opcode], high_bits | low_bits, column
            high_bits = 0


def match_variables(before, after):
    """Returns the new name of each variable, if the two scripts' variables pair off one to one."""
    new_of, old_of = {}, {}
    for old_scope, new_scope in zip(before, after):
        if old_scope.swaps != new_scope.swaps:
            raise differs_at(line_of(old_scope.node))
        for old, new in zip_longest(old_scope.mentions, new_scope.mentions):
            if not (
                old
                and new
                and (old.operation, old.node) == (new.operation, new.node)
                and may_become(old.variable, new.variable)
                and new_of.setdefault(old.variable, new.variable) == new.variable
                and old_of.setdefault(new.variable, old.variable) == old.variable
            ):
                raise differs_at(line_of((old or new).node))
    if len(before) != len(after):
        raise differs_at(1)
    return {old: new.name for old, new in new_of.items()}


def may_become(old, new):
    if old.home.index != new.home.index:
        return False
    if old.home.is_function:
        return True
    return new.name.startswith("_") if old.name.startswith(POOL_PREFIX) else old.name == new.name


def line_of(node):
    return getattr(node, "lineno", 1)
