"""Compares two syntax trees in all but their variables' names, and prepares them to be compiled alike."""
import ast
from collections import ChainMap

FUNCTIONS = (ast.FunctionDef, ast.AsyncFunctionDef)

# No script can spell a name that begins with this.
POOL_PREFIX = "<pool "

# The fields that may hold another name in the output. A class's name and a coroutine's can be read back.
NAME_FIELDS = {
    ast.Name: "id",
    ast.arg: "arg",
    ast.alias: "asname",
    ast.Global: "names",
    ast.Nonlocal: "names",
    ast.FunctionDef: "name",
    ast.ExceptHandler: "name",
    ast.MatchAs: "name",
    ast.MatchStar: "name",
    ast.MatchMapping: "rest",
}


class Different(Exception):
    pass


def differs_at(line):
    return Different(f"it differs at line {line}")


def remove_docstrings(tree, lines):
    """Removes those that begin on these lines. A class or a function that had nothing else gets a 0."""
    for node in ast.walk(tree):
        if isinstance(node, (ast.Module, ast.ClassDef, *FUNCTIONS)):
            match node.body:
                case [ast.Expr(value=ast.Constant(value=str()), lineno=line), *rest] if line in lines:
                    node.body = rest if rest or node is tree else [ast.Expr(ast.Constant(0), lineno=line)]


def align(before, after):
    """Gives both trees one shape and the same positions, and returns the original's nodes.

    The original gains each of the output's pools, under a name that nothing can capture, so it still
    does what it did. A node's column becomes its place in the result, so that each compiled
    instruction leads back to its node.
    """
    alignment = Alignment(has_text_annotations(before))
    alignment.pair(before, after, ChainMap(), 1)

    # This has a stack of its own, because a long sum or chain of elifs is a very deep tree.
    while alignment.pending:
        alignment.pair_children(*alignment.pending.pop())
    return alignment.nodes


class Alignment:
    """`pools` has the definition of each pool that's in force, by its name in the output."""

    def __init__(self, annotations_are_text):
        self.text_fields = ("annotation", "returns") if annotations_are_text else ()
        self.nodes = [None]  # The compiler gives column 0 to instructions of its own.
        self.pending = []

    def pair(self, old, new, pools, line):
        """Returns what takes the place of `old` in the original."""
        if isinstance(old, ast.Constant) and isinstance(new, ast.Name) and new.id in pools:
            definition = pools[new.id]
            self.pair(old.value, definition.value.value, pools, old.lineno)
            old = ast.Name(definition.targets[0].id, ast.Load(), lineno=old.lineno)

        if type(old) is not type(new):
            raise differs_at(line)
        if isinstance(old, ast.AST):
            line = getattr(old, "lineno", line)
            if "lineno" in old._attributes:
                old.lineno = old.end_lineno = new.lineno = new.end_lineno = line
                old.col_offset = old.end_col_offset = new.col_offset = new.end_col_offset = len(self.nodes)
                self.nodes.append(old)
            self.pending.append((old, new, pools, line))
        elif isinstance(old, list) and len(old) == len(new):
            return [self.pair(each, other, pools, line) for each, other in zip(old, new)]
        elif old != new:
            raise differs_at(line)
        return old

    def pair_children(self, old, new, pools, line):
        # Otherwise the compiler would leave out the code that only runs under `python -O`.
        if isinstance(old, ast.Name) and old.id == new.id == "__debug__":
            old.id = new.id = "<debug>"

        for field in old._fields:
            before, after = getattr(old, field), getattr(new, field)
            if field == NAME_FIELDS.get(type(old)) and before and after:
                continue
            if field in self.text_fields and before and after and spellings(before) != spellings(after):
                raise differs_at(line)

            in_force = pools
            if field == "body" and isinstance(old, (ast.Module, *FUNCTIONS)):
                in_force = pools.new_child(copy_pools(before, after, line))
            elif isinstance(old, ast.Expr):
                in_force = ChainMap() if isinstance(before, ast.Constant) else pools  # It may be a docstring.
            setattr(old, field, self.pair(before, after, in_force, line))


def copy_pools(old_body, new_body, line):
    """Copies the definitions that the output adds at the top of a body into the original's."""
    start = 0
    while start < len(old_body) and has_to_stay_first(old_body[start], start):
        start += 1

    pools, copies = {}, []
    for statement in new_body[start : start + max(len(new_body) - len(old_body), 0)]:
        match statement:
            case ast.Assign(targets=[ast.Name(id=name)], value=ast.Constant(value=value, kind=kind)):
                target = ast.Name(f"{POOL_PREFIX}{statement.lineno}:{statement.col_offset}>", ast.Store())
                pools[name] = ast.Assign([target], ast.Constant(value, kind), None)
                copies.append(pools[name])
            case _:
                raise differs_at(line)
    old_body[start:start] = copies
    return pools


def has_to_stay_first(statement, position):
    match statement:
        case ast.Expr(value=ast.Constant(value=str())):
            return position == 0
        case ast.ImportFrom(module="__future__"):
            return True
    return False


def spellings(tree):
    return [getattr(node, NAME_FIELDS[type(node)]) for node in ast.walk(tree) if type(node) in NAME_FIELDS]


def has_text_annotations(module):
    """Python keeps such annotations as they're written, and never looks up their names."""
    imports = (each for each in module.body if isinstance(each, ast.ImportFrom) and each.module == "__future__")
    return any(alias.name == "annotations" for each in imports for alias in each.names)
