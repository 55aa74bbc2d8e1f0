"""Finds the literals that a name could stand in for, and where that name could be defined."""
import ast

from reader.scopes import is_future_import
from reader.source import has_docstring


def poolable_literals(scopes):
    """Returns the nodes of each value that's written more than once."""
    fixed = set()
    for node in scopes.scope_of:
        if isinstance(node, ast.Expr) and isinstance(node.value, ast.Constant):
            fixed.add(node.value)  # It may be a docstring.
        elif isinstance(node, (ast.JoinedStr, ast.pattern)):
            fixed.update(ast.walk(node))
        elif isinstance(node, ast.Set):
            # A set of constant numbers is built in another way, which can change its order.
            fixed.update(each for each in ast.walk(node) if not is_string(each))

    by_value = {}
    for node, scope in scopes.scope_of.items():
        if isinstance(node, ast.Constant) and node not in fixed and not scope.may_have_metaclass():
            # The type keeps 1, 1.0 and True apart.
            by_value.setdefault((type(node.value), node.value), []).append(node)
    return [nodes for nodes in by_value.values() if len(nodes) > 1]


def preamble_size(owner):
    """Counts the statements that have to stay first in a module or a function."""
    body = owner.body
    size = int(has_docstring(owner))
    while size < len(body) and is_future_import(body[size]):
        size += 1
    return size


def is_string(node):
    return isinstance(node, ast.Constant) and isinstance(node.value, str)
