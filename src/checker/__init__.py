"""Checks that a shrunk script is its original with other names for its local variables and some literals.

Nothing here may import from reader/, or one slip could spoil an output and also pass it.
"""
import ast

from checker.compiled import compile_scopes, match_variables
from checker.trees import Different, align


def first_difference(original, shrunk):
    """Takes the bytes of both. Returns None if there's no difference."""
    try:
        before, after = ast.parse(original), ast.parse(shrunk)
        nodes = align(before, after)
        match_variables(compile_scopes(before, nodes), compile_scopes(after, nodes))
    except SyntaxError as error:
        return f"it doesn't compile: {error.msg}"
    except Different as difference:
        return str(difference)
    return None
