"""Checks that a shrunk script is its original with other names for its local variables and some literals.

Nothing here may import from reader/, or one slip could spoil an output and also pass it.
"""
import ast

from checker.compiled import compile_scopes, match_variables
from checker.inspectors import check_left_alone
from checker.keywords import Keywords
from checker.trees import Different, align, remove_docstrings


def first_difference(original, shrunk, outside_words, dropped):
    """Takes the bytes of both, and the lines of the docstrings that are to go. Returns None if there's no difference."""
    try:
        before, after = ast.parse(original), ast.parse(shrunk)
        if dropped:
            remove_docstrings(before, dropped)
        nodes = align(before, after)
        old_scopes, new_scopes = compile_scopes(before, nodes), compile_scopes(after, nodes)
        new_names = match_variables(old_scopes, new_scopes)
        calls = {node.func: node for node in nodes if isinstance(node, ast.Call)}
        Keywords(old_scopes, calls, outside_words).check(new_names)
        check_left_alone(old_scopes, new_scopes, calls)
    except SyntaxError as error:
        return f"it doesn't compile: {error.msg}"
    except Different as difference:
        return str(difference)
    return None
