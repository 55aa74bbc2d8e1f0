"""Finds code that may run as Python exits, when it has begun to set each module's globals to None."""
import ast


def has_finalizer(scopes):
    generators, cleaning_up = set(), set()
    for node, scope in scopes.scope_of.items():
        match node:
            case ast.FunctionDef(name="__del__") | ast.Name(id="__del__"):
                return True
            case ast.Attribute(attr="__del__") | ast.Constant(value="__del__"):
                return True
            case ast.alias(name="weakref") | ast.ImportFrom(module="weakref"):
                return True
            case ast.Yield() | ast.YieldFrom():
                generators.add(scope)
            case ast.Try() | ast.TryStar() | ast.With() | ast.AsyncWith():
                cleaning_up.add(scope)

    # A generator or a coroutine that's dropped halfway still runs its `finally` and the like.
    return any(scope in generators or isinstance(scope.node, ast.AsyncFunctionDef) for scope in cleaning_up)
