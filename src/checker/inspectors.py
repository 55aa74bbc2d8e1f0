"""Refuses any change to the names and literals of a function that calls something like locals()."""
import ast
from collections import defaultdict

from checker.compiled import Variable, line_of
from checker.trees import POOL_PREFIX, Different

SEE_LOCALS = {"builtins.locals"}
SEE_LOCALS_OR_AN_OBJECT = {"builtins.vars", "builtins.dir"}
SEE_GLOBALS = {"builtins.globals"}
SEE_BOTH = {
    "builtins.breakpoint",
    "builtins.eval",
    "builtins.exec",
    "inspect.currentframe",
    "inspect.stack",
    "pdb.set_trace",
    "sys._getframe",
}


def check_left_alone(before, after, calls):
    """`calls` has each call, by the node that it calls."""
    seen = inspected_scopes(before, calls)
    for old, new in zip(before, after):
        # Seeing the globals doesn't show any function's variables.
        if old.parent in seen and old.parent is not old.module:
            seen.add(old)
        if old in seen and (
            [each.name for each in old.slots] != [each.name for each in new.slots]
            or any(each.variable.name.startswith(POOL_PREFIX) for each in old.mentions)
        ):
            raise Different(f"it changes the scope at line {line_of(old.node)}, which is inspected")


def inspected_scopes(scopes, calls):
    imports = Imports(scopes)
    calls_through = {}  # each call of `name` or `name.attribute`, by the node of that name
    for function, call in calls.items():
        if isinstance(function, ast.Name):
            calls_through[function] = ("", call)
        elif isinstance(function, ast.Attribute) and isinstance(function.value, ast.Name):
            # The compiler may give the name its attribute's position.
            calls_through[function] = calls_through[function.value] = (f".{function.attr}", call)

    seen = set()
    for scope in scopes:
        for _, node, variable in scope.mentions:
            if node in calls_through:
                attribute, call = calls_through[node]
                called = {meaning + attribute for meaning in imports.meanings(variable)}
                has_object = any(not isinstance(each, ast.Starred) for each in call.args)
                if called & (SEE_LOCALS | SEE_BOTH) or (called & SEE_LOCALS_OR_AN_OBJECT and not has_object):
                    seen.add(scope)
                if called & (SEE_GLOBALS | SEE_BOTH):
                    seen.add(scope.module)
    return seen


class Imports:
    def __init__(self, scopes):
        self.bound = defaultdict(set, {Variable(scopes[0], "__builtins__"): {"builtins"}})
        for scope in scopes:
            for _, node, variable in scope.mentions:
                if isinstance(node, ast.Import | ast.ImportFrom):
                    self.bound[variable].update(imported_as(variable.name, node))

        self.star_modules = {"builtins"} | {
            node.module
            for node in ast.iter_child_nodes(scopes[0].node)
            if isinstance(node, ast.ImportFrom) and node.names[0].name == "*"
        }

    def meanings(self, variable):
        """Returns the dotted names that a variable may stand for."""
        modules = () if variable.home.is_function else self.star_modules
        return self.bound[variable] | {f"{module}.{variable.name}" for module in modules}


def imported_as(name, statement):
    for alias in statement.names:
        imported = alias.name if alias.asname else alias.name.partition(".")[0]
        if (alias.asname or imported) == name:
            yield f"{statement.module}.{imported}" if isinstance(statement, ast.ImportFrom) else imported
