"""Refuses a new name for a parameter that anyone could pass by keyword."""
import ast
import inspect
from collections import defaultdict

from checker.compiled import Variable
from checker.trees import Different


class Keywords:
    def __init__(self, scopes, calls, outside_words):
        """`calls` has each call, by the node that it calls."""
        self.scopes, self.calls, self.outside_words = scopes, calls, outside_words
        self.in_any_call = {keyword.arg for call in calls.values() for keyword in call.keywords}
        self.holders = {}  # each def, and the variable that it sets
        self.readers = defaultdict(list)  # each variable, and the nodes that read it
        for scope in scopes:
            for operation, node, variable in scope.mentions:
                if operation.startswith("LOAD"):
                    self.readers[variable].append(node)
                elif operation.startswith("STORE") and isinstance(node, ast.FunctionDef | ast.AsyncFunctionDef):
                    self.holders[node] = variable

    def check(self, new_names):
        for scope in self.scopes:
            code = scope.code
            for name in code.co_varnames[code.co_posonlyargcount : code.co_argcount + code.co_kwonlyargcount]:
                new_name = new_names[Variable(scope, name)]
                if new_name != name and self.may_be_passed(scope, name, new_name):
                    raise Different(f"it renames {name} at line {scope.node.lineno}, which a keyword could pass")

    def may_be_passed(self, scope, name, new_name):
        code = scope.code
        if isinstance(scope.node, ast.Lambda) or code.co_flags & inspect.CO_VARKEYWORDS:
            return True
        if isinstance(scope.parent.node, ast.ClassDef):
            is_receiver = code.co_argcount > 0 and name == code.co_varnames[0] and name in ("self", "cls")
            is_bound = all(map(binds_receiver, scope.node.decorator_list))
            return not (is_receiver and is_bound) or name in self.in_any_call or name in self.outside_words

        if scope.node.decorator_list or self.is_shared(holder := self.holders[scope.node]):
            return True
        # The function gets away unless it's called at once. A ** argument's keyword is None.
        calls = [self.calls.get(node) for node in self.readers[holder]]
        return not all(calls) or any(each.arg in (name, new_name, None) for call in calls for each in call.keywords)

    def is_shared(self, holder):
        """Says whether another script could get at a function."""
        is_private = holder.name.startswith("_") and not holder.name.endswith("__")
        return not holder.home.is_function and (not is_private or holder.name in self.outside_words)


def binds_receiver(decorator):
    match decorator:
        case ast.Name(id="classmethod" | "property") | ast.Attribute(attr="getter" | "setter" | "deleter"):
            return True
    return False
