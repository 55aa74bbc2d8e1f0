"""Finds what changes in Python 3.12, which compiles a comprehension into the scope around it."""
import ast

from reader.scopes import FUNCTIONS, Variable


class Inlining:
    def __init__(self, scopes):
        self.mentioned_in = {variable: {each.scope for each in found} for variable, found in scopes.mentions.items()}

        # Each scope, with the name of each comprehension's variable that's put in it. `held` has those of closures.
        self.inlined, self.held = set(), set()
        for (scope, name), starts in self.mentioned_in.items():
            while scope.is_inlined:
                scope = scope.parent
                self.inlined.add((scope, name))
                if any(start.frame is not scope.frame for start in starts):
                    self.held.add((scope, name))

        # Each function's first parameter, and the comprehensions in which super() may read it.
        self.read_by_super = {}
        for node, scope in scopes.scope_of.items():
            is_super = scope.is_inlined and isinstance(node, ast.Name) and node.id in ("super", "__class__")
            if is_super and isinstance(function := scope.frame.node, (ast.Lambda, *FUNCTIONS)):
                for first in [*function.args.posonlyargs, *function.args.args][:1]:
                    self.read_by_super.setdefault(scopes.variable_of(first), set()).add(scope)

    def scopes_using(self, variable):
        return self.mentioned_in[variable] | self.read_by_super.get(variable, set())

    def mixed_up_names(self):
        """Returns the names under which Python may take a comprehension's variable for another one.

        The script would act differently if the two were given names of their own.
        """
        names = {name for _, name in self.inlined}
        namesakes = (variable for variable in self.mentioned_in if variable.name in names)
        return {each.name for each in namesakes if self.is_mixed_up(each) or self.is_hidden_from_super(each)}

    def is_mixed_up(self, variable):
        starts = self.mentioned_in[variable]
        for start in starts:
            for scope in entered(start, variable.home):
                if (scope, variable.name) not in self.inlined:
                    continue
                is_held, only_passes = (scope, variable.name) in self.held, scope not in starts
                if variable.home.is_function and (is_held or only_passes):
                    return True
                # A global is at risk only in a comprehension, and outside a function only from a closure's variable.
                if only_passes and start.frame is scope.frame and (is_held or scope.is_function):
                    return True
        return False

    def is_hidden_from_super(self, variable):
        return any(
            (scope, variable.name) in self.inlined or Variable(scope, variable.name) in self.mentioned_in
            for start in self.read_by_super.get(variable, ())
            for scope in entered(start, variable.home)
        )


def entered(start, home):
    """Yields the scopes that a variable comes into from outside. A global is outside even the module's own code."""
    for scope in start.outward():
        if scope is home and home.parent:
            return
        yield scope
