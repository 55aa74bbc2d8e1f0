"""Finds the variables whose spelling can matter to the running script."""
import ast
import re
from functools import cache

from reader.scopes import FUNCTIONS
from stet import Exposure

ECHO_SIGN = re.compile(rb"[\s)]*=")
KEYWORD = re.compile(r"\b(\w+)\s*=")
RECEIVERS = {"self", "cls"}

# A class sets these without saying so, or for `super`, the compiler looks for that very name.
CLASS_MACHINERY = {"super", "__class__", "__module__", "__qualname__", "__doc__", "__annotations__"}

# Each makes an object whose __qualname__ has the name of the function around it, as a coroutine's does.
NAMED_AFTER_FUNCTION = (ast.Yield, ast.YieldFrom, ast.GeneratorExp, ast.Lambda, ast.ClassDef, *FUNCTIONS)


class Exposures:
    def __init__(self, source, scopes, inspection, mixed_up_names):
        self.scopes = scopes
        self.inspectors = {scope.node for scope in inspection.inspecting}  # A frame has its function's name.
        self.calls = cache(self.calls)  # Every parameter of a function asks for them.

        # Code that isn't in the tree, such as an eval's, may call the functions in these scopes.
        self.open_scopes = {
            outer for scope in inspection.inspecting for outer in scope.outward() if outer.parent
        }
        if inspection.own_globals_are_open:
            self.open_scopes.add(scopes.module)

        self.echoed = {
            inner
            for node in scopes.scope_of
            if isinstance(node, ast.FormattedValue) and is_echoed(node.value, source)
            for inner in ast.walk(node.value)
        }

        # Python 3.11 lets := set a comprehension's own variable, but only if it has a name like __km.
        self.special_names = CLASS_MACHINERY | mixed_up_names | {
            scope.mangled(node.target.id)
            for node, scope in scopes.scope_of.items()
            if isinstance(node, ast.NamedExpr) and scope.mangled(node.target.id) != node.target.id
        }

    def of(self, variable):
        mentions = self.scopes.mentions[variable]
        if not variable.home.is_function or variable.name in self.special_names:
            return Exposure.visible
        if any(self.shows_spelling(each.node) or each.scope.may_have_metaclass() for each in mentions):
            return Exposure.visible
        # Whoever gets hold of a function can read its __name__.
        if any(isinstance(each.node, FUNCTIONS) for each in mentions) and self.calls(variable) is None:
            return Exposure.visible
        for mention in mentions:
            if isinstance(mention.node, ast.arg):
                return self.of_parameter(mention.node, variable)
        return Exposure.hidden

    def of_parameter(self, parameter, variable):
        function, args = variable.home.node, variable.home.node.args
        if not all(map(self.only_binds, getattr(function, "decorator_list", []))):
            return Exposure.visible

        takes_keyword = parameter in args.args or parameter in args.kwonlyargs
        # With **options, a new name could take a keyword that was meant for them.
        if takes_keyword and args.kwarg:
            return Exposure.visible
        # An annotation is stored under its parameter's name.
        if not takes_keyword and parameter.annotation is None:
            return Exposure.hidden
        if isinstance(function, ast.Lambda):
            return Exposure.visible

        if variable.home.parent.is_class:
            is_receiver = parameter in [*args.posonlyargs, *args.args][:1] and parameter.arg in RECEIVERS
            is_hidden = is_receiver and parameter.annotation is None
            return Exposure.unless_passed(parameter.arg) if is_hidden else Exposure.visible
        return self.by_callers(variable.name, function)

    def by_callers(self, name, function):
        """A parameter is hidden if every call is in sight, and none passes it by keyword."""
        holder = self.scopes.variable_of(function)
        calls = self.calls(holder)
        if not calls or holder.home in self.open_scopes:
            return Exposure.visible

        # A ** argument, whose keyword is None, may pass anything. So may one that's a mistake today.
        keywords = {keyword.arg for call in calls for keyword in call.keywords}
        takers = function.args.args + function.args.kwonlyargs
        if name in keywords or not keywords <= {each.arg for each in takers}:
            return Exposure.visible
        if holder.home.is_function:
            return Exposure.hidden
        return Exposure.unless_shared(holder.name) if is_private(holder.name) else Exposure.visible

    def only_binds(self, decorator):
        """Any other decorator may read a function's signature, or call it by keyword."""
        if isinstance(decorator, ast.Attribute):
            return decorator.attr in ("getter", "setter", "deleter")
        return isinstance(decorator, ast.Name) and decorator.id in ("property", "classmethod")

    def shows_spelling(self, node):
        if isinstance(node, ast.FunctionDef):
            inside = (inner for statement in node.body for inner in ast.walk(statement))
            return node in self.inspectors or any(isinstance(inner, NAMED_AFTER_FUNCTION) for inner in inside)
        if isinstance(node, ast.alias):
            return node.asname is None
        return node in self.echoed or isinstance(node, (ast.ClassDef, ast.AsyncFunctionDef))

    def calls(self, variable):
        """Returns the calls of a function that's only defined and called, or else None."""
        calls = []
        for mention in self.scopes.mentions[variable]:
            if call := self.scopes.call_of(mention.node):
                calls.append(call)
            elif not isinstance(mention.node, FUNCTIONS) or mention.node.decorator_list:
                return None
        return calls


def outside_words(scopes, inspection):
    """Returns the words with which a script could get at a private global, or a method's self."""
    words, has_double_star = set(), False
    for node in scopes.scope_of:
        match node:
            case ast.keyword(arg=word) if word in RECEIVERS:
                words.add(word)
            case ast.keyword(arg=None):
                has_double_star = True
            case ast.Attribute(attr=word) | ast.alias(name=word) if is_private(word):
                words.add(word)
            case ast.alias(name=path) | ast.ImportFrom(module=str(path), level=0):
                words.update(filter(is_private, path.split(".")[1:]))  # Each becomes its package's global.
            case ast.ImportFrom(module=str(path)):
                words.update(filter(is_private, path.split(".")))
            case ast.Constant(value=str(text)):
                # It may be a name, a dotted path, or code such as a doctest.
                words.update(filter(is_private, re.findall(r"\w+", text)))
                words.update(RECEIVERS & {text, *KEYWORD.findall(text)})

    # Base.show(**locals()) passes self by keyword.
    if has_double_star:
        words.update(word for scope in inspection.inspecting for word in RECEIVERS if word in scope.symbols)
    return sorted(words)


def is_private(name):
    return name.isidentifier() and name.startswith("_") and not name.endswith("__")


def is_echoed(value, source):
    """f"{x=}" prints the expression's own text. A bare tuple's node takes in the = as well."""
    end = source.end(value)
    return source.data[end - 1 : end] == b"=" or ECHO_SIGN.match(source.data, end)
