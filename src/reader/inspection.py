"""Finds the code that can see variables by their names, as locals() and eval() do."""
import ast
import re

from reader.meanings import IMPORTERS, TOOL_MODULES, Meanings, last_word, string_argument
from reader.scopes import COMPREHENSIONS

# These see the variables of the function that calls them.
SEES_CALLER_UNLESS_GIVEN_OBJECT = {"builtins.vars", "builtins.dir"}
SEES_ONLY_CALLER = {"builtins.locals", *SEES_CALLER_UNLESS_GIVEN_OBJECT}
GETS_FRAME = {"sys._getframe", "inspect.currentframe"}
SEES_CALLER_AND_GLOBALS = {
    *GETS_FRAME,
    "builtins.breakpoint",
    "builtins.eval",
    "builtins.exec",
    "inspect.stack",
    "pdb.set_trace",
    "sys.breakpointhook",
}

# These can show the variables of any function at all. In 3.13, __static_attributes__ shows which are named self.
REVEALING_ATTRIBUTES = {"f_locals", "co_varnames", "co_cellvars", "co_freevars", "__closure__", "__static_attributes__"}
REVEALING_FUNCTIONS = {
    "inspect.Signature",
    "inspect.getargvalues",
    "inspect.getasyncgenlocals",
    "inspect.getcallargs",
    "inspect.getclosurevars",
    "inspect.getcoroutinelocals",
    "inspect.getfullargspec",
    "inspect.getgeneratorlocals",
    "inspect.signature",
    "pdb.Pdb",
    "pdb.pm",
    "pdb.post_mortem",
    "pdb.run",
    "pdb.runcall",
}

# These can lead to the globals of any script at all.
SEES_ANY_GLOBAL = {*SEES_CALLER_AND_GLOBALS, "inspect.getmodule", "sys.modules"}
GLOBALS_ATTRIBUTES = {"__globals__", "f_globals"}

TOOLS = {"builtins.globals", *SEES_ONLY_CALLER, *SEES_ANY_GLOBAL, *REVEALING_FUNCTIONS, *IMPORTERS}


class Inspection:
    def __init__(self, scopes):
        self.scopes, self.meanings = scopes, Meanings(scopes)
        self.inspecting = set()  # the scopes whose variables can be seen by name
        self.own_globals_are_open = bool(self.meanings.star_imports)  # unknown code can list or set them
        self.whole_modules = set()
        self.sees_any_global = False  # in other scripts too
        self.revealing = []  # the nodes that can see any function's variables, in other scripts too

        for node in scopes.scope_of:
            match node:
                case ast.Attribute(ctx=ast.Load()):
                    self.note_attribute(node, node.attr, self.is_own_frame(node.value))
                case ast.alias() if scopes.scope_of[node].is_class:  # Any code may use what a class holds.
                    self.whole_modules.add(last_word(node.name))
                    if is_tool(self.meanings.aliases[node]):
                        self.revealing.append(node)
                case ast.keyword(arg="capture_locals"):  # The traceback module takes it.
                    self.revealing.append(node)
                case ast.Constant(value=str(text)) if not isinstance(scopes.parent_of[node], ast.Expr):
                    for word in re.findall(r"\w+", text):
                        self.note_attribute(node, word)  # It may be passed to getattr, attrgetter or format.
            if self.meanings.of(node):
                self.note_use(node)

        self.sees_any_global |= bool(self.revealing)
        self.own_globals_are_open |= self.sees_any_global
        if self.revealing:
            self.inspecting.update(scopes.all)

    def note_use(self, node):
        meanings, call = self.meanings.of(node), self.scopes.call_of(node)
        whole = self.meanings.used_whole(node)
        imports_anything = meanings & IMPORTERS and not (call and string_argument(call, 0))
        self.whole_modules |= whole
        self.own_globals_are_open |= "builtins.globals" in meanings
        self.sees_any_global |= "builtins.globals" in meanings and not call  # Another script may call it.
        self.sees_any_global |= bool(meanings & SEES_ANY_GLOBAL or "__main__" in meanings or imports_anything)

        if meanings & REVEALING_FUNCTIONS or whole & TOOL_MODULES or (meanings & IMPORTERS and not call):
            self.revealing.append(node)
        elif meanings & (SEES_ONLY_CALLER | SEES_CALLER_AND_GLOBALS):
            if call is None:
                self.revealing.append(node)  # It's being passed around, so any function may call it.
            elif not (meanings & SEES_CALLER_UNLESS_GIVEN_OBJECT and has_argument(call)):
                self.mark(self.scopes.scope_of[node])

    def note_attribute(self, node, name, is_of_own_frame=False):
        self.sees_any_global |= name in GLOBALS_ATTRIBUTES
        if name in REVEALING_ATTRIBUTES and not is_of_own_frame:
            self.revealing.append(node)

    def is_own_frame(self, node):
        return isinstance(node, ast.Call) and not node.args and self.meanings.of(node.func) & GETS_FRAME

    def mark(self, scope):
        # From Python 3.12 on, a comprehension shares the frame of the code around it.
        while type(scope.node) in COMPREHENSIONS:
            self.inspecting.add(scope)
            scope = scope.parent
        self.inspecting.add(scope)
        self.own_globals_are_open |= scope is self.scopes.module


def is_tool(meaning):
    """A tool's module counts too."""
    return meaning in TOOLS or last_word(meaning) in TOOL_MODULES


def has_argument(call):
    return any(not isinstance(argument, ast.Starred) for argument in call.args)
