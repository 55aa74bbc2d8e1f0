"""Finds the code that can see variables by their names, as locals() and eval() do."""
import ast

from reader.scopes import COMPREHENSIONS, is_read

# These see the variables of the function that calls them.
SEES_CALLER_UNLESS_GIVEN_OBJECT = {"builtins.vars", "builtins.dir"}
SEES_ONLY_CALLER = {"builtins.locals", *SEES_CALLER_UNLESS_GIVEN_OBJECT}
GETS_FRAME = {"sys._getframe", "inspect.currentframe"}
SEES_CALLER_AND_GLOBALS = {
    *GETS_FRAME,
    "builtins.breakpoint",
    "builtins.eval",
    "builtins.exec",
    "inspect.stack",
    "pdb.set_trace",
}

# These can show the variables of any function at all.
REVEALING_ATTRIBUTES = {"f_locals", "co_varnames", "co_cellvars", "co_freevars"}
REVEALING_FUNCTIONS = {
    "inspect.getargvalues",
    "inspect.getasyncgenlocals",
    "inspect.getcallargs",
    "inspect.getclosurevars",
    "inspect.getcoroutinelocals",
    "inspect.getfullargspec",
    "inspect.getgeneratorlocals",
    "inspect.signature",
}

SEES_GLOBALS = {"builtins.globals", "sys.modules", "__main__"}
GLOBALS_ATTRIBUTES = {"__globals__", "f_globals"}


class Inspection:
    def __init__(self, scopes):
        self.scopes = scopes
        self.inspecting = set()  # the scopes whose variables can be seen by name
        self.globals_are_open = False  # unknown code can list or set the module's variables
        self.imports = {}  # each variable that an import binds, and the dotted names it may stand for
        self.star_imports = ["builtins"]
        self.assigned = {
            variable
            for variable, mentions in scopes.mentions.items()
            if not all(is_read(each.node) or isinstance(each.node, ast.alias) for each in mentions)
        }

        for node in scopes.scope_of:
            if isinstance(node, ast.alias):
                self.note_import(node, scopes.parent_of[node])
        for node in scopes.scope_of:
            if isinstance(node, (ast.Name, ast.Attribute)) and isinstance(node.ctx, ast.Load):
                self.note_use(node)
            elif isinstance(node, ast.Constant) and isinstance(node.value, str):
                self.note_attribute(node.value)  # It may be passed to getattr.

    def note_import(self, alias, statement):
        if alias.name == "*":
            self.star_imports.append(statement.module)
            self.globals_are_open = True
            return
        if isinstance(statement, ast.ImportFrom):
            meaning = f"{statement.module}.{alias.name}"
        else:
            meaning = alias.name if alias.asname else alias.name.partition(".")[0]
        self.imports.setdefault(self.scopes.variable_of(alias), set()).add(meaning)

    def meanings(self, node):
        """Returns the dotted names that `name` or `name.attribute` may stand for."""
        if isinstance(node, ast.Attribute):
            owners = self.meanings(node.value) if isinstance(node.value, ast.Name) else ()
            return {f"{owner}.{node.attr}" for owner in owners}
        if node.id == "__builtins__":
            return {"builtins"}

        variable = self.scopes.variable_of(node)
        imported = self.imports.get(variable, set())
        # Until a global is assigned, its name still finds the builtin. But one that's assigned and
        # isn't being called is the script's own, as in `dir = "north"`.
        if variable.home.is_function or (variable in self.assigned and not self.scopes.call_of(node)):
            return imported
        return imported | {f"{module}.{node.id}" for module in self.star_imports}

    def note_use(self, node):
        meanings, call = self.meanings(node), self.scopes.call_of(node)
        if isinstance(node, ast.Attribute) and not self.is_own_frame(node.value):
            self.note_attribute(node.attr)
        if meanings & SEES_GLOBALS or getattr(node, "attr", None) in GLOBALS_ATTRIBUTES:
            self.globals_are_open = True

        if meanings & REVEALING_FUNCTIONS:
            self.mark_everything()
        elif meanings & (SEES_ONLY_CALLER | SEES_CALLER_AND_GLOBALS):
            if call is None:
                self.mark_everything()  # It's being passed around, so any function may call it.
            elif not (meanings & SEES_CALLER_UNLESS_GIVEN_OBJECT and has_argument(call)):
                self.mark(self.scopes.scope_of[node])
                self.globals_are_open |= bool(meanings & SEES_CALLER_AND_GLOBALS)

    def note_attribute(self, name):
        if name in REVEALING_ATTRIBUTES:
            self.mark_everything()

    def is_own_frame(self, node):
        if not isinstance(node, ast.Call) or node.args:
            return False
        return isinstance(node.func, (ast.Name, ast.Attribute)) and self.meanings(node.func) & GETS_FRAME

    def mark(self, scope):
        # From Python 3.12 on, a comprehension shares the frame of the code around it.
        while type(scope.node) in COMPREHENSIONS:
            self.inspecting.add(scope)
            scope = scope.parent
        self.inspecting.add(scope)
        self.globals_are_open |= scope is self.scopes.module

    def mark_everything(self):
        if len(self.inspecting) < len(self.scopes.all):
            self.inspecting.update(self.scopes.all)
        self.globals_are_open = True


def has_argument(call):
    return any(not isinstance(argument, ast.Starred) for argument in call.args)
