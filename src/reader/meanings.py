"""Follows a script's imports, to find what each expression may stand for.

A meaning is a module such as `sys`, or a name with what it was taken from, such as `sys.modules`.
Only those two words are kept, so `os.sys.modules` is `sys.modules` too.
"""
import ast

from reader.scopes import is_read

# The tools for inspection come from these, so a script that passes one around may use any of them.
TOOL_MODULES = {"builtins", "importlib", "inspect", "pdb", "sys"}

IMPORTERS = {"builtins.__import__", "importlib.__import__", "importlib.import_module"}
USES_ONE_ATTRIBUTE = {"builtins.getattr", "builtins.hasattr", "builtins.setattr", "builtins.delattr"}
GIVES_ANY_ATTRIBUTE = {"__dict__", "__dir__", "__getattribute__", "__setattr__"}


class Meanings:
    def __init__(self, scopes):
        self.scopes = scopes
        self.imports = {}  # each variable that an import binds, and what it may stand for
        self.aliases = {}  # each name in an import statement, and what it stands for
        self.star_imports = {}  # each * in one, and its module
        for node in scopes.scope_of:
            if isinstance(node, ast.alias):
                self.note_import(node, scopes.parent_of[node])

        self.first_set = {}  # each variable that the script sets, and where that first takes effect
        for variable, mentions in scopes.mentions.items():
            setters = [each.node for each in mentions if not is_read(each.node)]
            if positions := [self.set_at(node) for node in setters if not isinstance(node, ast.alias)]:
                self.first_set[variable] = min(positions)

        # Going backward finds a node's children before the node.
        self.found = {}
        for node in reversed(scopes.scope_of):
            if meanings := self.find(node):
                self.found[node] = meanings

    def of(self, node):
        return self.found.get(node, set())

    def used_whole(self, node):
        """Returns the modules that a node may hand to code that can pick any of their names."""
        parent = self.scopes.parent_of[node]
        if isinstance(parent, ast.Attribute):
            is_whole = parent.attr in GIVES_ANY_ATTRIBUTE
        elif isinstance(parent, ast.Call):
            takes_one_name = self.of(parent.func) & USES_ONE_ATTRIBUTE and string_argument(parent, 1)
            is_whole = node is not parent.func and not (takes_one_name and node is parent.args[0])
        else:
            is_whole = not isinstance(parent, ast.Expr)
        return set(map(last_word, self.of(node))) if is_whole else set()

    def note_import(self, alias, statement):
        if alias.name == "*":
            self.star_imports[alias] = last_word(statement.module or "")
            return
        if isinstance(statement, ast.ImportFrom):
            meaning = member(statement.module or "", alias.name)
        else:
            meaning = last_word(alias.name) if alias.asname else alias.name.partition(".")[0]
        self.aliases[alias] = meaning
        self.imports.setdefault(self.scopes.variable_of(alias), set()).add(meaning)

    def set_at(self, node):
        """In `eval = eval`, the name is read before it's set."""
        parent = self.scopes.parent_of[node]
        while isinstance(parent, (ast.Tuple, ast.List, ast.Starred)):
            parent = self.scopes.parent_of[parent]
        if isinstance(parent, (ast.Assign, ast.AnnAssign)):
            return parent.end_lineno, parent.end_col_offset
        return node.lineno, node.col_offset

    def find(self, node):
        match node:
            case ast.Name(ctx=ast.Load()):
                return self.find_name(node)
            case ast.Attribute(value=ast.Attribute(attr=module), ctx=ast.Load()) if module in TOOL_MODULES:
                return {member(module, node.attr)}  # The x in `x.sys.modules` may hold a script.
            case ast.Attribute(ctx=ast.Load()):
                return {member(owner, node.attr) for owner in self.of(node.value)}
            case ast.Subscript(slice=ast.Constant(value=str(name))) if "sys.modules" in self.of(node.value):
                return {last_word(name)}
            case ast.Subscript(slice=ast.Constant(value=str(name))) if owners := self.listed_by(node.value):
                return {member(owner, name) for owner in owners}
            case ast.Call() if self.of(node.func) & IMPORTERS and (name := string_argument(node, 0)):
                return {name.partition(".")[0], last_word(name)}
            case ast.Call() if "builtins.getattr" in self.of(node.func) and (name := string_argument(node, 1)):
                return {member(owner, name) for owner in self.of(node.args[0])}

    def listed_by(self, node):
        """Returns what `gate` may stand for, in `vars(gate)` or `gate.__dict__`."""
        match node:
            case ast.Call(args=[owner]) if "builtins.vars" in self.of(node.func):
                return self.of(owner)
            case ast.Attribute(value=owner, attr="__dict__"):
                return self.of(owner)

    def find_name(self, node):
        if node.id == "__builtins__":
            return {"builtins"}

        variable = self.scopes.variable_of(node)
        imported = self.imports.get(variable, set())
        if variable.home.is_function or self.is_scripts_own(node, variable):
            return imported
        return imported | {member(module, node.id) for module in ["builtins", *self.star_imports.values()]}

    def is_scripts_own(self, node, variable):
        """Until a global is set, its name still finds the builtin.

        One that's being called may be either. Otherwise it's the script's own, as after `dir = "north"`,
        unless it's read in the same scope before it's set.
        """
        return self.is_set_by_now(node, variable) and not self.scopes.call_of(node)

    def is_set_by_now(self, node, variable):
        if variable not in self.first_set:
            return False
        is_early = (node.lineno, node.col_offset) < self.first_set[variable]
        return not (is_early and self.scopes.scope_of[node] is variable.home)


def member(owner, name):
    return f"{last_word(owner)}.{name}"


def last_word(meaning):
    return meaning.rpartition(".")[2]


def string_argument(call, position):
    match call.args[position : position + 1]:
        case [ast.Constant(value=str(text))]:
            return text
    return None
