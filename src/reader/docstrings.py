"""Finds the code that can read a docstring, and so would do something else without it."""
import ast
import builtins
import re
from functools import cache

from reader.inspection import SEES_ONLY_CALLER, has_argument
from reader.scopes import FUNCTIONS, is_read
from reader.source import has_docstring

# Each prints or runs the docstrings of whatever it's given.
READING_MODULES = {"cmd", "doctest", "pydoc", "unittest"}
READING_WORD = re.compile(r"\b(__doc__|getdoc)\b")

LISTS_AN_OBJECT = {"builtins.vars", "inspect.getmembers"}


class Docstrings:
    def __init__(self, scopes, inspection):
        self.scopes, self.inspection, self.meanings = scopes, inspection, inspection.meanings
        self.definitions = cache(self.definitions)  # Every read through a variable asks for them.
        self.classes = {scopes.variable_of(scope.node) for scope in scopes.all if scope.is_class}
        self.read_owners = set()  # the script, classes and functions whose docstrings it's known to read
        self.reads = []  # each read of an object's, with its name, or with None if there's no telling whose

        for node, scope in scopes.scope_of.items():
            match node:
                case ast.Name(id="__doc__") if not self.is_only_set(node):
                    self.read_owners.add(scopes.module.node)
                    if scope.is_class:
                        self.read_owners.add(scope.node)
                case ast.Attribute(attr="__doc__") if not self.is_only_set(node):
                    self.note_read(node, node.value)
                case ast.Attribute(attr="__dict__") if not self.gives_one_entry(node):
                    self.note_listing(node, node.value)
                case ast.Call() if self.meanings.of(node.func) and not self.gives_one_entry(node):
                    self.note_call(node, scope)
            if self.may_read_any(node):
                self.reads.append((node, None))

    def unread(self):
        owners = (scope.node for scope in self.scopes.all if scope.node not in self.read_owners)
        return [owner.body[0] for owner in owners if has_docstring(owner)]

    def note_call(self, call, scope):
        called = self.meanings.of(call.func)
        if has_argument(call):
            if called & LISTS_AN_OBJECT:
                self.note_listing(call, call.args[0])
        elif "builtins.globals" in called:
            self.read_owners.add(self.scopes.module.node)
        # Even dir() can tell, since a class, or a script that's run by exec, has no __doc__ otherwise.
        elif called & SEES_ONLY_CALLER and not scope.is_function:
            self.read_owners.add(scope.node)

    def note_listing(self, node, owner):
        """A class's or a module's attributes include its docstring. An instance's don't."""
        variable = self.scopes.variable_of(owner) if isinstance(owner, ast.Name) else None
        if self.meanings.of(owner) or variable in self.classes:
            self.note_read(node, owner)

    def note_read(self, node, owner):
        definitions = self.definitions(self.scopes.variable_of(owner)) if isinstance(owner, ast.Name) else None
        self.read_owners.update(definitions or ())
        self.reads.append((node, None if definitions is None else owner.id))

    def definitions(self, variable):
        """Returns the script's functions and classes that a variable may hold, or None if there's no telling."""
        if variable.home.is_class or (variable.home is self.scopes.module and self.inspection.own_globals_are_open):
            return None
        nodes = [mention.node for mention in self.scopes.mentions[variable]]
        setters = [node for node in nodes if not is_read(node)]
        if not setters:
            return [] if hasattr(builtins, variable.name) and not variable.name.startswith("_") else None
        if not all(isinstance(node, (ast.ClassDef, *FUNCTIONS)) and not node.decorator_list for node in setters):
            return None

        # A function that's passed around may be given another's docstring, as by update_wrapper.
        is_passed = any(
            is_read(node) and not (self.scopes.call_of(node) or isinstance(self.scopes.parent_of[node], ast.Attribute))
            for node in nodes
        )
        return None if is_passed and any(isinstance(node, FUNCTIONS) for node in setters) else setters

    def may_read_any(self, node):
        match node:
            case ast.Name(id="getdoc") | ast.Attribute(attr="getdoc") | ast.alias(name="getdoc" | "__doc__"):
                return True
            case ast.Constant(value=str(text)):  # It may be passed to getattr, format or eval.
                return READING_WORD.search(text) and not isinstance(self.scopes.parent_of[node], ast.Expr)
            case ast.MatchClass(kwd_attrs=attributes):
                return "__doc__" in attributes
            case ast.alias(name=name):
                statement = self.scopes.parent_of[node]
                module = name if isinstance(statement, ast.Import) else "." * statement.level + (statement.module or "")
                return module.partition(".")[0] in READING_MODULES or (module, name) == ("builtins", "help")
            case ast.Call() if self.meanings.of(node) & READING_MODULES:  # as in __import__("doctest")
                return True
        return "builtins.help" in self.meanings.of(node) and not self.is_own_help(node)

    def is_own_help(self, node):
        if not isinstance(node, ast.Name):
            return False
        variable = self.scopes.variable_of(node)
        return variable in self.meanings.imports or self.meanings.is_set_by_now(node, variable)

    def is_only_set(self, node):
        return isinstance(node.ctx, ast.Store) and not isinstance(self.scopes.parent_of[node], ast.AugAssign)

    def gives_one_entry(self, node):
        """If that's the docstring, its key is found as a string."""
        parent = self.scopes.parent_of[node]
        return isinstance(parent, ast.Subscript) and parent.value is node
