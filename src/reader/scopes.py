"""Pairs a syntax tree with its symbol tables, to find the variable that each name refers to."""
import ast
import symtable
from typing import NamedTuple

FUNCTIONS = (ast.FunctionDef, ast.AsyncFunctionDef)
COMPREHENSIONS = {
    ast.ListComp: "listcomp",
    ast.SetComp: "setcomp",
    ast.DictComp: "dictcomp",
    ast.GeneratorExp: "genexpr",
}


class Scope:
    def __init__(self, index, node, table, parent):
        self.index, self.node, self.table, self.parent = index, node, table, parent
        self.is_class = isinstance(node, ast.ClassDef)
        self.is_function = parent is not None and not self.is_class
        self.is_inlined = isinstance(node, (ast.ListComp, ast.SetComp, ast.DictComp))
        self.frame = parent.frame if self.is_inlined else self  # the scope that runs it, from Python 3.12 on
        self.class_name = node.name if self.is_class else parent and parent.class_name
        self.symbols = {symbol.get_name(): symbol for symbol in table.get_symbols()} if parent else {}
        self.unvisited_tables = iter(table.get_children())

    def outward(self):
        scope = self
        while scope:
            yield scope
            scope = scope.parent

    def may_have_metaclass(self):
        """A metaclass can answer for any name that its class's body looks up."""
        return self.is_class and bool(self.node.bases or self.node.keywords)

    def mangled(self, name):
        """Inside the class Post, Python reads __id as _Post__id."""
        owner = (self.class_name or "").lstrip("_")
        is_private = name.startswith("__") and not name.endswith("__")
        return f"_{owner}{name}" if owner and is_private else name


class Variable(NamedTuple):
    """A builtin counts as one of the module's."""

    home: Scope
    name: str


class Mention(NamedTuple):
    node: ast.AST
    position: int  # among the node's names, since `nonlocal a, b` has several
    spelling: str
    scope: Scope


class Scopes:
    def __init__(self, tree, text):
        self.module = Scope(0, tree, symtable.symtable(text, "script", "exec"), None)
        self.all = [self.module]
        self.scope_of = {}  # each node, and the scope in which it runs
        self.parent_of = {}
        self.mentions = {}  # each variable, and its mentions

        # Such annotations never run. Python keeps them as text, and gives them no symbols.
        self.annotations_are_text = any(
            is_future_import(node) and any(alias.name == "annotations" for alias in node.names)
            for node in tree.body
        )

        # This has a stack of its own, because a long sum or chain of elifs is a very deep tree.
        stack = [(tree, self.children(tree, self.module))]
        while stack:
            parent, children = stack[-1]
            node, scope = next(children, (None, None))
            if node is None:
                stack.pop()
                continue
            self.scope_of[node], self.parent_of[node] = scope, parent
            for position, spelling in enumerate(names_in(node)):
                mention = Mention(node, position, spelling, scope)
                variable = self.resolve(spelling, scope)
                self.mentions.setdefault(variable, []).append(mention)
                # A class that hasn't set one of its names yet reads the global.
                if variable.home.is_class and (is_read(node) or isinstance(parent, ast.AugAssign)):
                    self.mentions.setdefault(Variable(self.module, variable.name), []).append(mention)
            stack.append((node, self.children(node, scope)))

    def resolve(self, spelling, start):
        name = start.mangled(spelling)
        for scope in start.outward():
            symbol = scope.symbols.get(name)
            if symbol is None or (scope.is_class and scope is not start):
                continue
            if symbol.is_declared_global():
                break
            # Not is_global(), which takes any function that's named "top" for the module.
            if symbol.is_local() and not symbol.is_free():
                return Variable(scope, name)
        return Variable(self.module, name)

    def variable_of(self, node):
        return self.resolve(names_in(node)[0], self.scope_of[node])

    def call_of(self, node):
        """Returns the call, if the node is what's being called."""
        parent = self.parent_of[node]
        return parent if isinstance(parent, ast.Call) and parent.func is node else None

    def children(self, node, scope):
        """Yields each child with its scope.

        Only their order tells apart the tables of two lambdas on one line, so this has to follow
        the order in which the compiler visits them.
        """
        outside, table_name, inside = self.parts(node)
        yield from ((child, scope) for child in outside if child)
        if table_name is None:
            return

        table = next(scope.unvisited_tables)
        if (table.get_name(), table.get_lineno()) != (table_name, node.lineno):
            raise RuntimeError(f"the symbol table for line {node.lineno} is out of order")
        inner = Scope(len(self.all), node, table, scope)
        self.all.append(inner)
        yield from ((child, inner) for child in inside)

    def parts(self, node):
        """Returns what runs in the node's own scope, the name of any new scope, and what's in that."""
        if isinstance(node, ast.Lambda):
            outside = [*node.args.defaults, *node.args.kw_defaults]
            return outside, "lambda", [*parameters(node), node.body]
        if isinstance(node, FUNCTIONS):
            annotations = [*(each.annotation for each in parameters(node)), node.returns]
            outside = [
                *node.args.defaults,
                *node.args.kw_defaults,
                *([] if self.annotations_are_text else annotations),
                *node.decorator_list,
            ]
            return outside, node.name, [*parameters(node), *node.body]
        if isinstance(node, ast.ClassDef):
            return [*node.bases, *node.keywords, *node.decorator_list], node.name, node.body
        if type(node) in COMPREHENSIONS:
            first, *rest = node.generators
            items = [node.value, node.key] if isinstance(node, ast.DictComp) else [node.elt]
            return [first.iter], COMPREHENSIONS[type(node)], [first.target, *first.ifs, *rest, *items]
        if isinstance(node, (ast.Try, ast.TryStar)):
            return [*node.body, *node.orelse, *node.handlers, *node.finalbody], None, []
        if isinstance(node, ast.AnnAssign) and self.annotations_are_text:
            return [node.target, node.value], None, []
        if isinstance(node, (ast.arg, ast.Name)):
            return [], None, []
        return ast.iter_child_nodes(node), None, []


def is_read(node):
    return isinstance(node, ast.Name) and isinstance(node.ctx, ast.Load)


def is_future_import(node):
    return isinstance(node, ast.ImportFrom) and node.module == "__future__"


def parameters(function):
    """In the order that the compiler visits their annotations."""
    args = function.args
    return list(filter(None, [*args.posonlyargs, *args.args, args.vararg, args.kwarg, *args.kwonlyargs]))


def names_in(node):
    """Returns the variables' names that the node itself holds, leaving out its children's."""
    match node:
        case ast.Name():
            return [node.id]
        case ast.arg():
            return [node.arg]
        case ast.Global() | ast.Nonlocal():
            return node.names
        case ast.alias() if node.name != "*":
            return [node.asname or node.name.partition(".")[0]]
        case ast.FunctionDef() | ast.AsyncFunctionDef() | ast.ClassDef():
            return [node.name]
        case ast.ExceptHandler(name=str(name)) | ast.MatchMapping(rest=str(name)):
            return [name]
        case ast.MatchAs(name=str(name)) | ast.MatchStar(name=str(name)):
            return [name]
    return []
