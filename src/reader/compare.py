"""Checks that a shrunk script is the original with other names for its local variables, and for some literals."""
import ast

from reader.literals import preamble_size
from reader.scopes import FUNCTIONS, Scopes, names_in

# The fields that names_in reads. An import's `name` is its module, which has to stay the same.
NAME_FIELDS = {"id", "arg", "names", "asname", "name", "rest"}


class Different(Exception):
    pass


def first_difference(original, shrunk):
    """Returns None if there's none."""
    try:
        compile(shrunk, "script", "exec", dont_inherit=True)
        Comparison(original, shrunk).run()
    except SyntaxError as error:
        return f"it doesn't compile: {error.msg}"
    except Different as difference:
        return str(difference)
    return None


class Comparison:
    def __init__(self, original, shrunk):
        self.before = Scopes(ast.parse(original), original)
        self.after = Scopes(ast.parse(shrunk), shrunk)
        self.new_of, self.old_of = {}, {}  # these have to stay each other's inverse
        self.pooled = {}  # each variable that was added, and its literal

    def run(self):
        pending = [(self.before.module.node, self.after.module.node, 1)]
        while pending:
            old, new, line = pending.pop()
            line = getattr(old, "lineno", line)
            pairs = self.children(old, new)
            if pairs is None:
                raise Different(f"it differs at line {line}")
            pending += [(*pair, line) for pair in reversed(pairs)]

    def children(self, old, new):
        """Returns the pairs to compare next, or None if these two already differ."""
        if isinstance(old, ast.Constant) and isinstance(new, ast.Name):
            literal = self.pooled_literal(new)
            return None if literal is None else [(old.value, literal.value)]
        if type(old) is not type(new):
            return None
        if isinstance(old, list):
            return list(zip(old, new)) if len(old) == len(new) else None
        if not isinstance(old, ast.AST):
            return [] if old == new else None

        fields = old._fields
        if old in self.before.scope_of and names_in(old):
            if not self.same_variables(old, new):
                return None
            skipped = {"asname"} if isinstance(old, ast.alias) else NAME_FIELDS
            fields = [field for field in fields if field not in skipped]
        pairs = {field: (getattr(old, field), getattr(new, field)) for field in fields}
        if isinstance(old, (ast.Module, *FUNCTIONS)):
            pairs["body"] = (old.body, self.body_without_pools(old, new))
        return list(pairs.values())

    def body_without_pools(self, old, new):
        start = preamble_size(old)
        end = start + len(new.body) - len(old.body)
        if end > start and all(map(self.note_pool, new.body[start:end])):
            return new.body[:start] + new.body[end:]
        return new.body

    def note_pool(self, statement):
        """Accepts the definition of a variable that isn't public and is set nowhere else."""
        match statement:
            case ast.Assign(targets=[ast.Name() as target], value=ast.Constant() as literal):
                variable = self.after.variable_of(target)
                self.pooled[variable] = literal
                is_private = variable.home.is_function or variable.name.startswith("_")
                # Any mention but a stand-in for a literal is now a difference.
                return is_private and self.old_of.setdefault(variable, literal) is literal
        return False

    def pooled_literal(self, name):
        is_evaluated = name in self.after.scope_of and not isinstance(self.after.parent_of[name], ast.Expr)
        return self.pooled.get(self.after.variable_of(name)) if is_evaluated else None

    def same_variables(self, old, new):
        olds = [self.before.resolve(name, self.before.scope_of[old]) for name in names_in(old)]
        news = [self.after.resolve(name, self.after.scope_of[new]) for name in names_in(new)]
        return len(olds) == len(news) and all(map(self.same_variable, olds, news))

    def same_variable(self, old, new):
        return (
            old.home.index == new.home.index
            and (old.home.is_function or old.name == new.name)
            and self.new_of.setdefault(old, new) == new
            and self.old_of.setdefault(new, old) == old
        )
