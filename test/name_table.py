#!/usr/bin/env python3
"""Rebuilds random scripts from their outputs and their tables of names alone, as a person would."""
import ast
import csv
from collections import Counter
from pathlib import Path

from drawn import Writer, seeds, shrink_unrelated
from posts import write_post

EXPRESSION_SCOPES = {
    ast.Lambda: "<lambda>",
    ast.ListComp: "<listcomp>",
    ast.DictComp: "<dictcomp>",
    ast.GeneratorExp: "<genexpr>",
}
NAME_FIELDS = {
    ast.Name: "id",
    ast.arg: "arg",
    ast.alias: "asname",
    ast.FunctionDef: "name",
    ast.ExceptHandler: "name",
    ast.MatchAs: "name",
    ast.MatchStar: "name",
}


class Scope:
    """One of the output's. Its `rows` are the table's, by their short names."""

    def __init__(self, node, parent):
        self.node, self.parent = node, parent
        self.bound, self.declared, self.rows = set(), {}, {}

    def row_for(self, name):
        scope = self
        while scope.parent and scope.declared.get(name) is not ast.Global:
            is_in_sight = scope is self or not isinstance(scope.node, ast.ClassDef)
            if is_in_sight and name in scope.bound and name not in scope.declared:
                return scope.rows.get(name)
            scope = scope.parent
        while scope.parent:
            scope = scope.parent
        return scope.rows.get(name)


def find_scopes(node, scope, scope_of, scopes):
    scope_of[node] = scope
    if isinstance(node, ast.Global | ast.Nonlocal):
        scope.declared.update(dict.fromkeys(node.names, type(node)))
    elif isinstance(node, ast.NamedExpr):
        outer = scope
        while hasattr(outer.node, "generators"):
            outer = outer.parent
        outer.bound.add(node.target.id)
        scope_of[node.target] = outer
        return find_scopes(node.value, scope, scope_of, scopes)
    elif type(node) in NAME_FIELDS and not isinstance(getattr(node, "ctx", None), ast.Load):
        scope.bound.add(getattr(node, NAME_FIELDS[type(node)]))

    outside, inside = [], list(ast.iter_child_nodes(node))
    if isinstance(node, ast.FunctionDef | ast.Lambda):
        outside = node.args.defaults
    elif hasattr(node, "generators"):
        outside = [node.generators[0].iter]
    for child in outside:
        find_scopes(child, scope, scope_of, scopes)
    if type(node) in EXPRESSION_SCOPES or isinstance(node, ast.FunctionDef | ast.ClassDef):
        scopes.append(scope := Scope(node, scope))
    for child in inside:
        if child not in scope_of:
            find_scopes(child, scope, scope_of, scopes)


def hand_out_rows(scopes, rows):
    """Works out each scope's name in the table, from the outside in."""
    module = scopes[0]
    module.title, seen = "<module>", Counter()
    module.rows = rows.pop(module.title, {})
    for scope in sorted(scopes[1:], key=lambda each: (each.node.lineno, each.node.col_offset)):
        name = EXPRESSION_SCOPES.get(type(scope.node)) or scope.node.name
        if row := scope.parent.row_for(name):
            name = row["original"]
        title = name if scope.parent is module else f"{scope.parent.title}.{name}"
        seen[title] += 1
        scope.title = title if seen[title] == 1 else f"{title}#{seen[title]}"
        scope.rows = rows.pop(scope.title, {})
    assert not rows, f"these lead to no scope: {rows}"


class Restorer(ast.NodeTransformer):
    def __init__(self, tree, rows):
        self.scopes, self.scope_of, self.used = [Scope(tree, None)], {}, set()
        find_scopes(tree, self.scopes[0], self.scope_of, self.scopes)
        hand_out_rows(self.scopes, rows)

    def original(self, node, name):
        row = self.scope_of[node].row_for(name)
        if row is None:
            return name
        self.used.add((row["scope"], name))
        return row["original"]

    def visit(self, node):
        if isinstance(node, ast.Nonlocal):
            node.names = [self.original(node, name) for name in node.names]
        elif field := NAME_FIELDS.get(type(node)):
            setattr(node, field, self.original(node, getattr(node, field)))
        self.generic_visit(node)

        match node:
            case ast.Name(id=text) if isinstance(literal := ast.parse(text).body[0].value, ast.Constant):
                return literal
            case ast.Assign(targets=[ast.Constant() as literal], value=value):  # a pool's definition
                assert ast.dump(literal) == ast.dump(value)
                return None
        return node


def read_table(path):
    rows = {}
    for row in csv.DictReader(path.open(newline="")):
        in_scope = rows.setdefault(row["scope"], {})
        assert row["name"] not in in_scope, f"{path}: {row} isn't the only one for its name"
        in_scope[row["name"]] = row
    return rows


def shape(tree):
    """The table has a private name as Python stores it."""
    return ast.dump(tree).replace("_Post__", "__")


def check(script):
    original, tree = ast.parse(script.read_text()), ast.parse(Path("small", script).read_text())
    rows = read_table(Path("small", f"{script}.names.csv"))
    listed = {(scope, name) for scope in rows for name in rows[scope]}
    restorer = Restorer(tree, rows)
    assert shape(restorer.visit(tree)) == shape(original), f"{script} isn't rebuilt"
    assert restorer.used == listed, f"{script} doesn't have {listed - restorer.used}"

    line_of = {new: getattr(old, "lineno", 1) for old, new in zip(ast.walk(original), ast.walk(tree))}
    for scope in restorer.scopes:
        assert all(int(row["line"]) == line_of[scope.node] for row in scope.rows.values()), script
    return len(listed)


def main():
    scripts = write_post(".", {f"{seed}.py": Writer(seed).script() for seed in seeds(150)})
    shrink_unrelated(scripts, "small")
    assert sum(map(check, scripts)) > len(scripts), "hardly anything was renamed"


main()
