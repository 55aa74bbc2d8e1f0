"""The Python side of python.stet."""
import ast
import sys
import warnings
from collections import Counter
from itertools import chain

import checker
from reader.docstrings import Docstrings
from reader.exposure import Exposures, outside_words
from reader.finalizers import Inheritance, finalizing_classes, has_finalizer
from reader.inlining import Inlining
from reader.inspection import Inspection
from reader.lending import mentioned_words, new_names, tool_names
from reader.library import LOADERS, hands_on_loaders, offered_by, packages_in_reach
from reader.literals import poolable_literals, preamble_size
from reader.meanings import TOOL_MODULES
from reader.places import cut, span_of
from reader.scopes import FUNCTIONS, Scopes
from reader.source import Source, decode
from stet import (
    Alias, DocstringRead, DocstringUse, Exposure, InvalidScript, Literal, LiteralUse, Place, Scope, ScopeKind, Script,
    Statement, Tool, Variable
)

# Tokens and symbol tables both differ in 3.12, and the reader follows 3.11's.
if sys.version_info[:2] != (3, 11):
    raise RuntimeError("this program has to be built with Python 3.11")

# A script's warnings are for its author, and would be repeated each time that it's parsed.
warnings.simplefilter("ignore")


def read(raw, dropped):
    source = Source(valid_text(raw))
    if dropped:
        source.drop_docstrings(set(dropped))
    scopes = Scopes(source.tree, source.parsed_text)
    inspection = Inspection(scopes)
    inheritance = Inheritance(scopes, inspection.meanings)
    packages = packages_in_reach(inspection.meanings)
    inlining = Inlining(scopes)
    exposures = Exposures(source, scopes, inspection, inlining.mixed_up_names())

    exposure = {variable: exposures.of(variable) for variable in scopes.mentions}
    spans = {
        variable: [span_of(each, source) for each in mentions if exposure[variable] != Exposure.visible]
        for variable, mentions in scopes.mentions.items()
    }
    literals = poolable_literals(scopes)
    tokens, places = cut(source, chain(*spans.values(), map(source.span, chain(*literals))))

    namesakes_before = count_namesakes(scopes)

    def describe_use(node):
        return LiteralUse(Place(*places[source.span(node)]), scopes.scope_of[node].index)

    return Script(
        statements=[
            Statement(statement.depth, statement.is_simple, texts)
            for statement, texts in zip(source.statements, tokens)
        ],
        scopes=[
            describe_scope(scope, source, namesakes_before[scope], scope in inspection.inspecting)
            for scope in scopes.all
        ],
        variables=[
            Variable(
                spelling=variable.name,
                home=variable.home.index,
                mentioned_in=sorted(scope.index for scope in inlining.scopes_using(variable)),
                exposure=exposure[variable],
                places=[Place(*places[span]) for span in spans[variable]],
            )
            for variable in scopes.mentions
        ],
        literals=[Literal([describe_use(node) for node in nodes]) for nodes in literals],
        own_globals_are_open=inspection.own_globals_are_open,
        outside_words=outside_words(scopes, inspection),
        whole_modules=inspection.whole_modules,
        aliases=[Alias(*each) for each in new_names(inspection.meanings)],
        tools=[Tool(name, source.line(node)) for name, node in tool_names(inspection.meanings)],
        mentioned_words=mentioned_words(inspection.meanings),
        tool_modules=TOOL_MODULES,
        loaders=offered_by(packages, LOADERS),
        sees_any_global=inspection.sees_any_global or hands_on_loaders(packages, inspection.whole_modules),
        sees_any_variable_at=min(map(source.line, inspection.revealing), default=None),
        has_finalizer=has_finalizer(scopes) or inheritance.has_unknown_base(),
        finalizing_classes=finalizing_classes(packages),
        possible_bases=inheritance.possible_bases(),
        comment_bytes=source.comment_bytes,
    )


def docstring_use(raw):
    source = Source(decode(raw))
    scopes = Scopes(source.tree, source.parsed_text)
    docstrings = Docstrings(scopes, Inspection(scopes))
    return DocstringUse(
        unread=[source.line(node) for node in docstrings.unread()],
        reads=[DocstringRead(source.line(node), name) for node, name in docstrings.reads],
    )


def first_difference(original, shrunk, words, dropped):
    return checker.first_difference(original, shrunk.encode(), words, set(dropped))


def count_namesakes(scopes):
    """Goes by the order in which they're written, which isn't always the compiler's."""
    counts, before = Counter(), {scopes.module: 0}
    for scope in sorted(scopes.all[1:], key=lambda scope: (scope.node.lineno, scope.node.col_offset)):
        key = scope.parent, scope.table.get_name(), isinstance(scope.node, ast.stmt)
        before[scope] = counts[key]
        counts[key] += 1
    return before


def describe_scope(scope, source, namesakes_before, is_inspected):
    node = scope.node
    if scope.parent is None:
        kind = ScopeKind.module(source.has_shebang + preamble_size(node))
        return Scope(kind, "<module>", 1, None, namesakes_before, is_inspected)

    if isinstance(node, FUNCTIONS):
        kind, name = ScopeKind.function(source.statement_index(node) + 1 + preamble_size(node)), node.name
    elif scope.is_class:
        kind, name = ScopeKind.class_, node.name
    else:
        kind = ScopeKind.comprehension if scope.is_inlined else ScopeKind.expression
        name = f"<{scope.table.get_name()}>"
    return Scope(kind, name, source.line(node), scope.parent.index, namesakes_before, is_inspected)


def valid_text(raw):
    """Decodes a script, and compiles it without running it, to find the errors that parsing can't."""
    try:
        text = decode(raw)
        compile(text, "script", "exec", dont_inherit=True)
    except SyntaxError as error:
        raise InvalidScript(error.lineno or None, error.msg) from None
    except (ValueError, LookupError) as error:
        raise InvalidScript(None, str(error)) from None
    except (RecursionError, MemoryError):
        raise InvalidScript(None, "it's nested too deeply for Python to compile") from None
    return text
