"""The Python side of python.stet."""
import ast
import sys
import warnings
from itertools import chain

from reader import compare
from reader.exposure import Exposures, outside_words
from reader.inspection import Inspection
from reader.places import cut, span_of
from reader.scopes import FUNCTIONS, Scopes
from reader.source import Source, decode
from stet import Exposure, InvalidScript, Place, Scope, ScopeKind, Script, Statement, Variable

# Tokens and symbol tables both differ in 3.12, and the reader follows 3.11's.
if sys.version_info[:2] != (3, 11):
    raise RuntimeError("this program has to be built with Python 3.11")

# A script's warnings are for its author, and would be repeated each time that it's parsed.
warnings.simplefilter("ignore")


def read(raw):
    source = Source(valid_text(raw))
    scopes = Scopes(source.tree, source.parsed_text)
    inspection = Inspection(scopes)
    exposures = Exposures(source, scopes, inspection)

    exposure = {variable: exposures.of(variable) for variable in scopes.mentions}
    spans = {
        variable: [span_of(each, source) for each in mentions if exposure[variable] != Exposure.visible]
        for variable, mentions in scopes.mentions.items()
    }
    tokens, places = cut(source, chain(*spans.values()))

    return Script(
        statements=[
            Statement(statement.depth, statement.is_simple, texts)
            for statement, texts in zip(source.statements, tokens)
        ],
        scopes=[describe_scope(scope, source, scope in inspection.inspecting) for scope in scopes.all],
        variables=[
            Variable(
                spelling=variable.name,
                home=variable.home.index,
                mentioned_in=sorted({each.scope.index for each in mentions}),
                exposure=exposure[variable],
                places=[Place(*places[span]) for span in spans[variable]],
            )
            for variable, mentions in scopes.mentions.items()
        ],
        globals_are_open=inspection.globals_are_open,
        outside_words=outside_words(scopes),
        comment_bytes=source.comment_bytes,
    )


def first_difference(original, shrunk):
    return compare.first_difference(decode(original), shrunk)


def describe_scope(scope, source, is_inspected):
    if scope.parent is None:
        return Scope(ScopeKind.module, "<module>", 1, None, is_inspected)
    if isinstance(scope.node, (ast.ClassDef, *FUNCTIONS)):
        kind, name = ScopeKind("class" if scope.is_class else "function"), scope.node.name
    else:
        kind, name = ScopeKind.expression, f"<{scope.table.get_name()}>"
    return Scope(kind, name, source.line(scope.node), scope.parent.index, is_inspected)


def valid_text(raw):
    """Decodes a script, and compiles it without running it, to find the errors that parsing can't."""
    try:
        text = decode(raw)
        compile(text, "script", "exec", dont_inherit=True)
    except SyntaxError as error:
        raise InvalidScript(error.lineno or None, error.msg) from None
    except (ValueError, LookupError) as error:
        raise InvalidScript(None, str(error)) from None
    except (RecursionError, MemoryError):
        raise InvalidScript(None, "it's nested too deeply for Python to compile") from None
    return text
