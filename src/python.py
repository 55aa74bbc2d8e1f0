"""The Python side of python.stet."""
import ast
import sys
import warnings

from reader.inspection import Inspection
from reader.scopes import FUNCTIONS, Scopes
from reader.source import Source, decode
from stet import InvalidScript, Scope, ScopeKind, Script, Statement, Token, Variable

# Tokens and symbol tables both differ in 3.12, and the reader follows 3.11's.
if sys.version_info[:2] != (3, 11):
    raise RuntimeError("this program has to be built with Python 3.11")

# A script's warnings are for its author, and would be repeated each time that it's parsed.
warnings.simplefilter("ignore")


def read(raw):
    text = valid_text(raw)
    source = Source(text)
    scopes = Scopes(source.tree, text)
    inspection = Inspection(scopes)
    statements = [
        Statement(each.depth, each.is_simple, [Token(token.text) for token in each.tokens])
        for each in source.statements
    ]
    return Script(
        statements=statements,
        scopes=[describe_scope(scope, scope in inspection.inspecting) for scope in scopes.all],
        variables=[
            Variable(variable.name, variable.home.index, sorted({each.scope.index for each in mentions}))
            for variable, mentions in scopes.mentions.items()
        ],
        globals_are_open=inspection.globals_are_open,
        comment_bytes=source.comment_bytes,
    )


def describe_scope(scope, is_inspected):
    if scope.parent is None:
        return Scope(ScopeKind.module, "<module>", 1, None, is_inspected)
    if isinstance(scope.node, (ast.ClassDef, *FUNCTIONS)):
        kind, name = ScopeKind("class" if scope.is_class else "function"), scope.node.name
    else:
        kind, name = ScopeKind.expression, f"<{scope.table.get_name()}>"
    return Scope(kind, name, scope.node.lineno, scope.parent.index, is_inspected)


def valid_text(raw):
    """Decodes a script, and compiles it without running it, to find the errors that parsing can't."""
    try:
        text = decode(raw)
        compile(text, "script", "exec", dont_inherit=True)
    except SyntaxError as error:
        raise InvalidScript(error.lineno or None, error.msg) from None
    except (ValueError, LookupError) as error:
        raise InvalidScript(None, str(error)) from None
    except (RecursionError, MemoryError):
        raise InvalidScript(None, "it's nested too deeply for Python to compile") from None
    return text
