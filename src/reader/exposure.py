"""Finds the variables whose spelling can matter to the running script."""
import ast
import re

from reader.scopes import FUNCTIONS
from stet import Exposure

ECHO_SIGN = re.compile(rb"[\s)]*=")


class Exposures:
    def __init__(self, source, scopes):
        self.scopes = scopes
        self.echoed = {
            inner
            for node in scopes.scope_of
            if isinstance(node, ast.FormattedValue) and is_echoed(node.value, source)
            for inner in ast.walk(node.value)
        }

    def of(self, variable):
        mentions = self.scopes.mentions[variable]
        if not variable.home.is_function or any(self.shows_spelling(each.node) for each in mentions):
            return Exposure.visible
        # Whoever gets hold of a function can read its __name__.
        if any(isinstance(each.node, FUNCTIONS) for each in mentions) and self.calls(variable) is None:
            return Exposure.visible
        return Exposure.hidden

    def shows_spelling(self, node):
        is_plain_import = isinstance(node, ast.alias) and node.asname is None
        return is_plain_import or node in self.echoed or isinstance(node, (ast.ClassDef, ast.arg))

    def calls(self, variable):
        """Returns the calls of a function that's only defined and called, or else None."""
        calls = []
        for mention in self.scopes.mentions[variable]:
            if call := self.scopes.call_of(mention.node):
                calls.append(call)
            elif not isinstance(mention.node, FUNCTIONS) or mention.node.decorator_list:
                return None
        return calls


def is_echoed(value, source):
    """f"{x=}" prints the expression's own text. A bare tuple's node takes in the = as well."""
    end = source.end(value)
    return source.data[end - 1 : end] == b"=" or ECHO_SIGN.match(source.data, end)
