"""Lists what a script's imports offer other scripts, and the words with which it could take theirs."""
import ast
import re

from reader.inspection import TOOLS, is_tool
from reader.meanings import TOOL_MODULES, last_word

DOTTED_NAME = re.compile(r"[\w.]*[.:](\w+)")  # such as signs.board, .board or signs:board


def tool_names(meanings):
    """Yields each name that an import gives to a tool, with the import's node.

    A module that keeps its own name is left out, since a borrower knows `gate.sys` for what it is.
    """
    for alias, meaning in meanings.aliases.items():
        variable = meanings.scopes.variable_of(alias)
        is_plain_module = variable.name in TOOL_MODULES and variable.name == last_word(meaning)
        if is_tool(meaning) and not is_plain_module and not variable.home.is_function:
            yield variable.name, alias
    for alias, module in meanings.star_imports.items():
        yield from ((last_word(tool), alias) for tool in sorted(TOOLS) if tool.startswith(f"{module}."))


def new_names(meanings):
    """Yields each name that an import sets, with the last word of what it leads to if that differs."""
    for alias in meanings.aliases:
        variable, word = meanings.scopes.variable_of(alias), last_word(alias.name)
        if variable.name != word and not variable.home.is_function:
            yield variable.name, word


def mentioned_words(meanings):
    """Returns each word that may name another script, or something in it."""
    paths = {*meanings.aliases.values(), *meanings.star_imports.values()}
    for node in meanings.scopes.scope_of:
        paths |= meanings.of(node)
        match node:
            case ast.Import(names=aliases):
                paths.update(alias.name for alias in aliases)
            case ast.Attribute(attr=word) if not meanings.of(node):
                paths.add(word)
            case ast.Constant(value=str(word)) if word.isidentifier() and word != "__main__":
                paths.add(word)
            case ast.Constant(value=str(path)) if dotted := DOTTED_NAME.fullmatch(path):
                paths.add(dotted[1])

    # What comes straight from a tool's module isn't borrowed.
    split = (path.split(".") for path in paths)
    return {word for words in split if len(words) == 1 or words[0] not in TOOL_MODULES for word in words}
