"""Splits a script into statements and tokens. Positions are offsets in its UTF-8 bytes."""
import ast
import io
import re
import tokenize
from bisect import bisect_left, bisect_right
from itertools import accumulate, groupby
from typing import NamedTuple

ENCODING_DECLARATION = re.compile(r"(coding[:=][ \t]*)[-\w.]+", re.ASCII)
EMPTY_STRING = re.compile(r"""[A-Za-z]*(""|'')""")
F_STRING_START = re.compile(r"""r?fr?["']""", re.IGNORECASE)
DOCUMENTED = (ast.Module, ast.ClassDef, ast.FunctionDef, ast.AsyncFunctionDef)


class Token(NamedTuple):
    type: int
    start: int
    end: int
    text: str


class Statement(NamedTuple):
    depth: int
    is_simple: bool
    tokens: list[Token]


def decode(raw):
    """Honors a declared encoding and converts line endings, as Python does when it runs a file."""
    # The tokenize module wants lines that are already split, and valid as UTF-8.
    lines = (line.decode(errors="replace").encode() for line in raw.splitlines(keepends=True))
    encoding, _ = tokenize.detect_encoding(lines.__next__)
    return io.TextIOWrapper(io.BytesIO(raw), encoding).read()


class Source:
    def __init__(self, text):
        self.data = text.encode()
        self.line_starts = line_starts(self.data)
        tokens = list(scan(self.data))

        parsed = with_flat_f_strings(self.data, tokens)
        self.parsed_text, self.parsed_line_starts = parsed.decode(), line_starts(parsed)
        self.tree = ast.parse(self.parsed_text)

        self.has_shebang, shebang = text.startswith("#!"), []
        if self.has_shebang:
            # It looks like a comment, but chooses the interpreter. The output is always UTF-8.
            line = tokens.pop(0)
            line = line._replace(text=ENCODING_DECLARATION.sub(r"\1utf-8", line.text))
            shebang = [Statement(0, False, [line])]

        comments = [token for token in tokens if token.type == tokenize.COMMENT]
        self.comment_bytes = sum(token.end - token.start for token in comments)
        code = [token for token in tokens if token.type != tokenize.COMMENT]
        self.tokens = join_strings(code)
        self.statements = shebang + self.split(self.tokens)

    def start(self, node):
        return self.parsed_line_starts[node.lineno - 1] + node.col_offset

    def end(self, node):
        return self.parsed_line_starts[node.end_lineno - 1] + node.end_col_offset

    def span(self, node):
        return self.start(node), self.end(node)

    def statement_index(self, node):
        return bisect_left(self.statements, self.start(node), key=lambda each: each.tokens[0].start)

    def line(self, node):
        return bisect_right(self.line_starts, self.start(node))

    def token_from(self, offset, steps, after=None):
        """Counts from the first token at or past the offset, or from the one that follows `after`."""
        index = bisect_left(self.tokens, offset, key=lambda token: token.start)
        while after and self.tokens[index - 1].text != after:
            index += 1
        return self.tokens[index + steps]

    def drop_docstrings(self, lines):
        """Takes them out of the tree and the statements. Whatever is left keeps its position."""
        gone = set()
        for owner in filter(has_docstring, ast.walk(self.tree)):
            docstring = owner.body[0]
            if self.line(docstring) not in lines:
                continue
            index = self.statement_index(docstring)
            if len(owner.body) > 1 or owner is self.tree:
                del owner.body[0]
                gone.add(index)
            else:
                docstring.value = ast.copy_location(ast.Constant(0), docstring)
                zero = Token(tokenize.NUMBER, *self.span(docstring), "0")
                self.statements[index] = self.statements[index]._replace(tokens=[zero])
        self.statements = [each for index, each in enumerate(self.statements) if index not in gone]

    def split(self, tokens):
        depths = self.simple_statement_depths()
        groups = [[]]
        for token in tokens:
            if token.type == tokenize.NEWLINE or token.text == ";":
                groups.append([])
            elif token.start in depths:
                groups.append([token])
            else:
                groups[-1].append(token)

        # Heads such as `else:` have no node, so work backward from the statements in their blocks.
        statements, depth = [], 0
        for group in filter(None, reversed(groups)):
            is_simple = group[0].start in depths
            if is_simple:
                depth = depths[group[0].start]
            elif group[0].text != "@":
                depth -= 1
            statements.append(Statement(depth, is_simple, group))
        return statements[::-1]

    def simple_statement_depths(self):
        """Maps the start of each simple statement to the number of blocks around it."""
        depths = {}
        pending = [(statement, 0) for statement in self.tree.body]
        while pending:
            node, depth = pending.pop()
            if not hasattr(node, "body") and not isinstance(node, ast.Match):
                depths[self.start(node)] = depth
            for child in ast.iter_child_nodes(node):
                # These line up with the statement that they belong to.
                if isinstance(child, ast.ExceptHandler) or self.is_elif(child):
                    pending.append((child, depth))
                elif isinstance(child, (ast.stmt, ast.match_case)):
                    pending.append((child, depth + 1))
        return depths

    def is_elif(self, node):
        return isinstance(node, ast.If) and self.data.startswith(b"elif", self.start(node))


def has_docstring(node):
    return isinstance(node, DOCUMENTED) and ast.get_docstring(node, clean=False) is not None


def line_starts(data):
    return [0, *accumulate(len(line) + 1 for line in data.split(b"\n"))]


def scan(data):
    # The tokenize module is stricter than the compiler about names and indentation, so it gets a
    # copy with no indentation, in which each byte outside ASCII is an underscore.
    lines = re.sub(rb"[\x80-\xff]", b"_", data).decode().split("\n")
    stripped = [line.lstrip(" \t\f") + "\n" for line in lines]
    starts = [end - len(line) for end, line in zip(line_starts(data)[1:], stripped)]

    for token in tokenize.generate_tokens(iter(stripped).__next__):
        if token.type not in (tokenize.NL, tokenize.ENDMARKER):
            start, end = (starts[row - 1] + column for row, column in (token.start, token.end))
            yield Token(token.type, start, end, data[start:end].decode())


def with_flat_f_strings(data, tokens):
    """Turns line breaks in f-strings into spaces, since ast misplaces the names in such strings."""
    flat = bytearray(data)
    for token in tokens:
        if is_f_string(token):
            flat[token.start : token.end] = data[token.start : token.end].replace(b"\n", b" ")
    return flat


def is_f_string(token):
    return token.type == tokenize.STRING and F_STRING_START.match(token.text)


def is_plain_string(token):
    return token.type == tokenize.STRING and not is_f_string(token)


def join_strings(tokens):
    """Makes one token of "a" "b", which is one literal. An f-string stays a token of its own."""
    joined = []
    for is_plain, run in groupby(keep_strings_apart(tokens), is_plain_string):
        run = list(run)
        if is_plain:
            run = [run[0]._replace(end=run[-1].end, text="".join(token.text for token in run))]
        joined += run
    return joined


def keep_strings_apart(tokens):
    """Leaves a space after an empty string, where the next one's quote would make three in a row."""
    for token, following in zip(tokens, tokens[1:]):
        if following.text.startswith(token.text[-1:]) and EMPTY_STRING.fullmatch(token.text):
            token = token._replace(text=token.text + " ")
        yield token
    yield from tokens[-1:]
