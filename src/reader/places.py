"""Finds where names are written, and cuts the tokens so that each can be replaced on its own."""
import ast
import re
import unicodedata

WORD = re.compile(rb"[\w\x80-\xff]+")


def span_of(mention, source):
    """Returns where a mention's name starts and ends. Only a Name or a parameter starts with it."""
    node = mention.node
    start = source.start(node)
    match node:
        case ast.Global() | ast.Nonlocal():
            start = source.token_from(start, 1 + 2 * mention.position).start
        case ast.FunctionDef():
            start = source.token_from(start, 1).start
        case ast.ExceptHandler():
            start = source.token_from(source.end(node.type), 0, after="as").start
        case ast.alias() | ast.MatchAs() | ast.MatchStar():
            start = source.token_from(source.end(node), -1).start
        case ast.MatchMapping():
            last = source.token_from(source.end(node), -2)
            start = (source.token_from(last.start, -1) if last.text == "," else last).start

    word = WORD.match(source.data, start)
    if not word or unicodedata.normalize("NFKC", word[0].decode()) != mention.spelling:
        raise RuntimeError(f"{mention.spelling} isn't where it should be, on line {source.line(node)}")
    return word.span()


def cut(source, spans):
    """Returns each statement's token texts, and the (statement, token) that each span became.

    A span is a whole token, or else a name inside an f-string, which is cut there.
    """
    spans = sorted(spans, reverse=True)
    statements, places = [], {}
    for index, statement in enumerate(source.statements):
        texts = []
        for token in statement.tokens:
            done = token.start
            while spans and spans[-1][0] < token.end:
                start, end = span = spans.pop()
                if done < start:
                    texts.append(source.data[done:start].decode())
                places[span] = (index, len(texts))
                is_whole = span == (token.start, token.end)
                texts.append(token.text if is_whole else source.data[start:end].decode())
                done = end
            if done == token.start:
                texts.append(token.text)
            elif done < token.end:
                texts.append(source.data[done : token.end].decode())
        statements.append(texts)
    return statements, places
