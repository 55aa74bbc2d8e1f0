import ./python { InvalidScript, Python }

fn compact(source: [u8]) -> Text { write(Python.read(source, []).statements) }

test "comments go, but not a #! line, a docstring or a # in a string" {
  source = "#!/bin/python\n# Hello\n'Doc'\nx = [  # one\n  '#1',\n]\n"
  expect compact(source) == "#!/bin/python\n'Doc';x=['#1',]"
  expect Python.read(source, []).comment_bytes == 12
  expect compact("") == "" and compact("# only this") == ""
}

test "a block of simple statements goes beside its head" {
  source = """
    @cached
    def pace(km):
        if km < 1:
            note()
            return 0
        elif km < 5: return 1
        else:
            if km:
                pass
        try: rest();
        except Tired:
            pass
        return 2
    done()
    """
  expect compact(source) == """
    @cached
    def pace(km):
     if km<1:note();return 0
     elif km<5:return 1
     else:
      if km:pass
     try:rest()
     except Tired:pass
     return 2
    done()
    """
  expect compact("match x:\n\tcase [1]:\n\t\tpass\n\tcase _: pass")
    == "match x:\n case[1]:pass\n case _:pass"
}

test "a space stays where tokens would run together" {
  expect compact("x = 1 .real if 1. else b'' or 'a' if .5 else - 1")
    == "x=1 .real if 1. else b''or'a'if.5 else-1"
  expect compact("x = '' 'a' \"\" 'b' r'' ''") == "x='' 'a'\"\"'b'r'' ''"
  expect compact("पानी = not  पानी") == "पानी=not पानी"
}

test "strings keep their own spacing" {
  expect compact("if x:\n    y = '''a\n\n    # b'''  \\\n  + 'c'")
    == "if x:y='''a\n\n    # b'''+'c'"
}

test "other encodings and line endings become UTF-8 and LF" {
  expect compact(concat(["# coding: latin-1\nx = '", [0xe9], "'\n"])) == "x='é'"
  expect compact(concat(["#!py coding: latin-1\n'", [0xe9], "'"])) == "#!py coding: utf-8\n'é'"
  expect compact("\u{feff}x = '''a\r\nb'''\r\ny = 1\r") == "x='''a\nb''';y=1"
}

test "what Python can't compile is refused" {
  expect compact("x = 1\ny = (") fails InvalidScript { line: 2, .. }
  expect compact("return 1") fails InvalidScript { line: 1, message: "'return' outside function" }
  expect compact([0xff]) fails InvalidScript { .. }
  expect compact([0]) fails InvalidScript { .. }
  expect compact("# coding: hex\n") fails InvalidScript { .. }
  expect compact("x = 1" + " + 1".repeat(100_000)) fails InvalidScript { .. }
}

test "an encoding is only declared where Python looks for one" {
  expect compact("# Gate\rx = 1\ropen(x, encoding=usual)\r") == "x=1;open(x,encoding=usual)"
  expect compact(concat(["# coding: latin-1, by Ren", [0xe9], "\nx = 1"])) == "x=1"
}

// The check has Python's compiler decode the original, so it doesn't share the reader's way.
test "a script is decoded as Python does it, whatever its head and its line endings" {
  (head, encoded) = each(
    ("", concat(["é"])),
    ("\u{feff}# $\n", concat(["é"])),
    ("# $\n\n# coding: latin-1\n", concat(["é"])),
    ("# coding: latin-1 $\n", concat([[0xe9]])),
    ("#!py\n# $ coding=cp1251\n", concat([[0xe9]])),
    ("\n# coding: shift_jis $\n", concat([[0x83, 0x5c]])),
  )

  text = "{head}x = '''$\n$''' # $\ng(encoding=usual)\n".replace("\n", each("\n", "\r\n", "\r"))
  source = text.bytes.replace("$", encoded)
  expect Python.first_difference(source, compact(source), Set(), []) is none
}

// Has the check confirm the text too.
fn without_docstrings(source: Str, lines: [Size]) -> Text {
  text = write(Python.read(source, lines).statements)
  expect Python.first_difference(source, text, Set(), lines) is none
  text
}

test "a docstring goes however it's written, along with what set it apart" {
  docstring = each("'Doc'", "''", "u'Doc'", `r"""\d"""`, "'''é\n'''", "(\n'Do'  # one\n'c'\n)")
  expect without_docstrings("{docstring}{each(";", "\n", ";\n")}x = 1", [1]) == "x=1"
  expect without_docstrings("def f():\n {docstring}\n if x: g()", [2]) == "def f():\n if x:g()"
  expect without_docstrings("class C: {docstring}; x = 1", [1]) == "class C:x=1"
}

test "a class or a function that's left empty gets a 0, and a script gets nothing" {
  expect without_docstrings("class C:\n async def f(): ('Doc')", [2])
    == "class C:\n async def f():0"
  expect without_docstrings("if x:\n class C: 'Doc'\nelse: g()", [2])
    == "if x:\n class C:0\nelse:g()"
  expect without_docstrings("'Doc'\n", [1]) == ""
  expect without_docstrings("#!py\n'Doc'\n", [2]) == "#!py"
}

test "only a docstring is dropped, and only on the lines that are given" {
  source = each("f'Doc'", "'D'f'oc'", "b'Doc'", "'Doc',", "'Doc'.x", "x;'Doc'", "if x:'Doc'")
  expect without_docstrings(source, [1]) == source
  expect without_docstrings("'One';'Two'\ndef f():'Three'", [1]) == "'Two'\ndef f():'Three'"
}

test "the reader and the check agree on a docstring's line" {
  source = "f'''\n'''\n\u{c}\ndef f():\n 'Doc'".replace("\n", each("\n", "\r\n", "\r"))
  expect without_docstrings(source, [5]) == "f'''\n'''\ndef f():0"
}
