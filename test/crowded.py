#!/usr/bin/env python3
"""One script with many names mustn't take much longer than many scripts that share them out."""
import time

from posts import write_post
from program import shrink

LINES = 20_000

# The head of a script, and each of its lines.
SHAPES = {
    "literals": ("", "print('trail marker {n}', 'trail marker {n}')"),
    "locals": ("def f():", " marker_{n} = x"),
}


def seconds(head, line, script_count):
    text = "\n".join([head, *(line.format(n=n) for n in range(LINES // script_count))])
    scripts = write_post(".", {f"{number}.py": text for number in range(script_count)})
    start = time.monotonic()
    shrink(scripts, "small")
    return time.monotonic() - start


for name, shape in SHAPES.items():
    apart, together = seconds(*shape, 100), seconds(*shape, 1)
    print(f"{name} took {apart:.1f} s apart, and {together:.1f} s together")
    assert together < 3 * apart, name
