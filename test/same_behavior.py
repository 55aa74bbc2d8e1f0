#!/usr/bin/env python3
"""Runs random scripts before and after the built program shrinks them, and compares them on each Python."""
from pathlib import Path

from drawn import Writer, seeds, shrink_unrelated
from posts import compare_on_each_python


def main():
    scripts = [Path(f"{seed}.py") for seed in seeds(300)]
    for seed, script in enumerate(scripts):
        script.write_text(Writer(seed).script())

    totals = shrink_unrelated(scripts, "small")
    assert all(total > 0 for total in totals), f"a step did nothing: {totals}"

    for script in scripts:
        before, after = script.read_bytes(), ("small" / script).read_bytes()
        assert len(after) < len(before), script
    compare_on_each_python(scripts, "small")


main()
