#!/usr/bin/env python3
"""Runs random scripts before and after the built program shrinks them, and compares them on each Python."""
from drawn import Writer, seeds, shrink_unrelated
from posts import compare_on_each_python, write_post


def main():
    scripts = write_post(".", {f"{seed}.py": Writer(seed).script() for seed in seeds(300)})
    totals = shrink_unrelated(scripts, "small")
    assert all(total > 0 for total in totals), f"a step did nothing: {totals}"

    for script in scripts:
        before, after = script.read_bytes(), ("small" / script).read_bytes()
        assert len(after) < len(before), script
    compare_on_each_python(scripts, "small")


main()
