#!/usr/bin/env python3
"""Runs random scripts before and after the built program shrinks them, and compares what they do."""
from pathlib import Path

from drawn import Writer, behavior, seeds, shrink_unrelated


def main():
    scripts = [Path(f"{seed}.py") for seed in seeds(300)]
    for seed, script in enumerate(scripts):
        script.write_text(Writer(seed).script())

    totals = shrink_unrelated(scripts, "small")
    assert all(total > 0 for total in totals), f"a step did nothing: {totals}"

    for script in scripts:
        before, after = script.read_bytes(), ("small" / script).read_bytes()
        assert len(after) < len(before), script
        assert behavior(after) == behavior(before), f"{script}:\n{before.decode()}\n{after.decode()}"


main()
