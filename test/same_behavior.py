#!/usr/bin/env python3
"""Runs random scripts before and after the built program shrinks them, and compares what they do."""
from pathlib import Path

from drawn import Preset, Writer, seeds, shrink_unrelated


def behavior(source):
    """Returns what a script logs, what its closures return afterward, and its public names."""
    events, closures = [], []
    namespace = {"log": lambda value: events.append(repr(value)), "later": closures.append, "Preset": Preset}
    exec(source, namespace)
    for closure in closures:
        try:
            events.append(repr(closure()))
        except NameError as error:
            events.append(type(error))
    return events, [name for name in namespace if not name.startswith("_")]


def main():
    scripts = [Path(f"{seed}.py") for seed in seeds(300)]
    for seed, script in enumerate(scripts):
        script.write_text(Writer(seed).script())

    totals = shrink_unrelated(scripts, "small")
    assert all(total > 0 for total in totals), f"a step did nothing: {totals}"

    for script in scripts:
        before, after = script.read_bytes(), ("small" / script).read_bytes()
        assert len(after) < len(before), script
        assert behavior(after) == behavior(before), f"{script}:\n{before.decode()}\n{after.decode()}"


main()
