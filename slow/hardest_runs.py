#!/usr/bin/env python3
"""Analyzes the runs that take the most memory or time, with values made of each kind of character."""
import pathlib
import sys

sys.path.insert(0, str(pathlib.Path(__file__).resolve().parent.parent / "test"))

from full_size import MOST_RUNS, NAMES, explanations, first_of_tied, store, tied_runs, value_of
from service import running

# The database's JSON takes one, two or six bytes for each byte of a value.
FILLERS = {"unescaped": "🙂", "quote": '"', "control": "\x1b"}

# No value comes twice and nearly all are in failures, which takes the most memory.
UNIQUE = [("fail" if n > 0 else "pass", [n] * len(NAMES)) for n in range(MOST_RUNS)]

# Each failure has a pass just like it, so the search never finds anything to measure the rest by.
TWINS = [(["fail", "pass"][n % 2], [n // 2] * len(NAMES)) for n in range(MOST_RUNS)]

TIED = tied_runs()

with running() as service:
    for kind, filler in FILLERS.items():
        for shape, runs, best in [
            ("unique", UNIQUE, [({NAMES[0]: value_of(n, filler)}, 1, 0) for n in range(1, 101)]),
            ("twins", TWINS, []),
            ("tied", TIED, first_of_tied(TIED, filler)),
            ("best-last", sorted(TIED, reverse=True), first_of_tied(TIED, filler)),
        ]:
            store(service, f"{shape}/{kind}", runs, filler)
            assert explanations(service, f"{shape}/{kind}") == best

        [closest] = service.timed(f"/closest-passes?test=unique/{kind}")["passes"]
        assert closest["settings"] == {name: value_of(0, filler) for name in NAMES}
