#!/usr/bin/env python3
"""Analyzes the most runs that are allowed, with values made of each kind of character.

No value comes twice and nearly all are in failures, which takes the most memory.
"""
import pathlib
import sys

sys.path.insert(0, str(pathlib.Path(__file__).resolve().parent.parent / "test"))

from full_size import MOST_RUNS, NAMES, explanations, store, value_of
from service import running

# The database's JSON takes one, two or six bytes for each byte of a value.
FILLERS = {"unescaped": "🙂", "quote": '"', "control": "\x1b"}
RUNS = [("fail" if n > 0 else "pass", [n] * len(NAMES)) for n in range(MOST_RUNS)]

with running() as service:
    for test, filler in FILLERS.items():
        store(service, test, RUNS, filler)
        assert explanations(service, test) == [({NAMES[0]: value_of(n, filler)}, 1, 0) for n in range(1, 101)]

        [closest] = service.timed(f"/closest-passes?test={test}")["passes"]
        assert closest["settings"] == {name: value_of(0, filler) for name in NAMES}
