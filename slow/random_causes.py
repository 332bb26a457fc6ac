#!/usr/bin/env python3
"""Finds ten causes among the most runs that are allowed, and compares them with trying every combination."""
import pathlib
import sys

sys.path.insert(0, str(pathlib.Path(__file__).resolve().parent.parent / "test"))

from full_size import outline, store
from random_runs import ALL_RUNS, RUNS, explain, ranked, selected_by
from service import running


def causes():
    left = ALL_RUNS
    for _ in range(10):
        best = ranked(left)[0]
        yield explain(best, left)
        left &= ~selected_by(best, left)


with running() as service:
    store(service, "random", RUNS)
    assert outline(service.timed("/causes?test=random")["causes"]) == list(causes())
