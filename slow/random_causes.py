#!/usr/bin/env python3
"""Finds ten causes among the most runs that are allowed, and compares them with trying every combination."""
import itertools
import pathlib
import random
import sys

sys.path.insert(0, str(pathlib.Path(__file__).resolve().parent.parent / "test"))

from full_size import MOST_RUNS, NAMES, store, value_of
from service import running

rng = random.Random(1)
RUNS = [(rng.choice(["pass", "fail"]), [rng.randrange(2) for _ in NAMES]) for _ in range(MOST_RUNS)]


def runs_where(is_selected):
    """Returns a set of runs, as a number with a bit for each."""
    return int("".join("01"[is_selected(*run)] for run in RUNS), 2)


FAILURES = runs_where(lambda outcome, _: outcome == "fail")
RUNS_WITH = {(at, n): runs_where(lambda _, numbers: numbers[at] == n) for at in range(len(NAMES)) for n in range(2)}


def selected_by(combination, runs):
    for setting in combination:
        runs &= RUNS_WITH[setting]
    return runs


def counts(runs):
    failures = (runs & FAILURES).bit_count()
    return failures, runs.bit_count() - failures


def causes():
    left = (1 << MOST_RUNS) - 1
    for _ in range(10):
        all_failures, all_passes = counts(left)

        def rank(combination):
            failures, passes = counts(selected_by(combination, left))
            return passes * all_failures - failures * all_passes, len(combination), -failures, combination

        best = min((found for size in [1, 2, 3] for found in itertools.combinations(RUNS_WITH, size)), key=rank)
        yield {NAMES[at]: value_of(n) for at, n in best}, *counts(selected_by(best, left))
        left &= ~selected_by(best, left)


with running() as service:
    store(service, "random", RUNS)
    found = service.timed("/causes?test=random")["causes"]
    assert [(it["settings"], it["failures"]["count"], it["passes"]["count"]) for it in found] == list(causes())
