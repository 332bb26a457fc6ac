"""The most runs that are allowed, drawn at random, and a plain model that tries every combination on them.

The outcomes are random and the settings have two values each, so the program's search can skip very little.

Here a setting is a name's position and a value's number, and a set of runs is a number with a bit for each.
"""
import itertools
import random

from full_size import MOST_RUNS, NAMES, value_of

rng = random.Random(1)


def draw_numbers():
    return [rng.randrange(2) for _ in NAMES]


RUNS = [(rng.choice(["pass", "fail"]), draw_numbers()) for _ in range(MOST_RUNS)]


def runs_where(is_selected):
    return int("".join("01"[is_selected(*run)] for run in RUNS), 2)


ALL_RUNS = (1 << MOST_RUNS) - 1
FAILURES = runs_where(lambda outcome, _: outcome == "fail")
RUNS_WITH = {(at, n): runs_where(lambda _, numbers: numbers[at] == n) for at in range(len(NAMES)) for n in range(2)}


def selected_by(combination, runs):
    for setting in combination:
        runs &= RUNS_WITH[setting]
    return runs


def counts(runs):
    """Returns how many of them failed, and how many passed."""
    failures = (runs & FAILURES).bit_count()
    return failures, runs.bit_count() - failures


def ranked(runs):
    """Returns every combination, best first. Among so many runs, none of the best selects the same as a simpler one."""
    all_failures, all_passes = counts(runs)

    def rank(combination):
        failures, passes = counts(selected_by(combination, runs))
        return passes * all_failures - failures * all_passes, len(combination), -failures, combination

    return sorted((found for size in [1, 2, 3] for found in itertools.combinations(RUNS_WITH, size)), key=rank)


def settings_of(combination):
    return {NAMES[at]: value_of(n) for at, n in combination}


def explain(combination, runs):
    """Returns what `full_size.outline` should for this combination."""
    return settings_of(combination), *counts(selected_by(combination, runs))
