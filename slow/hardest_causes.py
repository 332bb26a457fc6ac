#!/usr/bin/env python3
"""Finds ten causes that set aside almost nothing, so that each takes a search of the largest size."""
import pathlib
import random
import sys

sys.path.insert(0, str(pathlib.Path(__file__).resolve().parent.parent / "test"))

from full_size import MOST_RUNS, NAMES, store, tied_runs
from service import running

rng = random.Random(1)


def twins(numbers_of):
    """Each failure but nine has a pass just like it, so no combination can be skipped as too weak."""
    pairs = [numbers_of(n) for n in range(MOST_RUNS // 2 - 10)]
    lone = [(["fail", "pass"][n % 2], [MOST_RUNS + n] * len(NAMES)) for n in range(1, 20)]
    return [(outcome, numbers) for numbers in pairs for outcome in ["fail", "pass"]] + lone


SHAPES = {
    "unique": [("fail" if n > 0 else "pass", [n] * len(NAMES)) for n in range(MOST_RUNS)],
    "tied": tied_runs(),
    "best-last": sorted(tied_runs(), reverse=True),
    "unique-twins": twins(lambda n: [n] * len(NAMES)),
    **{f"twins-of-{values}": twins(lambda _: [rng.randrange(values) for _ in NAMES]) for values in [2, 20, 50, 100, 3000]},
}

with running() as service:
    for shape, runs in SHAPES.items():
        # These values take the longest to load.
        store(service, shape, runs, "\x1b")
        found = service.timed(f"/causes?test={shape}&min_failures=1")
        assert len(found["causes"]) == 10
        parts = found["causes"] + [found["unexplained"]]
        assert sum(part[outcome]["count"] for part in parts for outcome in ["failures", "passes"]) == len(runs)
