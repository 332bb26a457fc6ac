#!/usr/bin/env python3
"""Analyzes the most runs that are allowed, with values that are six times as long in JSON."""
from full_size import MOST_RUNS, NAMES, explanations, store, value_of
from service import running

RUNS = [(["pass", "fail"][n % 2], [n % 2] * len(NAMES)) for n in range(MOST_RUNS)]

with running() as service:
    store(service, "control", RUNS, "\x1b")
    assert explanations(service, "control") == [({name: value_of(1, "\x1b")}, MOST_RUNS // 2, 0) for name in NAMES]
