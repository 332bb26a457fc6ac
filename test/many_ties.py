#!/usr/bin/env python3
"""Finds the best explanations when nearly every triple of settings is as good as any other."""
from full_size import explanations, first_of_tied, store, tied_runs
from service import running

with running() as service:
    runs = tied_runs()
    store(service, "tied", runs)
    assert explanations(service, "tied") == first_of_tied(runs)
