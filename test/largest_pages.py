#!/usr/bin/env python3
"""Lists the runs behind a count, when each is as large as a run can be."""
from full_size import NAMES, store
from service import running

RUNS = 1_001

with running() as service:
    store(service, "quote", [("fail", [n] * len(NAMES)) for n in range(RUNS)], '"')
    failures = service.get("/explanations?test=quote")["failures"]
    assert failures["count"] == RUNS and service.listed(failures["link"]) == list(range(1, RUNS + 1))
