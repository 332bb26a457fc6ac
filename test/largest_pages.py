#!/usr/bin/env python3
"""Reads each list to its end, when every row is as large as it can be."""
import json

from full_size import NAMES, store
from service import psql, running

ROWS = 1_001

with running() as service:
    # It's much quicker to put these straight into the database. The admin's account is the first.
    capabilities = json.dumps({"seed": ["1"] * 16_380})
    psql(
        "insert into account (name, role, capabilities)"
        f" select 'rig', 'machine', '{capabilities}' from generate_series(2, {ROWS})"
    )
    assert service.listed("/accounts?limit=100", "id") == list(range(1, ROWS + 1))

    tests = [f"{n:04}".ljust(200, "\x1b") for n in range(ROWS)]
    psql("copy test (name) from stdin", "\n".join(tests))
    assert service.listed("/tests?limit=1000", "name") == tests

    for test, filler in {"digit": "0", "emoji": "🙂", "quote": '"', "control": "\x1b"}.items():
        store(service, test, [("fail", [n] * len(NAMES)) for n in range(ROWS)], filler)
        failures = service.get(f"/explanations?test={test}")["failures"]
        assert failures["count"] == ROWS
        assert service.listed(failures["link"]) == list(range(1, ROWS + 1))
