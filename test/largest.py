#!/usr/bin/env python3
"""Analyzes the most runs that are allowed, each with the most and the longest settings.

The outcomes are random and the settings have two values each, so the search can skip very little.
"""
import json
import random

from service import psql, running

MOST_RUNS = 20_000
NAMES = [f"{n}".zfill(64) for n in range(64)]
VALUES = ["0".zfill(128), "1".zfill(128)]
rng = random.Random(1)


def random_settings():
    return {name: rng.choice(VALUES) for name in NAMES}


with running() as service:
    machine = service.register("rig")

    def submit(key):
        run = {"test": "big", "key": key, "outcome": "fail", "settings": random_settings()}
        assert service.call("POST", "/runs", run, machine["token"])[0] == 201

    # It's much quicker to put the rest straight into the database.
    submit("first")
    psql(
        "copy run (test_id, number, machine_id, key, outcome, settings) from stdin",
        "".join(
            f"1\t{n}\t{machine['id']}\t{n}\t{rng.choice(['pass', 'fail'])}\t{json.dumps(random_settings())}\n"
            for n in range(2, MOST_RUNS + 1)
        ),
    )
    psql(f"update test set run_count = {MOST_RUNS}")

    report = service.timed("/explanations?test=big&limit=100")
    assert report["failures"]["count"] + report["passes"]["count"] == MOST_RUNS
    assert len(report["explanations"]) == 100
    failures = report["explanations"][0]["failures"]
    assert len(set(service.listed(failures["link"]))) == failures["count"]
    assert len(service.timed("/closest-passes?test=big&limit=100")["passes"]) == 100

    submit("one too many")
    status, refusal = service.call("GET", "/explanations?test=big")
    assert (status, refusal["code"]) == (422, "too_many_runs") and "from=2." in refusal["error"], refusal
    assert service.timed("/closest-passes?test=big&from=2")["passes"]
