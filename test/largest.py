#!/usr/bin/env python3
"""Analyzes the most runs that are allowed, each with the most and the longest settings.

The outcomes are random and the settings have two values each, so the search can skip very little.
The answers are compared with ones that are worked out here, without skipping anything.
"""
import itertools
import json
import random

from service import psql, running

MOST_RUNS = 20_000
NAMES = [f"{n}".zfill(64) for n in range(64)]
VALUES = ["0".zfill(128), "1".zfill(128)]
rng = random.Random(1)


def random_settings():
    return {name: rng.choice(VALUES) for name in NAMES}


RUNS = {n: (rng.choice(["pass", "fail"]), random_settings()) for n in range(1, MOST_RUNS + 1)}


def runs_where(is_selected):
    """Returns a set of runs, as a number with a bit for each."""
    return int("".join("01"[is_selected(*run)] for run in RUNS.values()), 2)


def size(runs):
    return runs.bit_count()


FAILURES = runs_where(lambda outcome, _: outcome == "fail")
PASSES = runs_where(lambda outcome, _: outcome == "pass")
RUNS_WITH = {
    (name, value): runs_where(lambda _, settings: settings[name] == value) for name in NAMES for value in VALUES
}


def best_explanations():
    """Among so many random runs, no combination selects the same ones as a simpler combination."""
    ranked, all_failures, all_passes = [], size(FAILURES), size(PASSES)
    for count in [1, 2, 3]:
        for combination in itertools.combinations(sorted(RUNS_WITH), count):
            selected = FAILURES | PASSES
            for setting in combination:
                selected &= RUNS_WITH[setting]
            failures, passes = size(selected & FAILURES), size(selected & PASSES)
            ranked.append((passes * all_failures - failures * all_passes, count, -failures, combination, passes))
    return [(dict(found), -failures, passes) for _, _, failures, found, passes in sorted(ranked)[:100]]


def closest_passes():
    failures_with = {setting: size(runs & FAILURES) for setting, runs in RUNS_WITH.items()}
    scored = [
        (sum(failures_with[setting] for setting in settings.items()), number)
        for number, (outcome, settings) in RUNS.items()
        if outcome == "pass"
    ]
    return [(number, shared / size(FAILURES)) for shared, number in sorted(scored, reverse=True)[:100]]


with running() as service:
    machine = service.register("rig")

    def submit(key, outcome, settings):
        run = {"test": "big", "key": key, "outcome": outcome, "settings": settings}
        assert service.call("POST", "/runs", run, machine["token"])[0] == 201

    # It's much quicker to put the rest straight into the database.
    submit("first", *RUNS[1])
    psql(
        "copy run (test_id, number, machine_id, key, outcome, settings) from stdin",
        "".join(
            f"1\t{n}\t{machine['id']}\t{n}\t{RUNS[n][0]}\t{json.dumps(RUNS[n][1])}\n"
            for n in range(2, MOST_RUNS + 1)
        ),
    )
    psql(f"update test set run_count = {MOST_RUNS}")

    report = service.timed("/explanations?test=big&limit=100")
    assert report["failures"]["count"] + report["passes"]["count"] == MOST_RUNS
    assert [
        (shown["settings"], shown["failures"]["count"], shown["passes"]["count"]) for shown in report["explanations"]
    ] == best_explanations()
    failures = report["explanations"][0]["failures"]
    assert len(set(service.listed(failures["link"]))) == failures["count"]
    closest = service.timed("/closest-passes?test=big&limit=100")["passes"]
    assert [(shown["number"], shown["mean_shared"]) for shown in closest] == closest_passes()

    submit("one too many", "fail", random_settings())
    status, refusal = service.call("GET", "/explanations?test=big")
    assert (status, refusal["code"]) == (422, "too_many_runs") and "from=2." in refusal["error"], refusal
    assert service.timed("/closest-passes?test=big&from=2")["passes"]
