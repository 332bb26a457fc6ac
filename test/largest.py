#!/usr/bin/env python3
"""Analyzes the most runs that are allowed, each with the most and the longest settings.

The answers are compared with ones that are worked out without skipping anything.
"""
from full_size import MOST_RUNS, outline, store
from random_runs import ALL_RUNS, RUNS, RUNS_WITH, counts, draw_numbers, explain, ranked, settings_of
from service import running


def closest_passes():
    failures_with = {setting: counts(runs)[0] for setting, runs in RUNS_WITH.items()}
    scored = [
        (sum(failures_with[setting] for setting in enumerate(numbers)), number)
        for number, (outcome, numbers) in enumerate(RUNS, 1)
        if outcome == "pass"
    ]
    all_failures, _ = counts(ALL_RUNS)
    return [(number, shared / all_failures) for shared, number in sorted(scored, reverse=True)[:100]]


with running() as service:
    machine = store(service, "big", RUNS[:-1])

    def submit(key, outcome, numbers):
        run = {"test": "big", "key": key, "outcome": outcome, "settings": settings_of(enumerate(numbers))}
        assert service.call("POST", "/runs", run, machine["token"])[0] == 201

    submit("last", *RUNS[-1])

    report = service.timed("/explanations?test=big&limit=100")
    assert report["failures"]["count"] + report["passes"]["count"] == MOST_RUNS
    assert outline(report["explanations"]) == [explain(found, ALL_RUNS) for found in ranked(ALL_RUNS)[:100]]
    failures = report["explanations"][0]["failures"]
    assert len(set(service.listed(failures["link"]))) == failures["count"]
    closest = service.timed("/closest-passes?test=big&limit=100")["passes"]
    assert [(shown["number"], shown["mean_shared"]) for shown in closest] == closest_passes()

    submit("one too many", "fail", draw_numbers())
    status, refusal = service.call("GET", "/explanations?test=big")
    assert (status, refusal["code"]) == (422, "too_many_runs") and "from=2." in refusal["error"], refusal
    assert service.timed("/closest-passes?test=big&from=2")["passes"]
