#!/usr/bin/env python3
"""Asks for reports while two copies retire machines and bring them back, and follows the links afterward."""
from concurrent.futures import ThreadPoolExecutor

from service import running


def retire_and_bring_back(copy, id):
    for _ in range(50):
        assert copy.call("DELETE", f"/accounts/{id}/token")[0] == 204
        assert copy.call("POST", f"/accounts/{id}/token")[0] == 201


with running(0) as first, running(1) as second, ThreadPoolExecutor(4) as pool:
    # Each sends twice as many runs as the last, so a count says whose runs were kept.
    machines = [first.register("rig") for _ in range(4)]
    for at, machine in enumerate(machines):
        for key in range(2**at):
            run = {"test": "t", "key": f"{key}", "outcome": "fail", "settings": {}}
            assert first.call("POST", "/runs", run, token=machine["token"])[0] == 201

    changing = [pool.submit(retire_and_bring_back, copy, it["id"]) for copy, it in zip([first, second] * 2, machines)]
    counts = []
    while not all(task.done() for task in changing):
        counts.append(first.get("/explanations?test=t&without_retired=true")["failures"])
    for task in changing:
        task.result()

    for count in counts:
        assert len(second.listed(count["link"])) == count["count"], count
