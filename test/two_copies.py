#!/usr/bin/env python3
"""Two copies of the server share a database, and each is sent every result at the same time."""
from concurrent.futures import ThreadPoolExecutor

from service import running

RUNS = 600


def run(n):
    settings = {"block_size": ["1024", "4096"][n % 2], "compression": ["zstd", "lzo", "none"][n % 3]}
    return {"test": "generic/475", "key": f"{n}", "outcome": "pass" if n % 6 else "fail", "settings": settings}


with running(0) as first, running(1) as second:
    tokens = [first.register(f"rig {n}")["token"] for n in range(5)]

    def submit(at):
        n = at // 2
        return [first, second][at % 2].call("POST", "/runs", run(n), tokens[n % 5])

    with ThreadPoolExecutor(24) as pool:
        replies = list(pool.map(submit, range(2 * RUNS)))

    for one, twin in zip(replies[::2], replies[1::2]):
        assert sorted([one[0], twin[0]]) == [200, 201] and one[1] == twin[1], (one, twin)
    assert first.listed("/runs?test=generic/475") == list(range(1, RUNS + 1))

    best = second.get("/explanations?test=generic/475")["explanations"][0]
    assert best["settings"] == {"block_size": "1024", "compression": "zstd"}, best
    assert best["failures"]["count"] == len(first.listed(best["failures"]["link"])) == RUNS // 6
    assert best["passes"]["count"] == len(first.listed(best["passes"]["link"])) == 0
