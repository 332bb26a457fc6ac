#!/usr/bin/env python3
"""Gets round a flood of the largest runs with the longest filters, and follows the links that carry them."""
from urllib.parse import quote

from full_size import MOST_RUNS, NAMES, store, value_of
from service import psql, running

# Each of this character's bytes takes three in a link.
FILLER = "🙂"
TEST = FILLER * 50
MACHINES = range(10**18, 10**18 + 200)

FLOOD = [("fail", [10] * len(NAMES))] * MOST_RUNS

# Only three settings together make these fail.
KEPT = [("fail" if n % 8 == 7 else "pass", [n % 2, n // 2 % 2, n // 4 % 2] + [0] * (len(NAMES) - 3)) for n in range(40)]

with running() as service:
    store(service, TEST, KEPT[:20] + FLOOD + KEPT[20:], FILLER)
    psql("copy account (id, name, role) from stdin", "".join(f"{id}\trig\tmachine\n" for id in MACHINES))

    # The last of nine combinations selects the flood, which leaves room for one cause.
    query = "&".join(
        [f"test={quote(TEST)}", "machine=2", "without_retired=true"]
        + [f"without_machine={id}" for id in MACHINES]
        + [f"without={g}:{name}={quote(value_of(g, FILLER))}" for g in range(2, 11) for name in NAMES[:3]]
    )
    found = service.timed(f"/causes?{query}")
    [cause] = found["causes"]
    assert cause["settings"] == {name: value_of(1, FILLER) for name in NAMES[:3]}

    failures = [8, 16, MOST_RUNS + 24, MOST_RUNS + 32, MOST_RUNS + 40]
    assert service.listed(cause["failures"]["link"]) == service.listed(cause["top_machine"]["failures"]["link"]) == failures
    assert service.listed(found["unexplained"]["failures"]["link"]) == []
    assert len(service.listed(found["unexplained"]["passes"]["link"])) == found["unexplained"]["passes"]["count"] == 35
    assert len(service.timed(cause["closest_passes"])["passes"]) == 7
    assert service.timed(cause["explanations"])["explanations"][0]["settings"] == cause["settings"]
