#!/usr/bin/env python3
"""Pages through long ranges with each way of choosing runs. No page may need more than 100,000 of them to be read."""
import itertools

from bulk import store_runs, up_to
from service import psql, running

STRETCH = 100_000
RUNS = 3 * STRETCH + 1

# They're on both sides of where a page may stop. Only these fail, have rare=1, and are machine 2's.
RARE = [1, 2, 3, STRETCH, STRETCH + 1, STRETCH + 2, RUNS]
CHOICES = ["outcome=fail", "setting=rare=1", "machine=2", "without_machine=3", "without=1:rare=0", "without_retired=true"]
RANGES = [(1, RUNS), (2, RUNS), (4, RUNS - 1), (1, STRETCH), (1, STRETCH + 1), (3, STRETCH + 2), (STRETCH + 3, 2 * STRETCH + 2)]


def store(test, source):
    is_rare = f"(n = any(array{RARE}))"
    store_runs(
        test,
        source,
        machine_id=f"case when {is_rare} then 2 else 3 end",
        has_failed=is_rare,
        settings=f"jsonb_build_object('rare', {is_rare}::int::text)",
    )
    psql("analyze run")


with running() as service:
    for name in "ab":
        service.register(name)
    assert service.call("DELETE", "/accounts/3/token")[0] == 204
    store("t", up_to(RUNS))

    for choice, (start, end), limit in itertools.product(CHOICES, RANGES, [1, 3, 1000]):
        link = f"/runs?test=t&from={start}&through={end}&{choice}&limit={limit}"
        wanted = [n for n in RARE if start <= n <= end]
        pages = service.pages(link)
        assert sum(pages, []) == wanted and all(len(page) <= limit for page in pages), (link, pages)
        assert len(pages) * STRETCH >= end - start + 1, (link, pages)
        assert all(page[-1] - page[0] < STRETCH for page in pages if page), (link, pages)
        if end - start + 1 <= STRETCH:
            assert pages == ([wanted[at : at + limit] for at in range(0, len(wanted), limit)] or [[]]), (link, pages)

    # Pages that pass over nothing stay full.
    assert service.pages("/runs?test=t&through=101000") == [list(range(n, n + 1000)) for n in range(1, 101_000, 1000)]
    assert service.call("GET", "/runs?test=t&after=nonsense")[0] == 400

    # A gap, as after an edit by hand, hides no run that comes after it.
    store("gaps", f"unnest(array[1, {STRETCH + 1}, {RUNS}]) n")
    assert service.listed("/runs?test=gaps") == [1, STRETCH + 1, RUNS]

    # A `next` that a caller has kept must go on working, so its spelling mustn't change.
    store_runs("long", up_to(250_000), machine_id=2, has_failed="n in (1, 100001, 250000)")
    link = "/runs?test=long&outcome=fail"
    assert service.pages(link) == [[1], [100_001], [250_000]]
    assert service.pages(f"{link}&from=2") == [[100_001], [], [250_000]]
    assert service.get(f"{link}&from=2")["next"] == "g3x4h6u87GHB2PNGMTAwMDAxG3PjvRkA"
