#!/usr/bin/env python3
"""Leaves out far more retired machines than a link could name, and follows the links once they've all changed places."""
from bulk import store_machines, store_runs, up_to
from service import psql, running

# Each sends one run, and half are retired, so as many runs are kept as can be compared.
MACHINES = 40_000
KEPT = range(2, MACHINES + 1, 2)

with running() as service:
    store_machines(MACHINES)
    store_runs(
        "t", up_to(MACHINES), machine_id="n + 1", has_failed="n % 3 = 0", settings="jsonb_build_object('third', (n % 3)::text)"
    )
    psql("update account set token_hash = null where id % 2 = 0")

    report = service.timed("/explanations?test=t&without_retired=true")
    [cause] = service.timed("/causes?test=t&without_retired=true")["causes"]
    closest = service.timed("/closest-passes?test=t&without_retired=true&setting=third=0")
    assert [shown["number"] for shown in closest["passes"]] == [40_000, 39_998]

    psql("update account set token_hash = case when token_hash is null then int8send(id) end where role = 'machine'")
    assert [run["number"] for run in service.timed("/runs?test=t&without_retired=true&limit=3")["items"]] == [1, 3, 5]

    for count, numbers in [
        (report["passes"], [n for n in KEPT if n % 3 != 0]),
        (cause["failures"], [n for n in KEPT if n % 3 == 0]),
        (cause["top_machine"]["failures"], [6]),
    ]:
        assert count["count"] == len(numbers) and service.listed(count["link"] + "&limit=1000") == numbers
    assert service.timed(cause["closest_passes"]) == closest
    assert service.timed(cause["explanations"]) == report
