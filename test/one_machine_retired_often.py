#!/usr/bin/env python3
"""Follows a saved link after one of 20,000 machines has been retired and brought back 10,000 times."""
from bulk import store_machines, store_runs, up_to
from service import psql, running, within

with running() as service:
    store_machines(20_000)
    store_runs("t", up_to(20), machine_id=2, has_failed="n <= 10", settings="jsonb_build_object('a', (n <= 10)::int::text)")
    report = service.get("/explanations?test=t&without_retired=true")
    assert (report["failures"]["count"], report["passes"]["count"]) == (10, 10)

    psql(
        """
        do $$ begin
          set synchronous_commit = off;
          for _ in 1..10000 loop
            update account set token_hash = null where id = 3;
            update account set token_hash = 'back' where id = 3;
            commit;
          end loop;
        end $$
        """
    )
    for is_analyzed in False, True:
        if is_analyzed:
            psql("analyze account, retirement_change, run")
        with within(5):
            assert service.listed(report["failures"]["link"]) == list(range(1, 11))
        with within(5):
            assert service.get("/explanations?test=t&without_retired=true&retired_as_of=0") == report
