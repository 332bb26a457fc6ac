#!/usr/bin/env python3
"""Follows a saved link after one of 20,000 machines has been retired and brought back 10,000 times."""
from service import psql, running, within

with running() as service:
    # It's much quicker to put them straight into the database.
    psql(
        """
        insert into account (name, role, token_hash) select 'rig', 'machine', int4send(n) from generate_series(1, 20000) n;
        insert into test (name, run_count) values ('t', 20);
        insert into run (test_id, number, machine_id, key, outcome, settings)
        select 1, n, 2, n, case when n <= 10 then 'fail' else 'pass' end, jsonb_build_object('a', (n <= 10)::int::text)
        from generate_series(1, 20) n
        """
    )
    report = service.get("/explanations?test=t&without_retired=true")
    assert (report["failures"]["count"], report["passes"]["count"]) == (10, 10)

    psql(
        """
        do $$ begin
          set synchronous_commit = off;
          for _ in 1..10000 loop
            update account set token_hash = null where id = 3;
            update account set token_hash = 'back' where id = 3;
            commit;
          end loop;
        end $$
        """
    )
    for is_analyzed in False, True:
        if is_analyzed:
            psql("analyze account, retirement_change, run")
        with within(5):
            assert service.listed(report["failures"]["link"]) == list(range(1, 11))
        with within(5):
            assert service.get("/explanations?test=t&without_retired=true&retired_as_of=0") == report
