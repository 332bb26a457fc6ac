#!/usr/bin/env python3
"""Follows saved links in each state that could lead Postgres to a slow plan for finding who was retired.

It varies how many changes there are, how many machines share them, and what Postgres knows of them.
"""
from bulk import store_machines, store_runs, up_to
from service import psql, running, within

MACHINES = 20_000
SENDERS = 20

# Machine n + 1 sent run n. These are the runs whose machines are in service.
kept = set(range(1, SENDERS + 1))


def take_turns(changes, sharers):
    """Has the first machines take turns to be retired or brought back. It's much quicker to record that by hand."""
    flipped = range(changes % sharers, sharers) if changes // sharers % 2 else range(changes % sharers)
    psql(
        f"""
        insert into retirement_change (number, machine_id, was_retired)
        select (select coalesce(max(number), 0) from retirement_change) + turn + 1, id,
            (token_hash is null) <> (turn / {sharers} % 2 = 1)
        from generate_series(0, {changes - 1}) turn join account on id = turn % {sharers} + 2;
        alter table account disable trigger record_retirement_change;
        update account set token_hash = case when token_hash is null then int8send(id) end
        where id - 2 >= {flipped.start} and id - 2 < {flipped.stop};
        alter table account enable trigger record_retirement_change
        """
    )
    kept.symmetric_difference_update(at + 1 for at in flipped if at < SENDERS)


def save(service):
    with within(5):
        return service.get("/explanations?test=t&without_retired=true")["failures"], sorted(kept)


def follow(service, saved):
    for count, numbers in saved:
        with within(5):
            assert count["count"] == len(numbers) and service.listed(count["link"]) == numbers
        with within(5):
            report = count["link"].replace("/runs", "/explanations").removesuffix("&outcome=fail")
            assert service.get(report)["failures"] == count


with running() as service:
    psql("alter table retirement_change set (autovacuum_enabled = false)")
    store_machines(MACHINES)
    store_runs("t", up_to(SENDERS), machine_id="n + 1")

    for changes, sharers in [(20_001, 1), (20_001, 2), (20_001, 7), (30_005, MACHINES), (150_001, 2), (150_005, 10_000)]:
        print(f"{changes} changes among {sharers} machines")

        # Each connection settles on a plan for a table that it knows to be empty.
        psql("truncate retirement_change; analyze account, retirement_change, run")
        saved = [save(service)]
        follow(service, saved * 40)

        take_turns(changes, sharers)
        saved.append(save(service))
        take_turns(3, SENDERS)
        follow(service, saved)
        psql("analyze retirement_change")
        follow(service, saved)

    # These are too many retired machines for Postgres to choose to hash them, and many runs to look up among them.
    busy = service.register("busy")["id"]
    psql("insert into account (name, role) select 'rig', 'machine' from generate_series(1, 600000)")
    store_runs("busy", up_to(10_000), machine_id=busy)
    psql("analyze account, run")
    for as_of in 0, 150_008:
        with within(15):
            assert service.get(f"/explanations?test=busy&without_retired=true&retired_as_of={as_of}")["failures"]["count"] == 10_000
