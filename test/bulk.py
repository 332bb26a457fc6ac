"""Puts rows straight into the database, which is much quicker than sending them to the program."""
from service import psql


def store_machines(count):
    """Adds machines that have tokens. If they're the first, their IDs begin at 2."""
    psql(
        "insert into account (name, role, token_hash)"
        f" select 'rig', 'machine', int4send(n) from generate_series(1, {count}) n"
    )


def up_to(count):
    return f"generate_series(1, {count}) n"


def store_runs(test, source, machine_id, has_failed="true", settings="jsonb_build_object()"):
    """Adds a test, with a run for each row of `source`, whose column n is the run's number and key.

    `source` is what would follow `from` in SQL, such as `up_to(20)`. The arguments after it are SQL
    expressions about one of its rows.
    """
    psql(
        f"""
        with added as (insert into test (name, run_count) select '{test}', max(n) from {source} returning id)
        insert into run (test_id, number, machine_id, key, outcome, settings)
        select (select id from added), n, {machine_id}, n, case when {has_failed} then 'fail' else 'pass' end, {settings}
        from {source}
        """
    )
