"""Stores tests whose runs have the most and the longest settings, for the scripts beside this file."""
from service import psql

MOST_RUNS = 20_000
NAMES = [f"{n}".zfill(64) for n in range(64)]


def padding_of(filler):
    return filler * (120 // len(filler.encode()))


def value_of(n, filler="0"):
    """Returns the value of 128 bytes that stands for a number."""
    return f"{padding_of(filler)}{n:08}"


def store(service, test, runs, filler="0"):
    """Each run is an outcome, and a number for each name. It's much quicker to have the database spell them."""
    machine = service.register("rig")
    psql(
        f"""
        create temporary table given (number int, outcome text, numbers int[]);
        copy given from stdin;
        insert into test (name, run_count) values ('{test}', {len(runs)});
        insert into run (test_id, number, machine_id, key, outcome, settings)
        select (select id from test where name = '{test}'), number, {machine['id']}, number, outcome,
            jsonb_object(
                array{NAMES},
                array(select $${padding_of(filler)}$$ || lpad(n::text, 8, '0') from unnest(numbers) n))
        from given
        """,
        "".join(
            f"{number}\t{outcome}\t{{{','.join(map(str, numbers))}}}\n"
            for number, (outcome, numbers) in enumerate(runs, 1)
        ),
    )


def explanations(service, test):
    """Returns the settings and the two counts of each of the best 100."""
    report = service.timed(f"/explanations?test={test}&limit=100")
    return [(shown["settings"], shown["failures"]["count"], shown["passes"]["count"]) for shown in report["explanations"]]
