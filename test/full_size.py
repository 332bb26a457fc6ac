"""Stores tests whose runs have the most and the longest settings, for the scripts beside this file."""
import random

from bulk import store_runs
from service import psql

MOST_RUNS = 20_000
NAMES = [f"{n}".zfill(64) for n in range(64)]


def padding_of(filler):
    return filler * (120 // len(filler.encode()))


def value_of(n, filler="0"):
    """Returns the value of 128 bytes that stands for a number."""
    return f"{padding_of(filler)}{n:08}"


def store(service, test, runs, filler="0"):
    """Stores them as a new machine's, and returns it.

    Each run is an outcome, and a number for each name. It's much quicker to have the database spell them.
    """
    machine = service.register("rig")
    psql(
        "create unlogged table given (n int, outcome text, numbers int[]); copy given from stdin",
        "".join(f"{n}\t{outcome}\t{{{','.join(map(str, numbers))}}}\n" for n, (outcome, numbers) in enumerate(runs, 1)),
    )
    values = f"array(select $${padding_of(filler)}$$ || lpad(number::text, 8, '0') from unnest(numbers) number)"
    store_runs(test, "given", machine["id"], "outcome = 'fail'", f"jsonb_object(array{NAMES}, {values})")
    psql("drop table given")
    return machine


def outline(found):
    """Returns the settings and the two counts of each of these explanations or causes."""
    return [(shown["settings"], shown["failures"]["count"], shown["passes"]["count"]) for shown in found]


def explanations(service, test):
    return outline(service.timed(f"/explanations?test={test}&limit=100")["explanations"])


def tied_runs():
    """Returns 18,818 runs in which hundreds of millions of triples tie for first place.

    Any two settings come together in one failure and one pass, so no single setting or pair
    separates anything, and nearly every triple of a failure's is in no other run.
    """
    prime = 97
    columns = {"fail": range(len(NAMES)), "pass": random.Random(1).sample(range(prime), len(NAMES))}
    return [
        (outcome, [(start + step * x) % prime for x in xs])
        for outcome, xs in columns.items()
        for start in range(prime)
        for step in range(prime)
    ]


def first_of_tied(runs, filler="0"):
    """Returns their best 100 explanations. The tie goes to the lowest values of the first two names."""
    found = []
    for second in range(3):
        failure, passed = [numbers for _, numbers in sorted(runs) if numbers[:2] == [0, second]]
        for third in range(2, len(NAMES)):
            if failure[third] != passed[third]:
                found.append(({NAMES[at]: value_of(failure[at], filler) for at in [0, 1, third]}, 1, 0))
    return found[:100]
