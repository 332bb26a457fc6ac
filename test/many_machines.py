#!/usr/bin/env python3
"""Finds the able machines among thousands, of which some list as many values as a body holds."""
import json

from service import psql, running

MACHINES = 5_000
FULL = {"seed": [f"{n}" for n in range(8_000)]}


def capabilities(n):
    cpus = ["arm", "x86"] if n % 3 == 0 else ["arm"]
    zips = ["zstd", "none"] if n % 5 == 0 else ["zstd"]
    return {"cpu": cpus, "zip": zips, **(FULL if n <= 1_000 else {})}


def is_retired(n):
    return n % 7 == 0


def row(n):
    token_hash = r"\N" if is_retired(n) else f"{n}"
    return f"{n}\trig {n}\tmachine\t{token_hash}\t{json.dumps(capabilities(n))}\n"


with running() as service:
    # It's much quicker to put them straight into the database. The admin's account is the first.
    ids = range(2, MACHINES + 2)
    psql("copy account (id, name, role, token_hash, capabilities) from stdin", "".join(map(row, ids)))

    assert service.timed("/experiments?first=cpu=arm&second=zip=zstd")["machines"] == [
        {
            "id": n,
            "name": f"rig {n}",
            "only_first": {"cpu": "arm", "zip": "none"} if n % 5 == 0 else None,
            "only_second": {"cpu": "x86", "zip": "zstd"} if n % 3 == 0 else None,
        }
        for n in ids
        if (n % 3 == 0 or n % 5 == 0) and not is_retired(n)
    ]
    assert len(service.timed("/accounts?limit=100")["items"]) == 100
