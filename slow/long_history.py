#!/usr/bin/env python3
"""Follows a count's link through 3,000,000 runs, nearly all of which its filter drops. They take about 10 GB."""
import pathlib
import sys

sys.path.insert(0, str(pathlib.Path(__file__).resolve().parent.parent / "test"))

from bulk import store_runs, up_to
from service import psql, running

RUNS = 3_000_000
SETTINGS = """
    (select jsonb_object_agg('CONFIG_OPTION_' || upper(left(md5(i::text), 8)), md5((i * 7)::text))
        from generate_series(1, 62) i)
    || jsonb_build_object(
        'block_size', case when n % 4000 = 0 then '1024' else '4096' end,
        'cpu', case when n % 1000 = 0 then 'x86' else 'arm' end)
"""

with running() as service:
    steady, flooding = [service.register("rig")["id"] for _ in range(2)]
    store_runs(
        "wide",
        up_to(RUNS),
        machine_id=f"case when n % 1000 = 0 then {steady} else {flooding} end",
        has_failed="n % 1000 <> 0 or n % 4000 = 0",
        settings=SETTINGS,
    )
    psql("vacuum analyze run")

    kept = f"/runs?test=wide&from=1&through={RUNS}&without=1:cpu=arm"
    assert service.listed(f"{kept}&outcome=fail") == list(range(4000, RUNS + 1, 4000))
    assert service.listed(f"{kept}&setting=block_size=1024&outcome=pass") == []
