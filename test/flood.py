#!/usr/bin/env python3
"""Gets round a machine that has sent more runs of a test than can be compared."""
from bulk import store_runs, up_to
from service import running

with running() as service:
    a, b, c = [service.register(name)["id"] for name in "abc"]

    # a sends 30 runs, c sends 20,001, and a sends one more.
    store_runs(
        "flood",
        up_to(20_032),
        machine_id=f"case when n between 31 and 20031 then {c} else {a} end",
        has_failed="n % 2 = 0",
        settings="jsonb_build_object('hundred', (n / 100)::text)",
    )

    def counted(path):
        reply = service.get(path)
        return reply["failures"]["count"] + reply["passes"]["count"]

    for filters, earliest in [
        ("", 33),
        (f"without_machine={b}", 33),
        (f"without_machine={a}", 32),
        (f"machine={c}", 32),
        ("without=1:hundred=none", 33),
        ("without_retired=true", 33),
    ]:
        for route in ["/explanations", "/closest-passes", "/causes"]:
            for start in [1, earliest - 1]:
                status, refusal = service.call("GET", f"{route}?test=flood&{filters}&from={start}")
                assert (status, refusal["code"]) == (422, "too_many_runs"), (route, filters, start, status)
                assert f"from={earliest}." in refusal["error"], (route, filters, start, refusal)
        assert counted(f"/explanations?test=flood&{filters}&from={earliest}") == 20_000

    assert counted(f"/explanations?test=flood&without_machine={c}") == 31
    assert counted(f"/causes?test=flood&without_machine={c}") == 31

    # This drops the last 33 runs.
    assert counted("/explanations?test=flood&without=1:hundred=200") == 19_999

    assert service.call("DELETE", f"/accounts/{c}/token")[0] == 204
    status, refusal = service.call("GET", "/explanations?test=flood")
    assert status == 422 and "from=33." in refusal["error"], (status, refusal)
    assert counted("/explanations?test=flood&without_retired=true") == 31
    assert counted("/causes?test=flood&without_retired=true") == 31
