#!/usr/bin/env python3
"""A maintainer asks one copy for a new token, just as the admin has another copy revoke theirs."""
from concurrent.futures import ThreadPoolExecutor

from service import running

with running(0) as first, running(1) as second, ThreadPoolExecutor(2) as pool:
    for _ in range(200):
        account = first.call("POST", "/accounts", {"name": "ann", "role": "maintainer"})[1]
        path = f"/accounts/{account['id']}/token"
        replacing = pool.submit(first.call, "POST", path, token=account["token"])
        revoking = pool.submit(second.call, "DELETE", path)
        assert revoking.result() == (204, None), revoking.result()

        # Either may come first, but no token is left working.
        status, reply = replacing.result()
        assert status in (201, 401), (status, reply)
        for issued in [account, reply] if status == 201 else [account]:
            for copy in first, second:
                assert copy.call("GET", "/tests", token=issued["token"])[0] == 401
