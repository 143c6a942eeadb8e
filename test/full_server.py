#!/usr/bin/env python3
"""A server whose memory is full still lets a household stop sharing or leave, and a file or a member
be removed. The arguments are its memory and how many seconds to wait once that's full, by default
32M and 0."""
import json
import sys
import time
from concurrent.futures import ThreadPoolExecutor

from driver import Member, fill_memory, server

MEMORY, SECONDS = sys.argv[1:] or ("32M", 0)

for restarts in [False, True]:
    with server(STET_MEMORY=MEMORY) as olga, ThreadPoolExecutor(2) as pool:
        def settle(name, node):
            household = Member(name)
            olga.call("PUT", f"/members/{name}/node", {"node": node})
            return household

        for ends in ["server/hill", "hill/farm"]:
            olga.call("PUT", f"/links/{ends}", {"kbps": 100_000, "allowance_bytes": 1 << 30})
        kay, kim = settle("kay", "hill"), settle("kim", "hill")
        for sharer in [kay, kim]:
            sharer.call("PUT", "/me/sharing", {"address": f"http://{sharer.name}"})
        houses = list(pool.map(lambda n: settle(f"house{n}", "farm"), range(30)))
        for n in range(10):
            file = json.loads(olga.send("POST", f"/files?name={n}&piece_bytes=1024", bytes(20 * 1024)))["id"]
            kay.call("PUT", f"/files/{file}/holdings", {"pieces": list(range(20))})
            for house in houses:
                steps = house.call("POST", f"/files/{file}/plan")["assignments"]
                assert [step["neighbor"] for step in steps] == ["http://kay"] * 8

        uploads = fill_memory(olga)
        if restarts:
            olga.restart(int(SECONDS))
        else:
            time.sleep(int(SECONDS))

        for sharer in [kay, kim]:
            sharer.call("DELETE", "/me/sharing")
            assert sharer.call("GET", "/me")["shares_at"] is None
        assert all(link["outstanding_bytes"] == 0 for link in olga.call("GET", "/links")["links"])
        olga.call("DELETE", "/members/house0")
        houses[1].call("DELETE", "/me", {"password": "house1 password"})
        assert [house.status_of("GET", "/me") for house in houses[:3]] == [401, 401, 200]
        olga.call("DELETE", f"/files/{uploads[0]}")
        assert olga.status_of("GET", f"/files/{uploads[0]}") == 404
