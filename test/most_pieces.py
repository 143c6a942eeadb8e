#!/usr/bin/env python3
"""A file of the most pieces, in a village of 300 households, or as many as the argument says."""
import json
import random
import sys
from concurrent.futures import ThreadPoolExecutor

from driver import Member, server, timed

PIECES = 16_384
HOUSEHOLDS = int(sys.argv[1]) if sys.argv[1:] else 300

with server() as olga:
    with timed("upload"):
        contents = random.Random(1).randbytes(PIECES * 1024)
        file = json.loads(olga.send("POST", "/files?name=atlas&piece_bytes=1024", contents))["id"]
    assert olga.call("GET", f"/files/{file}")["pieces"] == PIECES

    # Each has a node of its own, in a tree, and holds all but a few pieces.
    def settle(number):
        household = Member(f"house{number}")
        parent = f"n{number // 2}" if number > 1 else "server"
        olga.call("PUT", f"/links/n{number}/{parent}", {"kbps": 1000, "allowance_bytes": 1 << 20})
        olga.call("PUT", f"/members/{household.name}/node", {"node": f"n{number}"})
        household.call("PUT", "/me/sharing", {"address": f"http://{household.name}"})
        held = random.Random(number).sample(range(PIECES), PIECES - 8)
        household.call("PUT", f"/files/{file}/holdings", {"pieces": held})
        return household

    with timed("settling the households"), ThreadPoolExecutor(4) as pool:
        households = list(pool.map(settle, range(1, HOUSEHOLDS + 1)))
    with timed("a plan for each"):
        for household in households:
            assert len(household.call("POST", f"/files/{file}/plan")["assignments"]) == 8

    # The worst case for a plan: every piece is wanted, everyone holds it, and there's no room.
    last = Member("last")
    olga.call("PUT", "/members/last/node", {"node": "edge"})
    for allowance, status in [(0, "blocked"), (1024, "fetch")]:
        olga.call("PUT", "/links/edge/n1", {"kbps": 1000, "allowance_bytes": allowance})
        with timed(f"a plan with an allowance of {allowance}"):
            assert last.call("POST", f"/files/{file}/plan")["status"] == status

    with timed("a report of every piece"):
        last.call("PUT", f"/files/{file}/holdings", {"pieces": list(range(PIECES))})
    with timed("removing the file"):
        olga.call("DELETE", f"/files/{file}")
    assert all(link["outstanding_bytes"] == 0 for link in olga.call("GET", "/links")["links"])
