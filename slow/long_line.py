#!/usr/bin/env python3
"""300 households, or as many as the argument says, line up for one piece of the longest file.
Set PROGRAM and PORT first."""
import json
import os
import sys
from concurrent.futures import ThreadPoolExecutor

sys.path.insert(0, os.path.join(os.path.dirname(__file__), "..", "test"))
from driver import Member, server, timed

PIECES = 16_384
HOUSEHOLDS = int(sys.argv[1]) if sys.argv[1:] else 300

with server() as olga:
    def upload(name, pieces):
        return json.loads(olga.send("POST", f"/files?name={name}&piece_bytes=1024", bytes(pieces * 1024)))["id"]

    def plan(household, file):
        return household.call("POST", f"/files/{file}/plan")

    atlas, film = upload("atlas", PIECES), upload("film", 100)

    # Each has a node of its own, in a tree behind one slow link, and lacks the same piece.
    def settle(number):
        household = Member(f"house{number}")
        parent, kbps, allowance = (f"n{number // 2}", 1000, 1 << 20) if number > 1 else ("server", 64, 2048)
        olga.call("PUT", f"/links/n{number}/{parent}", {"kbps": kbps, "allowance_bytes": allowance})
        olga.call("PUT", f"/members/{household.name}/node", {"node": f"n{number}"})
        household.call("PUT", "/me/sharing", {"address": f"http://{household.name}"})
        household.call("PUT", f"/files/{atlas}/holdings", {"pieces": list(range(1, PIECES))})
        return household

    with ThreadPoolExecutor(4) as pool:
        households = list(pool.map(settle, range(1, HOUSEHOLDS + 1)))
    first = households[0]
    assert len(plan(first, film)["assignments"]) == 2
    with timed("lining up"):
        for household in households:
            assert plan(household, atlas)["status"] == "wait"
            assert plan(first, atlas)["status"] == "wait"

    step = plan(first, film)["assignments"][0]
    with timed("a renewal"):
        assert first.call("POST", f"/assignments/{step['id']}/renewal")["expires_at"] > step["expires_at"]

    first.call("POST", f"/files/{film}/holdings", {"pieces": [0, 1]})
    assert plan(first, atlas)["status"] == "fetch"

    # Everyone now waits for the first, so all of their places end at once.
    with timed("a plan that ends places"):
        plan(first, film)
    with timed("a plan for each"):
        for household in households[1:]:
            assert plan(household, atlas)["status"] == "wait"
    assert len(plan(first, film)["assignments"]) == 1
