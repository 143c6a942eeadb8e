#!/usr/bin/env python3
"""Keepers stock the longest file while a long line waits for it, and one keeps a thousand files.
The arguments are how many households share and how many don't, by default 30 and 100."""
import json
import sys
from concurrent.futures import ThreadPoolExecutor

from driver import Member, server, timed

PIECES = 16_384
FILES = 1000
SHARERS, OTHERS = map(int, sys.argv[1:] or (30, 100))

with server() as olga, ThreadPoolExecutor(4) as pool:
    def upload(name, pieces):
        return json.loads(olga.send("POST", f"/files?name={name}&piece_bytes=1024", bytes(pieces * 1024)))["id"]

    def plan(household, file):
        return household.call("POST", f"/files/{file}/plan")

    def appoint(household, file):
        olga.call("PUT", f"/files/{file}/keepers/{household.name}")

    atlas, notes = upload("atlas", PIECES), list(pool.map(lambda n: upload(f"note{n}", 1), range(FILES)))
    olga.call("PUT", "/links/server/hill", {"kbps": 64, "allowance_bytes": 1024})

    # They all hold the first piece, and no other.
    def settle(number):
        household = Member(f"house{number}")
        olga.call("PUT", f"/members/{household.name}/node", {"node": "hill"})
        household.call("PUT", f"/files/{atlas}/holdings", {"pieces": [0]})
        if number < SHARERS:
            household.call("PUT", "/me/sharing", {"address": f"http://{household.name}"})
            household.call("PUT", "/me/keeping", {"space_bytes": 1 << 50})
        return household

    households = list(pool.map(settle, range(SHARERS + OTHERS)))
    sharers, others = households[:SHARERS], households[SHARERS:]
    kay = sharers[-1]
    appoint(kay, atlas)
    assert plan(kay, notes[0])["status"] == "fetch"
    with timed("lining up"):
        assert all(plan(household, atlas)["status"] == "wait" for household in others)

    # Everyone now waits for the keeper, so all of their places end at once.
    assert plan(kay, atlas)["status"] == "wait"
    with timed("a plan that ends places"):
        plan(kay, atlas)
    kay.call("POST", f"/files/{notes[0]}/holdings", {"pieces": [0]})
    with timed("a plan for each"):
        assert all(plan(household, atlas)["status"] == "wait" for household in others)
    assert plan(kay, atlas)["status"] == "fetch"

    for household in sharers:
        appoint(household, atlas)
        household.call("POST", f"/files/{atlas}/holdings", {"pieces": [2]})
    assert len(plan(others[0], atlas)["assignments"]) == 1
    with timed("a plan with every sharer at work"):
        assert len(plan(others[0], atlas)["assignments"]) == 1

    list(pool.map(lambda note: appoint(kay, note), notes))
    with timed("listing the keepers"):
        assert sum(len(keeper["files"]) for keeper in olga.call("GET", "/keepers")["keepers"]) == SHARERS + FILES
    with timed("removing the file"):
        olga.call("DELETE", f"/files/{atlas}")
    with timed("lowering the offer"):
        kay.call("PUT", "/me/keeping", {"space_bytes": 1024})
    assert len(kay.call("GET", "/me/keeping")["files"]) == 1
