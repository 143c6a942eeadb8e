#!/usr/bin/env python3
"""Keepers stock the longest file while a long line waits for it, and one keeps a thousand files.
The arguments are how many households share and how many don't, by default 30 and 100."""
import sys
from concurrent.futures import ThreadPoolExecutor

from driver import server, timed

PIECES = 16_384
FILES = 1000
SHARERS, OTHERS = map(int, sys.argv[1:] or (30, 100))

with server() as olga, ThreadPoolExecutor(4) as pool:
    def appoint(household, file):
        olga.call("PUT", f"/files/{file}/keepers/{household.name}")

    atlas = olga.upload("atlas", bytes(PIECES * 1024))
    notes = list(pool.map(lambda n: olga.upload(f"note{n}", bytes(1024)), range(FILES)))
    olga.put_link("server", "hill", 64, 1024)

    # They all hold the first piece, and no other.
    def add_house(number):
        household = olga.settle(f"house{number}", "hill")
        household.replace_holdings(atlas, [0])
        if number < SHARERS:
            household.share()
            household.call("PUT", "/me/keeping", {"space_bytes": 1 << 50})
        return household

    households = list(pool.map(add_house, range(SHARERS + OTHERS)))
    sharers, others = households[:SHARERS], households[SHARERS:]
    kay = sharers[-1]
    appoint(kay, atlas)
    assert kay.plan(notes[0])["status"] == "fetch"
    with timed("lining up"):
        assert all(household.plan(atlas)["status"] == "wait" for household in others)

    # Everyone now waits for the keeper, so all of their places end at once.
    assert kay.plan(atlas)["status"] == "wait"
    with timed("a plan that ends places"):
        kay.plan(atlas)
    kay.call("POST", f"/files/{notes[0]}/holdings", {"pieces": [0]})
    with timed("a plan for each"):
        assert all(household.plan(atlas)["status"] == "wait" for household in others)
    assert kay.plan(atlas)["status"] == "fetch"

    for household in sharers:
        appoint(household, atlas)
        household.call("POST", f"/files/{atlas}/holdings", {"pieces": [2]})
    assert len(others[0].plan(atlas)["assignments"]) == 1
    with timed("a plan with every sharer at work"):
        assert len(others[0].plan(atlas)["assignments"]) == 1

    list(pool.map(lambda note: appoint(kay, note), notes))
    with timed("listing the keepers"):
        assert sum(len(keeper["files"]) for keeper in olga.call("GET", "/keepers")["keepers"]) == SHARERS + FILES
    with timed("removing the file"):
        olga.call("DELETE", f"/files/{atlas}")
    with timed("lowering the offer"):
        kay.call("PUT", "/me/keeping", {"space_bytes": 1024})
    assert len(kay.call("GET", "/me/keeping")["files"]) == 1
