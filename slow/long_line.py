#!/usr/bin/env python3
"""300 households, or as many as the argument says, line up for one piece of the longest file.
Set PROGRAM and PORT first."""
import os
import sys
from concurrent.futures import ThreadPoolExecutor

sys.path.insert(0, os.path.join(os.path.dirname(__file__), "..", "test"))
from driver import server, timed

PIECES = 16_384
HOUSEHOLDS = int(sys.argv[1]) if sys.argv[1:] else 300

with server() as olga:
    atlas, film = olga.upload("atlas", bytes(PIECES * 1024)), olga.upload("film", bytes(100 * 1024))

    # Each has a node of its own, in a tree behind one slow link, and lacks the same piece.
    def add_house(number):
        parent, kbps, allowance = (f"n{number // 2}", 1000, 1 << 20) if number > 1 else ("server", 64, 2048)
        olga.put_link(f"n{number}", parent, kbps, allowance)
        household = olga.settle(f"house{number}", f"n{number}")
        household.share()
        household.replace_holdings(atlas, range(1, PIECES))
        return household

    with ThreadPoolExecutor(4) as pool:
        households = list(pool.map(add_house, range(1, HOUSEHOLDS + 1)))
    first = households[0]
    assert len(first.plan(film)["assignments"]) == 2
    with timed("lining up"):
        for household in households:
            assert household.plan(atlas)["status"] == "wait"
            assert first.plan(atlas)["status"] == "wait"

    step = first.plan(film)["assignments"][0]
    with timed("a renewal"):
        assert first.call("POST", f"/assignments/{step['id']}/renewal")["expires_at"] > step["expires_at"]

    first.call("POST", f"/files/{film}/holdings", {"pieces": [0, 1]})
    assert first.plan(atlas)["status"] == "fetch"

    # Everyone now waits for the first, so all of their places end at once.
    with timed("a plan that ends places"):
        first.plan(film)
    with timed("a plan for each"):
        for household in households[1:]:
            assert household.plan(atlas)["status"] == "wait"
    assert len(first.plan(film)["assignments"]) == 1
