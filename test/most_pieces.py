#!/usr/bin/env python3
"""A file of the most pieces, in a village of 300 households, or as many as the argument says."""
import random
import sys
from concurrent.futures import ThreadPoolExecutor

from driver import server, timed

PIECES = 16_384
HOUSEHOLDS = int(sys.argv[1]) if sys.argv[1:] else 300

with server() as olga:
    with timed("upload"):
        contents = random.Random(1).randbytes(PIECES * 1024)
        file = olga.upload("atlas", contents)
    assert olga.call("GET", f"/files/{file}")["pieces"] == PIECES

    # Each has a node of its own, in a tree, and holds all but a few pieces.
    def add_house(number):
        parent = f"n{number // 2}" if number > 1 else "server"
        olga.put_link(f"n{number}", parent, 1000, 1 << 20)
        household = olga.settle(f"house{number}", f"n{number}")
        household.share()
        held = random.Random(number).sample(range(PIECES), PIECES - 8)
        household.replace_holdings(file, held)
        return household

    with timed("settling the households"), ThreadPoolExecutor(4) as pool:
        households = list(pool.map(add_house, range(1, HOUSEHOLDS + 1)))
    with timed("a plan for each"):
        for household in households:
            assert len(household.plan(file)["assignments"]) == 8

    # The worst case for a plan: every piece is wanted, everyone holds it, and there's no room.
    last = olga.settle("last", "edge")
    for allowance, status in [(0, "blocked"), (1024, "fetch")]:
        olga.put_link("edge", "n1", 1000, allowance)
        with timed(f"a plan with an allowance of {allowance}"):
            assert last.plan(file)["status"] == status

    with timed("a report of every piece"):
        last.replace_holdings(file, range(PIECES))
    with timed("removing the file"):
        olga.call("DELETE", f"/files/{file}")
    assert all(link["outstanding_bytes"] == 0 for link in olga.call("GET", "/links")["links"])
