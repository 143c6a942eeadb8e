#!/usr/bin/env python3
"""A server whose memory is full still lets a household stop sharing or leave, and a file or a member
be removed. The arguments are what fills it, `plans` (the default) or `uploads`, and how many seconds
to wait once it's full."""
import itertools
import sys
import time
from concurrent.futures import ThreadPoolExecutor

from driver import server

FILLER, SECONDS = sys.argv[1:] or ("plans", 0)


def spread(name, pieces):
    """Has every house plan a new file of Kay's. Returns its id, or None if memory ran out."""
    file = olga.try_upload(name, bytes(pieces * 1024))
    if not file:
        return None
    statuses = {kay.status_of("PUT", f"/files/{file}/holdings", {"pieces": list(range(pieces))})}
    if statuses == {204}:  # Otherwise they'd be sent to the server, and Kay's stopping wouldn't withdraw that.
        statuses |= set(pool.map(lambda house: house.status_of("POST", f"/files/{file}/plan"), houses))
    assert statuses <= {200, 204, 507}, statuses
    return None if 507 in statuses else file


def outstanding_bytes():
    return max(link["outstanding_bytes"] for link in olga.call("GET", "/links")["links"])


for restarts in [False, True]:
    with server(STET_MEMORY="128M") as olga, ThreadPoolExecutor(4) as pool:
        # An assignment with a long route is large, so fewer plans are needed.
        masts = [f"mast-{n}" for n in range(12 if FILLER == "plans" else 0)]
        for a, b in itertools.pairwise(["server", "hill", *masts, "farm"]):
            olga.put_link(a, b, 100_000, 1 << 30)
        kay, kim = olga.settle("kay", "hill"), olga.settle("kim", "hill")
        for sharer in [kay, kim]:
            sharer.share()
        houses = list(pool.map(lambda n: olga.settle(f"house{n}", "farm"), range(30)))
        assert all(spread(f"book-{n}", 20) for n in range(10)) and outstanding_bytes() == 2400 * 1024

        fill = (lambda n: spread(n, 8)) if FILLER == "plans" else (lambda n: olga.try_upload(n, bytes(1024 * 1024)))
        files = list(itertools.takewhile(bool, map(fill, itertools.count())))
        if restarts:
            olga.restart(int(SECONDS))
        else:
            time.sleep(int(SECONDS))

        olga.call("DELETE", "/members/house0")
        houses[1].call("DELETE", "/me", {"password": "house1 password"})
        assert [house.status_of("GET", "/me") for house in houses[:3]] == [401, 401, 200]
        if FILLER == "plans":
            olga.call("DELETE", f"/files/{files.pop()}")
        for sharer in [kay, kim]:
            sharer.call("DELETE", "/me/sharing")
            assert sharer.call("GET", "/me")["shares_at"] is None
        assert outstanding_bytes() == 0
        olga.call("DELETE", f"/files/{files[0]}")
        assert olga.status_of("GET", f"/files/{files[0]}") == 404
