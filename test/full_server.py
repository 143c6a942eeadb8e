#!/usr/bin/env python3
"""A server whose memory is full still lets a household stop sharing or leave, and a file or a member
be removed. The arguments are what fills it, `plans` (the default) or `uploads`, and how many seconds
to wait once it's full."""
import itertools
import json
import sys
import time
from concurrent.futures import ThreadPoolExecutor

from driver import PORT, Member, fetch, server

FILLER, SECONDS = sys.argv[1:] or ("plans", 0)


def upload(name, pieces):
    """Returns the file's id, or None if the server has no memory for it."""
    try:
        status, reply = fetch(PORT, "POST", f"/files?name={name}&piece_bytes=1024", bytes(pieces * 1024), olga.headers)
    except ConnectionError:  # It was refused while it was still being sent.
        return None
    assert status == 201 or b"memory" in reply, (status, reply)
    return json.loads(reply)["id"] if status == 201 else None


def settle(name, node):
    household = Member(name)
    olga.call("PUT", f"/members/{name}/node", {"node": node})
    return household


def spread(name, pieces):
    """Has every house plan a new file of Kay's. Returns its id, or None if memory ran out."""
    file = upload(name, pieces)
    if not file:
        return None
    statuses = {kay.status_of("PUT", f"/files/{file}/holdings", {"pieces": list(range(pieces))})}
    statuses |= set(pool.map(lambda house: house.status_of("POST", f"/files/{file}/plan"), houses))
    assert statuses <= {200, 204, 507}, statuses
    return None if 507 in statuses else file


def outstanding_bytes():
    return max(link["outstanding_bytes"] for link in olga.call("GET", "/links")["links"])


for restarts in [False, True]:
    with server(STET_MEMORY="128M") as olga, ThreadPoolExecutor(4) as pool:
        # An assignment with a long route is large, so fewer plans are needed.
        masts = [f"mast-{n}" for n in range(12 if FILLER == "plans" else 0)]
        for a, b in itertools.pairwise(["server", "hill", *masts, "farm"]):
            olga.call("PUT", f"/links/{a}/{b}", {"kbps": 100_000, "allowance_bytes": 1 << 30})
        kay, kim = settle("kay", "hill"), settle("kim", "hill")
        for sharer in [kay, kim]:
            sharer.call("PUT", "/me/sharing", {"address": f"http://{sharer.name}"})
        houses = list(pool.map(lambda n: settle(f"house{n}", "farm"), range(30)))
        assert all(spread(f"book-{n}", 20) for n in range(10)) and outstanding_bytes() == 2400 * 1024

        fill = (lambda n: spread(n, 8)) if FILLER == "plans" else (lambda n: upload(n, 1024))
        files = list(itertools.takewhile(bool, map(fill, itertools.count())))
        if restarts:
            olga.restart(int(SECONDS))
        else:
            time.sleep(int(SECONDS))

        olga.call("DELETE", "/members/house0")
        houses[1].call("DELETE", "/me", {"password": "house1 password"})
        assert [house.status_of("GET", "/me") for house in houses[:3]] == [401, 401, 200]
        if FILLER == "plans":
            olga.call("DELETE", f"/files/{files.pop()}")
        for sharer in [kay, kim]:
            sharer.call("DELETE", "/me/sharing")
            assert sharer.call("GET", "/me")["shares_at"] is None
        assert outstanding_bytes() == 0
        olga.call("DELETE", f"/files/{files[0]}")
        assert olga.status_of("GET", f"/files/{files[0]}") == 404
