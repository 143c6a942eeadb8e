#!/usr/bin/env python3
"""300 households each plan 50 files, or as many as the argument says, and all of their assignments
expire while the server is off. Set PROGRAM and PORT first."""
import os
import sys
import time
from concurrent.futures import ThreadPoolExecutor

sys.path.insert(0, os.path.join(os.path.dirname(__file__), "..", "test"))
from driver import server, timed

FILES = int(sys.argv[1]) if sys.argv[1:] else 50
EIGHT = list(range(8))

with server() as olga, ThreadPoolExecutor(4) as pool:
    def promptly(member, method, path, body=None):
        start = time.monotonic()
        with timed(f"{method} {path}"):
            status = member.status_of(method, path, body)
        assert time.monotonic() - start < 5
        return status

    def sources(file):
        assert promptly(zed, "POST", f"/files/{file}/plan") == 200
        return [(step["piece"], step["neighbor"]) for step in zed.plan(file)["assignments"]]

    olga.put_link("server", "hill", 256, 3_000_000)
    files = [olga.upload(n, bytes(8192)) for n in range(FILES)]
    kay, zed, *houses = pool.map(lambda name: olga.settle(name, "hill"), ["kay", "zed"] + [f"house{n}" for n in range(300)])
    kay.share()
    for file in files:
        kay.replace_holdings(file, EIGHT)
    with timed("planning"):
        assert sum(pool.map(lambda house: sum(len(house.plan(file)["assignments"]) for file in files), houses)) == 2400 * FILES
    step = houses[0].plan(files[0])["assignments"][0]
    failure = f"/assignments/{step['id']}/failure"

    olga.restart(305)
    assert sources(files[0]) == [(piece, "http://kay") for piece in EIGHT]
    assert promptly(zed, "POST", f"/files/{files[0]}/holdings", {"pieces": EIGHT}) == 204
    assert [promptly(houses[0], "POST", failure, {"reason": "unreachable"}) for _ in range(2)] == [204, 404]
    assert promptly(kay, "DELETE", "/me/sharing") == 204
    assert promptly(olga, "DELETE", f"/files/{files[1]}") == 204
    assert promptly(olga, "DELETE", "/members/house1") == 204
    assert promptly(olga, "PUT", "/links/server/hill", {"kbps": 128, "allowance_bytes": 3_000_000}) == 200
    assert sources(files[2]) == [(piece, None) for piece in EIGHT]
