#!/usr/bin/env python3
"""250 households are in line for a film that 250 others are fetching elsewhere, and nobody shares.
They keep asking for 15 seconds, or as many as the argument says."""
import json
import statistics
import sys
import time
from concurrent.futures import ThreadPoolExecutor

from driver import Member, server

SECONDS = int(sys.argv[1]) if sys.argv[1:] else 15
HOUSEHOLDS, PIECE_BYTES = 250, 256 << 10

with server() as olga:
    def upload(name, size):
        return json.loads(olga.send("POST", f"/files?name={name}", bytes(size)))["id"]

    def settle(name, node):
        household = Member(name)
        olga.call("PUT", f"/members/{name}/node", {"node": node})
        return household

    def plan(household, file):
        """Returns the plan's assignments, and how many seconds it took."""
        start = time.monotonic()
        return household.call("POST", f"/files/{file}/plan")["assignments"], time.monotonic() - start

    def keep_asking(household):
        times = []
        while time.monotonic() < deadline:
            times.append(plan(household, film)[1])
            time.sleep(3)
        return times

    olga.call("PUT", "/links/server/hill", {"kbps": 256, "allowance_bytes": 3_000_000})
    olga.call("PUT", "/links/server/town", {"kbps": 100_000, "allowance_bytes": 1 << 30})
    film, note = upload("film", 100 * PIECE_BYTES), upload("note", 100)
    with ThreadPoolExecutor(4) as pool:
        town, hill = (list(pool.map(lambda n: settle(f"{node}{n}", node), range(HOUSEHOLDS))) for node in ["town", "hill"])
    assert all(len(plan(household, film)[0]) == 8 for household in town)

    deadline = time.monotonic() + SECONDS
    with ThreadPoolExecutor(HOUSEHOLDS) as pool:
        asking = pool.map(keep_asking, hill)
        time.sleep(SECONDS / 2)
        steps, note_time = plan(town[0], note)
        times = [seconds for each in asking for seconds in each]

    median = statistics.median(times)
    print(f"{len(times)} plans: median {median:.3f} s, longest {max(times):.3f} s; the note: {note_time:.3f} s")
    assert [(step["piece"], step["neighbor"]) for step in steps] == [(0, None)]
    assert olga.call("GET", "/links")["links"][0]["outstanding_bytes"] == 11 * PIECE_BYTES
    assert median < 1 and note_time < 2
