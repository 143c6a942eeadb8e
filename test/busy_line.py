#!/usr/bin/env python3
"""250 households are in line for a film that 250 others are fetching elsewhere, and nobody shares.
They keep asking for 15 seconds, or as many as the argument says."""
import statistics
import sys
import time
from concurrent.futures import ThreadPoolExecutor

from driver import server

SECONDS = int(sys.argv[1]) if sys.argv[1:] else 15
HOUSEHOLDS, PIECE_BYTES = 250, 256 << 10

with server() as olga:
    def timed_plan(household, file):
        """Returns the plan's assignments, and how many seconds it took."""
        start = time.monotonic()
        return household.plan(file)["assignments"], time.monotonic() - start

    def keep_asking(household):
        times = []
        while time.monotonic() < deadline:
            times.append(timed_plan(household, film)[1])
            time.sleep(3)
        return times

    olga.put_link("server", "hill", 256, 3_000_000)
    olga.put_link("server", "town", 100_000, 1 << 30)
    film = olga.upload("film", bytes(100 * PIECE_BYTES), piece_bytes=None)
    note = olga.upload("note", bytes(100), piece_bytes=None)
    with ThreadPoolExecutor(4) as pool:
        town, hill = (list(pool.map(lambda n: olga.settle(f"{node}{n}", node), range(HOUSEHOLDS))) for node in ["town", "hill"])
    assert all(len(timed_plan(household, film)[0]) == 8 for household in town)

    deadline = time.monotonic() + SECONDS
    with ThreadPoolExecutor(HOUSEHOLDS) as pool:
        asking = pool.map(keep_asking, hill)
        time.sleep(SECONDS / 2)
        steps, note_time = timed_plan(town[0], note)
        times = [seconds for each in asking for seconds in each]

    median = statistics.median(times)
    print(f"{len(times)} plans: median {median:.3f} s, longest {max(times):.3f} s; the note: {note_time:.3f} s")
    assert [(step["piece"], step["neighbor"]) for step in steps] == [(0, None)]
    assert olga.call("GET", "/links")["links"][0]["outstanding_bytes"] == 11 * PIECE_BYTES
    assert median < 1 and note_time < 2
