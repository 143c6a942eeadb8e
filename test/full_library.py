#!/usr/bin/env python3
"""A library that has filled the server's memory can be emptied again."""
import itertools
import time

from driver import Member, server, timed

CONTENTS = bytes(4096 * 1024)


with server(STET_MEMORY="24M") as olga:
    lin = Member("lin")
    olga.call("PUT", "/members/lin/role", {"role": "librarian"})
    with timed("filling the memory"):
        files = list(itertools.takewhile(bool, (lin.try_upload(f"book-{n}", CONTENTS) for n in range(20))))
    assert 2 <= len(files) < 20

    for file in files:
        lin.call("DELETE", f"/files/{file}")
    deadline = time.monotonic() + 120
    while not lin.try_upload("atlas", CONTENTS):
        assert time.monotonic() < deadline, "the room never came back"
        time.sleep(1)
