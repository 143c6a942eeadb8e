#!/usr/bin/env python3
"""A library that has filled the server's memory can be emptied again."""
import itertools
import json
import time

from driver import PORT, Member, fetch, server, timed

CONTENTS = bytes(4096 * 1024)


def upload(librarian, name):
    """Returns the file's id, or None if the server has no memory for it."""
    try:
        status, reply = fetch(PORT, "POST", f"/files?name={name}&piece_bytes=1024", CONTENTS, librarian.headers)
    except ConnectionError:  # It was refused while it was still being sent.
        return None
    assert status == 201 or b"memory" in reply, (status, reply)
    return json.loads(reply)["id"] if status == 201 else None


with server(STET_MEMORY="24M") as olga:
    lin = Member("lin")
    olga.call("PUT", "/members/lin/role", {"role": "librarian"})
    with timed("filling the memory"):
        files = list(itertools.takewhile(bool, (upload(lin, f"book-{n}") for n in range(20))))
    assert 2 <= len(files) < 20

    for file in files:
        lin.call("DELETE", f"/files/{file}")
    deadline = time.monotonic() + 120
    while not upload(lin, "atlas"):
        assert time.monotonic() < deadline, "the room never came back"
        time.sleep(1)
