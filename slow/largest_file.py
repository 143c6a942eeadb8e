#!/usr/bin/env python3
"""Uploads the largest file, of 16 GiB, and fetches its last piece. Set PROGRAM and PORT first."""
import hashlib
import json
import os
import sys

sys.path.insert(0, os.path.join(os.path.dirname(__file__), "..", "test"))
from driver import server, timed

PIECES, PIECE_BYTES = 16_384, 1 << 20
digest = hashlib.sha256()


def piece(number):
    return number.to_bytes(4, "big") * (PIECE_BYTES // 4)


def body():
    for number in range(PIECES):
        digest.update(piece(number))
        yield piece(number)


with server() as olga:
    with timed("upload"):
        file = json.loads(olga.send("POST", f"/files?name=all&piece_bytes={PIECE_BYTES}", body()))
    assert file["pieces"] == PIECES and file["sha256"] == digest.hexdigest()

    olga.place(olga, "server")
    olga.replace_holdings(file["id"], range(PIECES - 1))
    [step] = olga.plan(file["id"])["assignments"]
    assert olga.send("GET", step["path"]) == piece(PIECES - 1)
    with timed("removing the file"):
        olga.call("DELETE", f"/files/{file['id']}")
