#!/usr/bin/env python3
"""Thirty households behind one slow link fetch a file at once, from each other over real sockets."""
import hashlib
import http.server
import random
import threading
import time
from concurrent.futures import ThreadPoolExecutor

from driver import Member, fetch, server

CONTENTS = random.Random(1).randbytes(10_000_000)


class Household(Member):
    def __init__(self, operator, number):
        super().__init__(f"house{number}")
        self.pieces = pieces = {}

        class Handler(http.server.BaseHTTPRequestHandler):
            def do_GET(self):
                self.send_response(200)
                self.end_headers()
                self.wfile.write(pieces[int(self.path.rsplit("/", 1)[1])])

            def log_message(self, *_):
                pass

        listener = http.server.ThreadingHTTPServer(("127.0.0.1", 0), Handler)
        threading.Thread(target=listener.serve_forever, daemon=True).start()
        operator.place(self, f"mast-{number % 3}")
        self.share(f"http://127.0.0.1:{listener.server_port}")

    def download(self, file):
        deadline = time.monotonic() + 120
        while (plan := self.plan(file))["status"] != "complete":
            assert plan["status"] != "blocked" and time.monotonic() < deadline
            if plan["status"] == "wait":
                time.sleep(0.05)
            for step in plan["assignments"]:
                renewal = self.call("POST", f"/assignments/{step['id']}/renewal")
                assert renewal["expires_at"] >= step["expires_at"]
                if step["neighbor"] is None:
                    piece = self.send("GET", step["path"])
                else:
                    _, piece = fetch(int(step["neighbor"].rsplit(":", 1)[1]), "GET", step["path"])
                assert hashlib.sha256(piece).hexdigest() == step["sha256"]
                self.pieces[step["piece"]] = piece
                self.call("POST", f"/files/{file}/holdings", {"pieces": [step["piece"]]})
        return b"".join(piece for _, piece in sorted(self.pieces.items()))


with server() as olga:
    olga.put_link("server", "hill", 256, 3 << 20)
    for mast in range(3):
        olga.put_link("hill", f"mast-{mast}", 20_000, 8 << 20)
    households = [Household(olga, number) for number in range(30)]
    file = olga.upload("atlas.pdf", CONTENTS, piece_bytes=None)

    with ThreadPoolExecutor(30) as pool:
        assert all(copy == CONTENTS for copy in pool.map(lambda h: h.download(file), households))

    links = olga.call("GET", "/links")["links"]
    print(*links, sep="\n")
    assert links[0]["carried_bytes"] == len(CONTENTS)
    assert links[0]["spared_bytes"] == 29 * len(CONTENTS)
    assert all(link["outstanding_bytes"] == 0 for link in links)
