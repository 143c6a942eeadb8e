"""Starts the built server for a script, and calls it. PROGRAM is its path, and PORT a free port."""
import contextlib
import http.client
import json
import os
import subprocess
import tempfile
import time

PORT = int(os.environ["PORT"])


def fetch(port, method, path, body=None, headers={}):
    with contextlib.closing(http.client.HTTPConnection("127.0.0.1", port, timeout=300)) as connection:
        connection.request(method, path, body, headers)
        response = connection.getresponse()
        return response.status, response.read()


class Member:
    def __init__(self, name, door="/join"):
        self.name, self.headers = name, {}
        token = self.call("POST", door, {"name": name, "password": f"{name} password"})["token"]
        self.headers = {"authorization": f"Bearer {token}"}

    def send(self, method, path, body=None, headers={}):
        status, reply = fetch(PORT, method, path, body, self.headers | headers)
        assert status < 300, (method, path, status, reply)
        return reply

    def status_of(self, method, path, body=None):
        text = None if body is None else json.dumps(body)
        return fetch(PORT, method, path, text, self.headers | {"content-type": "application/json"})[0]

    def call(self, method, path, body=None):
        text = None if body is None else json.dumps(body)
        return json.loads(self.send(method, path, text, {"content-type": "application/json"}) or "null")

    def plan(self, file):
        return self.call("POST", f"/files/{file}/plan")

    def share(self, address=None):
        self.call("PUT", "/me/sharing", {"address": address or f"http://{self.name}"})

    def replace_holdings(self, file, pieces):
        self.call("PUT", f"/files/{file}/holdings", {"pieces": list(pieces)})

    def upload(self, name, contents, piece_bytes=1024):
        """Returns the file's id. A `piece_bytes` of None leaves that to the server."""
        query = f"name={name}" + (f"&piece_bytes={piece_bytes}" if piece_bytes else "")
        return json.loads(self.send("POST", f"/files?{query}", contents))["id"]

    def try_upload(self, name, contents):
        """Returns the file's id, or None if the server has no memory for it."""
        try:
            status, reply = fetch(PORT, "POST", f"/files?name={name}&piece_bytes=1024", contents, self.headers)
        except ConnectionError:  # It was refused while it was still being sent.
            return None
        assert status == 201 or b"memory" in reply, (status, reply)
        return json.loads(reply)["id"] if status == 201 else None

    def put_link(self, a, b, kbps, allowance_bytes):
        self.call("PUT", f"/links/{a}/{b}", {"kbps": kbps, "allowance_bytes": allowance_bytes})

    def place(self, household, node):
        self.call("PUT", f"/members/{household.name}/node", {"node": node})

    def settle(self, name, node):
        """Returns a new member, whom this operator has placed at the node."""
        household = Member(name)
        self.place(household, node)
        return household


@contextlib.contextmanager
def server(**more_settings):
    """Yields the operator of a new server, which has to stop cleanly afterward. The operator's
    `restart` kills the server, and starts it again after some seconds."""
    with tempfile.TemporaryDirectory() as folder:
        settings = {"DATA": f"{folder}/data", "OPERATOR_NAME": "olga", "OPERATOR_PASSWORD": "olga password"}
        settings |= more_settings
        with open(f"{folder}/log", "a+") as log:
            def launch():
                return subprocess.Popen(
                    [os.environ["PROGRAM"]], env=os.environ | settings, stdout=subprocess.PIPE, stderr=log
                )

            def restart(seconds=0):
                nonlocal process
                process.kill()
                process.wait()
                time.sleep(seconds)
                with timed("starting again"):
                    process = launch()
                    assert process.stdout.readline(), "the server didn't start again"

            process = launch()
            try:
                assert process.stdout.readline(), "the server didn't start"
                operator = Member("olga", "/login")
                operator.restart = restart
                yield operator
                process.terminate()
                assert process.wait(60) == 0
            except BaseException:
                log.seek(0)
                print("".join(log.readlines()[-20:]))
                raise
            finally:
                process.kill()
                process.wait()


@contextlib.contextmanager
def timed(what):
    start = time.monotonic()
    yield
    print(f"{what}: {time.monotonic() - start:.3f} s", flush=True)
