"""What the scripts in test/ and slow/ use to start the built server and call it."""
import http.client
import json
import os
import subprocess
import threading
import time
from concurrent.futures import ThreadPoolExecutor
from datetime import datetime, timezone

BIDS = 10
LIMIT = 5  # seconds from the deadline to the last result
PASSWORD = "a long password"
OFFER = {"amount": 950_000, "picks": [1, 2]}

local = threading.local()


class Server:
    """The built server, for a `with` block. It has to stop cleanly at the end."""

    def __init__(self, **settings):
        self.env = dict(os.environ, ADMIN_NAME="chair", ADMIN_PASSWORD=PASSWORD, **settings)

    def __enter__(self):
        self.start()
        return self

    def __exit__(self, failure, *_):
        try:
            if not failure:
                self.process.terminate()
                assert self.process.wait(30) == 0
        finally:
            self.process.kill()

    def start(self):
        with open("server.log", "a") as log:
            self.process = subprocess.Popen(
                [self.env["PROGRAM"]], env=self.env, stdout=subprocess.PIPE, stderr=log
            )
        assert self.process.stdout.readline(), open("server.log").read()
        connect()

    def kill(self):
        self.process.kill()
        self.process.wait()


def connect(source="127.0.0.1"):
    """Gives this thread a new connection, from that address."""
    local.connection = http.client.HTTPConnection(
        "127.0.0.1", os.environ["PORT"], timeout=30, source_address=(source, 0)
    )
    local.used_at = time.monotonic()


def request(method, path, body=None, token=None):
    # The server may have closed an idle connection.
    if not hasattr(local, "connection") or time.monotonic() - local.used_at > 2:
        connect()
    local.used_at = time.monotonic()
    headers = {"content-type": "application/json"} if body else {}
    if token:
        headers["authorization"] = f"Bearer {token}"
    local.connection.request(method, path, body and json.dumps(body).encode(), headers)
    response = local.connection.getresponse()
    return response.status, response.read()


def call(status, method, path, body=None, token=None):
    answer, text = request(method, path, body, token)
    assert answer == status, (method, path, answer, text[:300])
    return text and json.loads(text)


def at_once(action, items):
    with ThreadPoolExecutor(8) as pool:
        return list(pool.map(action, items))


def sleep_until(moment):
    time.sleep(max(0, moment - time.time()))


def rfc3339(moment):
    return datetime.fromtimestamp(moment, timezone.utc).isoformat()


def log_in(name, password=PASSWORD):
    return call(200, "POST", "/login", {"name": name, "password": password})["token"]


def join(name, source="127.0.0.1"):
    connect(source)
    return call(200, "POST", "/join", {"name": name, "password": PASSWORD})


def enroll(admin, i):
    firm = join(f"firm{i}")
    record = {"name": "A firm", "registration": f"R{i}", "experience": 900, "capacity": 10**9}
    call(200, "PUT", f"/firms/{firm['id']}", record, admin)
    return firm


def terms(closes_at):
    return {
        "title": "A roof", "estimate": 1_000_000, "min_experience": 500, "min_capacity": 800,
        "closes_at": rfc3339(closes_at),
    }


def publish(admin, firms, closes_at, count):
    """Each firm bids on each tender. Returns their paths, in the order in which they close."""
    def publish_one(_):
        tender = f"/tenders/{call(201, 'POST', '/tenders', terms(closes_at), admin)['id']}"
        for i, firm in enumerate(firms):
            call(201, "POST", f"{tender}/bids", dict(OFFER, amount=900_000 + i), firm["token"])
        return tender

    return sorted(at_once(publish_one, range(count)))


def seconds_per_tender(admin, firms):
    began = time.time()
    publish(admin, firms, began + 36_000, 100)
    return (time.time() - began) / 100


def wait_for_results(tenders, closes_at):
    """Returns how long after the deadline the last one closed."""
    while call(200, "GET", tenders[-1])["status"] != "closed":
        assert time.time() < closes_at + LIMIT, f"{len(tenders)} tenders didn't close in time"
        time.sleep(0.02)
    return time.time() - closes_at
