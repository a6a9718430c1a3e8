"""What the scripts about closing use to start the built server and call it."""
import http.client
import json
import os
import subprocess
import threading
import time
from concurrent.futures import ThreadPoolExecutor
from contextlib import contextmanager
from datetime import datetime, timezone

BIDS = 10
LIMIT = 5  # seconds from the deadline to the last result
PASSWORD = "a long password"
OFFER = {"amount": 950_000, "picks": [1, 2]}

local = threading.local()


@contextmanager
def running_server(**settings):
    """Gives the administrator's token."""
    env = dict(os.environ, ADMIN_NAME="chair", ADMIN_PASSWORD=PASSWORD, **settings)
    with open("server.log", "w") as log:
        server = subprocess.Popen([env["PROGRAM"]], env=env, stdout=subprocess.PIPE, stderr=log)
    try:
        assert server.stdout.readline(), open("server.log").read()
        yield call(200, "POST", "/login", {"name": "chair", "password": PASSWORD})["token"]
        server.terminate()
        assert server.wait(30) == 0
    finally:
        server.kill()


def connect():
    local.connection = http.client.HTTPConnection("127.0.0.1", os.environ["PORT"], timeout=30)


def request(method, path, body=None, token=None):
    if not hasattr(local, "connection"):
        connect()
    headers = {"content-type": "application/json"} if body else {}
    if token:
        headers["authorization"] = f"Bearer {token}"
    local.connection.request(method, path, body and json.dumps(body).encode(), headers)
    response = local.connection.getresponse()
    return response.status, response.read()


def call(status, method, path, body=None, token=None):
    answer, text = request(method, path, body, token)
    assert answer == status, (method, path, answer, text[:300])
    return text and json.loads(text)


def at_once(action, items):
    with ThreadPoolExecutor(8) as pool:
        return list(pool.map(action, items))


def join(name):
    return call(200, "POST", "/join", {"name": name, "password": PASSWORD})


def enroll(admin, i):
    firm = join(f"firm{i}")
    record = {"name": "A firm", "registration": f"R{i}", "experience": 900, "capacity": 10**9}
    call(200, "PUT", f"/firms/{firm['id']}", record, admin)
    return firm


def terms(closes_at):
    return {
        "title": "A roof", "estimate": 1_000_000, "min_experience": 500, "min_capacity": 800,
        "closes_at": datetime.fromtimestamp(closes_at, timezone.utc).isoformat(),
    }


def publish(admin, firms, closes_at, count):
    """Each firm bids on each tender. Returns their paths, in the order in which they close."""
    def publish_one(_):
        tender = f"/tenders/{call(201, 'POST', '/tenders', terms(closes_at), admin)['id']}"
        for i, firm in enumerate(firms):
            call(201, "POST", f"{tender}/bids", dict(OFFER, amount=900_000 + i), firm["token"])
        return tender

    return sorted(at_once(publish_one, range(count)))


def seconds_per_tender(admin, firms):
    began = time.time()
    publish(admin, firms, began + 36_000, 100)
    return (time.time() - began) / 100


def wait_for_results(tenders, closes_at):
    """Returns how long after the deadline the last one closed."""
    connect()  # The server may have closed an idle connection.
    while call(200, "GET", tenders[-1])["status"] != "closed":
        assert time.time() < closes_at + LIMIT, f"{len(tenders)} tenders didn't close in time"
        time.sleep(0.02)
    return time.time() - closes_at
