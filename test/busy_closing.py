#!/usr/bin/env python3
"""Has the built server close 300 and then 1,000 tenders at one deadline, while a stranger or a firm
keeps sending bids on another. SENDERS=200 uses that many connections for those, in place of two."""
import http.client
import json
import os
import subprocess
import threading
import time
from concurrent.futures import ThreadPoolExecutor
from datetime import datetime, timezone

SENDERS = int(os.environ.get("SENDERS", 2))
BIDS = 10
LIMIT = 5  # seconds from the deadline to the last result
PASSWORD = "a long password"
OFFER = {"amount": 950_000, "picks": [1, 2]}

local = threading.local()


def call(status, method, path, body=None, token=None):
    if not hasattr(local, "connection"):
        local.connection = http.client.HTTPConnection("127.0.0.1", os.environ["PORT"], timeout=30)
    headers = {"content-type": "application/json"} if body else {}
    if token:
        headers["authorization"] = f"Bearer {token}"
    local.connection.request(method, path, body and json.dumps(body).encode(), headers)
    response = local.connection.getresponse()
    text = response.read()
    assert response.status == status, (method, path, response.status, text[:300])
    return text and json.loads(text)


def at_once(action, items):
    with ThreadPoolExecutor(8) as pool:
        return list(pool.map(action, items))


def join(name):
    return call(200, "POST", "/join", {"name": name, "password": PASSWORD})


def enroll(i):
    firm = join(f"firm{i}")
    record = {"name": "A firm", "registration": f"R{i}", "experience": 900, "capacity": 10**9}
    call(200, "PUT", f"/firms/{firm['id']}", record, admin)
    return firm


def publish(closes_at):
    terms = {
        "title": "A roof", "estimate": 1_000_000, "min_experience": 500, "min_capacity": 800,
        "closes_at": datetime.fromtimestamp(closes_at, timezone.utc).isoformat(),
    }
    return f"/tenders/{call(201, 'POST', '/tenders', terms, admin)['id']}"


def publish_with_bids(closes_at):
    tender = publish(closes_at)
    for i, firm in enumerate(firms[:BIDS]):
        call(201, "POST", f"{tender}/bids", dict(OFFER, amount=900_000 + i), firm["token"])
    return tender


def send_refused_bid(_):
    call(403, "POST", f"{still_open}/bids", OFFER, stranger["token"])


def seal_and_withdraw(sender):
    token = firms[sender]["token"]
    bid = call(201, "POST", f"{still_open}/bids", OFFER, token)
    call(204, "DELETE", f"{still_open}/bids/{bid['id']}", token=token)


def close_while(send, tenders, closes_at):
    """Returns how long the tenders took to close, and the longest that a sender had to wait."""
    stop = threading.Event()

    def keep_sending(sender):
        slowest = 0
        while not stop.is_set():
            began = time.time()
            send(sender)
            slowest = max(slowest, time.time() - began)
        return slowest

    time.sleep(closes_at - 0.5 - time.time())
    with ThreadPoolExecutor(SENDERS) as pool:
        senders = [pool.submit(keep_sending, sender) for sender in range(SENDERS)]
        try:
            while call(200, "GET", max(tenders))["status"] != "closed":
                assert time.time() < closes_at + LIMIT, f"{len(tenders)} tenders didn't close in time"
                time.sleep(0.02)
            took = time.time() - closes_at
        finally:
            stop.set()
    return took, max(sender.result() for sender in senders)


env = dict(os.environ, ADMIN_NAME="chair", ADMIN_PASSWORD=PASSWORD)
with open("server.log", "w") as log:
    server = subprocess.Popen([env["PROGRAM"]], env=env, stdout=subprocess.PIPE, stderr=log)
try:
    assert server.stdout.readline(), open("server.log").read()
    admin = call(200, "POST", "/login", {"name": "chair", "password": PASSWORD})["token"]
    stranger, firms = join("stranger"), at_once(enroll, range(max(BIDS, SENDERS)))
    still_open = publish(time.time() + 36_000)

    began = time.time()
    at_once(publish_with_bids, [began + 36_000] * 100)
    seconds_per_tender = (time.time() - began) / 100

    jobs = 0
    for count in (300, 1000):
        for send in (send_refused_bid, seal_and_withdraw):
            # This allows the bids three times as long as this machine needs.
            closes_at = time.time() + 3 + 3 * count * seconds_per_tender
            tenders = sorted(at_once(publish_with_bids, [closes_at] * count))
            took, slowest = close_while(send, tenders, closes_at)
            print(f"{count} closed in {took:.2f} s, and the slowest {send.__name__} took {slowest:.2f} s")
            assert took < LIMIT and slowest < LIMIT

            # One firm wins them all, so what it had committed shows the order in which they closed.
            for result in at_once(lambda tender: call(200, "GET", f"{tender}/result"), tenders):
                assert len(result["bids"]) == BIDS and result["winner"] == result["bids"][0]["id"]
                assert result["bids"][0]["parties"][0]["committed"] == 800 * jobs
                jobs += 1

    server.terminate()
    assert server.wait(30) == 0
finally:
    server.kill()
