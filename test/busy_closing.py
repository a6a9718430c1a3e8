#!/usr/bin/env python3
"""Has the built server close 300 and then 1,000 tenders at one deadline, while a stranger or a firm
keeps sending bids on another."""
import sys
import threading
import time
from concurrent.futures import ThreadPoolExecutor
from pathlib import Path

sys.path.insert(0, str(Path(__file__).parent.parent))
from check_result import check_result
from client import (
    BIDS, LIMIT, OFFER, Server, at_once, call, enroll, join, log_in, publish, seconds_per_tender,
    sleep_until, wait_for_results,
)

SENDERS = 2


def send_refused_bid(_):
    call(403, "POST", f"{still_open}/bids", OFFER, stranger["token"])


def seal_and_withdraw(sender):
    token = firms[sender]["token"]
    bid = call(201, "POST", f"{still_open}/bids", OFFER, token)
    call(204, "DELETE", f"{still_open}/bids/{bid['id']}", token=token)


def close_while(send, tenders, closes_at):
    """Returns how long the tenders took to close, and the longest that a sender had to wait."""
    stop = threading.Event()

    def keep_sending(sender):
        slowest = 0
        while not stop.is_set():
            began = time.time()
            send(sender)
            slowest = max(slowest, time.time() - began)
        return slowest

    sleep_until(closes_at - 0.5)
    with ThreadPoolExecutor(SENDERS) as pool:
        senders = [pool.submit(keep_sending, sender) for sender in range(SENDERS)]
        try:
            took = wait_for_results(tenders, closes_at)
        finally:
            stop.set()
    return took, max(sender.result() for sender in senders)


with Server():
    admin = log_in("chair")
    stranger, firms = join("stranger"), [enroll(admin, i) for i in range(BIDS)]
    [still_open] = publish(admin, [], time.time() + 36_000, 1)
    pace, jobs = seconds_per_tender(admin, firms), 0
    for count in (300, 1000):
        for send in (send_refused_bid, seal_and_withdraw):
            # This allows the bids three times as long as this machine needs.
            closes_at = time.time() + 3 + 3 * count * pace
            tenders = publish(admin, firms, closes_at, count)
            took, slowest = close_while(send, tenders, closes_at)
            print(f"{count} closed in {took:.2f} s, and {send.__name__} took up to {slowest:.2f} s")
            assert took < LIMIT and slowest < LIMIT

            # One firm wins them all, so what it had committed shows the order in which they closed.
            for result in at_once(lambda tender: call(200, "GET", f"{tender}/result"), tenders):
                assert len(result["bids"]) == BIDS and result["winner"] == result["bids"][0]["id"]
                assert result["bids"][0]["parties"][0]["committed"] == 800 * jobs
                check_result(result)
                jobs += 1
