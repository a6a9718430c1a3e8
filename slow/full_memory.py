#!/usr/bin/env python3
"""Has the built server close tenders when its memory has just become too full to take a bid.
It can take a minute. Run it from an empty folder, with PROGRAM and PORT set as for test/."""
import json
import sys
import time
from pathlib import Path

sys.path.insert(0, str(Path(__file__).parent.parent / "test"))
from client import (
    BIDS, OFFER, Server, enroll, log_in, publish, request, seconds_per_tender, sleep_until, terms,
    wait_for_results,
)


def add_large_tender_and_bid():
    """It takes a bid to tell that memory is full, since the administrator may use the reserve."""
    large = dict(terms(time.time() + 36_000), description="d" * 20_000)
    status, text = request("POST", "/tenders", large, admin)
    if status != 201:
        return status
    return request("POST", f"/tenders/{json.loads(text)['id']}/bids", OFFER, firms[0]["token"])[0]


with Server(STET_MEMORY="128M"):
    admin = log_in("chair")
    firms = [enroll(admin, i) for i in range(BIDS)]

    # Filling the memory takes about as long as 1,500 tenders with their bids.
    closes_at = time.time() + 3 + 3 * 1500 * seconds_per_tender(admin, firms)
    tenders = publish(admin, firms, closes_at, 100)
    while (status := add_large_tender_and_bid()) != 507:
        assert status == 201

    sleep_until(closes_at)
    print(f"{len(tenders)} closed in {wait_for_results(tenders, closes_at):.2f} s")
