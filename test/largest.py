#!/usr/bin/env python3
"""Runs the built server with a full register, retires every firm, puts the tenders off and kills it
while the bids are sealed, and then works each result out again as an outsider would.
Then it forfeits jobs and checks their histories. FORFEITS=1000 takes one to its very last bid."""
import os
import random
import sys
import time
from pathlib import Path

sys.path.insert(0, str(Path(__file__).parent.parent))
from check_result import check_award, check_result
from client import PASSWORD, Server, at_once, call, join, log_in, rfc3339, sleep_until

MAX_FIRMS = 1000
MAX_PARTIES = 10
ESTIMATE = 10**13
FORFEITS = int(os.environ.get("FORFEITS", 100))

rng = random.Random(1)


def for_each_firm(action):
    return at_once(action, range(MAX_FIRMS))


with Server() as server:
    admin = log_in("chair")

    # One address may only sign up 600 times an hour.
    firms = for_each_firm(lambda i: join(f"firm{i}", source=f"127.0.0.{2 + i % 4}"))

    # Each byte of this name takes six in JSON.
    records = [
        {"name": "\x01" * 200, "registration": f"R{i}",
         "experience": rng.randrange(10**14), "capacity": rng.randrange(10**14)}
        for i in range(MAX_FIRMS + 1)
    ]
    began = time.time()
    for_each_firm(lambda i: call(200, "PUT", f"/firms/{firms[i]['id']}", records[i], admin))
    seconds_per_write = (time.time() - began) / MAX_FIRMS
    newcomer = f"/firms/{join('newcomer')['id']}"
    refusal = call(409, "PUT", newcomer, records[MAX_FIRMS], admin)
    assert refusal["error"] == "too_many_firms"
    call(200, "PUT", f"/firms/{firms[0]['id']}", records[0], admin)

    # The bids and retirements take about 15,500 writes. This allows them three times as long as
    # this machine needs.
    closes_at = time.time() + 10 + 3 * 15_500 * seconds_per_write
    terms = {
        "title": "t" * 200, "description": "d" * 20_000, "estimate": ESTIMATE,
        "min_experience": 8 * 10**13, "min_capacity": 8 * 10**13,
        "closes_at": rfc3339(closes_at),
    }

    def publish(**changes):
        return f"/tenders/{call(201, 'POST', '/tenders', dict(terms, **changes), admin)['id']}"

    # Every firm qualifies for `easy`, and only the most experienced one for `hard`.
    best = max(range(MAX_FIRMS), key=lambda i: records[i]["experience"])
    crowded, mixed = publish(), publish()
    easy = publish(min_experience=0, min_capacity=1)
    hard = publish(min_experience=records[best]["experience"], min_capacity=1)

    # The amounts are round, so that many of them tie.
    offers = [
        {"amount": rng.randrange(80, 106) * ESTIMATE // 100, "picks": rng.sample(range(1, 16), 2)}
        for _ in firms
    ]

    def bid(tender, lead, partner_count):
        partners = [firms[(lead + 1 + n) % MAX_FIRMS] for n in range(partner_count)]
        body = dict(offers[lead], partners=[{"firm": p["id"], "share": 10} for p in partners])
        bid_id = call(201, "POST", f"{tender}/bids", body, firms[lead]["token"])["id"]
        for partner in partners:
            call(200, "PUT", f"{tender}/bids/{bid_id}/agreement", token=partner["token"])
        return bid_id, offers[lead]["amount"], offers[lead]["picks"]

    def bid_inside(tender, i):
        body = dict(offers[i], amount=ESTIMATE * 9 // 10 + (i != best))
        bid_id = call(201, "POST", f"{tender}/bids", body, firms[i]["token"])["id"]
        return bid_id, body["amount"], body["picks"]

    sent = {
        crowded: for_each_firm(lambda i: bid(crowded, i, 0))
        + for_each_firm(lambda i: bid(crowded, i, MAX_PARTIES - 1)),
        mixed: for_each_firm(lambda i: bid(mixed, i, int(i % 10 == 0))),
        easy: for_each_firm(lambda i: bid_inside(easy, i)),
        hard: for_each_firm(lambda i: bid_inside(hard, i)),
    }
    retired = for_each_firm(
        lambda i: call(200, "PUT", f"/firms/{firms[i]['id']}/retirement", token=admin)
    )
    assert all(firm["retired"] for firm in retired)

    original, closes_at = closes_at, closes_at + 5
    later = {"closes_at": rfc3339(closes_at)}
    moved = {tender: call(200, "PUT", f"{tender}/deadline", later, admin) for tender in sent}
    server.kill()
    server.start()

    sleep_until(original + 0.1)
    call(409, "GET", f"{crowded}/result", token=admin)
    assert all(call(200, "GET", tender) == moved[tender] for tender in sent)
    assert call(409, "PUT", newcomer, records[0], admin)["error"] == "registration_reserved"

    sleep_until(closes_at)
    counts = {}
    for tender, bids in sent.items():
        while call(200, "GET", tender)["status"] != "closed":
            assert time.time() < closes_at + 20, "the tender didn't close"
            time.sleep(0.05)
        result = call(200, "GET", f"{tender}/result")
        assert sorted((b["id"], b["amount"], b["picks"]) for b in result["bids"]) == sorted(bids)
        assert result["terms"]["closes_at"] == moved[tender]["closes_at"]
        assert result["terms"]["estimate"] == ESTIMATE
        counts[tender] = check_result(result)
        print(f"{time.time() - closes_at:.2f} s after closing: {dict(counts[tender])}")
    assert counts[crowded] == {"excluded": 2 * MAX_FIRMS}
    assert counts[mixed]["excluded"] == 200 and counts[mixed]["won"] == 1

    # One forfeit examines every other bid on `hard`, and each on `easy` examines one.
    for tender, forfeits, entries in [(hard, 1, MAX_FIRMS), (easy, FORFEITS, 2 * FORFEITS)]:
        award, slowest = call(200, "GET", f"{tender}/award"), 0
        for _ in range(forfeits):
            began, body = time.time(), {"bid": award["bid"], "reason": "\x01" * 2000}
            award = call(200, "POST", f"{tender}/award/forfeit", body, admin)
            slowest = max(slowest, time.time() - began)
        print(f"{len(award['history'])} entries, and the slowest forfeit took {slowest:.2f} s")
        assert len(award["history"]) == min(entries, 2 * MAX_FIRMS - 1)
        if award["bid"]:
            award = call(200, "POST", f"{tender}/award/completion", {"bid": award["bid"]}, admin)
        assert call(200, "GET", f"{tender}/award") == award
        check_award(award, call(200, "GET", f"{tender}/result"))

    # Only `mixed` is still held.
    won = next(b for b in call(200, "GET", f"{mixed}/result")["bids"] if b["verdict"] == "won")
    job = {"tender": mixed.split("/")[2], "bid": won["id"], "committed": terms["min_capacity"]}
    for firm in firms:
        jobs = [job] if firm["id"] == won["parties"][0]["firm"] else []
        assert call(200, "GET", f"/firms/{firm['id']}/jobs") == {"jobs": jobs, "next": None}
        assert call(200, "GET", f"/firms/{firm['id']}")["committed"] == len(jobs) * job["committed"]

    # Every account comes to show one registration, and then one request corrects them all.
    def correct(i, registration, **more):
        body = dict(records[i], registration=registration, **more)
        return call(200, "PUT", f"/firms/{firms[i]['id']}", body, admin)

    for_each_firm(lambda i: correct(i, "TYPO"))
    began = time.time()
    correct(0, "R" * 40, all_accounts=True)
    print(f"correcting {MAX_FIRMS} accounts took {time.time() - began:.2f} s")
    for i, firm in enumerate(firms):
        assert call(200, "GET", f"/firms/{firm['id']}") == dict(
            records[i], id=firm["id"], registration="R" * 40, retired=True, committed=job["committed"]
        )

    # A retired account can still change its password. This is the longest that's allowed.
    longest = "\x01" * 4096
    change = {"password": PASSWORD, "new_password": longest}
    call(200, "POST", "/password", change, firms[0]["token"])
    call(401, "GET", f"{mixed}/bids", token=firms[0]["token"])
    log_in("firm0", longest)
