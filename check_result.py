#!/usr/bin/env python3
"""Works a published result out again, using none of the server's code. It needs Python 3.11.

    python3 check_result.py RESULT.json [AWARD.json]

The files are the replies to GET /tenders/ID/result and GET /tenders/ID/award. If they don't follow
README.md's rules, it stops at the check that failed.

It takes each account for a separate firm, since a result doesn't show registrations. So it can
reject a true result in which two accounts had the same one. It can also reject what an earlier
release decided by other rules (see README.md)."""
import json
import sys
from collections import Counter
from datetime import datetime
from pathlib import Path


def examine(parties, terms):
    if any(100 * p["experience"] < p["share"] * terms["min_experience"] for p in parties):
        return "lacks_experience"
    if any(100 * (p["capacity"] - p["committed"]) < p["share"] * terms["min_capacity"]
           for p in parties):
        return "lacks_capacity"
    return "won"


def check_result(result):
    """Follows README.md's account of closing, and returns how many bids got each verdict."""
    terms, prices, bids = result["terms"], result["prices"], result["bids"]
    assert len(prices) == 15
    estimate = terms["estimate"]
    assert all(100 * abs(p - estimate) <= estimate * terms["spread_percent"] for p in prices)

    times_in = Counter(party["firm"] for bid in bids for party in bid["parties"])
    counted = [bid for bid in bids if all(times_in[p["firm"]] == 1 for p in bid["parties"])]
    votes = Counter(slot for bid in counted for slot in bid["picks"])
    chosen = sorted(range(1, 16), key=lambda slot: (-votes[slot], slot))[:4]
    target = sum(prices[slot - 1] for slot in chosen) // 4
    floor = (target * terms["floor_percent"] + 99) // 100
    assert result["chosen_slots"] == chosen
    assert (result["target"], result["ceiling"], result["floor"]) == (target, target, floor)

    winner, verdicts = None, {}
    counted.sort(key=lambda b: (b["amount"], datetime.fromisoformat(b["sealed_at"]), b["id"]))
    for bid in counted:
        if bid["amount"] < floor:
            verdicts[bid["id"]] = "below_floor"
        elif bid["amount"] > target:
            verdicts[bid["id"]] = "above_ceiling"
        elif winner:
            verdicts[bid["id"]] = "not_examined"
        else:
            verdicts[bid["id"]] = examine(bid["parties"], terms)
            winner = bid["id"] if verdicts[bid["id"]] == "won" else None
    assert result["winner"] == winner
    assert all(bid["verdict"] == verdicts.get(bid["id"], "excluded") for bid in bids)
    return Counter(bid["verdict"] for bid in bids)


def check_award(award, result):
    """Follows README.md's account of forfeits, from the result's winner to today's holder."""
    waiting = [bid["id"] for bid in result["bids"] if bid["verdict"] == "not_examined"]
    holder, status = result["winner"], "held"
    for entry in award["history"]:
        assert status == "held"
        if entry["event"] in ("completed", "forfeited"):
            assert entry["bid"] == holder
            if entry["event"] == "completed":
                status = "completed"
            else:
                holder = None
        else:
            assert holder is None and entry["bid"] == waiting.pop(0)
            assert entry["event"] == examine(entry["parties"], result["terms"])
            holder = entry["bid"] if entry["event"] == "won" else None
    assert holder or not waiting
    assert (award["bid"], award["status"]) == (holder, status if holder else "unawarded")


if __name__ == "__main__":
    if len(sys.argv) not in (2, 3) or not __debug__:  # Under -O, nothing would be checked.
        sys.exit(__doc__)
    result, *awards = (json.loads(Path(path).read_bytes()) for path in sys.argv[1:])
    verdicts = check_result(result)
    for award in awards:
        check_award(award, result)
    print(f"It checks out: {dict(verdicts)}")
