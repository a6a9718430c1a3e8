// Tests of when tenders close. test/busy_closing.py and slow/full_memory.py try the built server.
import json
import server/scenarios { anonymous, day, kill, start, wait }
import ./scene {
  bid_alone, enroll, is_refused, log_in, publish_roof, sign_up, verdicts, wait_until, with_server,
}

with scenarios

test "a tender whose time came while the server was down closes when it's back" {
  with_server(() => {
    admin = log_in("chair")
    (ann, bo, roof) = (enroll(admin, "ann"), enroll(admin, "bo"), publish_roof(admin))
    _ = bid_alone(ann, roof, 910_000)
    kill()
    wait(day * 2)
    start([])
    expect is_refused(bid_alone(bo, roof, 900_000), 409, "closed")
    expect verdicts(roof) == ["won"]
  })
}

test "a tender that failed to close isn't overtaken, and all are tried again within a minute" {
  with_server(() => {
    admin = log_in("chair")
    tenders = List.filled_by(4, i => publish_roof(admin, open_for: 1m + 25s * i))
    scenarios.set_disk_fault(:full)
    wait(10m + each(0s, 20s, 40s))
    scenarios.set_disk_fault(:ok)
    expect scenarios.becomes_true(1m + 2s, () => {
      last_first = tenders.reversed().map(tender => anonymous().get(tender).text_at("status"))
      are_closed = last_first.map(status => status == "closed")
      expect are_closed.is_sorted()
      are_closed[0]
    })
  })
}

test "a slow disk doesn't hold up each of many tenders in turn" {
  with_server(() => {
    (admin, deadline) = (log_in("chair"), Clock.now() + 1m)
    body = json.encode(scene.roof_terms(deadline))
    ids = List.filled_by(300, _ => admin.post("/tenders", body).text_at("id")).sorted()
    scenarios.set_disk_fault(:slow(300ms))
    wait_until(deadline + 5s)
    expect anonymous().get("/tenders/{ids[299]}").text_at("status") == "closed"
  })
}

type Backlog = Int where 1 <= it <= 300
type Sender = stranger | firm

test "tenders that are due together close in order within five seconds, whatever bids are sent" (
  count: Backlog,
  sender: Sender,
  was_down: Bool,
) {
  set_time_limit(120s)
  with_server(() => {
    admin = log_in("chair")
    (ann, open) = (enroll(admin, "ann", capacity: 1_000_000), publish_roof(admin))
    bidder = if sender is :firm { ann } else { sign_up("stranger") }
    deadline = Clock.now() + 1m
    body = json.encode(scene.roof_terms(deadline))
    ids = List.filled_by(count, _ => admin.post("/tenders", body).text_at("id"))
    tenders = ids.sorted().map(id => "/tenders/{id}")
    for tender in tenders { expect bid_alone(ann, tender, 930_000).status() == 201 }

    if was_down { kill() }
    wait_until(if was_down { deadline } else { deadline - 20ms })
    if was_down { start([]) }
    while anonymous().get(tenders[count - 1]).text_at("status") != "closed" {
      expect Clock.now() < deadline + 5s
      sent = bid_alone(bidder, open, 930_000)
      expect sent.status() == if sender is :firm { 201 } else { 403 }
      if sender is :firm { _ = ann.client.delete("{open}/bids/{sent.text_at("id")}") }
    }

    for at, tender in tenders {
      expect anonymous().get("{tender}/result").int_at("bids.0.parties.0.committed") == 800 * at
    }
  })
}
