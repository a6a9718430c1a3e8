// Tests of the capacity that a firm has, and of how much of it its jobs take.
import json
import server/scenarios { anonymous, day, kill, start, wait }
import ./scene {
  Account, SentFirm, agree_to, bid_alone, bid_ids, committed, complete_bid, enroll, forfeit_bid,
  jobs_of, log_in, propose, publish_roof, record_as, record_of, result_of, retire_account,
  roof_terms, run_tender, send_record, verdicts, with_server,
}

with scenarios

test "each of the winner's firms commits its share, rounded up, and no other bid commits anything" {
  with_server(() => {
    admin = log_in("chair")
    (ann, bob, cy) = (enroll(admin, "ann"), enroll(admin, "bob"), enroll(admin, "cy"))
    roof = publish_roof(admin, min_capacity: 801)
    together = propose(ann, roof, 930_000, [(bob, 60)])
    _ = agree_to(bob, roof, together)
    _ = bid_alone(cy, roof, 950_000)
    expect [ann, bob, cy].map(firm => committed(firm)) == [0, 0, 0]

    wait(day)
    expect verdicts(roof) == ["won", "not_examined"]
    kill()
    start([])
    expect [ann, bob, cy].map(firm => committed(firm)) == [321, 481, 0]
    expect [ann, bob, cy].map(firm => jobs_of(firm)) == [[(roof, 321)], [(roof, 481)], []]
    expect anonymous().get("/firms/{bob.id}/jobs").text_at("jobs.0.bid") == together.text_at("id")

    register = anonymous().get("/firms")
    expect [0, 1, 2].map(i => register.int_at("firms.{i}.committed")).sorted() == [0, 321, 481]
    expect retire_account(admin, bob).int_at("committed") == 481

    expect verdicts(run_tender(admin, [ann], 680)) == ["lacks_capacity"]
    gate = run_tender(admin, [ann], 679)
    expect verdicts(gate) == ["won"] and committed(ann) == 1_000

    // Lowering her capacity takes no job away.
    expect send_record(admin, ann, SentFirm { ..ann.record, capacity: 500 }).status() == 200
    expect jobs_of(ann) == [(roof, 321), (gate, 679)].sorted()
  })
}

test "a firm with room for one job wins the tender that closes first, even after an outage" {
  with_server(() => {
    admin = log_in("chair")
    (ann, bob) = (enroll(admin, "ann"), enroll(admin, "bob"))
    (deadline, gap) = (Clock.now() + day, each(1s, 0s))
    published = [deadline, deadline - gap].map(closes_at => {
      "/tenders/{admin.post("/tenders", json.encode(roof_terms(closes_at))).text_at("id")}"
    })

    in_order = if gap == 0s { published.sorted() } else { published.reversed() }
    (first, second) = (in_order[0], in_order[1])
    for tender in published {
      _ = bid_alone(ann, tender, 930_000)
      _ = bid_alone(bob, tender, 950_000)
    }

    expect committed(ann) == 0 and committed(bob) == 0
    kill()
    wait(day * 2)
    start([])
    expect verdicts(first) == ["won", "not_examined"]
    expect verdicts(second) == ["lacks_capacity", "won"]
    expect in_order.map(tender => result_of(tender).int_at("bids.0.parties.0.committed"))
      == [0, 800]
    expect committed(ann) == 800 and committed(bob) == 800
    expect jobs_of(ann) == [(first, 800)] and jobs_of(bob) == [(second, 800)]
  })
}

test "replacing an account frees nothing, and both accounts show the firm's jobs" {
  with_server(() => {
    admin = log_in("chair")
    old_ann = enroll(admin, "ann")
    roof = run_tender(admin, [old_ann])
    _ = retire_account(admin, old_ann)
    ann = enroll(admin, "second", "ANN")
    accounts = [old_ann, ann]
    expect accounts.all(each => committed(each) == 800 and jobs_of(each) == [(roof, 800)])
    expect verdicts(run_tender(admin, [ann])) == ["lacks_capacity"]

    expect complete_bid(admin, roof, bid_ids(roof)[0]).status() == 200
    expect accounts.all(each => committed(each) == 0 and jobs_of(each) == [])
    gate = run_tender(admin, [ann])
    expect verdicts(gate) == ["won"]
    expect accounts.all(each => committed(each) == 800 and jobs_of(each) == [(gate, 800)])
  })
}

test "closing examines a retired account's bid on the present capacity, and its own experience" {
  with_server(() => {
    admin = log_in("chair")
    (own, new) = each((1_000, 100), (100, 1_000))
    (bob, roof) = (enroll(admin, "bob", "R1010", capacity: own), publish_roof(admin))
    _ = bid_alone(bob, roof, 930_000)
    _ = retire_account(admin, bob)
    _ = enroll(admin, "r1001", experience: 0, capacity: new)
    expect record_as(admin, bob, "R1001").status() == 200

    wait(day)
    expect verdicts(roof) == [if new == 1_000 { "won" } else { "lacks_capacity" }]
    expect result_of(roof).int_at("bids.0.parties.0.capacity") == new
    expect result_of(roof).int_at("bids.0.parties.0.experience") == 900
    expect result_of(roof).text_at("bids.0.parties.0.name") == "bob"
  })
}

// Bob's account has the first capacity when it's retired, and its replacement has the second.
fn replacements() -> List<(Int, Int?)> { [(1_000, 100), (1_000, none), (100, 1_000), (100, none)] }

fn replace_bob(bob: Account, own: Int, new: Int?) -> List<Account> {
  admin = log_in("chair")
  expect send_record(admin, bob, SentFirm { ..bob.record, capacity: own }).status() == 200
  _ = retire_account(admin, bob)
  if new is some(capacity) {
    [bob, enroll(admin, "second", "BOB", capacity: capacity)]
  } else {
    [bob]
  }
}

test "a forfeit examines a retired account's bid on its replacement's capacity, if it has one" {
  with_server(() => {
    admin = log_in("chair")
    firms = ["ann", "bob", "cy"].map(name => enroll(admin, name))
    roof = run_tender(admin, firms)
    (own, new) = each(replacements())
    (accounts, bids, has_room) =
      (replace_bob(firms[1], own, new), bid_ids(roof), (new else own) == 1_000)

    passed = forfeit_bid(admin, roof, bids[0])
    expect passed.text_at("history.1.event") == if has_room { "won" } else { "lacks_capacity" }
    expect passed.int_at("history.1.parties.0.capacity") == (new else own)
    expect passed.text_at("history.1.parties.0.name") == "bob"
    expect passed.text_at("bid") == if has_room { bids[1] } else { bids[2] }
    expect accounts.all(each => committed(each) == if has_room { 800 } else { 0 })
    expect record_of(firms[1]).int_at("capacity") == own
  })
}

test "a retired account's bid shows its replacement's capacity even if it isn't examined" {
  with_server(() => {
    admin = log_in("chair")
    (ann, bob, roof) = (enroll(admin, "ann"), enroll(admin, "bob"), publish_roof(admin))
    _ = bid_alone(ann, roof, 920_000)
    _ = bid_alone(bob, roof, 930_000)
    _ = retire_account(admin, bob)
    _ = enroll(admin, "second", "R77", capacity: 100)
    expect record_as(admin, bob, "R77").status() == 200

    wait(day)
    result = result_of(roof)
    expect verdicts(roof) == ["won", "not_examined"]
    expect result.int_at("bids.1.parties.0.capacity") == 100
    expect not result.contains("registration") and not result.contains("R77")
    expect record_of(bob).int_at("capacity") == 1_000
  })
}
