// Tests of the capacity that a job uses, on the whole server.
import json
import server/scenarios { anonymous, day, kill, start, wait }
import ./scene {
  SentFirm, agree_to, bid_alone, committed, enroll, jobs_of, log_in, propose, publish_roof,
  record_as, result_of, retire_account, roof_terms, run_tender, send_record, sign_up, verdicts,
  with_server,
}

with scenarios

test "each of the winner's firms commits its share, rounded up, and no other bid commits anything" {
  with_server(() => {
    admin = log_in("chair")
    (ann, bob, cy) = (enroll(admin, "ann"), enroll(admin, "bob"), enroll(admin, "cy"))
    roof = publish_roof(admin, min_capacity: 801)
    together = propose(ann, roof, 930_000, [(bob, 60)])
    _ = agree_to(bob, roof, together)
    _ = bid_alone(cy, roof, 950_000)
    expect [ann, bob, cy].map(firm => committed(firm)) == [0, 0, 0]

    wait(day)
    expect verdicts(roof) == ["won", "not_examined"]
    kill()
    start([])
    expect [ann, bob, cy].map(firm => committed(firm)) == [321, 481, 0]
    expect [ann, bob, cy].map(firm => jobs_of(firm)) == [[(roof, 321)], [(roof, 481)], []]
    expect anonymous().get("/firms/{bob.id}/jobs").text_at("jobs.0.bid") == together.text_at("id")

    register = anonymous().get("/firms")
    expect [0, 1, 2].map(i => register.int_at("firms.{i}.committed")).sorted() == [0, 321, 481]
    expect retire_account(admin, bob).int_at("committed") == 481

    expect verdicts(run_tender(admin, [ann], 680)) == ["lacks_capacity"]
    gate = run_tender(admin, [ann], 679)
    expect verdicts(gate) == ["won"] and committed(ann) == 1_000

    // Lowering her capacity takes no job away.
    expect send_record(admin, ann, SentFirm { ..ann.record, capacity: 500 }).status() == 200
    expect jobs_of(ann) == [(roof, 321), (gate, 679)].sorted()
  })
}

test "a firm with room for one job wins the tender that closes first, even after an outage" {
  with_server(() => {
    admin = log_in("chair")
    (ann, bob) = (enroll(admin, "ann"), enroll(admin, "bob"))
    (deadline, gap) = (Clock.now() + day, each(1s, 0s))
    published = [deadline, deadline - gap].map(closes_at => {
      "/tenders/{admin.post("/tenders", json.encode(roof_terms(closes_at))).text_at("id")}"
    })

    in_order = if gap == 0s { published.sorted() } else { published.reversed() }
    (first, second) = (in_order[0], in_order[1])
    for tender in published {
      _ = bid_alone(ann, tender, 930_000)
      _ = bid_alone(bob, tender, 950_000)
    }

    expect committed(ann) == 0 and committed(bob) == 0
    kill()
    wait(day * 2)
    start([])
    expect verdicts(first) == ["won", "not_examined"]
    expect verdicts(second) == ["lacks_capacity", "won"]
    expect in_order.map(tender => result_of(tender).int_at("bids.0.parties.0.committed"))
      == [0, 800]
    expect committed(ann) == 800 and committed(bob) == 800
    expect jobs_of(ann) == [(first, 800)] and jobs_of(bob) == [(second, 800)]
  })
}

test "a firm's jobs come in pages, including one that needs no capacity" {
  with_server(() => {
    admin = log_in("chair")
    ann = enroll(admin, "ann")
    tenders = [0, 100, 200].map(cents => run_tender(admin, [ann], Cents(cents)))
    first = anonymous().get("/firms/{ann.id}/jobs?limit=2")
    last = anonymous().get("/firms/{ann.id}/jobs?limit=2&from={first.text_at("next")}")
    ids = [
      first.text_at("jobs.0.tender"),
      first.text_at("jobs.1.tender"),
      last.text_at("jobs.0.tender"),
    ]
    expect ids.map(id => "/tenders/{id}") == tenders.sorted()
    expect last.int_at("jobs.size") == 1 and last.json_at("next") == "null"
    expect committed(ann) == 300
    expect anonymous().get("/firms/{sign_up("stranger").id}/jobs").status() == 404
  })
}

test "an account's jobs go with it when just its registration is corrected, and no others do" {
  with_server(() => {
    admin = log_in("chair")
    old_ann = enroll(admin, "ann", "ANN")
    roof = run_tender(admin, [old_ann], 500)
    _ = retire_account(admin, old_ann)
    ann = enroll(admin, "second", "ANN")
    expect committed(ann) == 500
    gate = run_tender(admin, [ann], 200)
    expect jobs_of(old_ann) == [(roof, 500), (gate, 200)].sorted()

    expect record_as(admin, ann, "ANNEX", all_accounts: false).int_at("committed") == 200
    expect jobs_of(ann) == [(gate, 200)] and jobs_of(old_ann) == [(roof, 500)]
    expect record_as(admin, ann, "ANN").int_at("committed") == 700
    expect committed(old_ann) == 700
  })
}

test "a job is listed once, with both shares, if its partners come to show one registration" {
  with_server(() => {
    admin = log_in("chair")
    (ann, bob, roof) = (enroll(admin, "ann"), enroll(admin, "bob"), publish_roof(admin))
    _ = agree_to(bob, roof, propose(ann, roof, 930_000, [(bob, 50)]))
    wait(day)
    _ = result_of(roof)
    _ = retire_account(admin, ann)
    expect record_as(admin, bob, "ANN").int_at("committed") == 800
    expect jobs_of(ann) == [(roof, 800)] and jobs_of(bob) == [(roof, 800)]
  })
}
