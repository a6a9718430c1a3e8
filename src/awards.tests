import tasks
import time
import server/scenarios { Reply, TestClient, anonymous, day, kill, power_loss, start, wait }
import ./scene {
  SentFirm, agree_to, award_at, bid_alone, bid_ids, committed, complete_bid, enroll, forfeit_bid,
  history_of, is_refused, jobs_of, log_in, propose, publish_roof, record_as, result_of,
  retire_account, run_tender, send_record, verdicts, with_server,
}
import ./terms { Cents }

with scenarios

fn end_both_ways(client: TestClient, tender: Str, bid: Str) -> List<Reply> {
  [complete_bid(client, tender, bid), forfeit_bid(client, tender, bid)]
}

test "completing a job frees its capacity for good, and reopens no earlier decision" {
  with_server(() => {
    admin = log_in("chair")
    firms = ["ann", "bob"].map(name => enroll(admin, name))
    (ann, bob) = (firms[0], firms[1])
    (roof, gate) = (run_tender(admin, firms), run_tender(admin, firms))
    (anns_bid, bobs_bid) = (bid_ids(roof)[0], bid_ids(gate)[1])
    expect award_at(roof).body
      == `{"status":"held","bid":"ID","history":[]}`.replace("ID", anns_bid)

    began = Moment.from_ms(Clock.now().ms())
    done = complete_bid(admin, roof, anns_bid)
    expect done.status() == 200 and done.body == award_at(roof).body
    expect done.text_at("status") == "completed" and done.text_at("bid") == anns_bid
    expect history_of(roof) == [(anns_bid, "completed")]
    expect time.parse(done.text_at("history.0.at")) is some(at) and began <= at <= Clock.now()
    expect committed(ann) == 0 and jobs_of(ann) == []
    expect anonymous().get("/firms/{ann.id}").int_at("experience") == 900
    expect jobs_of(bob) == [(gate, 800)] and award_at(gate).text_at("bid") == bobs_bid

    kill()
    start([])
    expect is_refused(complete_bid(admin, roof, anns_bid), 409, "not_held")
    expect is_refused(forfeit_bid(admin, roof, anns_bid), 409, "not_held")
    expect award_at(roof).body == done.body
    expect verdicts(run_tender(admin, [ann])) == ["won"]
  })
}

test "a forfeit passes the job to the cheapest waiting bid that qualifies, and none gets two tries" {
  with_server(() => {
    admin = log_in("chair")
    firms = ["dee", "ann", "bob", "cy", "eve", "fay"].map(name => enroll(admin, name))
    (ann, bob, cy, eve) = (firms[1], firms[2], firms[3], firms[4])
    roof = publish_roof(admin)
    for at, amount in [800_000, 920_000, 930_000, 940_000, 950_000, 1_100_000] {
      _ = bid_alone(firms[at], roof, amount)
    }

    wait(day)
    (result, bids) = (result_of(roof), bid_ids(roof))
    expect result.text_at("winner") == bids[1]
    _ = send_record(admin, bob, SentFirm { ..bob.record, experience: 499 })
    _ = run_tender(admin, [cy])
    _ = retire_account(admin, eve)

    passed = forfeit_bid(admin, roof, bids[1])
    expect passed.status() == 200
    expect passed.text_at("status") == "held" and passed.text_at("bid") == bids[4]
    history: List<(Text, Text)> = [
      (bids[1], "forfeited"),
      (bids[2], "lacks_experience"),
      (bids[3], "lacks_capacity"),
      (bids[4], "won"),
    ]

    expect passed.text_at("history.0.reason") == "won't sign"
    expect passed.int_at("history.1.parties.0.experience") == 499
    expect passed.int_at("history.2.parties.0.committed") == 800
    expect passed.json_at("history.3.parties") == result.json_at("bids.4.parties")
    for _ in 0..2 {
      expect is_refused(forfeit_bid(admin, roof, bids[1]), 409, "not_held")
      expect award_at(roof).body == passed.body and history_of(roof) == history
      expect committed(ann) == 0 and committed(eve) == 800
      expect result_of(roof).body == result.body
      kill()
      start([])
    }

    _ = send_record(admin, bob, bob.record)
    ended = forfeit_bid(admin, roof, bids[4])
    expect ended.text_at("status") == "unawarded" and ended.json_at("bid") == "null"
    expect history_of(roof) == history + [(bids[4], "forfeited")]
    expect firms.map(firm => committed(firm)) == [0, 0, 0, 800, 0, 0]
  })
}

test "a waiting bid can use the capacity that the same forfeit frees" {
  with_server(() => {
    admin = log_in("chair")
    firms = ["ann", "bob"].map(name => enroll(admin, name))
    roof = run_tender(admin, firms)
    _ = retire_account(admin, firms[0])
    just_enough = SentFirm { ..firms[0].record, experience: 500, capacity: 800 }
    expect send_record(admin, firms[1], just_enough).int_at("committed") == 800
    expect forfeit_bid(admin, roof, bid_ids(roof)[0]).text_at("bid") == bid_ids(roof)[1]
    expect committed(firms[1]) == 800
  })
}

test "two waiting partners that now show one registration can't take it past its capacity" {
  with_server(() => {
    admin = log_in("chair")
    firms = ["ann", "bob", "cy"].map(name => enroll(admin, name))
    (bob, cy, roof) = (firms[1], firms[2], publish_roof(admin))
    _ = bid_alone(firms[0], roof, 920_000)
    _ = agree_to(cy, roof, propose(bob, roof, 930_000, [(cy, 50)]))
    wait(day)
    held = each(200, 201)
    _ = run_tender(admin, [bob], Cents(held))
    _ = retire_account(admin, bob)
    expect record_as(admin, cy, "BOB").status() == 200

    expect forfeit_bid(admin, roof, bid_ids(roof)[0]).text_at("history.1.event")
      == if held == 200 { "won" } else { "lacks_capacity" }
    expect committed(cy) == if held == 200 { 1_000 } else { 201 }
  })
}

test "only the administrator ends a job, and only the holder's" {
  with_server(() => {
    admin = log_in("chair")
    firms = ["ann", "bob"].map(name => enroll(admin, name))
    roof = run_tender(admin, firms)
    (bids, before) = (bid_ids(roof), award_at(roof).body)
    for firm in firms {
      expect end_both_ways(firm.client, roof, bids[0]).all(reply => reply.status() == 403)
    }

    expect end_both_ways(anonymous(), roof, bids[0]).all(reply => reply.status() == 401)
    for other in [bids[1], "nothing", ""] {
      expect end_both_ways(admin, roof, other).all(reply => is_refused(reply, 409, "not_held"))
    }

    expect admin.post("{roof}/award/completion", "\{}").status() == 400
    longest = "é".repeat(1_000)
    for reason in ["", " ", "\n\u{3000}", "{longest}."] {
      expect forfeit_bid(admin, roof, bids[0], reason).status() == 400
    }

    expect award_at(roof).body == before and committed(firms[0]) == 800
    expect forfeit_bid(admin, roof, bids[0], longest).text_at("history.0.reason") == longest
  })
}

test "there's no award before there's a result, and nobody has it if nobody won" {
  with_server(() => {
    admin = log_in("chair")
    ann = enroll(admin, "ann")
    (roof, gate, unknown) = (publish_roof(admin), publish_roof(admin), "/tenders/nothing")
    bid = bid_alone(ann, roof, 800_000).text_at("id")
    for reply in end_both_ways(admin, roof, bid) + [award_at(roof)] {
      expect is_refused(reply, 409, "not_closed")
    }

    for reply in end_both_ways(admin, unknown, bid) + [award_at(unknown)] {
      expect reply.status() == 404
    }

    wait(day)
    for tender in [roof, gate] {
      _ = result_of(tender)
      expect award_at(tender).body == `{"status":"unawarded","bid":null,"history":[]}`
      expect end_both_ways(admin, tender, bid).all(reply => is_refused(reply, 409, "not_held"))
    }
  })
}

test "of several requests to end one job at once, just one is taken" {
  with_server(() => {
    admin = log_in("chair")
    firms = ["ann", "bob", "cy"].map(name => enroll(admin, name))
    roof = run_tender(admin, firms)
    bids = bid_ids(roof)
    statuses = simulate(only: [], () => tasks.map_index(3, i => match i {
      0 => complete_bid(admin, roof, bids[0]).status()
      else => forfeit_bid(admin, roof, bids[0]).status()
    }))

    expect statuses.sorted() == [200, 409, 409]
    expect history_of(roof).map(entry => entry.1)
      == if statuses[0] == 200 { ["completed"] } else { ["forfeited", "won"] }
  })
}

test "a firm with room for one job gets just one, when two forfeits race a closing" {
  with_server(() => {
    admin = log_in("chair")
    firms = ["ann", "bob", "cy"].map(name => enroll(admin, name))
    cy = firms[2]
    tenders = [0, 1].map(i => run_tender(admin, [firms[i], cy]))
    holders = tenders.map(tender => bid_ids(tender)[0])
    wall = publish_roof(admin, open_for: 1s)
    _ = bid_alone(cy, wall, 930_000)
    wait(each(980ms, 995ms, 1s))
    statuses = simulate(
      only: [],
      () => tasks.map_index(2, i => forfeit_bid(admin, tenders[i], holders[i]).status()),
    )

    _ = result_of(wall)
    expect statuses == [200, 200] and committed(cy) == 800
    expect (tenders + [wall]).count(tender => award_at(tender).text_at("status") == "held") == 1
  })
}

// This runs many times, each with a different crash, power loss, full disk or failed sync.
test "whatever fails, a forfeit is saved whole or not at all, and a retry strikes out nobody else" {
  with_server(() => {
    admin = log_in("chair")
    firms = ["ann", "bob", "cy"].map(name => enroll(admin, name))
    roof = run_tender(admin, firms)
    bids = bid_ids(roof)
    reply = simulate(() => forfeit_bid(admin, roof, bids[0]))

    power_loss()
    start([])
    is_saved = not history_of(roof).is_empty()
    if reply.end is :status(200) { expect award_at(roof).body == reply.body }
    expect firms.map(firm => committed(firm)) == if is_saved { [0, 800, 0] } else { [800, 0, 0] }
    expect forfeit_bid(admin, roof, bids[0]).status() == if is_saved { 409 } else { 200 }
    expect history_of(roof) == [(bids[0], "forfeited"), (bids[1], "won")]
  })
}
