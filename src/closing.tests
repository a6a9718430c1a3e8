import json
import tasks
import server/scenarios { anonymous, day, hour, move_clock, power_loss, start, wait }
import ./scene {
  SentFirm, agree_to, bid_alone, enroll, is_refused, log_in, propose, publish_roof, result_of,
  send_record, verdicts, with_server,
}
import ./terms { Terms }

with scenarios

test "a tender is decided on the terms that were sent, and not on the usual ones" {
  with_server(() => {
    admin = log_in("chair")
    (ann, roof) = (enroll(admin, "ann", experience: 7, capacity: 9), publish_roof(admin))
    terms = Terms {
      title: "A gate",
      description: "Oak, with iron hinges",
      estimate: 50_000,
      spread_percent: 10,
      floor_percent: 40,
      min_experience: 7,
      min_capacity: 9,
      closes_at: Moment.from_ms(Clock.now().ms()) + hour,
    }

    gate = "/tenders/{admin.post("/tenders", json.encode(terms)).text_at("id")}"
    for tender in [roof, gate] { expect bid_alone(ann, tender, 25_000).status() == 201 }

    wait(day)
    expect result_of(gate).json_at("terms") == json.encode(terms)
    expect verdicts(gate) == ["won"] and verdicts(roof) == ["below_floor"]
  })
}

test "two small firms win together, after cheaper bids have failed" {
  with_server(() => {
    admin = log_in("chair")
    roof = publish_roof(admin)
    _ = bid_alone(enroll(admin, "dumper"), roof, 800_000)
    _ = bid_alone(enroll(admin, "novice", experience: 499), roof, 900_000)
    _ = bid_alone(enroll(admin, "busy", capacity: 799), roof, 910_000)
    ann = enroll(admin, "ann", experience: 250, capacity: 400)
    bo = enroll(admin, "bo", experience: 250, capacity: 400)
    together = propose(ann, roof, 920_000, [(bo, 50)])
    _ = agree_to(bo, roof, together)
    _ = bid_alone(enroll(admin, "large"), roof, 930_000)
    _ = bid_alone(enroll(admin, "greedy"), roof, 1_100_000)

    wait(day)
    expect verdicts(roof) == [
      "below_floor", "lacks_experience", "lacks_capacity", "won", "not_examined", "above_ceiling",
    ]
    result = result_of(roof)
    expect result.text_at("winner") == together.text_at("id")

    // Neither the register nor another tender changes it afterward.
    unfit = SentFirm { ..bo.record, experience: 0, capacity: 0 }
    expect send_record(admin, bo, unfit).status() == 200
    next = publish_roof(admin)
    wait(day)
    expect verdicts(next) == []
    expect result_of(roof).body == result.body
  })
}

test "a firm with no experience can't borrow it from a partner with a token share" {
  with_server(() => {
    admin = log_in("chair")
    novice = enroll(admin, "novice", experience: 0, capacity: 2_000)
    veteran = enroll(admin, "veteran", experience: 500, capacity: 2_000)
    roof = publish_roof(admin)
    _ = agree_to(veteran, roof, propose(novice, roof, 930_000, [(veteran, 1)]))
    _ = bid_alone(enroll(admin, "bob", capacity: 2_000), roof, 950_000)

    wait(day)
    expect verdicts(roof) == ["lacks_experience", "won"]
  })
}

test "a firm that bids alone and in a partnership loses both, but only if it agreed" {
  with_server(() => {
    admin = log_in("chair")
    (ann, bo, roof) = (enroll(admin, "ann"), enroll(admin, "bo"), publish_roof(admin))
    _ = bid_alone(ann, roof, 910_000)
    _ = bid_alone(enroll(admin, "cy"), roof, 950_000)
    proposal = propose(bo, roof, 900_000, [(ann, 50)])
    agrees = each(true, false)
    if agrees { expect agree_to(ann, roof, proposal).status() == 200 }

    wait(day)
    expect verdicts(roof)
      == if agrees { ["excluded", "excluded", "won"] } else { ["won", "not_examined"] }
    expect result_of(roof).contains(proposal.text_at("id")) == agrees
  })
}

test "a withdrawn bid, or one on another tender, excludes nothing" {
  with_server(() => {
    admin = log_in("chair")
    (ann, bo) = (enroll(admin, "ann", capacity: 1_200), enroll(admin, "bo"))
    (roof, other) = (publish_roof(admin), publish_roof(admin))
    _ = bid_alone(ann, other, 910_000)
    _ = ann.client.delete("{roof}/bids/{bid_alone(ann, roof, 910_000).text_at("id")}")
    _ = agree_to(bo, roof, propose(ann, roof, 900_000, [(bo, 50)]))

    wait(day)
    expect verdicts(roof) == ["won"] and verdicts(other) == ["won"]
  })
}

test "setting the clock back doesn't reopen a tender whose prices are out" {
  with_server(() => {
    admin = log_in("chair")
    (ann, roof) = (enroll(admin, "ann"), publish_roof(admin))
    wait(day)
    result = result_of(roof)
    move_clock(0s - hour)
    expect is_refused(bid_alone(ann, roof, result.int_at("floor")), 409, "closed")

    move_clock(2h)
    wait(hour)
    expect result_of(roof).body == result.body
  })
}

test "bids that race the deadline are in the result just if they were taken" {
  with_server(() => {
    admin = log_in("chair")
    firms = List.filled_by(4, i => enroll(admin, "firm{i}"))
    roof = publish_roof(admin, open_for: 1s)
    wait(980ms)
    replies = simulate(only: [], () => tasks.map_index(4, i => {
      wait(8ms * i)
      bid_alone(firms[i], roof, 900_000 + i)
    }))

    expect replies[3].status() == 409
    result = result_of(roof)
    for i, reply in replies {
      expect reply.status() == if result.contains(firms[i].id) { 201 } else { 409 }
    }
  })
}

// This runs many times, each with a different crash, power loss, full disk or failed sync.
test "whatever fails, an acknowledged bid is judged, and a result that was shown never changes" {
  with_server(() => {
    admin = log_in("chair")
    firms = [enroll(admin, "ann"), enroll(admin, "bo")]
    roof = publish_roof(admin, open_for: 2s)
    (replies, shown) = simulate(() => {
      sent = tasks.map_index(2, i => bid_alone(firms[i], roof, 900_000 + i))
      wait(2s + 100ms)
      (sent, anonymous().get("{roof}/result"))
    })

    wait(2m)  // A closing that failed is tried again within a minute.
    power_loss()
    start([])
    result = result_of(roof)
    if shown.end is :status(200) { expect shown.body == result.body }
    for reply in replies {
      if reply.end is :status(201) { expect result.contains(reply.text_at("id")) }
    }
  })
}
