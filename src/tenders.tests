import server/scenarios { anonymous, day, kill, start, wait }
import ./scene {
  agree_to, bid_alone, bid_ids, deadline_of, enroll, is_refused, log_in, propose, publish_roof,
  put_off_to, result_of, roof_terms, run_tender, sign_up, time_at, verdicts, wait_until,
  with_server,
}

with scenarios

test "only the administrator publishes a tender" {
  with_server(() => {
    body = json.encode(roof_terms(Clock.now() + day))
    expect anonymous().post("/tenders", body).status() == 401
    expect sign_up("ann").client.post("/tenders", body).status() == 403

    published = log_in("chair").post("/tenders", body)
    expect published.status() == 201
    expect published.int_at("estimate") == 1_000_000
    expect published.text_at("original_closes_at") == published.text_at("closes_at")
  })
}

test "terms that make no sense are refused" {
  with_server(() => {
    admin = log_in("chair")
    expect admin.post("/tenders", json.encode(roof_terms(Clock.now()))).status() == 400

    body = json.encode(roof_terms(Clock.now() + day))
    for good, bad in Map.of_pairs([
      (`"title":"A new roof"`, `"title":" "`),
      (`"estimate":1000000`, `"estimate":9999`),
      (`"spread_percent":2`, `"spread_percent":0`),
      (`"floor_percent":88`, `"floor_percent":101`),
      (`"min_capacity":800`, `"min_capacity":-1`),
      (`"description":""`, `"prices":[1000000]`),
    ]) {
      expect admin.post("/tenders", body.replace(good, bad)).status() == 400
    }
  })
}

test "anyone can read the tenders, and the last to close comes first" {
  with_server(() => {
    admin = log_in("chair")
    paths = [2, 3, 1].map(days => publish_roof(admin, day * days))
    expect anonymous().get(paths[0]).text_at("title") == "A new roof"
    expect anonymous().get("/tenders/nothing").status() == 404

    first = anonymous().get("/tenders?limit=2")
    last = anonymous().get("/tenders?limit=2&from={first.text_at("next")}")
    ids = [
      first.text_at("tenders.0.id"),
      first.text_at("tenders.1.id"),
      last.text_at("tenders.0.id"),
    ]
    expect ids.map(id => "/tenders/{id}") == [paths[1], paths[0], paths[2]]
    expect last.json_at("next") == "null"
  })
}

test "a tender can't be published to close more than 366 days from now" {
  with_server(() => {
    admin = log_in("chair")
    body = json.encode(roof_terms(Moment.epoch()))
    for far in ["{Clock.now() + day * 367}", "2072-03-01T12:00:00Z", "9999-12-31T23:59:59.9999Z"] {
      reply = admin.post("/tenders", body.replace("1970-01-01T00:00:00.000Z", far))
      expect is_refused(reply, 400, "too_far")
    }

    // In UTC this is in the year 10000, which is refused as the request is read.
    unreadable =
      admin.post("/tenders", body.replace("1970-01-01T00:00:00.000Z", "9999-12-31T23:59:59-23:00"))
    expect unreadable.status() == 400 and not is_refused(unreadable, 400, "too_far")
    expect anonymous().get("/tenders").int_at("tenders.size") == 0

    published =
      admin.post("/tenders", body.replace("1970-01-01T00:00:00.000Z", "2028-03-01T08:59:59.9999Z"))
    expect published.text_at("closes_at") == "2028-03-01T08:59:59.999Z"
    tenders = [365, 366].map(days => publish_roof(admin, day * days))
    scenarios.wait(day)
    for tender in tenders { expect anonymous().get(tender).text_at("status") == "open" }
  })
}

test "a tender can't be put off to more than 366 days from now, and other refusals come first" {
  with_server(() => {
    admin = log_in("chair")
    (roof, closed) = (publish_roof(admin), run_tender(admin, []))
    (published, far) = (anonymous().get(roof), Clock.now() + day * each(367, 45 * 365))
    expect is_refused(put_off_to(admin, roof, far), 400, "too_far")
    expect anonymous().get(roof).body == published.body
    expect is_refused(put_off_to(admin, closed, far), 409, "closed")
    expect put_off_to(admin, "/tenders/nothing", far).status() == 404
    expect put_off_to(admin, roof, Clock.now() + day * 365).status() == 200

    // The limit goes by the time of the request, and not by the earlier deadline.
    wait(day * 3)
    expect is_refused(put_off_to(admin, roof, Clock.now() + day * 366 + 1s), 400, "too_far")
    expect put_off_to(admin, roof, Clock.now() + day * 366).status() == 200
  })
}

test "a tender that's put off takes bids until the new time, and its earlier bids stand" {
  with_server(() => {
    admin = log_in("chair")
    (ann, bob) = (enroll(admin, "ann"), enroll(admin, "bob"))
    roof = publish_roof(admin, open_for: 2s)
    (published, first) = (anonymous().get(roof), deadline_of(roof))
    expect time_at(published, "original_closes_at") == first
    sealed = bid_alone(ann, roof, 950_000)

    wait(1s)
    moved = put_off_to(admin, roof, first + 3s)
    expect moved.status() == 200 and moved.text_at("status") == "open"
    expect moved.body == published.body.replace(
      "\"closes_at\":{json.encode(first)}",
      "\"closes_at\":{json.encode(first + 3s)}",
    )

    wait_until(first + 1s)
    expect anonymous().get(roof).body == moved.body
    expect is_refused(anonymous().get("{roof}/result"), 409, "not_closed")
    bobs_bid = bid_alone(bob, roof, 930_000)

    wait_until(first + 3s)
    result = result_of(roof)
    expect verdicts(roof) == ["won", "not_examined"]
    expect result.text_at("winner") == bobs_bid.text_at("id")
    expect result.text_at("bids.1.sealed_at") == sealed.text_at("sealed_at")
    expect result.json_at("terms") == json.encode(roof_terms(first + 3s))
    expect not result.contains("original_closes_at")
    expect anonymous().get(roof).body == moved.body.replace(`"open"`, `"closed"`)
  })
}

test "firms can agree to and withdraw bids after the original closing time" {
  with_server(() => {
    admin = log_in("chair")
    (ann, bob, cy) = (enroll(admin, "ann"), enroll(admin, "bob"), enroll(admin, "cy"))
    roof = publish_roof(admin, open_for: 2s)
    first = deadline_of(roof)
    (proposal, alone) = (propose(ann, roof, 930_000, [(bob, 50)]), bid_alone(cy, roof, 920_000))
    wait(1s)
    expect put_off_to(admin, roof, first + 3s).status() == 200

    wait_until(first + 1s)
    expect agree_to(bob, roof, proposal).status() == 200
    expect cy.client.delete("{roof}/bids/{alone.text_at("id")}").status() == 204

    wait_until(first + 3s)
    expect verdicts(roof) == ["won"] and bid_ids(roof) == [proposal.text_at("id")]
  })
}

test "a tender takes its place in the list and the closing order by its new time" {
  with_server(() => {
    admin = log_in("chair")
    (ann, bob) = (enroll(admin, "ann"), enroll(admin, "bob"))
    (a, b) = (publish_roof(admin, open_for: 2s), publish_roof(admin, open_for: 3s))
    for tender in [a, b] {
      _ = bid_alone(ann, tender, 930_000)
      _ = bid_alone(bob, tender, 950_000)
    }

    wait(1s)
    expect put_off_to(admin, a, deadline_of(a) + 2s).status() == 200
    listed = anonymous().get("/tenders")
    expect [0, 1].map(i => "/tenders/{listed.text_at("tenders.{i}.id")}") == [a, b]

    is_stopped = each(true, false)
    if is_stopped { kill() }
    wait(3s)
    if is_stopped { start([]) }
    expect verdicts(b) == ["won", "not_examined"] and verdicts(a) == ["lacks_capacity", "won"]
  })
}

test "a tender can be put off again, a repeat changes nothing, and an earlier time is refused" {
  with_server(() => {
    admin = log_in("chair")
    roof = publish_roof(admin, open_for: 1m)
    (published, first) = (anonymous().get(roof), deadline_of(roof))
    expect put_off_to(admin, roof, first).body == published.body
    expect put_off_to(admin, roof, first + 1m).status() == 200
    moved = put_off_to(admin, roof, first + 2m)
    expect time_at(moved, "closes_at") == first + 2m
    expect time_at(moved, "original_closes_at") == first

    for same in [moved.text_at("closes_at"), moved.text_at("closes_at").replace("Z", "4Z")] {
      repeat = admin.put("{roof}/deadline", json.object().put("closes_at", same).finish())
      expect repeat.status() == 200 and repeat.body == moved.body
    }

    for earlier in [first + 2m - 1ms, first + 1m, first, Moment.epoch()] {
      expect is_refused(put_off_to(admin, roof, earlier), 400, "not_later")
    }

    for _ in 0..2 {
      expect anonymous().get(roof).body == moved.body
      expect anonymous().get("/tenders").json_at("tenders.0") == moved.body
      kill()
      start([])
    }
  })
}

test "only the administrator puts a tender off, and only to a time that it could be published with" {
  with_server(() => {
    admin = log_in("chair")
    roof = publish_roof(admin)
    (published, later) = (anonymous().get(roof), deadline_of(roof) + day)
    expect put_off_to(enroll(admin, "ann").client, roof, later).status() == 403
    expect put_off_to(anonymous(), roof, later).status() == 401
    expect put_off_to(admin, "/tenders/nothing", later).status() == 404
    for body in [
      `{}`,
      `{"closes_at":"next week"}`,
      `{"closes_at":"9999-12-31T23:59:59-01:00"}`,
      `{"closes_at":"0000-01-01T00:00:00.0004+23:59"}`,
      `{"closes_at":"2028-01-01T00:00:00Z","estimate":2000000}`,
    ] {
      expect admin.put("{roof}/deadline", body).status() == 400
    }

    expect anonymous().get(roof).body == published.body
    last = admin.put("{roof}/deadline", `{"closes_at":"2027-12-31T23:59:59.9999Z"}`)
    expect last.text_at("closes_at") == "2027-12-31T23:59:59.999Z"
  })
}

test "a tender that has closed can't be put off, even if the clock is set back" {
  with_server(() => {
    admin = log_in("chair")
    roof = run_tender(admin, [enroll(admin, "ann")])
    wait(1s)
    paths = [roof, "{roof}/result", "{roof}/award"]
    (before, first) = (paths.map(path => anonymous().get(path).body), deadline_of(roof))
    if each(false, true) { scenarios.move_clock(0s - 1m) }
    for asked in [first + 59s, first, Moment.epoch()] {
      expect is_refused(put_off_to(admin, roof, asked), 409, "closed")
    }

    expect verdicts(roof) == ["won"] and anonymous().get(roof).text_at("status") == "closed"
    expect paths.map(path => anonymous().get(path).body) == before
  })
}

test "a tender whose time has come can't be put off, though it has no result yet" {
  with_server(() => {
    admin = log_in("chair")
    roof = publish_roof(admin, open_for: 1m)
    first = deadline_of(roof)
    scenarios.set_disk_fault(:full)
    wait(90s)
    scenarios.set_disk_fault(:ok)
    expect is_refused(put_off_to(admin, roof, first + day), 409, "closed")
    expect anonymous().get(roof).text_at("status") == "closing" and deadline_of(roof) == first
  })
}
