// Tests of putting off a tender's deadline.
import json
import tasks
import server/scenarios { anonymous, day, hour, kill, power_loss, start, wait }
import ./scene {
  agree_to, bid_alone, bid_ids, deadline_of, enroll, is_refused, log_in, propose, publish_roof,
  put_off_to, result_of, roof_terms, run_tender, time_at, verdicts, wait_until, with_server,
}

with scenarios

test "a tender that's put off takes bids until the new time, and its earlier bids stand" {
  with_server(() => {
    admin = log_in("chair")
    (ann, bob) = (enroll(admin, "ann"), enroll(admin, "bob"))
    roof = publish_roof(admin, open_for: 2s)
    (published, first) = (anonymous().get(roof), deadline_of(roof))
    expect time_at(published, "original_closes_at") == first
    sealed = bid_alone(ann, roof, 950_000)

    wait(1s)
    moved = put_off_to(admin, roof, first + 3s)
    expect moved.status() == 200 and moved.text_at("status") == "open"
    expect moved.body == published.body.replace(
      "\"closes_at\":{json.encode(first)}",
      "\"closes_at\":{json.encode(first + 3s)}",
    )

    wait_until(first + 1s)
    expect anonymous().get(roof).body == moved.body
    expect is_refused(anonymous().get("{roof}/result"), 409, "not_closed")
    bobs_bid = bid_alone(bob, roof, 930_000)

    wait_until(first + 3s)
    result = result_of(roof)
    expect verdicts(roof) == ["won", "not_examined"]
    expect result.text_at("winner") == bobs_bid.text_at("id")
    expect result.text_at("bids.1.sealed_at") == sealed.text_at("sealed_at")
    expect result.json_at("terms") == json.encode(roof_terms(first + 3s))
    expect not result.contains("original_closes_at")
    expect anonymous().get(roof).body == moved.body.replace(`"open"`, `"closed"`)
  })
}

test "firms can agree to and withdraw bids after the original closing time" {
  with_server(() => {
    admin = log_in("chair")
    (ann, bob, cy) = (enroll(admin, "ann"), enroll(admin, "bob"), enroll(admin, "cy"))
    roof = publish_roof(admin, open_for: 2s)
    first = deadline_of(roof)
    (proposal, alone) = (propose(ann, roof, 930_000, [(bob, 50)]), bid_alone(cy, roof, 920_000))
    wait(1s)
    expect put_off_to(admin, roof, first + 3s).status() == 200

    wait_until(first + 1s)
    expect agree_to(bob, roof, proposal).status() == 200
    expect cy.client.delete("{roof}/bids/{alone.text_at("id")}").status() == 204

    wait_until(first + 3s)
    expect verdicts(roof) == ["won"] and bid_ids(roof) == [proposal.text_at("id")]
  })
}

test "a tender takes its place in the list and the closing order by its new time" {
  with_server(() => {
    admin = log_in("chair")
    (ann, bob) = (enroll(admin, "ann"), enroll(admin, "bob"))
    (a, b) = (publish_roof(admin, open_for: 2s), publish_roof(admin, open_for: 3s))
    for tender in [a, b] {
      _ = bid_alone(ann, tender, 930_000)
      _ = bid_alone(bob, tender, 950_000)
    }

    wait(1s)
    expect put_off_to(admin, a, deadline_of(a) + 2s).status() == 200
    listed = anonymous().get("/tenders")
    expect [0, 1].map(i => "/tenders/{listed.text_at("tenders.{i}.id")}") == [a, b]

    is_stopped = each(true, false)
    if is_stopped { kill() }
    wait(3s)
    if is_stopped { start([]) }
    expect verdicts(b) == ["won", "not_examined"] and verdicts(a) == ["lacks_capacity", "won"]
  })
}

test "a tender can be put off again, a repeat changes nothing, and an earlier time is refused" {
  with_server(() => {
    admin = log_in("chair")
    roof = publish_roof(admin, open_for: 1m)
    (published, first) = (anonymous().get(roof), deadline_of(roof))
    expect put_off_to(admin, roof, first).body == published.body
    expect put_off_to(admin, roof, first + 1m).status() == 200
    moved = put_off_to(admin, roof, first + 2m)
    expect time_at(moved, "closes_at") == first + 2m
    expect time_at(moved, "original_closes_at") == first

    for same in [moved.text_at("closes_at"), moved.text_at("closes_at").replace("Z", "4Z")] {
      repeat = admin.put("{roof}/deadline", json.object().put("closes_at", same).finish())
      expect repeat.status() == 200 and repeat.body == moved.body
    }

    for earlier in [first + 2m - 1ms, first + 1m, first, Moment.epoch()] {
      expect is_refused(put_off_to(admin, roof, earlier), 400, "not_later")
    }

    for _ in 0..2 {
      expect anonymous().get(roof).body == moved.body
      expect anonymous().get("/tenders").json_at("tenders.0") == moved.body
      kill()
      start([])
    }
  })
}

test "only the administrator puts a tender off, and only to a time that it could be published with" {
  with_server(() => {
    admin = log_in("chair")
    roof = publish_roof(admin)
    (published, later) = (anonymous().get(roof), deadline_of(roof) + day)
    expect put_off_to(enroll(admin, "ann").client, roof, later).status() == 403
    expect put_off_to(anonymous(), roof, later).status() == 401
    expect put_off_to(admin, "/tenders/nothing", later).status() == 404
    for body in [
      `{}`,
      `{"closes_at":"next week"}`,
      `{"closes_at":"9999-12-31T23:59:59-01:00"}`,
      `{"closes_at":"0000-01-01T00:00:00.0004+23:59"}`,
      `{"closes_at":"2028-01-01T00:00:00Z","estimate":2000000}`,
    ] {
      expect admin.put("{roof}/deadline", body).status() == 400
    }

    expect anonymous().get(roof).body == published.body
    last = admin.put("{roof}/deadline", `{"closes_at":"2027-12-31T23:59:59.9999Z"}`)
    expect last.text_at("closes_at") == "2027-12-31T23:59:59.999Z"
  })
}

test "a tender can't be put off to more than 366 days from now, and other refusals come first" {
  with_server(() => {
    admin = log_in("chair")
    (roof, closed) = (publish_roof(admin), run_tender(admin, []))
    (published, far) = (anonymous().get(roof), Clock.now() + day * each(367, 45 * 365))
    expect is_refused(put_off_to(admin, roof, far), 400, "too_far")
    expect anonymous().get(roof).body == published.body
    expect is_refused(put_off_to(admin, closed, far), 409, "closed")
    expect put_off_to(admin, "/tenders/nothing", far).status() == 404
    expect put_off_to(admin, roof, Clock.now() + day * 365).status() == 200

    // The limit goes by the time of the request, and not by the earlier deadline.
    wait(day * 3)
    expect is_refused(put_off_to(admin, roof, Clock.now() + day * 366 + 1s), 400, "too_far")
    expect put_off_to(admin, roof, Clock.now() + day * 366).status() == 200
  })
}

test "a tender that has closed can't be put off, even if the clock is set back" {
  with_server(() => {
    admin = log_in("chair")
    roof = run_tender(admin, [enroll(admin, "ann")])
    wait(1s)
    paths = [roof, "{roof}/result", "{roof}/award"]
    (before, first) = (paths.map(path => anonymous().get(path).body), deadline_of(roof))
    if each(false, true) { scenarios.move_clock(0s - 1m) }
    for asked in [first + 59s, first, Moment.epoch()] {
      expect is_refused(put_off_to(admin, roof, asked), 409, "closed")
    }

    expect verdicts(roof) == ["won"] and anonymous().get(roof).text_at("status") == "closed"
    expect paths.map(path => anonymous().get(path).body) == before
  })
}

test "a tender whose time has come can't be put off, though it has no result yet" {
  with_server(() => {
    admin = log_in("chair")
    roof = publish_roof(admin, open_for: 1m)
    first = deadline_of(roof)
    scenarios.set_disk_fault(:full)
    wait(90s)
    scenarios.set_disk_fault(:ok)
    expect is_refused(put_off_to(admin, roof, first + day), 409, "closed")
    expect anonymous().get(roof).text_at("status") == "closing" and deadline_of(roof) == first
  })
}

test "a tender that's put off at the last moment closes at the new time just if that was taken" {
  with_server(() => {
    admin = log_in("chair")
    (ann, roof) = (enroll(admin, "ann"), publish_roof(admin, open_for: 1s))
    (first, lead) = (deadline_of(roof), each(20ms, 4ms, 2ms, 1ms, 0ms))
    wait_until(first - lead)
    (moved, late_bid) = simulate(only: [], () => {
      reply = put_off_to(admin, roof, first + 3s)
      wait(50ms)
      (reply, bid_alone(ann, roof, 900_000))
    })

    is_taken = moved.status() == 200
    expect is_taken or is_refused(moved, 409, "closed")
    expect late_bid.status() == if is_taken { 201 } else { 409 }
    if is_taken { wait_until(first + 3s) }
    expect time_at(result_of(roof), "terms.closes_at") == if is_taken { first + 3s } else { first }
    expect verdicts(roof).size == if is_taken { 1 } else { 0 }
  })
}

test "of several new deadlines that are sent at once, the latest stands" {
  with_server(() => {
    admin = log_in("chair")
    roof = publish_roof(admin)
    first = deadline_of(roof)
    replies = simulate(
      only: [],
      () => tasks.map_index(3, i => put_off_to(admin, roof, first + hour * (3 - i))),
    )

    expect replies[0].status() == 200 and anonymous().get(roof).body == replies[0].body
    expect time_at(replies[0], "original_closes_at") == first
    for reply in replies {
      expect reply.status() == 200 or is_refused(reply, 400, "not_later")
    }
  })
}

// This runs many times, each with a different crash, power loss, full disk or failed sync.
test "whatever fails, a tender doesn't close before a new deadline that was acknowledged" {
  with_server(() => {
    admin = log_in("chair")
    roof = publish_roof(admin, open_for: hour)
    first = deadline_of(roof)
    reply = simulate(() => put_off_to(admin, roof, first + hour))

    power_loss()
    start([])
    is_saved = deadline_of(roof) != first
    if reply.end is :status(200) { expect is_saved }
    wait_until(first + 1m)
    expect anonymous().get(roof).text_at("status") == if is_saved { "open" } else { "closed" }
    expect time_at(anonymous().get(roof), "original_closes_at") == first

    wait(hour)
    expect time_at(result_of(roof), "terms.closes_at")
      == if is_saved { first + hour } else { first }
  })
}
