// Tests of retiring an account and replacing it. reservations.tests has the wait in between.
import json
import tasks
import server/scenarios { anonymous, day, kill, start, wait }
import ./scene {
  SentFirm, agree_to, bid_alone, enroll, is_refused, log_in, propose, publish_roof, record_as,
  record_of, result_of, retire_account, send_record, sign_up, verdicts, with_server,
}

with scenarios

test "only the administrator retires an account, and only one that's recorded" {
  with_server(() => {
    admin = log_in("chair")
    (bob, cy) = (enroll(admin, "bob"), enroll(admin, "cy"))
    for other in [bob, cy] { expect retire_account(other.client, cy).status() == 403 }
    expect retire_account(anonymous(), cy).status() == 401
    expect retire_account(admin, sign_up("stranger")).status() == 404

    // An edit can't do it, since that wouldn't reserve the registration.
    as_edit = json.encode(cy.record).replace("}", `,"retired":true}`)
    expect admin.put("/firms/{cy.id}", as_edit).status() == 400
    expect record_of(cy).json_at("retired") == "false"
  })
}

test "a retired account's bid stands, and its registration moves once that tender has ended" {
  with_server(() => {
    admin = log_in("chair")
    (ann, roof) = (enroll(admin, "ann", capacity: 2_000), publish_roof(admin))
    has_bid = each(true, false)
    if has_bid { expect bid_alone(ann, roof, 950_000).status() == 201 }
    retired = retire_account(admin, ann)
    expect retired.status() == 200 and retired.json_at("retired") == "true"
    expect record_of(ann).body == retired.body

    // A repeat doesn't make the new account wait for this tender too.
    _ = publish_roof(admin, open_for: day * 7)
    repeat = retire_account(admin, ann)
    expect repeat.status() == 200 and repeat.body == retired.body

    kill()
    start([])
    second = sign_up("second")
    early = record_as(admin, second, "ANN")
    expect is_refused(early, 409, "registration_reserved")

    wait(day)
    if has_bid { expect result_of(roof).text_at("bids.0.verdict") == "won" }
    expect record_as(admin, second, "ANN").status() == 200

    kill()
    start([])
    register = anonymous().get("/firms")
    expect [0, 1].map(i => register.text_at("firms.{i}.registration")) == ["ANN", "ANN"]
    expect [0, 1].map(i => register.json_at("firms.{i}.retired")).sorted() == ["false", "true"]

    third = record_as(admin, sign_up("third"), "ANN")
    expect is_refused(third, 409, "registration_taken")
    edited = send_record(admin, ann, SentFirm { ..ann.record, experience: 500, capacity: 800 })
    expect is_refused(edited, 409, "retired")
  })
}

test "a firm whose account was replaced can't get a bid to count from each of them" {
  with_server(() => {
    admin = log_in("chair")
    (old_ann, cy) = (enroll(admin, "ann"), enroll(admin, "cy"))

    // Ann has lost her password, so the administrator does all that can be done to replace her
    // account. Then she finds the password.
    _ = record_as(admin, old_ann, "MADEUP")
    _ = retire_account(admin, old_ann)
    ann = enroll(admin, "second", "ANN")

    roof = publish_roof(admin)
    _ = bid_alone(old_ann, roof, 950_000)
    together = propose(ann, roof, 930_000, [(cy, 50)])
    _ = agree_to(cy, roof, together)

    wait(day)
    expect verdicts(roof) == ["won"]
    expect result_of(roof).text_at("winner") == together.text_at("id")
  })
}

test "once an account is replaced, only the new one can bid or be a partner" {
  with_server(() => {
    admin = log_in("chair")
    (old_ann, bob, cy) = (enroll(admin, "ann"), enroll(admin, "bob"), enroll(admin, "cy"))
    _ = retire_account(admin, old_ann)
    ann = enroll(admin, "second", "ANN")

    roof = publish_roof(admin)
    for sent in [bid_alone(old_ann, roof, 950_000), propose(old_ann, roof, 950_000, [(bob, 50)])] {
      expect is_refused(sent, 403, "retired")
    }

    named = propose(bob, roof, 940_000, [(cy, 10), (old_ann, 40)])
    expect is_refused(named, 400, "unknown_partner")
    _ = agree_to(cy, roof, propose(ann, roof, 930_000, [(cy, 50)]))

    wait(day)
    expect verdicts(roof) == ["won"] and result_of(roof).int_at("bids.0.amount") == 930_000
  })
}

test "a retired account can't agree to a bid, but can log in, and see and withdraw its own" {
  with_server(() => {
    admin = log_in("chair")
    (bob, dee, eve) = (enroll(admin, "bob"), enroll(admin, "dee"), enroll(admin, "eve"))
    roof = publish_roof(admin)
    proposal = propose(bob, roof, 920_000, [(dee, 50)])
    _ = retire_account(admin, dee)
    agreement = agree_to(dee, roof, proposal)
    expect is_refused(agreement, 403, "retired")

    sealed = bid_alone(eve, roof, 930_000)
    _ = retire_account(admin, eve)
    retired_eve = log_in("eve")
    expect retired_eve.get("{roof}/bids").json_at("bids.0") == sealed.body
    expect retired_eve.delete("{roof}/bids/{sealed.text_at("id")}").status() == 204
    _ = bid_alone(enroll(admin, "cy"), roof, 960_000)

    wait(day)
    expect verdicts(roof) == ["won"] and result_of(roof).int_at("bids.0.amount") == 960_000
  })
}

test "what an account sealed or agreed to before it was retired stands, and others can still agree" {
  with_server(() => {
    admin = log_in("chair")
    (ann, bo, cy) = (enroll(admin, "ann"), enroll(admin, "bo"), enroll(admin, "cy"))
    roof = publish_roof(admin)
    proposal = propose(ann, roof, 920_000, [(bo, 30), (cy, 30)])
    _ = agree_to(bo, roof, proposal)
    for firm in [ann, bo] { expect retire_account(admin, firm).status() == 200 }
    expect agree_to(cy, roof, proposal).json_at("is_agreed") == "true"

    wait(day)
    expect verdicts(roof) == ["won"]
  })
}

test "a bid or an agreement that races a retirement counts just if it was taken" {
  with_server(() => {
    admin = log_in("chair")
    (ann, bo) = (enroll(admin, "ann", capacity: 1_200), enroll(admin, "bo"))
    (roof, gate) = (publish_roof(admin, open_for: 5s), publish_roof(admin, open_for: 5s))
    proposal = propose(bo, gate, 920_000, [(ann, 50)])
    statuses = simulate(only: [], () => tasks.map_index(3, i => match i {
      0 => retire_account(admin, ann).status()
      1 => bid_alone(ann, roof, 910_000).status()
      else => agree_to(ann, gate, proposal).status()
    }))

    wait(5s)
    expect statuses == [
      200,
      if verdicts(roof) == ["won"] { 201 } else { 403 },
      if verdicts(gate) == ["won"] { 200 } else { 403 },
    ]
  })
}

test "a bid's refusals come in order: not found, closed, the sender, and then its partners" {
  with_server(() => {
    admin = log_in("chair")
    (ann, bob, cy) = (enroll(admin, "ann"), enroll(admin, "bob"), enroll(admin, "cy"))
    (stranger, roof) = (sign_up("stranger"), publish_roof(admin))
    proposal = propose(ann, roof, 920_000, [(bob, 50)])
    _ = retire_account(admin, bob)
    expect is_refused(bid_alone(stranger, roof, 930_000), 403, "not_a_firm")
    expect is_refused(propose(bob, roof, 930_000, [(stranger, 50)]), 403, "retired")
    expect is_refused(agree_to(bob, roof, proposal), 403, "retired")
    expect agree_to(cy, roof, proposal).status() == 404

    wait(day)
    _ = result_of(roof)
    expect is_refused(bid_alone(stranger, roof, 930_000), 409, "closed")
    expect is_refused(propose(bob, roof, 930_000, [(stranger, 50)]), 409, "closed")
    expect is_refused(agree_to(bob, roof, proposal), 409, "closed")
    expect agree_to(cy, roof, proposal).status() == 404
  })
}
