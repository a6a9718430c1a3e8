// Tests of the whole server, which find each route by themselves.
import server/access_test { Customer }
import server/request_search
import server/scenarios { anonymous }
import server/two_worlds
import ./scene {
  agree_to, bid_alone, bid_ids, complete_bid, deadline_of, enroll, forfeit_bid, log_in, propose,
  publish_roof, put_off_to, record_as, result_of, retire_account, run_tender, with_server,
}

// The searches can't guess a password, so this shows them a change that works.
fn renew_password(name: Str) {
  same = "password={name}+password&new_password={name}+password"
  expect log_in(name).post("/password", same, :form).status() == 200
}

// Nor can they guess a bid's id for the routes that end a job.
fn try_to_end_job(outsiders: [scenarios.TestClient], tender: Str, bid: Str = "a guess") {
  for outsider in outsiders {
    _ = complete_bid(outsider, tender, bid)
    _ = forfeit_bid(outsider, tender, bid)
  }
}

// Nor a time that's later than a tender's deadline.
fn try_to_put_off(outsiders: [scenarios.TestClient], tender: Str) {
  later = deadline_of(tender) + 1s
  for outsider in outsiders { _ = put_off_to(outsider, tender, later) }
}

fn set_up_customer(name: Str) -> Customer {
  admin = log_in("chair")
  firm = enroll(admin, name)
  partner = enroll(admin, "{name}2")
  roof = publish_roof(admin)
  _ = bid_alone(firm, roof, 900_000)
  _ = propose(partner, roof, 910_000, [(firm, 40)])
  expect put_off_to(admin, publish_roof(admin), Clock.now() + 48h).status() == 200

  // One job is passed on and completed, and another is left with a bid waiting.
  ended = run_tender(admin, [firm, partner])
  expect forfeit_bid(admin, ended, bid_ids(ended)[0]).status() == 200
  expect complete_bid(admin, ended, bid_ids(ended)[1]).status() == 200
  _ = run_tender(admin, [firm, partner])

  _ = retire_account(admin, enroll(admin, "{name}3"))
  renew_password("{name}3")
  spare = log_in(name)
  Customer {
    people: [firm.client, partner.client],
    staff: [admin],
    staff_only: [
      "POST /tenders",
      "PUT /tenders/:id/deadline",
      "PUT /firms/:id",
      "PUT /firms/:id/retirement",
      "POST /tenders/:tender/award/completion",
      "POST /tenders/:tender/award/forfeit",
    ],
    leavers: [(spare, spare.new_request("POST", "/logout", ""))],
  }
}

test "each route keeps firms apart" with scenarios {
  set_time_limit(5m)
  access_test.run(with_server, set_up_customer, [
    :shared("GET /firms"),
    :shared("GET /firms/:id"),
    :shared("GET /firms/:id/jobs"),
    :shared("GET /tenders"),
    :shared("GET /tenders/:id"),
    :shared("GET /tenders/:tender/award"),
    :shared("GET /tenders/:tender/result"),
    :outlives_removal("GET /tenders/:tender/result"),  // It needs no sign-in.
    :shared_input("/tenders/:tender/*", "tender"),  // Tenders are open to all, but bids aren't.
    :shared_input("POST /tenders/:tender/bids", "firm"),  // Any firm may be asked to be a partner.
  ])
}

// This sends thousands of generated requests, and fails if one breaks one of `State.rules`, causes
// a panic or gets a 500.
test "no sequence of requests breaks a rule" (seed: request_search.Seed) with scenarios {
  request_search.run(with_server, seed, set_up_customer)
}

// Each of the next tests runs in two worlds that differ only in a secret. The administrator, a
// rival and a guest then try every route, and it fails if they're sent anything different.
test "before closing, nobody else can tell whether a firm has bid" with scenarios {
  two_worlds.run(with_server, worlds => {
    renew_password("chair")
    admin = log_in("chair")
    (ann, bo, roof) = (enroll(admin, "ann"), enroll(admin, "bo"), publish_roof(admin))
    _ = worlds.secretly(
      owner: ann.client,
      outsiders: [admin, bo.client, anonymous()],
      () => bid_alone(ann, roof, 900_000),
    )

    // Nor does it show in the answer to a proposal, or in a later id.
    _ = propose(bo, roof, 910_000, [(ann, 50)])
    cy = enroll(admin, "cy")

    // Nor in whether her registration can move to another account.
    _ = record_as(admin, ann, "MADEUP")
    _ = record_as(admin, cy, "ANN")
    try_to_put_off([admin, bo.client, anonymous()], roof)
    try_to_end_job([admin, bo.client, anonymous()], roof)
  })
}

test "retiring an account doesn't show whether it has a bid" with scenarios {
  two_worlds.run(with_server, worlds => {
    renew_password("chair")
    admin = log_in("chair")
    (ann, bo, roof) = (enroll(admin, "ann"), enroll(admin, "bo"), publish_roof(admin))
    _ = worlds.secretly(
      owner: ann.client,
      outsiders: [admin, bo.client, anonymous()],
      () => bid_alone(ann, roof, 900_000),
    )

    _ = retire_account(admin, ann)
    _ = propose(bo, roof, 910_000, [(ann, 50)])
    _ = record_as(admin, bo, "ANN")
    try_to_put_off([admin, bo.client, anonymous()], roof)
    try_to_end_job([admin, bo.client, anonymous()], roof)
  })
}

test "before closing, nobody else can tell a partnership's amount or picks" with scenarios {
  two_worlds.run(with_server, worlds => {
    renew_password("chair")
    admin = log_in("chair")
    (ann, bo, cy) = (enroll(admin, "ann"), enroll(admin, "bo"), enroll(admin, "cy"))
    roof = publish_roof(admin)
    proposal = worlds.secretly_either(
      owner: ann.client,
      outsiders: [admin, cy.client, anonymous()],
      () => propose(ann, roof, 900_000, [(bo, 50)], picks: [1, 2]),
      () => propose(ann, roof, 1_500_000, [(bo, 50)], picks: [14, 15]),
    )

    _ = agree_to(bo, roof, proposal)
    try_to_put_off([admin, cy.client, anonymous()], roof)
    try_to_end_job([admin, cy.client, anonymous()], roof, proposal.text_at("id"))
  })
}

test "before closing, nobody else can tell whether two firms have joined up" with scenarios {
  two_worlds.run(with_server, worlds => {
    renew_password("chair")
    admin = log_in("chair")
    (ann, bo, cy) = (enroll(admin, "ann"), enroll(admin, "bo"), enroll(admin, "cy"))
    roof = publish_roof(admin)
    _ = worlds.secretly(
      owner: ann.client,
      outsiders: [admin, cy.client, anonymous()],
      () => agree_to(bo, roof, propose(ann, roof, 900_000, [(bo, 50)])),
    )

    _ = propose(cy, roof, 910_000, [(ann, 30), (bo, 30)])
    try_to_put_off([admin, cy.client, anonymous()], roof)
    try_to_end_job([admin, cy.client, anonymous()], roof)
  })
}

test "even after closing, nobody else can tell what an unagreed proposal offered" with scenarios {
  set_time_limit(120s)
  two_worlds.run(with_server, worlds => {
    renew_password("chair")
    admin = log_in("chair")
    (ann, bo, cy) = (enroll(admin, "ann"), enroll(admin, "bo"), enroll(admin, "cy"))
    roof = publish_roof(admin, open_for: 1m)
    proposal = worlds.secretly_either(
      owner: ann.client,
      outsiders: [admin, cy.client, anonymous()],
      () => propose(ann, roof, 900_000, [(bo, 50)], picks: [1, 2]),
      () => propose(ann, roof, 950_000, [(bo, 50)], picks: [14, 15]),
    )

    _ = bid_alone(cy, roof, 920_000)
    scenarios.wait(1m)
    expect result_of(roof).text_at("bids.0.verdict") == "won"
    path = "{roof}/bids/{proposal.text_at("id")}"
    for outsider in [admin, cy.client, anonymous()] {
      _ = outsider.put("{path}/agreement", "")
      _ = outsider.delete(path)
    }

    try_to_put_off([admin, cy.client, anonymous()], roof)
    try_to_end_job([admin, cy.client, anonymous()], roof, proposal.text_at("id"))
  })
}
