import tasks
import server/scenarios { anonymous, day, wait }
import ./scene {
  agree_to, bid_alone, enroll, is_refused, log_in, propose, publish_roof, sign_up, with_server,
}

with scenarios

test "a firm sees and withdraws its own bid, and nobody else can" {
  with_server(() => {
    admin = log_in("chair")
    (ann, bo, roof) = (enroll(admin, "ann"), enroll(admin, "bo"), publish_roof(admin))
    id = bid_alone(ann, roof, 900_000).text_at("id")
    for other in [bo.client, admin] {
      expect other.get("{roof}/bids").int_at("bids.size") == 0
      expect other.delete("{roof}/bids/{id}").status() == 404
    }

    expect anonymous().get("{roof}/bids").status() == 401
    expect ann.client.get("{roof}/bids").int_at("bids.0.amount") == 900_000
    expect is_refused(bid_alone(ann, roof, 910_000), 409, "already_bid")
    expect ann.client.delete("{roof}/bids/{id}").status() == 204
    expect bid_alone(ann, roof, 910_000).status() == 201
  })
}

test "a bid needs a recorded firm, a tender, an amount and two different slots" {
  with_server(() => {
    admin = log_in("chair")
    (ann, roof) = (enroll(admin, "ann"), publish_roof(admin))
    expect is_refused(bid_alone(sign_up("stranger"), roof, 900_000), 403, "not_a_firm")
    expect bid_alone(ann, "/tenders/nothing", 900_000).status() == 404
    for amount in [0, -1, 100_000_000_000_001] {
      expect bid_alone(ann, roof, amount).status() == 400
    }

    for picks in ["[]", "[1]", "[1,1]", "[0,1]", "[1,16]", "[1,2,3]"] {
      expect ann.client.post("{roof}/bids", `{"amount":900000,"picks":` + picks + "}").status()
        == 400
    }
  })
}

test "once it's closing time, no bid is made or withdrawn" {
  with_server(() => {
    admin = log_in("chair")
    (ann, bo, roof) = (enroll(admin, "ann"), enroll(admin, "bo"), publish_roof(admin))
    wait(day - 1s)
    id = bid_alone(ann, roof, 900_000).text_at("id")
    wait(1s)
    expect is_refused(bid_alone(bo, roof, 900_000), 409, "closed")
    expect is_refused(ann.client.delete("{roof}/bids/{id}"), 409, "closed")
  })
}

test "of two bids that a firm sends at once, only one is taken" {
  with_server(() => {
    admin = log_in("chair")
    (ann, roof) = (enroll(admin, "ann"), publish_roof(admin))
    statuses =
      simulate(only: [], () => tasks.map_index(2, i => bid_alone(ann, roof, 900_000 + i).status()))
    expect statuses.sorted() == [201, 409]
  })
}

test "a partnership's bid is agreed once every partner has agreed, and any of them can withdraw it" {
  with_server(() => {
    admin = log_in("chair")
    (ann, bo, cy) = (enroll(admin, "ann"), enroll(admin, "bo"), enroll(admin, "cy"))
    roof = publish_roof(admin)
    proposal = propose(ann, roof, 900_000, [(bo, 30), (cy, 20)])
    expect proposal.int_at("stakes.0.share") == 50
    expect cy.client.get("{roof}/bids").int_at("bids.0.amount") == 900_000
    expect agree_to(enroll(admin, "di"), roof, proposal).status() == 404
    for firm in [ann, bo, bo] {
      expect agree_to(firm, roof, proposal).json_at("is_agreed") == "false"
    }

    expect agree_to(cy, roof, proposal).json_at("is_agreed") == "true"

    expect is_refused(propose(ann, roof, 910_000, [(bo, 30)]), 409, "already_bid")
    expect cy.client.delete("{roof}/bids/{proposal.text_at("id")}").status() == 204
    expect ann.client.get("{roof}/bids").int_at("bids.size") == 0

    // An agreement isn't carried over to the next proposal, and can't be given late.
    second = propose(ann, roof, 910_000, [(bo, 30)])
    expect second.json_at("is_agreed") == "false"
    wait(day)
    expect is_refused(agree_to(bo, roof, second), 409, "closed")
  })
}

test "partners are different recorded firms, and leave the lead a share" {
  with_server(() => {
    admin = log_in("chair")
    (ann, bo, cy) = (enroll(admin, "ann"), enroll(admin, "bo"), enroll(admin, "cy"))
    roof = publish_roof(admin)
    expect is_refused(propose(ann, roof, 1, [(sign_up("stranger"), 10)]), 400, "unknown_partner")
    expect is_refused(propose(ann, roof, 1, [(ann, 10)]), 400, "firm_repeated")
    expect is_refused(propose(ann, roof, 1, [(bo, 10), (bo, 20)]), 400, "firm_repeated")
    expect is_refused(propose(ann, roof, 1, [(bo, 50), (cy, 50)]), 400, "no_share_left")
    expect propose(ann, roof, 1, [(bo, 0)]).status() == 400

    ten = List.filled_by(10, i => (enroll(admin, "firm{i}"), 11))
    expect propose(ann, roof, 1, ten).status() == 400
    expect propose(ann, roof, 1, ten[..9]).int_at("stakes.0.share") == 1
  })
}

test "when partners agree at the same time, neither agreement is lost" {
  with_server(() => {
    admin = log_in("chair")
    (ann, roof) = (enroll(admin, "ann"), publish_roof(admin))
    partners = [enroll(admin, "bo"), enroll(admin, "cy")]
    proposal = propose(ann, roof, 900_000, partners.map(partner => (partner, 25)))
    statuses = simulate(
      only: [],
      () => tasks.map_index(2, i => agree_to(partners[i], roof, proposal).status()),
    )
    expect statuses == [200, 200]
    expect ann.client.get("{roof}/bids").json_at("bids.0.is_agreed") == "true"
  })
}
