import tasks
import server/scenarios { anonymous, day, wait }
import ./scene { bid_alone, enroll, log_in, publish_roof, sign_up, with_server }

with scenarios

test "a firm sees and withdraws its own bid, and nobody else can" {
  with_server(() => {
    admin = log_in("chair")
    (ann, bo, roof) = (enroll(admin, "ann"), enroll(admin, "bo"), publish_roof(admin))
    id = bid_alone(ann, roof, 900_000).text_at("id")
    for other in [bo.client, admin] {
      expect other.get("{roof}/bids").int_at("bids.size") == 0
      expect other.delete("{roof}/bids/{id}").status() == 404
    }

    expect anonymous().get("{roof}/bids").status() == 401
    expect ann.client.get("{roof}/bids").int_at("bids.0.amount") == 900_000
    expect bid_alone(ann, roof, 910_000).text_at("error") == "already_bid"
    expect ann.client.delete("{roof}/bids/{id}").status() == 204
    expect bid_alone(ann, roof, 910_000).status() == 201
  })
}

test "a bid needs a recorded firm, a tender, an amount and two different slots" {
  with_server(() => {
    admin = log_in("chair")
    (ann, roof) = (enroll(admin, "ann"), publish_roof(admin))
    expect bid_alone(sign_up("stranger"), roof, 900_000).text_at("error") == "not_a_firm"
    expect bid_alone(ann, "/tenders/nothing", 900_000).status() == 404
    for amount in [0, -1, 100_000_000_000_001] {
      expect bid_alone(ann, roof, amount).status() == 400
    }

    for picks in ["[]", "[1]", "[1,1]", "[0,1]", "[1,16]", "[1,2,3]"] {
      expect ann.client.post("{roof}/bids", `{"amount":900000,"picks":` + picks + "}").status()
        == 400
    }
  })
}

test "once it's closing time, no bid is made or withdrawn" {
  with_server(() => {
    admin = log_in("chair")
    (ann, bo, roof) = (enroll(admin, "ann"), enroll(admin, "bo"), publish_roof(admin))
    wait(day - 1s)
    id = bid_alone(ann, roof, 900_000).text_at("id")
    wait(1s)
    expect bid_alone(bo, roof, 900_000).text_at("error") == "closed"
    expect ann.client.delete("{roof}/bids/{id}").text_at("error") == "closed"
  })
}

test "of two bids that a firm sends at once, only one is taken" {
  with_server(() => {
    admin = log_in("chair")
    (ann, roof) = (enroll(admin, "ann"), publish_roof(admin))
    statuses =
      simulate(only: [], () => tasks.map_index(2, i => bid_alone(ann, roof, 900_000 + i).status()))
    expect statuses.sorted() == [201, 409]
  })
}
