// Tests of the whole server, which find each route by themselves.
import server/access_test { Customer }
import server/request_search
import server/scenarios { day }
import ./scene { bid_alone, enroll, log_in, propose, publish_roof, result_of, with_server }

fn set_up_customer(name: Str) -> Customer {
  admin = log_in("chair")
  firm = enroll(admin, name)
  partner = enroll(admin, "{name}2")
  roof = publish_roof(admin)
  _ = bid_alone(firm, roof, 900_000)
  _ = propose(partner, roof, 910_000, [(firm, 40)])
  _ = publish_roof(admin)
  _ = result_of(publish_roof(admin, open_for: 1s))
  spare = log_in(name)
  Customer {
    people: [firm.client, partner.client],
    staff: [admin],
    staff_only: ["POST /tenders", "PUT /firms/:id"],
    leavers: [(spare, spare.new_request("POST", "/logout", ""))],
  }
}

test "each route keeps firms apart" with scenarios {
  set_time_limit(5m)
  access_test.run(with_server, set_up_customer, [
    :shared("GET /firms"),
    :shared("GET /firms/:id"),
    :shared("GET /tenders"),
    :shared("GET /tenders/:id"),
    :shared("GET /tenders/:tender/result"),
    :outlives_removal("GET /tenders/:tender/result"),  // It needs no sign-in.
    :shared_input("/tenders/:tender/*", "tender"),  // Tenders are open to all, but bids aren't.
    :shared_input("POST /tenders/:tender/bids", "firm"),  // Any firm may be asked to be a partner.
  ])
}

// This sends thousands of generated requests, and fails if one breaks a rule in state.stet, causes
// a panic or gets a 500.
test "no sequence of requests breaks a rule" (seed: request_search.Seed) with scenarios {
  request_search.run(with_server, seed, set_up_customer)
}
