// Tests of paging. tenders.tests and held_jobs.tests check the order of those two lists.
import server/scenarios { TestClient, anonymous }
import ./scene { bid_alone, enroll, log_in, propose, publish_roof, with_server }

with scenarios

// Expects a page of two and then a last page of one, and returns their ids in sorted order.
fn ids_in_two_pages(client: TestClient, path: Str, list: Str) -> List<Text> {
  first = client.get("{path}?limit=2")
  last = client.get("{path}?limit=2&from={first.text_at("next")}")
  expect first.int_at("{list}.size") == 2 and last.int_at("{list}.size") == 1
  expect last.json_at("next") == "null"
  ids = [first.text_at("{list}.0.id"), first.text_at("{list}.1.id"), last.text_at("{list}.0.id")]
  ids.sorted()
}

test "the register and an account's bids come in pages, with nothing missed or repeated" {
  with_server(() => {
    admin = log_in("chair")
    (ann, bob, cy) = (enroll(admin, "ann"), enroll(admin, "bob"), enroll(admin, "cy"))
    roof = publish_roof(admin)
    bids = [
      bid_alone(ann, roof, 920_000),
      propose(bob, roof, 930_000, [(ann, 50)]),
      propose(cy, roof, 940_000, [(ann, 50)]),
    ]

    expect ids_in_two_pages(anonymous(), "/firms", "firms") == [ann.id, bob.id, cy.id].sorted()
    expect ids_in_two_pages(ann.client, "{roof}/bids", "bids")
      == bids.map(bid => bid.text_at("id")).sorted()
  })
}

test "every list takes a limit from 1 to 200" {
  with_server(() => {
    admin = log_in("chair")
    (ann, roof) = (enroll(admin, "ann"), publish_roof(admin))
    paths: List<Text> = ["/firms", "/tenders", "/firms/{ann.id}/jobs", "{roof}/bids"]
    for path in paths {
      statuses = [0, 1, 200, 201].map(limit => ann.client.get("{path}?limit={limit}").status())
      expect statuses == [400, 200, 200, 400]
    }
  })
}
