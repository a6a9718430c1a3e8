import json
import server/scenarios { anonymous, day }
import ./scene { is_refused, log_in, publish_roof, roof_terms, sign_up, with_server }

with scenarios

test "only the administrator publishes a tender" {
  with_server(() => {
    body = json.encode(roof_terms(Clock.now() + day))
    expect anonymous().post("/tenders", body).status() == 401
    expect sign_up("ann").client.post("/tenders", body).status() == 403

    published = log_in("chair").post("/tenders", body)
    expect published.status() == 201
    expect published.int_at("estimate") == 1_000_000
    expect published.text_at("original_closes_at") == published.text_at("closes_at")
  })
}

test "terms that make no sense are refused" {
  with_server(() => {
    admin = log_in("chair")
    expect admin.post("/tenders", json.encode(roof_terms(Clock.now()))).status() == 400

    body = json.encode(roof_terms(Clock.now() + day))
    for good, bad in Map.of_pairs([
      (`"title":"A new roof"`, `"title":" "`),
      (`"estimate":1000000`, `"estimate":9999`),
      (`"spread_percent":2`, `"spread_percent":0`),
      (`"floor_percent":88`, `"floor_percent":101`),
      (`"min_capacity":800`, `"min_capacity":-1`),
      (`"description":""`, `"prices":[1000000]`),
    ]) {
      expect admin.post("/tenders", body.replace(good, bad)).status() == 400
    }
  })
}

test "anyone can read the tenders, and the last to close comes first" {
  with_server(() => {
    admin = log_in("chair")
    paths = [2, 3, 1].map(days => publish_roof(admin, day * days))
    expect anonymous().get(paths[0]).text_at("title") == "A new roof"
    expect anonymous().get("/tenders/nothing").status() == 404

    first = anonymous().get("/tenders?limit=2")
    last = anonymous().get("/tenders?limit=2&from={first.text_at("next")}")
    ids = [
      first.text_at("tenders.0.id"),
      first.text_at("tenders.1.id"),
      last.text_at("tenders.0.id"),
    ]
    expect ids.map(id => "/tenders/{id}") == [paths[1], paths[0], paths[2]]
    expect last.json_at("next") == "null"
  })
}

test "a tender can't be published to close more than 366 days from now" {
  with_server(() => {
    admin = log_in("chair")
    body = json.encode(roof_terms(Moment.epoch()))
    for far in ["{Clock.now() + day * 367}", "2072-03-01T12:00:00Z", "9999-12-31T23:59:59.9999Z"] {
      reply = admin.post("/tenders", body.replace("1970-01-01T00:00:00.000Z", far))
      expect is_refused(reply, 400, "too_far")
    }

    // In UTC this is in the year 10000, which is refused as the request is read.
    unreadable =
      admin.post("/tenders", body.replace("1970-01-01T00:00:00.000Z", "9999-12-31T23:59:59-23:00"))
    expect unreadable.status() == 400 and not is_refused(unreadable, 400, "too_far")
    expect anonymous().get("/tenders").int_at("tenders.size") == 0

    published =
      admin.post("/tenders", body.replace("1970-01-01T00:00:00.000Z", "2028-03-01T08:59:59.9999Z"))
    expect published.text_at("closes_at") == "2028-03-01T08:59:59.999Z"
    tenders = [365, 366].map(days => publish_roof(admin, day * days))
    scenarios.wait(day)
    for tender in tenders { expect anonymous().get(tender).text_at("status") == "open" }
  })
}
