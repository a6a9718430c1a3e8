// Opens data that earlier releases wrote.
import server/scenarios { anonymous, day, wait }
import ./main
import ./scene {
  award_at, bid_alone, bid_ids, complete_bid, deadline_of, enroll, forfeit_bid, is_refused, log_in,
  publish_roof, put_off_to, record_as, restart_with_admin, result_of, sign_up, time_at, verdicts,
  wait_until,
}

with scenarios

// A real password hash can't be checked in a scene, so by default this adds another administrator.
fn with_data(data: [(Str, [u8])], admin: Str = "deputy", scene: fn()) {
  paths = data.map(((name, _)) => "data/{name}")
  files = List.filled_by(paths.size, i => (paths[i][..], data[i].1))
  settings = ["ADMIN_NAME={admin}", "ADMIN_PASSWORD={admin} password"]
  scenarios.run(main.main, settings: settings.map(each => each[..]), files: files, scene)
}

// This was written before accounts could be retired, and while partners pooled their experience. On
// each of its two tenders, "novice" has no experience and bid 930,000 for 99%, "veteran" has the
// other 1%, and "bob" bid 950,000.
const data_before_retiring = embed "../test/data_before_retiring/"
const result_before_retiring: [u8] = embed "../test/result_before_retiring.json"

const closed_tender = "/tenders/2512e97307a10935fcac2c20c944b21b"
const open_tender = "/tenders/469881c3081702398a0712c70b8e47bf"

test "an old result stays as it was, an open tender gets the new rule, and no firm is retired" {
  with_data(data_before_retiring, () => {
    expect result_of(closed_tender).text_at("bids.0.verdict") == "won"
    register = anonymous().get("/firms")
    expect register.int_at("firms.size") == 3
    for i in 0..3 { expect register.json_at("firms.{i}.retired") == "false" }

    expect anonymous().get(open_tender).text_at("status") == "open"
    wait(day)
    expect [0, 1].map(i => result_of(open_tender).text_at("bids.{i}.verdict"))
      == ["lacks_experience", "won"]
    expect result_of(closed_tender).bytes()
      == result_before_retiring.replace(`"capacity":2000`, `"capacity":2000,"committed":0`)
  })
}

// Here Ann has won one tender, ahead of Bob, and has bid on an open one. A third had no bids.
const data_before_awards = embed "../test/data_before_awards/"
const result_before_awards: [u8] = embed "../test/result_before_awards.json"

test "a job that was won before awards were kept counts as completed, and uses no capacity" {
  won = "/tenders/d189275c0db846a0c524683a6a4a8956"
  empty = "/tenders/3847f2d6e6ef2b9a955ad023ca024c9d"
  open = "/tenders/dc37a45611333da691b3133b58ac85b3"
  ann = "/firms/m0664a316b8d72835c8b7a702d1ddd2b3"
  with_data(data_before_awards, () => {
    anns_bid = bid_ids(won)[0]
    expect award_at(won).body
      == `{"status":"completed","bid":"ID","history":[]}`.replace("ID", anns_bid)
    expect award_at(empty).body == `{"status":"unawarded","bid":null,"history":[]}`
    admin = log_in("deputy")
    for reply in [complete_bid(admin, won, anns_bid), forfeit_bid(admin, won, anns_bid)] {
      expect is_refused(reply, 409, "not_held")
    }

    expect anonymous().get(ann).int_at("committed") == 0
    expect is_refused(award_at(open), 409, "not_closed")

    wait(day)
    expect verdicts(open) == ["won"] and anonymous().get(ann).int_at("committed") == 800
    expect result_of(won).bytes()
      == result_before_awards.replace(`"capacity":1000`, `"capacity":1000,"committed":0`)
  })
}

// Here Bob has won one tender. Ann bid on a second and was retired, and then a third was published.
const data_before_putting_off = embed "../test/data_before_putting_off/"
const result_before_putting_off: [u8] = embed "../test/result_before_putting_off.json"

const won_by_bob = "/tenders/8ccb9871f805af6a431b3a4258583e3d"
const bid_on_by_ann = "/tenders/611e20b86cf549a2c32df635ebad6bb6"   // It closes on 2 March.
const published_last = "/tenders/a78e793a3c7477aeb4684ddbe396ad6b"  // It closes on 3 March.

test "a tender from before deadlines could move shows its closing time as the original one" {
  with_data(data_before_putting_off, () => {
    listed = anonymous().get("/tenders")
    for at, tender in [published_last, bid_on_by_ann, won_by_bob] {
      shown = anonymous().get(tender)
      expect shown.text_at("original_closes_at") == shown.text_at("closes_at")
      expect listed.json_at("tenders.{at}") == shown.body
    }

    expect result_of(won_by_bob).bytes() == result_before_putting_off
  })
}

test "a tender from before deadlines could move can be put off, and its bid stands" {
  with_data(data_before_putting_off, () => {
    (admin, first) = (log_in("deputy"), deadline_of(bid_on_by_ann))
    expect is_refused(put_off_to(admin, won_by_bob, first), 409, "closed")
    expect time_at(put_off_to(admin, bid_on_by_ann, first + 3s), "original_closes_at") == first

    wait_until(first + 2900ms)
    expect anonymous().get(bid_on_by_ann).text_at("status") == "open"
    wait_until(first + 3s)
    expect verdicts(bid_on_by_ann) == ["won"]
    expect result_of(bid_on_by_ann).text_at("bids.0.parties.0.name") == "ann"
    expect result_of(won_by_bob).bytes() == result_before_putting_off
  })
}

test "a reservation from before deadlines could move waits for its tender, and not for later ones" {
  with_data(data_before_putting_off, () => {
    (admin, second) = (log_in("deputy"), sign_up("second"))
    last = deadline_of(bid_on_by_ann) + 3s
    expect put_off_to(admin, bid_on_by_ann, last).status() == 200
    for tender in [published_last, publish_roof(admin, open_for: 1m)] {
      expect put_off_to(admin, tender, last + day * 7).status() == 200
    }

    wait_until(last - 1s)
    expect is_refused(record_as(admin, second, "ANN"), 409, "registration_reserved")
    wait(1s)
    expect record_as(admin, second, "ANN").status() == 200
  })
}

// An earlier release wrote this in a scene, so its passwords work. "chair" published a tender that
// closes in 2072, and then "treasurer" was added as a second administrator.
const data_with_two_admins = embed "../test/data_with_two_admins/"

test "two earlier administrators both work, until a start adds a third" {
  with_data(data_with_two_admins, each("chair", "treasurer"), () => {
    names = ["chair", "treasurer"]
    sessions = names.map(name => log_in(name))
    for session in sessions { _ = publish_roof(session) }

    restart_with_admin("deputy")
    _ = publish_roof(log_in("deputy"))
    for session in sessions { expect session.post("/logout", "").status() == 401 }
    for name in names {
      login = anonymous().post("/login", "name={name}&password={name}+password", :form)
      expect is_refused(login, 403, "shut_out")
    }
  })
}

test "an earlier deadline in 2072 stands, and can be sent again but not moved" {
  roof = "/tenders/cf8683cf303b9bab6e55c80eabc8e92e"
  with_data(data_with_two_admins, "chair", () => {
    (admin, shown, deadline) = (log_in("chair"), anonymous().get(roof), deadline_of(roof))
    expect shown.text_at("status") == "open"
    expect shown.text_at("closes_at") == "2072-03-01T12:00:00.000Z"
    expect bid_alone(enroll(admin, "ann"), roof, 950_000).status() == 201
    expect put_off_to(admin, roof, deadline).body == shown.body
    expect is_refused(put_off_to(admin, roof, deadline - day), 400, "not_later")
    expect is_refused(put_off_to(admin, roof, deadline + day), 400, "too_far")
  })
}

// An earlier release wrote this in a scene too. One job has passed from Ann to Bob by a forfeit. Cy
// bid on a second tender and was retired, and then that was put off by an hour.
const data_with_forfeit = embed "../test/data_with_forfeit/"

// Each line has a path, and what that release sent Cy for it.
const replies_with_forfeit: [u8] = embed "../test/replies_with_forfeit.txt"

test "a forfeit, a sealed bid, a session and a reservation from an earlier release all stand" {
  gate = "/tenders/a813da075fd6d73145832943d749921c"
  with_data(data_with_forfeit, "chair", () => {
    cy = anonymous().with_header("authorization", "Bearer [REDACTED]")
    replies = replies_with_forfeit.utf8_lossy()
    expect replies.lines().size == 6
    for line in replies.lines() {
      (path, body) = line.cut(' ')
      expect body == some(cy.get(path).body[..])
    }

    (admin, second) = (log_in("chair"), sign_up("second"))
    wait_until(time_at(cy.get(gate), "original_closes_at") + 1s)
    expect is_refused(record_as(admin, second, "CY"), 409, "registration_reserved")
    wait_until(deadline_of(gate))
    expect verdicts(gate) == ["won"] and result_of(gate).text_at("bids.0.parties.0.name") == "cy"
    expect record_as(admin, second, "CY").status() == 200
  })
}
