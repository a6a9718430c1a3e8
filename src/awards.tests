import time
import server/scenarios { anonymous, day, kill, start, wait }
import ./scene {
  Account, award_at, bid_alone, bid_ids, committed, complete_bid, enroll, firm_record, history_of,
  jobs_of, log_in, publish_roof, result_of, retire_account, run_tender, sign_up, verdicts,
  with_server,
}

with scenarios

fn enroll_all(names: [Str]) -> List<Account> {
  admin = log_in("chair")
  names.map(name => enroll(admin, name, 900, 1_000))
}

fn is_not_held(reply: scenarios.Reply) -> Bool {
  reply.status() == 409 and reply.text_at("error") == "not_held"
}

test "completing a job frees its capacity for good, and reopens no earlier decision" {
  with_server(() => {
    (admin, firms) = (log_in("chair"), enroll_all(["ann", "bob"]))
    (ann, bob) = (firms[0], firms[1])
    (roof, gate) = (run_tender(admin, firms), run_tender(admin, firms))
    (anns_bid, bobs_bid) = (bid_ids(roof)[0], bid_ids(gate)[1])
    expect award_at(roof).body
      == `{"status":"held","bid":"ID","history":[]}`.replace("ID", anns_bid)

    began = Moment.from_ms(Clock.now().ms())
    done = complete_bid(admin, roof, anns_bid)
    expect done.status() == 200 and done.body == award_at(roof).body
    expect done.text_at("status") == "completed" and done.text_at("bid") == anns_bid
    expect history_of(roof) == [(anns_bid, "completed")]
    expect time.parse(done.text_at("history.0.at")) is some(at) and began <= at <= Clock.now()
    expect committed(ann) == 0 and jobs_of(ann) == []
    expect anonymous().get("/firms/{ann.id}").int_at("experience") == 900
    expect jobs_of(bob) == [(gate, 800)] and award_at(gate).text_at("bid") == bobs_bid

    kill()
    start([])
    expect is_not_held(complete_bid(admin, roof, anns_bid))
    expect award_at(roof).body == done.body
    expect verdicts(run_tender(admin, [ann])) == ["won"]
  })
}

test "replacing an account frees nothing, and both accounts show the firm's jobs" {
  with_server(() => {
    (admin, old_ann) = (log_in("chair"), enroll_all(["ann"])[0])
    roof = run_tender(admin, [old_ann])
    _ = retire_account(admin, old_ann)
    ann = sign_up("second")
    expect admin.put("/firms/{ann.id}", firm_record("ann", 900, 1_000)).status() == 200
    accounts = [old_ann, ann]
    expect accounts.all(each => committed(each) == 800 and jobs_of(each) == [(roof, 800)])
    expect verdicts(run_tender(admin, [ann])) == ["lacks_capacity"]

    expect complete_bid(admin, roof, bid_ids(roof)[0]).status() == 200
    expect accounts.all(each => committed(each) == 0 and jobs_of(each) == [])
    gate = run_tender(admin, [ann])
    expect verdicts(gate) == ["won"]
    expect accounts.all(each => committed(each) == 800 and jobs_of(each) == [(gate, 800)])
  })
}

test "only the administrator ends a job, and only the holder's" {
  with_server(() => {
    (admin, firms) = (log_in("chair"), enroll_all(["ann", "bob"]))
    roof = run_tender(admin, firms)
    (bids, before) = (bid_ids(roof), award_at(roof).body)
    for firm in firms {
      expect complete_bid(firm.client, roof, bids[0]).status() == 403
    }

    expect complete_bid(anonymous(), roof, bids[0]).status() == 401
    for other in [bids[1], "nothing", ""] { expect is_not_held(complete_bid(admin, roof, other)) }
    expect admin.post("{roof}/award/completion", "\{}").status() == 400
    expect award_at(roof).body == before and committed(firms[0]) == 800
  })
}

test "there's no award before there's a result, and nobody has it if nobody won" {
  with_server(() => {
    (admin, ann) = (log_in("chair"), enroll_all(["ann"])[0])
    (roof, gate) = (publish_roof(admin), publish_roof(admin))
    bid = bid_alone(ann, roof, 800_000).text_at("id")
    for reply in [award_at(roof), complete_bid(admin, roof, bid)] {
      expect reply.status() == 409 and reply.text_at("error") == "not_closed"
    }

    unknown = "/tenders/nothing"
    for reply in [award_at(unknown), complete_bid(admin, unknown, bid)] {
      expect reply.status() == 404
    }

    wait(day)
    for tender in [roof, gate] {
      _ = result_of(tender)
      expect award_at(tender).body == `{"status":"unawarded","bid":null,"history":[]}`
      expect is_not_held(complete_bid(admin, tender, bid))
    }
  })
}
