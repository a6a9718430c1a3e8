// Tests of correcting a registration.
import json
import tasks
import server/scenarios { anonymous, day, kill, start, wait }
import ./scene {
  SentFirm, agree_to, bid_alone, bid_ids, committed, enroll, forfeit_bid, is_refused, jobs_of,
  log_in, propose, publish_roof, record_as, record_of, result_of, retire_account, run_tender,
  send_record, sign_up, verdicts, with_server,
}

with scenarios

test "a typo that two of a firm's accounts show is corrected in both, and frees nothing" {
  with_server(() => {
    admin = log_in("chair")
    (old_ann, bob) = (enroll(admin, "ann", "R1010"), enroll(admin, "bob", "R2002"))
    roof = run_tender(admin, [old_ann])
    _ = retire_account(admin, old_ann)
    ann = enroll(admin, "second", "R1010")
    expect committed(ann) == 800

    (accounts, register, result) = ([old_ann, ann], anonymous().get("/firms"), result_of(roof))
    for account in accounts {
      expect is_refused(record_as(admin, account, "R1001"), 409, "shared_registration")
      expect is_refused(record_as(admin, account, "R2002", true), 409, "registration_taken")
      expect anonymous().get("/firms").body == register.body
    }

    expect record_as(admin, each(ann, old_ann), "R1001", true).status() == 200
    for _ in 0..2 {
      for account in accounts {
        expect record_of(account).text_at("registration") == "R1001"
        expect committed(account) == 800 and jobs_of(account) == [(roof, 800)]
      }

      kill()
      start([])
    }

    expect verdicts(run_tender(admin, [ann, bob])) == ["lacks_capacity", "won"]
    expect result_of(roof).body == result.body
  })
}

test "correcting just a retired record takes its job off the firm that really has that number" {
  with_server(() => {
    admin = log_in("chair")
    ann = enroll(admin, "ann", "R1010")
    roof = run_tender(admin, [ann])
    _ = retire_account(admin, ann)
    cy = enroll(admin, "cy", "R1010")
    expect committed(cy) == 800
    gate = publish_roof(admin)
    _ = bid_alone(cy, gate, 930_000)

    corrected = record_as(admin, ann, "R1001", false)
    expect corrected.status() == 200 and corrected.json_at("retired") == "true"
    expect corrected.int_at("committed") == 800 and jobs_of(ann) == [(roof, 800)]
    expect record_of(cy).text_at("registration") == "R1010"
    expect committed(cy) == 0 and jobs_of(cy) == []
    expect send_record(admin, cy, SentFirm { ..cy.record, name: "Cy's" }).status() == 200

    same = SentFirm { ..ann.record, registration: "R1001" }
    expect send_record(admin, ann, same).body == corrected.body
    for edited in [
      SentFirm { ..same, name: "Ann's" },
      SentFirm { ..same, experience: 901 },
      SentFirm { ..same, capacity: 999 },
      SentFirm { ..same, registration: "R1002", capacity: 999, all_accounts: true },
    ] {
      expect is_refused(send_record(admin, ann, edited), 409, "retired")
    }

    expect record_of(ann).body == corrected.body
    expect is_refused(bid_alone(ann, gate, 920_000), 403, "retired")
    wait(day)
    expect verdicts(gate) == ["won"]
  })
}

test "a firm that bid alone under a typo, and then in a partnership, has both bids excluded" {
  with_server(() => {
    admin = log_in("chair")
    (old_ann, roof) = (enroll(admin, "ann", "R1010"), publish_roof(admin))
    (bob, cy) = (enroll(admin, "bob", "R2002"), enroll(admin, "cy", "R3003"))
    _ = bid_alone(old_ann, roof, 940_000, [8, 9])
    _ = retire_account(admin, old_ann)
    ann = enroll(admin, "second", "R1001")
    _ = agree_to(bob, roof, propose(ann, roof, 930_000, [(bob, 50)], [8, 9]))
    _ = bid_alone(cy, roof, 960_000, [14, 15])
    expect record_as(admin, old_ann, "R1001").status() == 200

    wait(day)
    expect verdicts(roof) == ["excluded", "excluded", "won"]
    expect result_of(roof).json_at("chosen_slots") == "[14,15,1,2]"
  })
}

test "correcting a retired record starts and ends no wait, even if the registration is reserved" {
  with_server(() => {
    admin = log_in("chair")
    (ann, bob) = (enroll(admin, "ann", "R1010"), enroll(admin, "bob", "R2002"))
    _ = publish_roof(admin)
    for account in [ann, bob] { _ = retire_account(admin, account) }
    for registration in ["R2002", "R3003", "R1001"] {
      expect record_as(admin, ann, registration, false).status() == 200
    }

    newcomer = sign_up("newcomer")
    for registration in ["R1010", "R2002"] {
      expect is_refused(record_as(admin, newcomer, registration), 409, "registration_reserved")
    }

    for registration in ["R3003", "R1001"] {
      expect record_as(admin, newcomer, registration).status() == 200
    }
  })
}

test "an account that isn't retired keeps its waits when it's corrected along with another" {
  with_server(() => {
    admin = log_in("chair")
    (old_ann, bob) = (enroll(admin, "ann", "R1010"), enroll(admin, "bob", "R2002"))
    _ = retire_account(admin, old_ann)
    ann = enroll(admin, "second", "R1010")
    own = SentFirm { ..ann.record, name: "Ann's", capacity: 5, all_accounts: true }
    expect send_record(admin, ann, own).status() == 200
    _ = publish_roof(admin)
    _ = retire_account(admin, bob)
    expect is_refused(record_as(admin, old_ann, "R2002", true), 409, "registration_reserved")
    expect record_of(old_ann).text_at("registration") == "R1010"

    // Only the registration spreads to the other account.
    before = [old_ann, ann].map(account => record_of(account).body)
    expect record_as(admin, old_ann, "R1001", true).status() == 200
    expect [old_ann, ann].map(account => record_of(account).body)
      == before.map(body => body.replace("R1010", "R1001"))
    expect is_refused(record_as(admin, sign_up("cy"), "R1010"), 409, "registration_reserved")
  })
}

test "a correction that races a replacement separates no accounts that showed one registration" {
  with_server(() => {
    admin = log_in("chair")
    (old_ann, ann) = (enroll(admin, "ann", "R1010"), sign_up("second"))
    _ = run_tender(admin, [old_ann])
    _ = retire_account(admin, old_ann)
    replies = simulate(only: [], () => tasks.map_index(2, i => match i {
      0 => record_as(admin, old_ann, "R1001")
      else => record_as(admin, ann, "R1010")
    }))

    was_shared = replies[1].int_at("committed") == 800
    expect replies[0].status() == if was_shared { 409 } else { 200 }
    expect committed(old_ann) == 800 and committed(ann) == if was_shared { 800 } else { 0 }
  })
}

test "an account's jobs go with it when just its registration is corrected, and no others do" {
  with_server(() => {
    admin = log_in("chair")
    old_ann = enroll(admin, "ann", "ANN")
    roof = run_tender(admin, [old_ann], 500)
    _ = retire_account(admin, old_ann)
    ann = enroll(admin, "second", "ANN")
    expect committed(ann) == 500
    gate = run_tender(admin, [ann], 200)
    expect jobs_of(old_ann) == [(roof, 500), (gate, 200)].sorted()

    expect record_as(admin, ann, "ANNEX", all_accounts: false).int_at("committed") == 200
    expect jobs_of(ann) == [(gate, 200)] and jobs_of(old_ann) == [(roof, 500)]
    expect record_as(admin, ann, "ANN").int_at("committed") == 700
    expect committed(old_ann) == 700
  })
}

test "a correction after closing excludes no bid, so a forfeit can stay within one registration" {
  with_server(() => {
    admin = log_in("chair")
    (ann, bob, cy) = (enroll(admin, "ann"), enroll(admin, "bob"), enroll(admin, "cy"))
    roof = run_tender(admin, [ann, bob, cy])
    (result, bids) = (result_of(roof), bid_ids(roof))
    expect verdicts(roof) == ["won", "not_examined", "not_examined"]
    _ = retire_account(admin, ann)
    expect record_as(admin, ann, "BOB").status() == 200 and committed(bob) == 800

    passed = forfeit_bid(admin, roof, bids[0])
    expect passed.text_at("status") == "held" and passed.text_at("bid") == bids[1]
    expect passed.int_at("history.1.parties.0.committed") == 0
    expect result_of(roof).body == result.body
  })
}

test "a correction is told the first of its faults: retired, then shared, then taken" {
  with_server(() => {
    admin = log_in("chair")
    (ann, _) = (enroll(admin, "ann"), enroll(admin, "bob"))
    _ = retire_account(admin, ann)
    _ = enroll(admin, "second", "ANN")
    (register, as_bob) = (anonymous().get("/firms"), SentFirm { ..ann.record, registration: "BOB" })

    expect is_refused(send_record(admin, ann, SentFirm { ..as_bob, capacity: 999 }), 409, "retired")
    expect is_refused(send_record(admin, ann, as_bob), 409, "shared_registration")
    with_null = json.encode(as_bob).replace("}", `,"all_accounts":null}`)
    expect is_refused(admin.put("/firms/{ann.id}", with_null), 409, "shared_registration")
    expect is_refused(record_as(admin, ann, "BOB", true), 409, "registration_taken")
    expect anonymous().get("/firms").body == register.body
  })
}

test "a correction can edit its own account too, and only the registration spreads to another" {
  with_server(() => {
    admin = log_in("chair")
    old_ann = enroll(admin, "ann", "R1010")
    _ = retire_account(admin, old_ann)
    (ann, before) = (enroll(admin, "second", "R1010"), record_of(old_ann).body)

    sent = SentFirm { name: "Ann's", registration: "R1001", experience: 1, capacity: 2 }
    edited = send_record(admin, ann, SentFirm { ..sent, all_accounts: true })
    expect edited.text_at("name") == "Ann's" and edited.text_at("registration") == "R1001"
    expect edited.int_at("experience") == 1 and edited.int_at("capacity") == 2
    expect record_of(ann).body == edited.body
    expect record_of(old_ann).body == before.replace("R1010", "R1001")
  })
}
