import tasks
import server/scenarios { anonymous, day, hour, kill, start, wait }
import ./scene {
  bid_alone, correct_to, is_refused, record_of, deadline_of, enroll, firm_record, log_in,
  publish_roof, put_off_to, wait_until, result_of, retire_account, sign_up, with_server,
}

with scenarios

test "the administrator records and corrects a firm, and the firm itself can't" {
  with_server(() => {
    admin = log_in("chair")
    ann = enroll(admin, "ann")
    expect anonymous().get("/firms").text_at("firms.0.id") == ann.id

    better = firm_record("ann", experience: 9_000)
    expect ann.client.put("/firms/{ann.id}", better).status() == 403
    expect anonymous().get("/firms/{ann.id}").int_at("experience") == 500
    expect admin.put("/firms/{ann.id}", better).status() == 200
    expect anonymous().get("/firms/{ann.id}").int_at("experience") == 9_000
  })
}

test "a firm has just one account, however its registration is spelled" {
  with_server(() => {
    admin = log_in("chair")
    _ = enroll(admin, "ann")
    path = "/firms/{sign_up("alias").id}"
    expect admin.put(path, firm_record("ann")).text_at("error") == "registration_taken"
    for spelling in ["ann", "A-NN", "ANN ", ""] {
      expect admin.put(path, firm_record("ann").replace("ANN", spelling)).status() == 400
    }

    expect anonymous().get(path).status() == 404
  })
}

test "a registration moves to another account once the tenders that it could bid on have ended" {
  with_server(() => {
    admin = log_in("chair")
    (ann, path) = (enroll(admin, "ann"), "/firms/{sign_up("second").id}")
    _ = publish_roof(admin)
    given_up = if each(true, false) {
      retire_account(admin, ann)
    } else {
      admin.put("/firms/{ann.id}", firm_record("madeup"))
    }

    expect given_up.status() == 200
    _ = publish_roof(admin, open_for: day * 7)  // Her old account can't bid on this one as ANN.

    wait(day - 1s)
    expect admin.put(path, firm_record("ann")).text_at("error") == "registration_reserved"
    wait(1s)
    expect admin.put(path, firm_record("ann")).status() == 200
  })
}

test "putting a tender off keeps a registration reserved, if it was open when that was given up" {
  with_server(() => {
    admin = log_in("chair")
    (ann, path) = (enroll(admin, "ann"), "/firms/{sign_up("second").id}")
    (roof, _) = (publish_roof(admin), publish_roof(admin, open_for: day * 2))
    if each(true, false) { expect bid_alone(ann, roof, 950_000).status() == 201 }
    given_up = if each(true, false) {
      retire_account(admin, ann)
    } else {
      admin.put("/firms/{ann.id}", firm_record("madeup"))
    }

    // Her old account can't bid on the gate as ANN, so that makes no difference.
    expect given_up.status() == 200
    (gate, last) = (publish_roof(admin, open_for: hour), deadline_of(roof) + day * 3)
    for (tender, closes_at) in [(gate, last + day), (roof, last - day), (roof, last)] {
      expect put_off_to(admin, tender, closes_at).status() == 200
    }

    kill()
    start([])
    wait_until(last - 1s)
    expect admin.put(path, firm_record("ann")).text_at("error") == "registration_reserved"
    wait(1s)
    expect admin.put(path, firm_record("ann")).status() == 200
  })
}

test "a registration stays reserved when it's given up just as a tender is put off" {
  with_server(() => {
    admin = log_in("chair")
    (ann, second, roof) = (enroll(admin, "ann"), sign_up("second"), publish_roof(admin, 5s))
    first = deadline_of(roof)
    statuses = simulate(only: [], () => tasks.map_index(2, i => match i {
      0 => retire_account(admin, ann).status()
      else => put_off_to(admin, roof, first + day).status()
    }))

    expect statuses == [200, 200]
    wait(5s)
    expect admin.put("/firms/{second.id}", firm_record("ann")).status() == 409
  })
}

test "a registration can't slip to another account at the moment when it's given up" {
  with_server(() => {
    admin = log_in("chair")
    (ann, second) = (enroll(admin, "ann"), sign_up("second"))
    requests = [
      each(("/firms/{ann.id}", firm_record("madeup")), ("/firms/{ann.id}/retirement", "")),
      ("/firms/{second.id}", firm_record("ann")),
    ]

    _ = publish_roof(admin)
    statuses = simulate(
      only: [],
      () => tasks.map_index(2, i => admin.put(requests[i].0, requests[i].1).status()),
    )
    expect statuses == [200, 409]
  })
}

test "a retired account's bid stands, and its registration moves once that tender has ended" {
  with_server(() => {
    admin = log_in("chair")
    (ann, roof) = (enroll(admin, "ann", 900, 2_000), publish_roof(admin))
    has_bid = each(true, false)
    if has_bid { expect bid_alone(ann, roof, 950_000).status() == 201 }
    retired = retire_account(admin, ann)
    expect retired.status() == 200 and retired.json_at("retired") == "true"
    expect anonymous().get("/firms/{ann.id}").body == retired.body

    // A repeat doesn't make the new account wait for this tender too.
    _ = publish_roof(admin, open_for: day * 7)
    repeat = retire_account(admin, ann)
    expect repeat.status() == 200 and repeat.body == retired.body

    kill()
    start([])
    path = "/firms/{sign_up("second").id}"
    early = admin.put(path, firm_record("ann"))
    expect early.status() == 409 and early.text_at("error") == "registration_reserved"

    wait(day)
    if has_bid { expect result_of(roof).text_at("bids.0.verdict") == "won" }
    expect admin.put(path, firm_record("ann")).status() == 200

    kill()
    start([])
    register = anonymous().get("/firms")
    expect [0, 1].map(i => register.text_at("firms.{i}.registration")) == ["ANN", "ANN"]
    expect [0, 1].map(i => register.json_at("firms.{i}.retired")).sorted() == ["false", "true"]

    third = admin.put("/firms/{sign_up("third").id}", firm_record("ann"))
    expect third.status() == 409 and third.text_at("error") == "registration_taken"
    edited = admin.put("/firms/{ann.id}", firm_record("ann"))
    expect edited.status() == 409 and edited.text_at("error") == "retired"
  })
}

test "only the administrator retires an account, and only one that's recorded" {
  with_server(() => {
    admin = log_in("chair")
    (bob, cy) = (enroll(admin, "bob"), enroll(admin, "cy"))
    for other in [bob, cy] { expect retire_account(other.client, cy).status() == 403 }
    expect retire_account(anonymous(), cy).status() == 401
    expect retire_account(admin, sign_up("stranger")).status() == 404

    // An edit can't do it, since that wouldn't reserve the registration.
    as_edit = firm_record("cy").replace("}", `,"retired":true}`)
    expect admin.put("/firms/{cy.id}", as_edit).status() == 400
    expect anonymous().get("/firms/{cy.id}").json_at("retired") == "false"
  })
}

test "only an ordinary account can be a firm" {
  with_server(() => {
    admin = log_in("chair")
    own_id = anonymous().post("/login", "name=chair&password=chair+password", :form).text_at("id")
    expect admin.put("/firms/{own_id}", firm_record("chair")).status() == 409
    expect admin.put("/firms/nobody", firm_record("nobody")).status() == 404
  })
}

// There are few of each, so that registrations often change hands.
type Holder = ann | bo | cy | di
type Number = r1 | r2 | r3 | r4
type Days = Int where 1 <= it <= 3
type Position = Int where 0 <= it <= 3

type Step =
  | record(Holder, Number, all_accounts: Bool?)
  | retire(Holder)
  | publish(Days)
  | put_off(Position, Days)
  | next_day
  | crash

type Steps = List<Step> where 12 <= it.size <= 36

// `could_bid` has each account that has been a firm while the tender was open, under each of its
// registrations.
data OpenTender { path: Text, closes_at: Moment, could_bid: List<(Holder, Number)> }

test "no registration can bid on a tender from two accounts, and no other record is refused" (
  steps: Steps,
) {
  set_time_limit(120s)
  with_server(() => {
    admin = log_in("chair")
    accounts = Holder.all.map(holder => sign_up(holder.name))
    newcomer = "/firms/{sign_up("newcomer").id}"
    var register = List<(Holder, Number)>(), retired = List<(Holder, Number)>()
    var tenders = List<OpenTender>()
    for step in steps {
      match step {
        :record(holder, number, all_accounts) => {
          shown = register + retired
          sharing = match shown.first_where(held => held.0 == holder)?.1 {
            some(was) if was != number => shown.filter(held => held.1 == was).map(held => held.0)
            else => List.filled(1, holder)
          }

          moved = sharing.filter(each => each == holder or all_accounts == true)
          active = moved.filter(each => not retired.any(held => held.0 == each))
          is_anothers = (register + tenders.flat_map(tender => tender.could_bid)).any(
            held => held.1 == number and active.any(each => each != held.0)
          )
          is_unclear = sharing.size > 1 and all_accounts is none
          reply = correct_to(admin, accounts[Int(holder)], number.name.upper_ascii(), all_accounts)
          expect reply.status() == if is_anothers or is_unclear { 409 } else { 200 }
          expect is_refused(reply, 409, "shared_registration") == is_unclear
          if reply.status() == 200 {
            for edit held in retired {
              if moved.has(held.0) { held.1 = number }
            }

            for each in active {
              register.retain(held => held.0 != each)
              register.push((each, number))
              for edit tender in tenders { tender.could_bid.push((each, number)) }
            }
          }
        }
        :retire(holder) => {
          is_recorded = (register + retired).any(held => held.0 == holder)
          status = retire_account(admin, accounts[Int(holder)]).status()
          expect status == if is_recorded { 200 } else { 404 }
          retired += register.filter(held => held.0 == holder)
          register.retain(held => held.0 != holder)
        }
        :publish(days) => {
          open_for = day * days - hour
          path = publish_roof(admin, open_for)
          tenders.push(OpenTender { path, closes_at: Clock.now() + open_for, could_bid: register })
        }
        :put_off(position, days) => if not tenders.is_empty() {
          edit tender = tenders[position % tenders.size]
          tender.closes_at += day * days
          expect put_off_to(admin, tender.path, tender.closes_at).status() == 200
        }
        :next_day => {
          wait(day)
          now = Clock.now()
          tenders.retain(tender => now < tender.closes_at)

          // The drawn steps seldom ask for a registration just after an original closing time.
          for number in Number.all {
            if tenders.any(tender => tender.could_bid.any(held => held.1 == number)) {
              expect admin.put(newcomer, firm_record(number.name)).status() == 409
            }
          }
        }
        :crash => {
          kill()
          start([])
        }
      }
    }

    for (holder, number) in register + retired {
      shown = record_of(accounts[Int(holder)])
      expect shown.text_at("registration") == number.name.upper_ascii()
      expect shown.json_at("retired") == "{retired.has((holder, number))}"
    }
  })
}
