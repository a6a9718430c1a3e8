import json
import tasks
import server/scenarios { anonymous, day, hour, kill, start, wait }
import ./scene {
  SentFirm, bid_alone, deadline_of, enroll, is_refused, log_in, publish_roof, put_off_to, record_as,
  record_of, retire_account, send_record, sign_up, wait_until, with_server,
}

with scenarios

test "the administrator records and corrects a firm, and the firm itself can't" {
  with_server(() => {
    admin = log_in("chair")
    ann = enroll(admin, "ann")
    expect anonymous().get("/firms").text_at("firms.0.id") == ann.id

    better = SentFirm { ..ann.record, experience: 9_000 }
    expect send_record(ann.client, ann, better).status() == 403
    expect record_of(ann).int_at("experience") == 900
    expect send_record(admin, ann, better).status() == 200
    expect record_of(ann).int_at("experience") == 9_000
  })
}

test "a firm has just one account, however its registration is spelled" {
  with_server(() => {
    admin = log_in("chair")
    _ = enroll(admin, "ann")
    alias = sign_up("alias")
    expect is_refused(record_as(admin, alias, "ANN"), 409, "registration_taken")
    for spelling in ["ann", "A-NN", "ANN ", ""] {
      expect record_as(admin, alias, spelling).status() == 400
    }

    expect record_of(alias).status() == 404
  })
}

test "a registration moves to another account once the tenders that it could bid on have ended" {
  with_server(() => {
    admin = log_in("chair")
    (ann, second) = (enroll(admin, "ann"), sign_up("second"))
    _ = publish_roof(admin)
    given_up = if each(true, false) {
      retire_account(admin, ann)
    } else {
      record_as(admin, ann, "MADEUP")
    }

    expect given_up.status() == 200
    _ = publish_roof(admin, open_for: day * 7)  // Her old account can't bid on this one as ANN.

    wait(day - 1s)
    expect is_refused(record_as(admin, second, "ANN"), 409, "registration_reserved")
    wait(1s)
    expect record_as(admin, second, "ANN").status() == 200
  })
}

test "putting a tender off keeps a registration reserved, if it was open when that was given up" {
  with_server(() => {
    admin = log_in("chair")
    (ann, second) = (enroll(admin, "ann"), sign_up("second"))
    (roof, _) = (publish_roof(admin), publish_roof(admin, open_for: day * 2))
    if each(true, false) { expect bid_alone(ann, roof, 950_000).status() == 201 }
    given_up = if each(true, false) {
      retire_account(admin, ann)
    } else {
      record_as(admin, ann, "MADEUP")
    }

    // Her old account can't bid on the gate as ANN, so that makes no difference.
    expect given_up.status() == 200
    (gate, last) = (publish_roof(admin, open_for: hour), deadline_of(roof) + day * 3)
    for (tender, closes_at) in [(gate, last + day), (roof, last - day), (roof, last)] {
      expect put_off_to(admin, tender, closes_at).status() == 200
    }

    kill()
    start([])
    wait_until(last - 1s)
    expect is_refused(record_as(admin, second, "ANN"), 409, "registration_reserved")
    wait(1s)
    expect record_as(admin, second, "ANN").status() == 200
  })
}

test "a registration stays reserved when it's given up just as a tender is put off" {
  with_server(() => {
    admin = log_in("chair")
    (ann, second, roof) = (enroll(admin, "ann"), sign_up("second"), publish_roof(admin, 5s))
    first = deadline_of(roof)
    statuses = simulate(only: [], () => tasks.map_index(2, i => match i {
      0 => retire_account(admin, ann).status()
      else => put_off_to(admin, roof, first + day).status()
    }))

    expect statuses == [200, 200]
    wait(5s)
    expect record_as(admin, second, "ANN").status() == 409
  })
}

test "a registration can't slip to another account at the moment when it's given up" {
  with_server(() => {
    admin = log_in("chair")
    (ann, second) = (enroll(admin, "ann"), sign_up("second"))
    is_corrected = each(true, false)
    _ = publish_roof(admin)
    statuses = simulate(only: [], () => tasks.map_index(2, i => match i {
      0 if is_corrected => record_as(admin, ann, "MADEUP").status()
      0 => retire_account(admin, ann).status()
      else => record_as(admin, second, "ANN").status()
    }))

    expect statuses == [200, 409]
  })
}

test "only an ordinary account can be a firm" {
  with_server(() => {
    admin = log_in("chair")
    own_id = anonymous().post("/login", "name=chair&password=chair+password", :form).text_at("id")
    body = json.encode(SentFirm { name: "A firm", registration: "R1001" })
    expect admin.put("/firms/{own_id}", body).status() == 409
    expect admin.put("/firms/nobody", body).status() == 404
  })
}

// There are few of each, so that registrations often change hands.
type Holder = ann | bo | cy | di
type Number = r1 | r2 | r3 | r4
type Days = Int where 1 <= it <= 3
type Position = Int where 0 <= it <= 3

type Step =
  | record(Holder, Number, all_accounts: Bool?)
  | retire(Holder)
  | publish(Days)
  | put_off(Position, Days)
  | next_day
  | crash

type Steps = List<Step> where 12 <= it.size <= 36

// `could_bid` has each account that has been a firm while the tender was open, under each of its
// registrations.
data OpenTender { path: Text, closes_at: Moment, could_bid: List<(Holder, Number)> }

test "no registration can bid on a tender from two accounts, and no other record is refused" (
  steps: Steps,
) {
  set_time_limit(120s)
  with_server(() => {
    admin = log_in("chair")
    accounts = Holder.all.map(holder => sign_up(holder.name))
    newcomer = sign_up("newcomer")
    var register = List<(Holder, Number)>(), retired = List<(Holder, Number)>()
    var tenders = List<OpenTender>()
    for step in steps {
      match step {
        :record(holder, number, all_accounts) => {
          shown = register + retired
          sharing = match shown.first_where(held => held.0 == holder)?.1 {
            some(was) if was != number => shown.filter(held => held.1 == was).map(held => held.0)
            else => List.filled(1, holder)
          }

          moved = sharing.filter(each => each == holder or all_accounts == true)
          active = moved.filter(each => not retired.any(held => held.0 == each))
          is_anothers = (register + tenders.flat_map(tender => tender.could_bid)).any(
            held => held.1 == number and active.any(each => each != held.0)
          )
          is_unclear = sharing.size > 1 and all_accounts is none
          reply = record_as(admin, accounts[Int(holder)], number.name.upper_ascii(), all_accounts)
          expect reply.status() == if is_anothers or is_unclear { 409 } else { 200 }
          expect is_refused(reply, 409, "shared_registration") == is_unclear
          if reply.status() == 200 {
            for edit held in retired {
              if moved.has(held.0) { held.1 = number }
            }

            for each in active {
              register.retain(held => held.0 != each)
              register.push((each, number))
              for edit tender in tenders { tender.could_bid.push((each, number)) }
            }
          }
        }
        :retire(holder) => {
          is_recorded = (register + retired).any(held => held.0 == holder)
          status = retire_account(admin, accounts[Int(holder)]).status()
          expect status == if is_recorded { 200 } else { 404 }
          retired += register.filter(held => held.0 == holder)
          register.retain(held => held.0 != holder)
        }
        :publish(days) => {
          open_for = day * days - hour
          path = publish_roof(admin, open_for)
          tenders.push(OpenTender { path, closes_at: Clock.now() + open_for, could_bid: register })
        }
        :put_off(position, days) => if not tenders.is_empty() {
          edit tender = tenders[position % tenders.size]
          tender.closes_at += day * days
          expect put_off_to(admin, tender.path, tender.closes_at).status() == 200
        }
        :next_day => {
          wait(day)
          now = Clock.now()
          tenders.retain(tender => now < tender.closes_at)

          // The drawn steps seldom ask for a registration just after an original closing time.
          for number in Number.all {
            if tenders.any(tender => tender.could_bid.any(held => held.1 == number)) {
              expect record_as(admin, newcomer, number.name.upper_ascii()).status() == 409
            }
          }
        }
        :crash => {
          kill()
          start([])
        }
      }
    }

    for (holder, number) in register + retired {
      shown = record_of(accounts[Int(holder)])
      expect shown.text_at("registration") == number.name.upper_ascii()
      expect shown.json_at("retired") == "{retired.has((holder, number))}"
    }
  })
}
