import tasks
import server/scenarios { anonymous, day, hour, kill, start, wait }
import ./scene { enroll, firm_record, log_in, publish_roof, sign_up, with_server }

with scenarios

test "the administrator records and corrects a firm, and the firm itself can't" {
  with_server(() => {
    admin = log_in("chair")
    ann = enroll(admin, "ann")
    expect anonymous().get("/firms").text_at("firms.0.id") == ann.id

    better = firm_record("ann", experience: 9_000)
    expect ann.client.put("/firms/{ann.id}", better).status() == 403
    expect anonymous().get("/firms/{ann.id}").int_at("experience") == 500
    expect admin.put("/firms/{ann.id}", better).status() == 200
    expect anonymous().get("/firms/{ann.id}").int_at("experience") == 9_000
  })
}

test "a firm has just one account, however its registration is spelled" {
  with_server(() => {
    admin = log_in("chair")
    _ = enroll(admin, "ann")
    path = "/firms/{sign_up("alias").id}"
    expect admin.put(path, firm_record("ann")).text_at("error") == "registration_taken"
    for spelling in ["ann", "A-NN", "ANN ", ""] {
      expect admin.put(path, firm_record("ann").replace("ANN", spelling)).status() == 400
    }

    expect anonymous().get(path).status() == 404
  })
}

test "a registration moves to another account once the tenders that it could bid on have ended" {
  with_server(() => {
    admin = log_in("chair")
    (ann, path) = (enroll(admin, "ann"), "/firms/{sign_up("second").id}")
    _ = publish_roof(admin)
    expect admin.put("/firms/{ann.id}", firm_record("retired")).status() == 200
    _ = publish_roof(admin, open_for: day * 7)  // Her old account can't bid on this one as ANN.

    wait(day - 1s)
    expect admin.put(path, firm_record("ann")).text_at("error") == "registration_reserved"
    wait(1s)
    expect admin.put(path, firm_record("ann")).status() == 200
  })
}

test "a registration can't slip to another account at the moment when it's given up" {
  with_server(() => {
    admin = log_in("chair")
    ids = [enroll(admin, "ann").id, sign_up("second").id]
    records = [firm_record("retired"), firm_record("ann")]
    _ = publish_roof(admin)
    statuses = simulate(
      only: [],
      () => tasks.map_index(2, i => admin.put("/firms/{ids[i]}", records[i]).status()),
    )
    expect statuses == [200, 409]
  })
}

test "only an ordinary account can be a firm" {
  with_server(() => {
    admin = log_in("chair")
    own_id = anonymous().post("/login", "name=chair&password=chair+password", :form).text_at("id")
    expect admin.put("/firms/{own_id}", firm_record("chair")).status() == 409
    expect admin.put("/firms/nobody", firm_record("nobody")).status() == 404
  })
}

// There are few of each, so that registrations often change hands.
type Holder = ann | bo | cy
type Number = r1 | r2 | r3 | r4
type Days = Int where 1 <= it <= 3
type Step = record(Holder, Number) | publish(Days) | next_day | crash
type Steps = List<Step> where 12 <= it.size <= 30

// `could_bid` has each account that has been a firm while the tender was open, under each of its
// registrations.
data OpenTender { closes_at: Moment, could_bid: List<(Holder, Number)> }

test "no registration can bid on a tender from two accounts, and no other record is refused" (
  steps: Steps,
) {
  set_time_limit(120s)
  with_server(() => {
    admin = log_in("chair")
    paths = Holder.all.map(holder => "/firms/{sign_up(holder.name).id}")
    var register = List<(Holder, Number)>(), tenders = List<OpenTender>()
    for step in steps {
      match step {
        :record(holder, number) => {
          is_anothers = (register + tenders.flat_map(tender => tender.could_bid)).any(
            held => held.0 != holder and held.1 == number
          )
          status = admin.put(paths[Int(holder)], firm_record(number.name)).status()
          expect status == if is_anothers { 409 } else { 200 }
          if status == 200 {
            register.retain(held => held.0 != holder)
            register.push((holder, number))
            for edit tender in tenders { tender.could_bid.push((holder, number)) }
          }
        }
        :publish(days) => {
          open_for = day * days - hour
          _ = publish_roof(admin, open_for)
          tenders.push(OpenTender { closes_at: Clock.now() + open_for, could_bid: register })
        }
        :next_day => {
          wait(day)
          now = Clock.now()
          tenders.retain(tender => now < tender.closes_at)
        }
        :crash => {
          kill()
          start([])
        }
      }
    }

    for (holder, number) in register {
      expect anonymous().get(paths[Int(holder)]).text_at("name") == number.name
    }
  })
}
