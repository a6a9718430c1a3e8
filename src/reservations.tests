// Tests of the wait before a registration can pass to another account.
import tasks
import server/scenarios { day, hour, kill, start, wait }
import ./scene {
  agree_to, bid_alone, deadline_of, enroll, is_refused, log_in, propose, publish_roof, put_off_to,
  record_as, result_of, retire_account, sign_up, verdicts, wait_until, with_server,
}

with scenarios

test "a registration moves to another account once the tenders that it could bid on have ended" {
  with_server(() => {
    admin = log_in("chair")
    (ann, second) = (enroll(admin, "ann"), sign_up("second"))
    _ = publish_roof(admin)
    given_up = if each(true, false) {
      retire_account(admin, ann)
    } else {
      record_as(admin, ann, "MADEUP")
    }

    expect given_up.status() == 200
    _ = publish_roof(admin, open_for: day * 7)  // Her old account can't bid on this one as ANN.

    wait(day - 1s)
    expect is_refused(record_as(admin, second, "ANN"), 409, "registration_reserved")
    wait(1s)
    expect record_as(admin, second, "ANN").status() == 200
  })
}

test "putting a tender off keeps a registration reserved, if it was open when that was given up" {
  with_server(() => {
    admin = log_in("chair")
    (ann, second) = (enroll(admin, "ann"), sign_up("second"))
    (roof, _) = (publish_roof(admin), publish_roof(admin, open_for: day * 2))
    if each(true, false) { expect bid_alone(ann, roof, 950_000).status() == 201 }
    given_up = if each(true, false) {
      retire_account(admin, ann)
    } else {
      record_as(admin, ann, "MADEUP")
    }

    // Her old account can't bid on the gate as ANN, so that makes no difference.
    expect given_up.status() == 200
    (gate, last) = (publish_roof(admin, open_for: hour), deadline_of(roof) + day * 3)
    for (tender, closes_at) in [(gate, last + day), (roof, last - day), (roof, last)] {
      expect put_off_to(admin, tender, closes_at).status() == 200
    }

    kill()
    start([])
    wait_until(last - 1s)
    expect is_refused(record_as(admin, second, "ANN"), 409, "registration_reserved")
    wait(1s)
    expect record_as(admin, second, "ANN").status() == 200
  })
}

test "a registration stays reserved when it's given up just as a tender is put off" {
  with_server(() => {
    admin = log_in("chair")
    (ann, second, roof) = (enroll(admin, "ann"), sign_up("second"), publish_roof(admin, 5s))
    first = deadline_of(roof)
    statuses = simulate(only: [], () => tasks.map_index(2, i => match i {
      0 => retire_account(admin, ann).status()
      else => put_off_to(admin, roof, first + day).status()
    }))

    expect statuses == [200, 200]
    wait(5s)
    expect record_as(admin, second, "ANN").status() == 409
  })
}

test "a registration can't slip to another account at the moment when it's given up" {
  with_server(() => {
    admin = log_in("chair")
    (ann, second) = (enroll(admin, "ann"), sign_up("second"))
    is_corrected = each(true, false)
    _ = publish_roof(admin)
    statuses = simulate(only: [], () => tasks.map_index(2, i => match i {
      0 if is_corrected => record_as(admin, ann, "MADEUP").status()
      0 => retire_account(admin, ann).status()
      else => record_as(admin, second, "ANN").status()
    }))

    expect statuses == [200, 409]
  })
}

test "a firm that has bid alone can't win in a partnership from a second account" {
  with_server(() => {
    admin = log_in("chair")
    (ann, bo, roof) = (enroll(admin, "ann"), enroll(admin, "bo"), publish_roof(admin))
    alone = bid_alone(ann, roof, 910_000)

    // Ann says that she has lost her password, so the administrator tries to move her registration.
    second = sign_up("second")
    expect record_as(admin, ann, "MADEUP").status() == 200
    _ = record_as(admin, second, "ANN")
    together = propose(second, roof, 900_000, [(bo, 50)])
    if together.status() == 201 { _ = agree_to(bo, roof, together) }

    wait(day)
    expect verdicts(roof) == ["won"]
    expect result_of(roof).text_at("winner") == alone.text_at("id")
  })
}
