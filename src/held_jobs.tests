// Tests of the list of the jobs that a firm holds.
import server/scenarios { anonymous, day, wait }
import ./scene {
  agree_to, committed, enroll, jobs_of, log_in, propose, publish_roof, record_as, result_of,
  retire_account, run_tender, sign_up, with_server,
}
import ./terms { Cents }

with scenarios

test "a firm's jobs come in pages, including one that needs no capacity" {
  with_server(() => {
    admin = log_in("chair")
    ann = enroll(admin, "ann")
    tenders = [0, 100, 200].map(cents => run_tender(admin, [ann], Cents(cents)))
    first = anonymous().get("/firms/{ann.id}/jobs?limit=2")
    last = anonymous().get("/firms/{ann.id}/jobs?limit=2&from={first.text_at("next")}")
    ids = [
      first.text_at("jobs.0.tender"),
      first.text_at("jobs.1.tender"),
      last.text_at("jobs.0.tender"),
    ]
    expect ids.map(id => "/tenders/{id}") == tenders.sorted()
    expect last.int_at("jobs.size") == 1 and last.json_at("next") == "null"
    expect committed(ann) == 300
    expect anonymous().get("/firms/{sign_up("stranger").id}/jobs").status() == 404
  })
}

test "a job is listed once, with both shares, if its partners come to show one registration" {
  with_server(() => {
    admin = log_in("chair")
    (ann, bob, roof) = (enroll(admin, "ann"), enroll(admin, "bob"), publish_roof(admin))
    _ = agree_to(bob, roof, propose(ann, roof, 930_000, [(bob, 50)]))
    wait(day)
    _ = result_of(roof)
    _ = retire_account(admin, ann)
    expect record_as(admin, bob, "ANN").int_at("committed") == 800
    expect jobs_of(ann) == [(roof, 800)] and jobs_of(bob) == [(roof, 800)]
  })
}
