import json
import server/scenarios { anonymous }
import ./scene {
  SentFirm, enroll, is_refused, log_in, record_as, record_of, send_record, sign_up, with_server,
}

with scenarios

test "the administrator records and corrects a firm, and the firm itself can't" {
  with_server(() => {
    admin = log_in("chair")
    ann = enroll(admin, "ann")
    expect anonymous().get("/firms").text_at("firms.0.id") == ann.id

    better = SentFirm { ..ann.record, experience: 9_000 }
    expect send_record(ann.client, ann, better).status() == 403
    expect record_of(ann).int_at("experience") == 900
    expect send_record(admin, ann, better).status() == 200
    expect record_of(ann).int_at("experience") == 9_000
  })
}

test "a firm has just one account, however its registration is spelled" {
  with_server(() => {
    admin = log_in("chair")
    _ = enroll(admin, "ann")
    alias = sign_up("alias")
    expect is_refused(record_as(admin, alias, "ANN"), 409, "registration_taken")
    for spelling in ["ann", "A-NN", "ANN ", ""] {
      expect record_as(admin, alias, spelling).status() == 400
    }

    expect record_of(alias).status() == 404
  })
}

test "only an ordinary account can be a firm" {
  with_server(() => {
    admin = log_in("chair")
    own_id = anonymous().post("/login", "name=chair&password=chair+password", :form).text_at("id")
    body = json.encode(SentFirm { name: "A firm", registration: "R1001" })
    expect admin.put("/firms/{own_id}", body).status() == 409
    expect admin.put("/firms/nobody", body).status() == 404
  })
}
