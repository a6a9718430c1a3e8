import server/scenarios { anonymous }
import ./scene { enroll, firm_record, log_in, sign_up, with_server }

with scenarios

test "the administrator records and corrects a firm, and the firm itself can't" {
  with_server(() => {
    admin = log_in("chair")
    ann = enroll(admin, "ann")
    expect anonymous().get("/firms").text_at("firms.0.id") == ann.id

    better = firm_record("ann", experience: 9_000)
    expect ann.client.put("/firms/{ann.id}", better).status() == 403
    expect anonymous().get("/firms/{ann.id}").int_at("experience") == 500
    expect admin.put("/firms/{ann.id}", better).status() == 200
    expect anonymous().get("/firms/{ann.id}").int_at("experience") == 9_000
  })
}

test "a firm has just one account, however its registration is spelled" {
  with_server(() => {
    admin = log_in("chair")
    _ = enroll(admin, "ann")
    path = "/firms/{sign_up("alias").id}"
    expect admin.put(path, firm_record("ann")).text_at("error") == "registration_taken"
    for spelling in ["ann", "A-NN", "ANN ", ""] {
      expect admin.put(path, firm_record("ann").replace("ANN", spelling)).status() == 400
    }

    expect anonymous().get(path).status() == 404
  })
}

test "only an ordinary account can be a firm" {
  with_server(() => {
    admin = log_in("chair")
    own_id = anonymous().post("/login", "name=chair&password=chair+password", :form).text_at("id")
    expect admin.put("/firms/{own_id}", firm_record("chair")).status() == 409
    expect admin.put("/firms/nobody", firm_record("nobody")).status() == 404
  })
}
