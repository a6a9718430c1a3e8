import json
import tasks
import server/scenarios { Reply, TestClient, anonymous, as_user, kill, start }
import ./scene {
  bid_alone, deadline_of, enroll, publish_roof, put_off_to, restart_with_admin, retire_account,
  sign_up, with_server,
}

with scenarios

fn change(client: TestClient, password: Str, new_password: Str) -> Reply {
  body = json.object().put("password", password).put("new_password", new_password)
  client.post("/password", body.finish())
}

// The path is /join or /login.
fn enter(path: Str, name: Str, password: Str) -> Reply {
  anonymous().post(path, json.object().put("name", name).put("password", password).finish())
}

test "a new password ends the account's sessions and keeps its bids, and a refused one does nothing" {
  with_server(() => {
    admin = scene.log_in("chair")
    (bob, roof) = (enroll(admin, "bob"), publish_roof(admin))
    sessions = [bob.client, scene.log_in("bob")]
    id = bid_alone(bob, roof, 950_000).text_at("id")
    expect change(bob.client, "not his password", "a fresh secret").status() == 403
    expect change(bob.client, "bob password", "x").status() == 400
    expect bob.client.post("/password", `{"new_password":"a fresh secret"}`).status() == 400
    expect change(anonymous(), "bob password", "a fresh secret").status() == 401
    for session in sessions { expect session.get("{roof}/bids").status() == 200 }

    changed = change(bob.client, "bob password", "a fresh secret")
    expect changed.status() == 200
    for session in sessions { expect session.get("{roof}/bids").status() == 401 }
    expect as_user("bob").with_login(changed).get("{roof}/bids").text_at("bids.0.id") == id

    kill()
    start([])
    for session in sessions { expect session.get("{roof}/bids").status() == 401 }
    expect enter("/login", "bob", "bob password").status() == 401
    login = enter("/login", "bob", "a fresh secret")
    expect login.status() == 200
    expect login.body.replace(login.text_at("token"), changed.text_at("token")) == changed.body
  })
}

fn new_passwords() -> List<Text> {
  by_size: List<Text> = [
    "",
    "7 chars",
    "8 chars!",
    "é".repeat(7),
    "ab".repeat(2_048),
    "a".repeat(4_097),
  ]
  like_the_name: List<Text> = [
    "Müller-Straße",
    "MÜLLER-STRASSE",
    " müller-straße ",
    "mu\u{308}ller-straße",
    "muller-straße",
    "müller-straße2",
    "müller-straße\u{0}",
  ]

  by_size + like_the_name + ["iloveyou"]
}

test "a new password is refused just if joining would refuse it" {
  with_server(() => {
    (name, password) = (each("Müller-Straße", "müller-straße"), each(new_passwords()))
    joined = enter("/join", name, password)
    if joined.status() == 200 {
      expect change(as_user("müller").with_login(joined), password, password).status() == 200
    } else {
      firm = as_user("müller").with_login(enter("/join", name, "a first secret"))
      refusal = change(firm, "a first secret", password)
      expect refusal.status() == joined.status()
      expect refusal.text_at("error") == joined.text_at("error")
      expect enter("/login", name, "a first secret").status() == 200
      expect firm.post("/logout", "").status() == 204
    }
  })
}

test "the administrator changes their own password for good, and nobody else's" {
  with_server(() => {
    (admin, bob) = (scene.log_in("chair"), sign_up("bob"))
    as_bob = "name=bob&id={bob.id}&new_password=a+fresh+secret"
    expect admin.post("/password", "{as_bob}&password=bob+password", :form).status() == 403
    expect admin.post("/password", "{as_bob}&password=chair+password", :form).text_at("name")
      == "chair"
    expect enter("/login", "bob", "bob password").status() == 200
    expect bob.client.post("/logout", "").status() == 204

    // ADMIN_PASSWORD is still the old one.
    kill()
    start([])
    expect enter("/login", "chair", "chair password").status() == 401
    _ = publish_roof(as_user("chair").with_login(enter("/login", "chair", "a fresh secret")))
  })
}

test "of two changes at once, one is taken, and a login that races them keeps no session" {
  with_server(() => {
    roof = publish_roof(scene.log_in("chair"))
    sessions = [sign_up("bob").client, scene.log_in("bob")]
    replies = simulate(only: [], () => tasks.map_index(3, i => {
      if i == 2 { return enter("/login", "bob", "bob password") }
      change(sessions[i], "bob password", "fresh secret {i}")
    }))

    expect replies[..2].count(reply => reply.status() == 200) == 1
    for i, reply in replies[..2] {
      expect (enter("/login", "bob", "fresh secret {i}").status() == 200) == (reply.status() == 200)
    }

    if replies[2].status() == 200 {
      expect as_user("bob").with_login(replies[2]).get("{roof}/bids").status() == 401
    }
  })
}

test "a start that adds an administrator shuts the earlier one out, and what it recorded stands" {
  with_server(() => {
    owner = scene.log_in("chair")
    (ann, roof) = (enroll(owner, "ann"), publish_roof(owner))
    thief = as_user("chair").with_login(change(owner, "chair password", "a stolen one"))

    restart_with_admin("chair2")
    admin = scene.log_in("chair2")
    expect bid_alone(ann, roof, 950_000).status() == 201
    for name in ["chair2", "chair", "ann", ""] {
      restart_with_admin(name)
      for session in [owner, thief] { expect retire_account(session, ann).status() == 401 }
      expect enter("/login", "chair", "chair password").status() == 401
      expect enter("/login", "chair", "a stolen one").text_at("error") == "shut_out"
      expect retire_account(scene.log_in("ann"), ann).status() == 403
      expect put_off_to(admin, roof, deadline_of(roof) + 1h).status() == 200
    }
  })
}
