import json
import tasks
import server/scenarios { Reply, TestClient, anonymous, as_user, kill, power_loss, start }
import ./scene {
  SentFirm, bid_alone, deadline_of, enroll, is_refused, publish_roof, put_off_to,
  restart_with_admin, retire_account, sign_up, with_server,
}

with scenarios

fn change(client: TestClient, password: Str, new_password: Str) -> Reply {
  body = json.object().put("password", password).put("new_password", new_password)
  client.post("/password", body.finish())
}

// The path is /join or /login.
fn enter(path: Str, name: Str, password: Str) -> Reply {
  anonymous().post(path, json.object().put("name", name).put("password", password).finish())
}

test "a new password ends the account's sessions and keeps its bids, and a refused one does nothing" {
  with_server(() => {
    admin = scene.log_in("chair")
    (bob, roof) = (enroll(admin, "bob"), publish_roof(admin))
    sessions = [bob.client, scene.log_in("bob")]
    id = bid_alone(bob, roof, 950_000).text_at("id")
    expect change(bob.client, "not his password", "a fresh secret").status() == 403
    expect change(bob.client, "bob password", "x").status() == 400
    expect bob.client.post("/password", `{"new_password":"a fresh secret"}`).status() == 400
    expect change(anonymous(), "bob password", "a fresh secret").status() == 401
    for session in sessions { expect session.get("{roof}/bids").status() == 200 }

    changed = change(bob.client, "bob password", "a fresh secret")
    expect changed.status() == 200
    for session in sessions { expect session.get("{roof}/bids").status() == 401 }
    expect as_user("bob").with_login(changed).get("{roof}/bids").text_at("bids.0.id") == id

    kill()
    start([])
    for session in sessions { expect session.get("{roof}/bids").status() == 401 }
    expect enter("/login", "bob", "bob password").status() == 401
    login = enter("/login", "bob", "a fresh secret")
    expect login.status() == 200
    expect login.body.replace(login.text_at("token"), changed.text_at("token")) == changed.body
  })
}

fn new_passwords() -> List<Text> {
  by_size: List<Text> = [
    "",
    "7 chars",
    "8 chars!",
    "é".repeat(7),
    "ab".repeat(2_048),
    "a".repeat(4_097),
  ]
  like_the_name: List<Text> = [
    "Müller-Straße",
    "MÜLLER-STRASSE",
    " müller-straße ",
    "mu\u{308}ller-straße",
    "muller-straße",
    "müller-straße2",
    "müller-straße\u{0}",
  ]

  by_size + like_the_name + ["iloveyou"]
}

test "a new password is refused just if joining would refuse it" {
  with_server(() => {
    (name, password) = (each("Müller-Straße", "müller-straße"), each(new_passwords()))
    joined = enter("/join", name, password)
    if joined.status() == 200 {
      expect change(as_user("müller").with_login(joined), password, password).status() == 200
    } else {
      firm = as_user("müller").with_login(enter("/join", name, "a first secret"))
      refusal = change(firm, "a first secret", password)
      expect is_refused(refusal, joined.status(), joined.text_at("error"))
      expect enter("/login", name, "a first secret").status() == 200
      expect firm.post("/logout", "").status() == 204
    }
  })
}

test "the administrator changes their own password for good, and nobody else's" {
  with_server(() => {
    (admin, bob) = (scene.log_in("chair"), sign_up("bob"))
    as_bob = "name=bob&id={bob.id}&new_password=a+fresh+secret"
    expect admin.post("/password", "{as_bob}&password=bob+password", :form).status() == 403
    expect admin.post("/password", "{as_bob}&password=chair+password", :form).text_at("name")
      == "chair"
    expect enter("/login", "bob", "bob password").status() == 200
    expect bob.client.post("/logout", "").status() == 204

    // ADMIN_PASSWORD is still the old one.
    kill()
    start([])
    expect enter("/login", "chair", "chair password").status() == 401
    _ = publish_roof(as_user("chair").with_login(enter("/login", "chair", "a fresh secret")))
  })
}

test "of two changes at once, one is taken, and a login that races them keeps no session" {
  with_server(() => {
    roof = publish_roof(scene.log_in("chair"))
    sessions = [sign_up("bob").client, scene.log_in("bob")]
    replies = simulate(only: [], () => tasks.map_index(3, i => {
      if i == 2 { return enter("/login", "bob", "bob password") }
      change(sessions[i], "bob password", "fresh secret {i}")
    }))

    expect replies[..2].count(reply => reply.status() == 200) == 1
    for i, reply in replies[..2] {
      expect (enter("/login", "bob", "fresh secret {i}").status() == 200) == (reply.status() == 200)
    }

    if replies[2].status() == 200 {
      expect as_user("bob").with_login(replies[2]).get("{roof}/bids").status() == 401
    }
  })
}

test "a start that adds an administrator shuts the earlier one out, and what it recorded stands" {
  with_server(() => {
    owner = scene.log_in("chair")
    (ann, roof) = (enroll(owner, "ann"), publish_roof(owner))
    thief = as_user("chair").with_login(change(owner, "chair password", "a stolen one"))

    restart_with_admin("chair2")
    admin = scene.log_in("chair2")
    expect bid_alone(ann, roof, 950_000).status() == 201
    for name in ["chair2", "chair", "ann", ""] {
      restart_with_admin(name)
      for session in [owner, thief] { expect retire_account(session, ann).status() == 401 }
      expect enter("/login", "chair", "chair password").status() == 401
      expect is_refused(enter("/login", "chair", "a stolen one"), 403, "shut_out")
      expect retire_account(scene.log_in("ann"), ann).status() == 403
      expect put_off_to(admin, roof, deadline_of(roof) + 1h).status() == 200
    }
  })
}

// There are few, so that a start often names someone who's there already.
type Person = chair | deputy | ann | bo

type Step = start(Person?) | join(Person) | log_in(Person) | renew_password(Person) | power_loss

type Steps = List<Step> where 4 <= it.size <= 16

test "only the administrator who was added last can act as one, and nobody else is shut out" (
  steps: Steps,
) {
  set_time_limit(120s)
  with_server(() => {
    var admins: List<Person> = [:chair], others = List<Person>()
    var sessions: List<(Person, TestClient)> = [(:chair, scene.log_in("chair"))]
    for step in steps {
      match step {
        :start(none) => restart_with_admin("")
        :start(some(person)) => {
          restart_with_admin(person.name)
          if not (admins + others).has(person) { admins.push(person) }
        }
        :join(person) => if not (admins + others).has(person) {
          sessions.push((person, sign_up(person.name).client))
          others.push(person)
        }
        :log_in(person) => {
          login = enter("/login", person.name, "{person.name} password")
          expect (login.status() == 200) == (admins.last() == some(person) or others.has(person))
          if login.status() == 200 {
            sessions.push((person, as_user(person.name).with_login(login)))
          }
        }
        :renew_password(person) => if sessions.last_where(held => held.0 == person) is some(held) {
          renewed = change(held.1, "{person.name} password", "{person.name} password")
          if renewed.status() == 200 {
            sessions.retain(each => each.0 != person)
            sessions.push((person, as_user(person.name).with_login(renewed)))
          }
        }
        :power_loss => {
          power_loss()
          start([])
        }
      }

      // Only an administrator gets as far as looking for the firm.
      for (person, session) in sessions {
        is_admin = admins.last() == some(person)
        status = if is_admin { 404 } else if others.has(person) { 403 } else { 401 }
        expect session.put("/firms/nobody/retirement", "").status() == status
      }
    }
  })
}

// This runs many times, each with a different crash, power loss, full disk or failed sync.
test "whatever fails while an administrator is added, there's just one afterward" {
  with_server(() => {
    simulate(() => restart_with_admin("deputy"))

    power_loss()
    restart_with_admin("")
    names = ["chair", "deputy"]
    expect names.count(name => enter("/login", name, "{name} password").status() == 200) == 1
  })
}

test "an administrator who was shut out keeps their name, and can't become a firm" {
  with_server(() => {
    id = enter("/login", "chair", "chair password").text_at("id")
    restart_with_admin("chair2")
    body = json.encode(SentFirm { name: "A firm", registration: "R1001" })
    expect is_refused(scene.log_in("chair2").put("/firms/{id}", body), 409, "is_administrator")
    expect enter("/join", "chair", "a fresh secret").status() == 409
    expect enter("/login", "chair", "a wrong password").status() == 401
    expect is_refused(enter("/login", "chair", "chair password"), 403, "shut_out")
  })
}
