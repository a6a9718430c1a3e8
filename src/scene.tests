// Helpers for the tests that run the real server on a simulated network, disk and clock.
import json
import server/scenarios { Reply, TestClient, anonymous, as_user, day }
import ./main
import ./terms { Terms }

pub fn with_server(scene: fn()) {
  scenarios.run(main.main, settings: ["ADMIN_NAME=chair", "ADMIN_PASSWORD=chair password"], scene)
}

pub fn log_in(name: Str) -> TestClient {
  as_user(name)
    .with_login(anonymous().post("/login", "name={name}&password={name}+password", :form))
}

pub fn sign_up(name: Str) -> TestClient {
  as_user(name).with_login(anonymous().post("/join", "name={name}&password={name}+password", :form))
}

// With these terms, every target is from 980,000 to 1,020,000, and every floor is from 862,400 to
// 897,600. So a bid from 897,600 to 980,000 is always in between.
pub fn roof_terms(closes_at: Moment) -> Terms {
  Terms {
    title: "A new roof",
    estimate: 1_000_000,
    min_experience: 500,
    min_capacity: 800,
    closes_at,
  }
}

// Publishes a tender for a roof, and returns its path.
pub fn publish(admin: TestClient, open_for: Duration = day) -> Text {
  id = admin.post("/tenders", json.encode(roof_terms(Clock.now() + open_for))).text_at("id")
  "/tenders/{id}"
}
