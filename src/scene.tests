// Helpers for the tests that run the real server on a simulated network, disk and clock.
import json
import server/scenarios { Reply, TestClient, anonymous, as_user, day }
import ./main
import ./terms { Terms }

pub fn with_server(scene: fn()) {
  scenarios.run(main.main, settings: ["ADMIN_NAME=chair", "ADMIN_PASSWORD=chair password"], scene)
}

pub fn log_in(name: Str) -> TestClient {
  as_user(name)
    .with_login(anonymous().post("/login", "name={name}&password={name}+password", :form))
}

pub data Account { id: Text, client: TestClient }

pub fn sign_up(name: Str) -> Account {
  joined = anonymous().post("/join", "name={name}&password={name}+password", :form)
  Account { id: joined.text_at("id"), client: as_user(name).with_login(joined) }
}

// By default, a firm has just what the roof asks for.
pub fn firm_record(name: Str, experience: Int = 500, capacity: Int = 800) -> Text {
  json.object()
    .put("name", name)
    .put("registration", name.upper_ascii())
    .put("experience", experience)
    .put("capacity", capacity)
    .finish()
}

// Signs a firm up, and has the administrator record it.
pub fn enroll(admin: TestClient, name: Str, experience: Int = 500, capacity: Int = 800) -> Account {
  account = sign_up(name)
  expect admin.put("/firms/{account.id}", firm_record(name, experience, capacity)).status() == 200
  account
}

pub fn retire_account(admin: TestClient, account: Account) -> Reply {
  admin.put("/firms/{account.id}/retirement", "")
}

// With these terms, every target is from 980,000 to 1,020,000, and every floor is from 862,400 to
// 897,600. So a bid from 897,600 to 980,000 is always in between.
pub fn roof_terms(closes_at: Moment) -> Terms {
  Terms {
    title: "A new roof",
    estimate: 1_000_000,
    min_experience: 500,
    min_capacity: 800,
    closes_at,
  }
}

// Publishes a tender for a roof, and returns its path.
pub fn publish_roof(admin: TestClient, open_for: Duration = day) -> Text {
  id = admin.post("/tenders", json.encode(roof_terms(Clock.now() + open_for))).text_at("id")
  "/tenders/{id}"
}

pub fn bid_alone(firm: Account, tender: Str, amount: Int, picks: [Int] = [1, 2]) -> Reply {
  firm.client.post(
    "{tender}/bids",
    json.object().put("amount", amount).put("picks", picks).finish(),
  )
}

// Each partner comes with its share.
pub fn propose(
  lead: Account,
  tender: Str,
  amount: Int,
  partners: [(Account, Int)],
  picks: [Int] = [1, 2],
) -> Reply {
  listed = partners.map(((partner, share)) => NewPartner { firm: partner.id, share })
  body = json.object().put("amount", amount).put("picks", picks).put("partners", listed)
  lead.client.post("{tender}/bids", body.finish())
}

data NewPartner is json.Json { firm: Text, share: Int }

pub fn agree_to(partner: Account, tender: Str, proposal: Reply) -> Reply {
  partner.client.put("{tender}/bids/{proposal.text_at("id")}/agreement", "")
}

// Gives the server a moment to close a tender whose time has come.
pub fn result_of(tender: Str) -> Reply {
  expect scenarios.becomes_true(2s, () => anonymous().get("{tender}/result").status() == 200)
  anonymous().get("{tender}/result")
}
