// Helpers for the tests that run the real server on a simulated network, disk and clock.
import json
import time
import server/scenarios { Reply, TestClient, anonymous, as_user, day }
import ./main
import ./terms { Cents, Terms }

pub fn with_server(scene: fn()) {
  scenarios.run(main.main, settings: ["ADMIN_NAME=chair", "ADMIN_PASSWORD=chair password"], scene)
}

pub fn log_in(name: Str) -> TestClient {
  as_user(name)
    .with_login(anonymous().post("/login", "name={name}&password={name}+password", :form))
}

// Starts the server again, with this ADMIN_NAME and the password that `log_in` would send.
pub fn restart_with_admin(name: Str) {
  scenarios.start(["ADMIN_NAME={name}", "ADMIN_PASSWORD={name} password"])
}

// The body of `PUT /firms/:id`. By default, a firm has room for one roof and not for two.
pub data SentFirm {
  name: Text,
  registration: Text,
  experience: Int = 900,
  capacity: Int = 1_000,
  all_accounts: Bool? = none,
}

pub SentFirm is json.Json

// `record` is what it was enrolled with, or would be by default. Start an edit from that, so that
// only the fields that the test names can change.
pub data Account { id: Text, client: TestClient, record: SentFirm }

pub fn sign_up(name: Str) -> Account {
  joined = anonymous().post("/join", "name={name}&password={name}+password", :form)
  Account {
    id: joined.text_at("id"),
    client: as_user(name).with_login(joined),
    record: SentFirm { name, registration: name.upper_ascii() },
  }
}

// Signs an account up, and has the administrator record it. Unless it's given a registration,
// "ann" gets "ANN".
pub fn enroll(
  admin: TestClient,
  name: Str,
  registration: Str? = none,
  experience: Int? = none,
  capacity: Int? = none,
) -> Account {
  var account = sign_up(name)
  if registration is some(given) { account.record.registration = given }
  if experience is some(given) { account.record.experience = given }
  if capacity is some(given) { account.record.capacity = given }
  expect send_record(admin, account, account.record).status() == 200
  account
}

pub fn send_record(admin: TestClient, account: Account, sent: SentFirm) -> Reply {
  admin.put("/firms/{account.id}", json.encode(sent))
}

// Sends the account's record under this registration, which is a correction if it had another.
pub fn record_as(
  admin: TestClient,
  account: Account,
  registration: Str,
  all_accounts: Bool? = none,
) -> Reply {
  send_record(admin, account, SentFirm { ..account.record, registration, all_accounts })
}

pub fn record_of(account: Account) -> Reply { anonymous().get("/firms/{account.id}") }

pub fn is_refused(reply: Reply, status: Int, code: Str) -> Bool {
  reply.status() == status and reply.text_at("error") == code
}

pub fn retire_account(admin: TestClient, account: Account) -> Reply {
  admin.put("/firms/{account.id}/retirement", "")
}

// With these terms, every target is from 980,000 to 1,020,000, and every floor is from 862,400 to
// 897,600. So a bid from 897,600 to 980,000 is always in between.
pub fn roof_terms(closes_at: Moment) -> Terms {
  Terms {
    title: "A new roof",
    estimate: 1_000_000,
    min_experience: 500,
    min_capacity: 800,
    closes_at,
  }
}

// Publishes a tender for a roof, and returns its path.
pub fn publish_roof(
  admin: TestClient,
  open_for: Duration = day,
  min_capacity: Cents = 800,
) -> Text {
  terms = Terms { ..roof_terms(Clock.now() + open_for), min_capacity }
  id = admin.post("/tenders", json.encode(terms)).text_at("id")
  "/tenders/{id}"
}

pub fn put_off_to(client: TestClient, tender: Str, closes_at: Moment) -> Reply {
  client.put("{tender}/deadline", json.object().put("closes_at", closes_at).finish())
}

pub fn time_at(reply: Reply, path: Str) -> Moment {
  time.parse(reply.text_at(path)) else panic("the server writes RFC 3339")
}

pub fn deadline_of(tender: Str) -> Moment { time_at(anonymous().get(tender), "closes_at") }

pub fn wait_until(moment: Moment) { scenarios.wait(moment - Clock.now()) }

pub fn bid_alone(firm: Account, tender: Str, amount: Int, picks: [Int] = [1, 2]) -> Reply {
  firm.client.post(
    "{tender}/bids",
    json.object().put("amount", amount).put("picks", picks).finish(),
  )
}

// Each partner comes with its share.
pub fn propose(
  lead: Account,
  tender: Str,
  amount: Int,
  partners: [(Account, Int)],
  picks: [Int] = [1, 2],
) -> Reply {
  listed = partners.map(((partner, share)) => NewPartner { firm: partner.id, share })
  body = json.object().put("amount", amount).put("picks", picks).put("partners", listed)
  lead.client.post("{tender}/bids", body.finish())
}

data NewPartner is json.Json { firm: Text, share: Int }

pub fn agree_to(partner: Account, tender: Str, proposal: Reply) -> Reply {
  partner.client.put("{tender}/bids/{proposal.text_at("id")}/agreement", "")
}

// Gives the server a moment to close a tender whose time has come.
pub fn result_of(tender: Str) -> Reply {
  expect scenarios.becomes_true(2s, () => anonymous().get("{tender}/result").status() == 200)
  anonymous().get("{tender}/result")
}

pub fn verdicts(tender: Str) -> List<Text> {
  result = result_of(tender)
  List.filled_by(result.int_at("bids.size"), i => result.text_at("bids.{i}.verdict"))
}

// Runs a tender on which these firms each bid alone, from the cheapest up, and returns its path.
pub fn run_tender(admin: TestClient, firms: [Account], min_capacity: Cents = 800) -> Text {
  tender = publish_roof(admin, 1s, min_capacity)
  for at, firm in firms {
    expect bid_alone(firm, tender, 920_000 + 10_000 * at).status() == 201
  }

  scenarios.wait(1s)
  _ = result_of(tender)
  tender
}

pub fn committed(firm: Account) -> Int { record_of(firm).int_at("committed") }

// The path of each tender whose job the firm holds, with what it has committed to that job.
pub fn jobs_of(firm: Account) -> List<(Text, Int)> {
  page = anonymous().get("/firms/{firm.id}/jobs")
  List.filled_by(page.int_at("jobs.size"), i => {
    ("/tenders/{page.text_at("jobs.{i}.tender")}", page.int_at("jobs.{i}.committed"))
  })
}

// The ids of a result's bids, in its order.
pub fn bid_ids(tender: Str) -> List<Text> {
  result = result_of(tender)
  List.filled_by(result.int_at("bids.size"), i => result.text_at("bids.{i}.id"))
}

pub fn award_at(tender: Str) -> Reply { anonymous().get("{tender}/award") }

// Each entry's bid and event.
pub fn history_of(tender: Str) -> List<(Text, Text)> {
  award = award_at(tender)
  List.filled_by(award.int_at("history.size"), i => {
    (award.text_at("history.{i}.bid"), award.text_at("history.{i}.event"))
  })
}

pub fn complete_bid(admin: TestClient, tender: Str, bid: Str) -> Reply {
  admin.post("{tender}/award/completion", json.object().put("bid", bid).finish())
}

pub fn forfeit_bid(admin: TestClient, tender: Str, bid: Str, reason: Str = "won't sign") -> Reply {
  admin.post("{tender}/award/forfeit", json.object().put("bid", bid).put("reason", reason).finish())
}
