// Runs generated actions on the server and on a plain list of bids, and compares the two. The model
// is written from README.md and NOTES.md, and calls none of the server's code.
import json
import server/scenarios { Reply, TestClient, day, kill, start, wait }
import ./scene {
  Account, SentFirm, deadline_of, enroll, log_in, propose, publish_roof, put_off_to, result_of,
  retire_account, send_record, time_at, wait_until, with_server,
}

with scenarios

// There are few of each, so that bids often tie, clash and share a firm.
type Member = ann | bo | cy | di
type Site = roof | gate
type Position = Int where 0 <= it <= 3
type Shift = Int where -1 <= it <= 2
type FirstSlot = Int where 1 <= it <= 15

// `near_floor` and `near_ceiling` can fall on either side, depending on the draw.
table Offer    | amount: Int {
  too_low      | 800_000
  near_floor   | 880_000
  fair         | 900_000
  near_ceiling | 1_000_000
}

table Standing | experience: Int | capacity: Int {
  able         | 500             | 800
  novice       | 250             | 800
  busy         | 500             | 320
}

data NewBid { lead: Member, partner: Member?, site: Site, offer: Offer, slot: FirstSlot }

type Action =
  | seal(NewBid)
  | seal_together(NewBid)  // and the partner agrees at once
  | agree(Member, Position)
  | withdraw(Member, Position)
  | record(Member, Standing)
  | retire(Member)
  // which retires it, and gives it the registration that `to` began with
  | correct(Member, to: Member)
  | put_off(Site, Shift)
  | crash

type Actions = List<Action> where it.size <= 32

data ModelBid { id: Text, sent: NewBid, sealed_at: Text, is_agreed: Bool }

fn NewBid.picks(self) -> List<Int> { [@slot, @slot % 15 + 1] }

fn NewBid.shares(self) -> List<(Member, Int)> {
  if @partner is some(partner) { [(@lead, 60), (partner, 40)] } else { [(@lead, 100)] }
}

fn NewBid.names(self, member: Member) -> Bool { @lead == member or @partner == some(member) }

type World {
  admin: TestClient,
  accounts: List<Account>,
  paths: List<Text>,
  published: List<Moment>,  // each site's first closing time
  deadlines: List<Moment>,
  standings: List<Standing>,
  registrations: List<Member>,
  committed: List<Int>,  // by registration
  retired: List<Member> = [],
  bids: List<ModelBid> = [],  // in the order in which they were sealed
}

fn World.new() -> World {
  admin = log_in("chair")
  paths = Site.all.map(site => publish_roof(admin, day + 1s * Int(site)))
  published = paths.map(path => deadline_of(path))
  World {
    admin,
    accounts: Member.all.map(member => enroll(admin, member.name, experience: 500, capacity: 800)),
    paths,
    published,
    deadlines: published,
    standings: Member.all.map(_ => Standing.able),
    registrations: Member.all.map(member => member),
    committed: Member.all.map(_ => 0),
  }
}

fn World.path_of(self, bid: ModelBid) -> Text { "{@paths[Int(bid.sent.site)]}/bids/{bid.id}" }

fn World.registration_of(self, member: Member) -> Member { @registrations[Int(member)] }

fn World.capacity(self, member: Member) -> Int {
  active = Member.all.first_where(
    each => not @retired.has(each) and @registration_of(each) == @registration_of(member)
  )
  @standings[Int(active else member)].capacity
}

// The share of the bid that's held by the accounts which show this member's registration.
fn World.share_in(self, sent: NewBid, member: Member) -> Int {
  sent.shares()
    .filter(held => @registration_of(held.0) == @registration_of(member))
    .sum(held => held.1)
}

// Returns whether the bid was taken.
fn World.seal(edit self, sent: NewBid) -> Bool {
  partners = sent.shares()[1..].map(((member, share)) => (@accounts[Int(member)], share))
  (lead, path) = (@accounts[Int(sent.lead)], @paths[Int(sent.site)])
  reply = propose(lead, path, sent.offer.amount, partners, sent.picks())
  has_sent_one = @bids.any(bid => {
    (bid.sent.lead, bid.sent.site) == (sent.lead, sent.site)
      and (bid.sent.partner is none) == (sent.partner is none)
  })

  status = if @retired.has(sent.lead) {
    403
  } else if sent.partner is some(partner) and (partner == sent.lead or @retired.has(partner)) {
    400
  } else if has_sent_one {
    409
  } else {
    201
  }

  expect reply.status() == status
  if status != 201 { return false }
  (id, sealed_at) = (reply.text_at("id"), reply.text_at("sealed_at"))
  @bids.push(ModelBid { id, sent, sealed_at, is_agreed: sent.partner is none })
  true
}

fn World.agree(edit self, member: Member, at: Int) {
  bid = @bids.get(at) else return
  reply = @accounts[Int(member)].client.put("{@path_of(bid)}/agreement", "")
  status = if not bid.sent.names(member) { 404 } else if @retired.has(member) { 403 } else { 200 }
  expect reply.status() == status
  if status == 200 and bid.sent.partner == some(member) { @bids[at].is_agreed = true }
}

// Returns the reply's status.
fn World.send(self, member: Member, registration: Member, standing: Standing) -> Int {
  sent = SentFirm {
    name: member.name,
    registration: registration.name.upper_ascii(),
    experience: standing.experience,
    capacity: standing.capacity,
    all_accounts: false,
  }

  send_record(@admin, @accounts[Int(member)], sent).status()
}

fn World.perform(edit self, action: Action) {
  match action {
    :seal(sent) => _ = @seal(sent)
    :seal_together(sent) => if @seal(sent) { @agree(sent.partner else sent.lead, @bids.size - 1) }
    :agree(member, at) => @agree(member, at)
    :withdraw(member, at) => if @bids.get(at) is some(bid) {
      status = @accounts[Int(member)].client.delete(@path_of(bid)).status()
      expect status == if bid.sent.names(member) { 204 } else { 404 }
      if status == 204 { @bids.remove(at) }
    }
    :record(member, standing) => {
      status = @send(member, @registration_of(member), standing)
      is_frozen = @retired.has(member) and standing != @standings[Int(member)]
      expect status == if is_frozen { 409 } else { 200 }
      if status == 200 { @standings[Int(member)] = standing }
    }
    :retire(member) => {
      expect retire_account(@admin, @accounts[Int(member)]).status() == 200
      @retired.push(member)
    }
    :correct(member, to) => {
      @perform(:retire(member))
      expect @send(member, to, @standings[Int(member)]) == 200
      @registrations[Int(member)] = to
    }
    :put_off(site, shift) => {
      asked = @deadlines[Int(site)] + 2s * shift  // So the two sites never tie.
      expect put_off_to(@admin, @paths[Int(site)], asked).status()
        == if shift < 0 { 400 } else { 200 }
      if shift > 0 { @deadlines[Int(site)] = asked }
    }
    :crash => {
      kill()
      start([])
    }
  }
}

fn World.check_lists(self, site: Site) {
  for member in Member.all {
    listed = @accounts[Int(member)].client.get("{@paths[Int(site)]}/bids")
    own = @bids.filter(bid => bid.sent.site == site and bid.sent.names(member))
    expect listed.int_at("bids.size") == own.size and own.all(bid => listed.contains(bid.id))
  }
}

// Checks that the result shows this bid, at this position, as it was sent.
fn World.check_shown(self, result: Reply, at: Int, bid: ModelBid) {
  expect result.text_at("bids.{at}.id") == bid.id
  expect result.int_at("bids.{at}.amount") == bid.sent.offer.amount
  expect result.json_at("bids.{at}.picks") == json.encode(bid.sent.picks())
  expect result.text_at("bids.{at}.sealed_at") == bid.sealed_at
  expect result.int_at("bids.{at}.parties.size") == bid.sent.shares().size
  for i, (member, share) in bid.sent.shares() {
    (party, standing) = ("bids.{at}.parties.{i}", @standings[Int(member)])
    expect result.text_at("{party}.firm") == @accounts[Int(member)].id
    expect result.text_at("{party}.name") == member.name
    expect ["share", "experience", "capacity"].map(field => result.int_at("{party}.{field}"))
      == [share, standing.experience, @capacity(member)]
    expect result.int_at("{party}.committed") == @committed[Int(@registration_of(member))]
  }
}

fn World.is_doubled(self, bid: ModelBid, bids: [ModelBid]) -> Bool {
  bids.any(other => {
    other.id != bid.id and bid.sent.shares().any(held => @share_in(other.sent, held.0) > 0)
  })
}

// The verdict on a bid that's examined. Both tenders ask for experience of 500 and capacity of 800.
fn World.examine(self, sent: NewBid) -> Str {
  records = sent.shares().map(((member, share)) => (@standings[Int(member)], share))
  if records.any(((standing, share)) => standing.experience < 5 * share) {
    return "lacks_experience"
  }

  for (member, _) in sent.shares() {
    free = @capacity(member) - @committed[Int(@registration_of(member))]
    if free < 8 * @share_in(sent, member) { return "lacks_capacity" }
  }

  "won"
}

// The sites have to be checked in the order in which they close.
fn World.check_result(edit self, site: Site) {
  wait_until(@deadlines[Int(site)] - 100ms)
  shown = @admin.get(@paths[Int(site)])
  expect shown.text_at("status") == "open"
  expect time_at(shown, "original_closes_at") == @published[Int(site)]

  result = result_of(@paths[Int(site)])
  expect time_at(result, "terms.closes_at") == @deadlines[Int(site)]
  bids = @bids
    .filter(bid => bid.sent.site == site and bid.is_agreed)
    .sorted_by(bid => bid.sent.offer.amount)
  picks = bids.filter(bid => not @is_doubled(bid, bids)).flat_map(bid => bid.sent.picks())
  slots = List.filled_by(15, i => i + 1).sorted_by(slot => -picks.count(pick => pick == slot))
  target = slots[..4].sum(slot => result.int_at("prices.{slot - 1}")) / 4
  floor = (88 * target + 99) / 100
  expect result.json_at("chosen_slots") == json.encode(slots[..4])
  expect ["target", "ceiling", "floor"].map(name => result.int_at(name)) == [target, target, floor]
  expect result.int_at("bids.size") == bids.size

  var winner: ModelBid? = none
  for at, bid in bids {
    verdict = if @is_doubled(bid, bids) {
      "excluded"
    } else if bid.sent.offer.amount < floor {
      "below_floor"
    } else if bid.sent.offer.amount > target {
      "above_ceiling"
    } else if winner is not none {
      "not_examined"
    } else {
      @examine(bid.sent)
    }

    @check_shown(result, at, bid)
    expect result.text_at("bids.{at}.verdict") == verdict
    if verdict == "won" { winner = bid }
  }

  expect result.json_at("winner") == json.encode(winner?.id)
  if winner is some(bid) {
    for (member, share) in bid.sent.shares() {
      @committed[Int(@registration_of(member))] += 8 * share
    }
  }
}

test "the server agrees with a plain list of bids, up to the results" (actions: Actions) {
  set_time_limit(120s)
  with_server(() => {
    var world = World()
    for action in actions {
      world.perform(action)
      wait(1s)  // So no two bids are sealed at the same moment.
    }

    for site in Site.all { world.check_lists(site) }
    closing_order = Site.all.sorted_by(site => world.deadlines[Int(site)])
    for site in closing_order { world.check_result(site) }
  })
}
