// Runs generated tenders, forfeits, completions and corrections on the server and on a plain list
// of jobs, and compares the two. The model is written from README.md and NOTES.md, and calls none
// of the server's code.
import json
import server/scenarios { Reply, TestClient, kill, start, wait }
import ./scene {
  Account, SentFirm, agree_to, award_at, committed, complete_bid, enroll, forfeit_bid, history_of,
  jobs_of, log_in, propose, publish_roof, result_of, retire_account, send_record, with_server,
}
import ./terms { Cents }

with scenarios

// There are few of each, so that firms often run out of room, and accounts share a registration.
type Member = ann | bo | cy | di
type Position = Int where 0 <= it <= 3

table Standing | experience: Int | capacity: Int {
  able         | 500             | 1_000
  novice       | 250             | 1_000
  small        | 500             | 481
}

table Work | min_capacity: Cents {
  large    | 801
  medium   | 400
  token    | 0
}

// Each firm that isn't retired bids, starting with `cheapest`. If `is_paired`, the last two bid
// together.
data NewTender { work: Work, cheapest: Member, is_paired: Bool }

// A Position counts back from the latest tender.
type Action =
  | run(NewTender)
  | forfeit(Position)
  | forfeit_latest
  | complete(Position)
  | record(Member, Standing)
  | take_registration(Member, from: Member)          // which retires the account that had it
  | correct(Member, to: Member, all_accounts: Bool)  // to the registration that `to` began with
  | crash

type Actions = List<Action> where 8 <= it.size <= 20

data Record { registration: Member, standing: Standing = :able, is_retired: Bool = false }
data ModelBid { id: Text, shares: List<(Member, Int)> }

data ModelTender {
  path: Text,
  work: Work,
  waiting: List<ModelBid>,
  result: Text = "",
  holder: ModelBid? = none,
  completed: Text? = none,
  history: List<(Text, Text)> = [],
}

type World {
  admin: TestClient,
  accounts: List<Account>,
  records: List<Record>,
  tenders: List<ModelTender> = [],
}

fn World.new() -> World {
  admin = log_in("chair")
  World {
    admin,
    accounts: Member.all.map(
      member => enroll(admin, member.name, experience: 500, capacity: 1_000)
    ),
    records: Member.all.map(member => Record { registration: member }),
  }
}

// What each of the bid's accounts that shows this member's registration would commit.
fn World.parts(self, member: Member, bid: ModelBid, work: Work) -> List<Int> {
  bid.shares
    .filter(held => @records[Int(held.0)].registration == @records[Int(member)].registration)
    .map(held => (held.1 * work.min_capacity + 99) / 100)
}

fn World.jobs(self, member: Member) -> List<(Text, Int)> {
  @tenders.filter_map(tender => {
    parts = @parts(member, try tender.holder, tender.work)
    if parts.is_empty() { none } else { (tender.path, parts.sum()) }
  })
}

fn World.total(self, member: Member) -> Int { @jobs(member).sum(job => job.1) }

fn World.capacity(self, member: Member) -> Int {
  own = @records[Int(member)]
  active =
    @records.first_where(each => not each.is_retired and each.registration == own.registration)
  (active else own).standing.capacity
}

fn World.verdict(self, bid: ModelBid, work: Work) -> Text {
  if bid.shares.any(((member, share)) => @records[Int(member)].standing.experience < 5 * share) {
    return "lacks_experience"
  }

  for (member, _) in bid.shares {
    if @total(member) + @parts(member, bid, work).sum() > @capacity(member) {
      return "lacks_capacity"
    }
  }

  "won"
}

fn World.check_parties(self, reply: Reply, path: Str, bid: ModelBid) {
  expect reply.int_at("{path}.parties.size") == bid.shares.size
  for i, (member, share) in bid.shares {
    (party, standing) = ("{path}.parties.{i}", @records[Int(member)].standing)
    expect reply.text_at("{party}.firm") == @accounts[Int(member)].id
    expect ["share", "experience", "capacity", "committed"].map(f => reply.int_at("{party}.{f}"))
      == [share, standing.experience, @capacity(member), @total(member)]
  }
}

fn World.run(edit self, new: NewTender) {
  path = publish_roof(@admin, 1m, new.work.min_capacity)
  var left = List
    .filled_by(4, i => Member.all[(Int(new.cheapest) + i) % 4])
    .filter(member => not @records[Int(member)].is_retired)
  var bids = List<ModelBid>()
  while not left.is_empty() {
    shares: List<(Member, Int)> = if new.is_paired and left.size == 2 {
      [(left[0], 40), (left[1], 60)]
    } else {
      [(left[0], 100)]
    }

    partners = shares[1..].map(((member, share)) => (@accounts[Int(member)], share))
    sealed = propose(@accounts[Int(left[0])], path, 900_000 + bids.size, partners)
    for (partner, _) in partners { expect agree_to(partner, path, sealed).status() == 200 }
    left.remove_range(0, shares.size)
    bids.push(ModelBid { id: sealed.text_at("id"), shares })
  }

  wait(1m)
  result = result_of(path)
  var tender = ModelTender { path, work: new.work, waiting: [], result: result.body }
  for at, bid in bids {
    verdict = if tender.holder is none { @verdict(bid, new.work) } else { "not_examined" }
    expect result.text_at("bids.{at}.verdict") == verdict
    @check_parties(result, "bids.{at}", bid)
    if verdict == "won" { tender.holder = bid }
    if verdict == "not_examined" { tender.waiting.push(bid) }
  }

  @tenders.push(tender)
}

fn World.end_job(edit self, back: Int, is_completed: Bool) {
  if @tenders.is_empty() { return }
  at = @tenders.size - 1 - back % @tenders.size
  var tender = @tenders[at]
  id: Text = copy tender.holder?.id else tender.history.last()?.0 else "nothing"
  reply = if is_completed {
    complete_bid(@admin, tender.path, id)
  } else {
    forfeit_bid(@admin, tender.path, id)
  }

  expect reply.status() == if tender.holder is none { 409 } else { 200 }
  if tender.holder is none { return }
  tender.holder = none
  @tenders[at].holder = none
  tender.history.push((id, if is_completed { "completed" } else { "forfeited" }))
  if is_completed { tender.completed = id }
  while not is_completed and tender.holder is none and not tender.waiting.is_empty() {
    bid = tender.waiting.remove(0)
    verdict = @verdict(bid, tender.work)
    @check_parties(reply, "history.{tender.history.size}", bid)
    tender.history.push((bid.id, verdict))
    if verdict == "won" { tender.holder = bid }
  }

  @tenders[at] = tender
}

// Changes nothing if the server ought to refuse it.
fn World.record(edit self, member: Member, record: Record, all_accounts: Bool = false) {
  was = @records[Int(member)]
  records = List.filled_by(@records.size, at => {
    if at == Int(member) { return record }
    goes_too = all_accounts and @records[at].registration == was.registration
    if goes_too {
      Record { ..@records[at], registration: record.registration }
    } else {
      @records[at]
    }
  })

  is_taken =
    records.count(each => not each.is_retired and each.registration == record.registration) > 1
  is_frozen = was.is_retired and record.standing != was.standing
  reply = send_record(@admin, @accounts[Int(member)], SentFirm {
    name: member.name,
    registration: record.registration.name.upper_ascii(),
    experience: record.standing.experience,
    capacity: record.standing.capacity,
    all_accounts,
  })

  expect reply.status() == if is_taken or is_frozen { 409 } else { 200 }
  if reply.status() == 200 { @records = records }
}

fn World.perform(edit self, action: Action) {
  match action {
    :run(new) => @run(new)
    :forfeit(back) => @end_job(back, is_completed: false)
    :forfeit_latest => @end_job(0, is_completed: false)
    :complete(back) => @end_job(back, is_completed: true)
    :record(member, standing) => @record(member, Record { ..@records[Int(member)], standing })
    :take_registration(member, from) => {
      registration = @records[Int(from)].registration
      for at, account in @accounts {
        if at != Int(member) and @records[at].registration == registration {
          expect retire_account(@admin, account).status() == 200
          @records[at].is_retired = true
        }
      }

      @record(member, Record { ..@records[Int(member)], registration })
    }
    :correct(member, to, all_accounts) =>
      @record(member, Record { ..@records[Int(member)], registration: to }, all_accounts)
    :crash => {
      kill()
      start([])
    }
  }
}

fn World.check(self) {
  for at, member in Member.all {
    expect committed(@accounts[at]) == @total(member)
    expect jobs_of(@accounts[at]) == @jobs(member).sorted()
  }

  for tender in @tenders {
    status = match (tender.holder, tender.completed) {
      (some(_), _) => "held"
      (none, some(_)) => "completed"
      (none, none) => "unawarded"
    }

    award = award_at(tender.path)
    expect award.text_at("status") == status
    expect award.json_at("bid") == json.encode(tender.holder?.id else tender.completed)
    expect history_of(tender.path) == tender.history
    expect result_of(tender.path).body == tender.result
  }
}

test "the server agrees with a plain list of jobs" (first: NewTender, actions: Actions) {
  set_time_limit(120s)
  with_server(() => {
    var world = World()
    world.run(first)
    for action in actions {
      world.perform(action)
      world.check()
    }
  })
}
