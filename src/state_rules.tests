// These tests break each rule in `State.rules` on purpose. The routes never do, so nothing else
// would notice if a rule were weakened or removed.
import ./award { Commitment, Entry, Job }
import ./bid { Amount, Stake }
import ./outcome { decide }
import ./scene { roof_terms }
import ./target
import ./terms { Percent }

const closes_at = Moment.epoch() + 24h
const just_before = closes_at - 1ms

fn with_open_tender(deadline: Moment = closes_at) -> State {
  var state = State {}
  state.tenders.insert("roof", Tender { terms: roof_terms(deadline) })
  state.firms.insert("ann", Firm {
    name: "Ann's",
    registration: "A1",
    experience: 500,
    capacity: 800,
  })

  state.firms.insert("bo", Firm {
    name: "Bo's",
    registration: "B2",
    experience: 200,
    capacity: 400,
  })

  state
}

// Returns the name of the rule that this edit breaks, or "" if it's allowed. The user "chair" is
// the administrator.
fn broken_rule(before: State, user: Str, now: Moment, make_edit: fn(edit State)) -> Text {
  var after = copy before
  var tx = saved_state.fake_tx(user, now, role: if user == "chair" { admin_role } else { 0 })
  make_edit(edit after)
  saved_state.run_rules(before, after, edit tx)
  if tx.broken_rule is some(e) { "{e.text()}" } else { "" }
}

fn close_roof(edit state: State, price: target.Price = 1_000_000) {
  terms = roof_terms(closes_at)
  state.tenders.put("roof", Tender { terms, is_closed: true })
  state.outcomes.put("roof", decide(terms, List.filled(15, price), []))
  state.awards.put("roof", Award { standing: :unawarded })
}

// These test `register_rules`.

test "only the administrator records a firm" {
  firm = Firm { name: "Ann's", registration: "A1", experience: 1, capacity: 1 }
  expect broken_rule(State {}, "chair", just_before, s => s.firms.put("ann", firm)) == ""
  expect broken_rule(State {}, "ann", just_before, s => s.firms.put("ann", firm))
    == "only the administrator records a firm"

  reserved = Reservation { firm: "ann", until: closes_at }
  expect broken_rule(State {}, "chair", just_before, s => s.reservations.put("A1", reserved)) == ""
  expect broken_rule(State {}, "ann", just_before, s => s.reservations.put("A1", reserved))
    == "only the administrator records a firm"
}

test "a firm stays in the register" {
  expect broken_rule(with_open_tender(), "chair", just_before, s => s.firms.remove("ann"))
    == "a firm stays in the register"
}

fn retire(edit state: State, id: Str) {
  _ = state.firms.update(id, firm => { firm.is_retired = true })
}

test "only the administrator retires a firm, and then just its registration can change" {
  var state = with_open_tender()
  expect broken_rule(state, "chair", just_before, s => retire(edit s, "ann")) == ""
  expect broken_rule(state, each("ann", "bo"), just_before, s => retire(edit s, "ann"))
    == "only the administrator records a firm"

  active = state.firms.get("ann") else panic("she's recorded")
  retire(edit state, "ann")
  corrected = Firm { ..active, registration: each("A1", "B2"), is_retired: true }
  expect broken_rule(state, "chair", just_before, s => s.firms.put("ann", corrected)) == ""
  edited = each(
    Firm { ..corrected, is_retired: false },
    Firm { ..corrected, name: "Cy's" },
    Firm { ..corrected, experience: 1 },
    Firm { ..corrected, capacity: 1 },
  )
  expect broken_rule(state, "chair", just_before, s => s.firms.put("ann", edited))
    == "a retired record changes only in its registration"
}

// These test `tender_rules`.

test "only the administrator publishes a tender" {
  tender = Tender { terms: roof_terms(closes_at) }
  expect broken_rule(State {}, "chair", just_before, s => s.tenders.insert("roof", tender)) == ""
  expect broken_rule(State {}, "ann", just_before, s => s.tenders.insert("roof", tender))
    == "only the administrator publishes a tender"
}

test "a published tender keeps its other terms" {
  (state, rule) = (with_open_tender(), "a published tender keeps its other terms")
  terms = roof_terms(each(closes_at, closes_at + 1h))
  edited = each(
    Terms { ..terms, title: "A gate" },
    Terms { ..terms, description: "Slate" },
    Terms { ..terms, estimate: 1_000_001 },
    Terms { ..terms, spread_percent: 3 },
    Terms { ..terms, floor_percent: 87 },
    Terms { ..terms, min_experience: 0 },
    Terms { ..terms, min_capacity: 0 },
  )
  tender = Tender { terms: edited, put_off_from: closes_at }
  expect broken_rule(state, "chair", just_before, s => s.tenders.put("roof", tender)) == rule
  expect broken_rule(state, "chair", just_before, s => s.tenders.remove("roof")) == rule
}

fn move_roof(edit state: State, to: Moment, original: Deadline? = closes_at) {
  _ = state.tenders.update("roof", tender => {
    tender.terms.closes_at = to
    tender.put_off_from = original
  })
}

test "a deadline moves only later, only by the administrator, and only while the tender is open" {
  rule = "a deadline moves only later, by the administrator, while open"
  (open, later) = (with_open_tender(), closes_at + 1ms)
  expect broken_rule(open, "chair", just_before, s => move_roof(edit s, later)) == ""
  expect broken_rule(open, each("ann", ""), just_before, s => move_roof(edit s, later)) == rule
  expect broken_rule(open, "chair", closes_at, s => move_roof(edit s, later)) == rule
  expect broken_rule(open, "chair", closes_at - 1h, s => move_roof(edit s, just_before)) == rule

  // Setting the clock back doesn't help.
  var closed = copy open
  close_roof(edit closed)
  expect broken_rule(closed, "chair", just_before, s => move_roof(edit s, later)) == rule
}

test "a new deadline is at most 366 days away, and an earlier one stands" {
  (last, extra) = (just_before + 24h * 366, each(0ms, 1ms))
  rule = if extra == 0ms { "" } else { "a new deadline is at most 366 days away" }
  (open, gate) = (with_open_tender(), Tender { terms: roof_terms(last + extra) })
  expect broken_rule(open, "chair", just_before, s => s.tenders.insert("gate", gate)) == rule
  expect broken_rule(open, "chair", just_before, s => move_roof(edit s, last + extra)) == rule

  expect broken_rule(with_open_tender(last + 1h), "chair", just_before, s => {
    _ = s.tenders.update("roof", tender => { tender.number = 1 })
  }) == ""
}

test "a tender keeps its original closing time" {
  rule = "a tender keeps its original closing time"
  (second, third) = (closes_at + 1h, closes_at + 2h)
  var state = with_open_tender()
  expect broken_rule(state, "chair", just_before, s => move_roof(edit s, second, none)) == rule

  move_roof(edit state, second)
  expect broken_rule(state, "chair", closes_at, s => move_roof(edit s, third)) == ""
  expect broken_rule(state, "chair", closes_at, s => move_roof(edit s, third, second)) == rule

  backdated = Tender { terms: roof_terms(second), put_off_from: closes_at }
  expect broken_rule(state, "chair", just_before, s => s.tenders.insert("gate", backdated)) == rule
}

test "a tender closes with an outcome, and for good" {
  rule = "a tender closes with an outcome, and for good"
  (open, terms) = (with_open_tender(), roof_terms(closes_at))
  expect broken_rule(open, "", closes_at, s => s.tenders.put("roof", Tender {
    terms,
    is_closed: true,
  })) == rule

  var closed = copy open
  close_roof(edit closed)
  expect broken_rule(closed, "", closes_at, s => s.tenders.put("roof", Tender { terms })) == rule
}

// These test `outcome_rules`.

test "prices are saved only at closing, and only once" {
  rule = "an outcome is saved once, when its tender closes"
  expect broken_rule(with_open_tender(), "", closes_at, s => close_roof(edit s)) == ""
  expect broken_rule(with_open_tender(), "chair", just_before, s => close_roof(edit s)) == rule

  var closed = with_open_tender()
  close_roof(edit closed)
  expect broken_rule(closed, "chair", closes_at, s => close_roof(edit s, 999_999)) == rule
  expect broken_rule(closed, "chair", closes_at, s => s.outcomes.remove("roof")) == rule
}

test "prices aren't saved for a tender that stays open, or that isn't there" {
  outcome = decide(roof_terms(closes_at), List.filled(15, target.Price(1_000_000)), [])
  id = each("roof", "nothing")
  expect broken_rule(with_open_tender(), "", closes_at, s => s.outcomes.put(id, outcome))
    == "an outcome is saved once, when its tender closes"
}

test "tenders close in order of closing time, and then of id" {
  for (other, deadline, is_first) in [
    ("wall", just_before, true),
    ("gate", closes_at, true),
    ("wall", closes_at, false),
    ("gate", closes_at + 1ms, false),
  ] {
    var state = with_open_tender()
    state.tenders.insert(other, Tender { terms: roof_terms(deadline) })
    expect broken_rule(state, "", closes_at + 1h, s => close_roof(edit s))
      == if is_first { "tenders close in order" } else { "" }

    state.tenders.put(other, Tender { terms: roof_terms(deadline), is_closed: true })
    expect broken_rule(state, "", closes_at + 1h, s => close_roof(edit s)) == ""
  }
}

// These test `award_rules`.

fn held_by_ann(cents: Cents = 800, registration: Str = "A1") -> Award {
  Award {
    standing: :held(Job {
      bid: "1",
      commitments: [Commitment { firm: "ann", registration, cents }],
    }),
  }
}

fn with_award(take given: Award) -> State {
  var state = with_open_tender()
  close_roof(edit state)
  state.awards.put("roof", given)
  state
}

test "an award begins when its tender closes, and stays" {
  (open, rule) = (with_open_tender(), "an award begins when its tender closes, and stays")
  expect broken_rule(open, "chair", closes_at, s => s.awards.put("roof", held_by_ann())) == rule
  expect broken_rule(open, "", closes_at, s => {
    close_roof(edit s)
    s.awards.remove("roof")
  }) == rule

  var closed = with_award(held_by_ann())
  expect broken_rule(closed, "chair", closes_at, s => s.awards.remove("roof")) == rule

  // Nor does a tender that closed before awards were kept get one later.
  closed.awards.remove("roof")
  expect broken_rule(closed, "chair", closes_at, s => s.awards.put("roof", held_by_ann())) == rule
}

test "only the administrator changes an award" {
  (state, freed) = (with_award(held_by_ann()), Award { standing: :unawarded })
  expect broken_rule(state, "chair", closes_at, s => s.awards.put("roof", freed)) == ""
  expect broken_rule(state, each("ann", ""), closes_at, s => s.awards.put("roof", freed))
    == "only the administrator changes an award"
}

test "an award's history only grows" {
  first = Entry { at: closes_at, bid: "1", event: :completed }
  second = Entry { ..first, bid: "2" }
  state = with_award(Award { ..held_by_ann(), history: [first] })
  history: List<Entry> = each([first, second], [], [second], [second, first])
  expect broken_rule(state, "chair", closes_at, s => {
    s.awards.put("roof", Award { ..held_by_ann(), history })
  }) == if history == [first, second] { "" } else { "an award's history only grows" }
}

test "an award that's completed or unawarded never changes" {
  state = with_award(Award { standing: each(:completed("1"), :unawarded) })
  expect broken_rule(state, "chair", closes_at, s => s.awards.put("roof", held_by_ann()))
    == "an award that's completed or unawarded never changes"
}

// These test `commitment_rules`.

test "a job counts under the registrations that its firms show now" {
  (moves_firm, moves_job) = (each(true, false), each(true, false))
  expect broken_rule(with_award(held_by_ann()), "chair", closes_at, s => {
    if moves_firm {
      _ = s.firms.update("ann", firm => { firm.registration = "A2" })
    }

    if moves_job { s.awards.put("roof", held_by_ann(registration: "A2")) }
  }) == if moves_firm == moves_job { "" } else { "a job counts under its firms' registrations" }
}

test "no firm is given a job that, with those it holds, takes it past its capacity" {
  var state = with_open_tender()
  state.awards.put("gate", held_by_ann(500))
  cents = each(300, 301)
  expect broken_rule(state, "", closes_at, s => {
    close_roof(edit s)
    s.awards.put("roof", held_by_ann(Cents(cents)))
  }) == if cents == 300 { "" } else { "no firm is given a job past its capacity" }
}

test "a retired account's job has to fit the capacity of the account that replaced it" {
  var state = with_open_tender()
  retire(edit state, "ann")
  (capacity, cents) = (each(700, 900), each(700, 701, 900, 901))
  state.firms.insert("new", Firm {
    name: "Ann's",
    registration: "A1",
    experience: 500,
    capacity: Cents(capacity),
  })

  expect broken_rule(state, "", closes_at, s => {
    close_roof(edit s)
    s.awards.put("roof", held_by_ann(Cents(cents)))
  }) == if cents <= capacity { "" } else { "no firm is given a job past its capacity" }
}

// These test `bid_rules`.

const key: InTender = ("roof", "1")

fn anns_bid() -> Private<Bid> {
  stakes: List<Stake> = [Stake { firm: "ann", share: 100, has_agreed: true }]
  Private("ann", Bid { amount: 900_000, picks: [1, 2], sealed_at: just_before, stakes })
}

fn joint_bid(bo_agrees: Bool, amount: Amount = 900_000, owner: Str = "ann") -> Private<Bid> {
  stakes: List<Stake> = [
    Stake { firm: "ann", share: 60, has_agreed: true },
    Stake { firm: "bo", share: 40, has_agreed: bo_agrees },
  ]

  Private(owner, Bid { amount, picks: [1, 2], sealed_at: just_before, stakes })
}

fn with_bid(bid: Private<Bid>) -> State {
  var state = with_open_tender()
  state.bids.insert(key, bid)
  state
}

test "bids change only while their tender is open" {
  rule = "bids change only while their tender is open"
  expect broken_rule(with_open_tender(), "ann", just_before, s => s.bids.put(key, anns_bid())) == ""
  expect broken_rule(with_open_tender(), "ann", closes_at, s => s.bids.put(key, anns_bid())) == rule
  expect broken_rule(with_bid(anns_bid()), "ann", closes_at, s => s.bids.remove(key)) == rule
  expect broken_rule(State {}, "ann", just_before, s => s.bids.put(key, anns_bid())) == rule
}

test "nobody seals or withdraws another firm's bid" {
  (other, rule) = (each("bo", "chair", ""), "a firm acts only for itself")
  expect broken_rule(with_bid(anns_bid()), "ann", just_before, s => s.bids.remove(key)) == ""
  expect broken_rule(with_bid(anns_bid()), other, just_before, s => s.bids.remove(key)) == rule
  expect broken_rule(with_open_tender(), other, just_before, s => s.bids.put(key, anns_bid()))
    == rule
}

test "only a partner gives its own agreement, and only to the bid as it was proposed" {
  (proposed, rule) = (with_bid(joint_bid(false)), "a firm acts only for itself")
  expect broken_rule(proposed, "bo", just_before, s => s.bids.put(key, joint_bid(true))) == ""
  expect broken_rule(proposed, "ann", just_before, s => s.bids.put(key, joint_bid(true))) == rule
  expect broken_rule(with_open_tender(), "ann", just_before, s => s.bids.put(key, joint_bid(true)))
    == rule

  edited = each(joint_bid(true, amount: 1), joint_bid(true, owner: "bo"))
  expect broken_rule(
    with_bid(joint_bid(true)),
    each("ann", "bo"),
    just_before,
    s => s.bids.put(key, edited),
  ) == rule
}

test "a retired firm is in no new bid, and agrees to none" {
  (retired, rule) = (each("ann", "bo"), "a retired firm is in no new bid, and agrees to none")
  var state = with_open_tender()
  retire(edit state, retired)
  expect broken_rule(state, "ann", just_before, s => s.bids.put(key, joint_bid(false))) == rule
  expect broken_rule(state, "ann", just_before, s => s.bids.put(key, anns_bid()))
    == if retired == "ann" { rule } else { "" }

  // What Ann proposed earlier stands, and either of them can still withdraw it.
  state.bids.insert(key, joint_bid(false))
  expect broken_rule(state, "bo", just_before, s => s.bids.put(key, joint_bid(true)))
    == if retired == "bo" { rule } else { "" }
  expect broken_rule(state, retired, just_before, s => s.bids.remove(key)) == ""
}

test "a bid has the time when it was made" {
  rule = "a bid has the time when it was made"
  var state = with_open_tender(closes_at + 1h)
  expect broken_rule(state, "ann", just_before, s => s.bids.put(key, anns_bid())) == ""
  for now in [just_before - 1ms, just_before + 1ms] {
    expect broken_rule(state, "ann", now, s => s.bids.put(key, anns_bid())) == rule
  }

  // A partner's agreement keeps the time of the proposal.
  state.bids.insert(key, joint_bid(false))
  expect broken_rule(state, "bo", closes_at, s => s.bids.put(key, joint_bid(true))) == ""
  restamped = Private("ann", Bid { ..contents(joint_bid(true)), sealed_at: closes_at })
  expect broken_rule(state, "bo", closes_at, s => s.bids.put(key, restamped)) == rule
}

// Returns the rule that Ann breaks by proposing a bid with these firms and shares.
fn rule_against(shares: [(Str, Percent)]) -> Text {
  stakes = shares.map(((firm, share)) => Stake { firm, share, has_agreed: firm == "ann" })
  proposal = Private("ann", Bid { ..contents(anns_bid()), stakes })
  broken_rule(with_open_tender(), "ann", just_before, s => s.bids.put(key, proposal))
}

test "a bid's firms are different recorded firms, whose shares add up to 100" {
  expect rule_against([("ann", 1), ("bo", 99)]) == ""
  expect rule_against([("ann", 60), ("stranger", 40)]) == "a bid names only recorded firms"

  rule = "a bid's firms differ, and share 100% of it"
  expect rule_against([("ann", 50), ("ann", 50)]) == rule
  expect rule_against([("ann", 60), ("bo", 20), ("bo", 20)]) == rule
  expect rule_against([("ann", 60), ("bo", each(39, 41))]) == rule
  expect rule_against([("ann", 99)]) == rule
  expect rule_against([]) == rule
}

test "no edit changes a bid's firms or shares" {
  ann = Stake { firm: "ann", share: 60, has_agreed: true }
  other = each(
    Stake { firm: "bo", share: 41, has_agreed: false },
    Stake { firm: "stranger", share: 40, has_agreed: false },
  )
  edited = Private("ann", Bid { ..contents(joint_bid(false)), stakes: [ann, other] })
  expect broken_rule(with_bid(joint_bid(false)), "ann", just_before, s => s.bids.put(key, edited))
    == "a firm acts only for itself"
}

test "a closed tender's bids don't change, even if the clock is set back" {
  rule = "bids change only while their tender is open"
  var closed = with_bid(joint_bid(false))
  close_roof(edit closed)
  expect broken_rule(closed, "ann", just_before, s => s.bids.put(("roof", "2"), anns_bid())) == rule
  expect broken_rule(closed, "bo", just_before, s => s.bids.put(key, joint_bid(true))) == rule
  expect broken_rule(closed, "ann", just_before, s => s.bids.remove(key)) == rule
}

test "a firm can't propose a bid that it isn't in, or under another firm's name" {
  rule = "a firm acts only for itself"
  expect rule_against([("bo", 100)]) == rule
  disguised = joint_bid(false, owner: "bo")
  expect broken_rule(with_open_tender(), "ann", just_before, s => s.bids.put(key, disguised))
    == rule
}
