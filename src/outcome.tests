import ./scene { roof_terms }
import ./target { Price }

fn party(firm: Str, share: Percent = 100, experience: Cents = 500, capacity: Cents = 800) -> Party {
  Party { firm, name: "A firm", share, experience, capacity, registration: firm }
}

fn offer(amount: Cents, parties: List<Party>, picks: Picks = [1, 2]) -> OpenedBid {
  OpenedBid { id: "{amount}", amount, picks, sealed_at: Moment.epoch(), parties }
}

// Every price is 1,000, so that's the ceiling, and the floor is 880. The roof asks for experience
// of 500 and capacity of 800.
fn outcome_of(bids: [OpenedBid]) -> Outcome {
  decide(roof_terms(Moment.epoch()), List.filled(15, Price(1_000)), bids)
}

// The verdicts are in order of amount.
fn verdicts(bids: [OpenedBid]) -> List<Verdict> { outcome_of(bids).bids.map(row => row.verdict) }

test "a bid may equal the floor or the ceiling, but not pass it by a cent" {
  expect verdicts([offer(879, [party("a")])]) == [:below_floor]
  expect verdicts([offer(880, [party("a")])]) == [:won]
  expect verdicts([offer(1_000, [party("a")])]) == [:won]
  expect verdicts([offer(1_001, [party("a")])]) == [:above_ceiling]
  expect verdicts([]) == []
}

test "bids are examined from the cheapest up, until one qualifies" {
  expect verdicts([
    offer(950, [party("a", experience: 0)]),
    offer(1_200, [party("b")]),
    offer(910, [party("c", capacity: 799)]),
    offer(920, [party("d")]),
    offer(500, [party("e")]),
    offer(900, [party("f", experience: 499)]),
  ]) == [:below_floor, :lacks_experience, :lacks_capacity, :won, :not_examined, :above_ceiling]
}

test "a bid with several faults is told the first: its amount, then experience, then capacity" {
  unfit = party("a", experience: 0, capacity: 0)
  expect verdicts([offer(879, [unfit])]) == [:below_floor]
  expect verdicts([offer(1_001, [unfit])]) == [:above_ceiling]
  expect verdicts([offer(900, [unfit])]) == [:lacks_experience]
}

test "of two equal bids, the one that was sealed first wins" {
  early = OpenedBid { ..offer(900, [party("a")]), id: "z" }
  late = OpenedBid { ..offer(900, [party("b")]), sealed_at: Moment.epoch() + 1ms }
  expect outcome_of(each([early, late], [late, early])).bids[0]
    == JudgedBid { bid: early, verdict: :won }
}

test "of two equal bids that were sealed at the same moment, the one with the lower id wins" {
  // Their firms and picks are in the opposite order, and ids are compared as text.
  lower = OpenedBid { ..offer(900, [party("b")], [3, 4]), id: "10" }
  higher = OpenedBid { ..offer(900, [party("a")], [1, 2]), id: "9" }
  expect outcome_of(each([lower, higher], [higher, lower])).bids
    == [JudgedBid { bid: lower, verdict: :won }, JudgedBid { bid: higher, verdict: :not_examined }]
}

test "each partner needs the experience and the capacity for its own share" {
  large = party("a", 75, experience: 375, capacity: 600)
  expect verdicts([offer(900, [large, party("b", 25, 125, 200)])]) == [:won]
  expect verdicts([offer(900, [party("a", 75, 9_000, 600), party("b", 25, 124, 200)])])
    == [:lacks_experience]
  expect verdicts([offer(900, [party("a", 75, 375, 9_000), party("b", 25, 125, 199)])])
    == [:lacks_capacity]

  // Experience comes first, even if it's a later partner that lacks it.
  expect verdicts([offer(900, [party("a", 75, 375, 599), party("b", 25, 124, 200)])])
    == [:lacks_experience]
}

test "a share of the experience isn't rounded" {
  terms = Terms { ..roof_terms(Moment.epoch()), min_experience: 501 }
  bids = [
    offer(930, [party("a", 50, 250), party("b", 50, 900)]),
    offer(940, [party("c", 50, 251), party("d", 50, 251)]),
  ]

  expect decide(terms, List.filled(15, Price(1_000)), bids).bids.map(row => row.verdict)
    == [:lacks_experience, :won]
}

test "only the capacity that a firm hasn't committed counts, and that can be less than nothing" {
  busy = Party { ..party("a", capacity: 1_000), committed: 200 }
  expect verdicts([offer(900, [busy])]) == [:won]
  expect verdicts([offer(900, [Party { ..busy, committed: 201 }])]) == [:lacks_capacity]

  terms = Terms { ..roof_terms(Moment.epoch()), min_capacity: 0 }
  bids = [
    offer(930, [Party { ..party("a"), committed: 801 }]),
    offer(940, [Party { ..party("b"), committed: 800 }]),
  ]

  expect decide(terms, List.filled(15, Price(1_000)), bids).bids.map(row => row.verdict)
    == [:lacks_capacity, :won]
}

test "partners that show one registration need room for both shares" {
  (first, second) = (party("a", 50), Party { ..party("b", 50), registration: "a" })
  expect verdicts([offer(900, [first, second])]) == [:won]
  expect verdicts([offer(900, [first, Party { ..second, capacity: 799 }])]) == [:lacks_capacity]
}

test "a firm in two bids has both excluded, even if one of them couldn't have won" {
  together = offer(900, [party("a", 50), party("b", 50)])
  other = offer(
    each(1, 890, 910, 5_000),
    each([party("a")], [party("b")], [party("c", 50), party("b", 50)]),
  )
  for row in outcome_of([together, other, offer(990, [party("z")])]).bids {
    expect row.verdict == if row.bid.amount == 990 { :won } else { :excluded }
  }
}

test "accounts that show one registration are one firm, whose bids are all excluded" {
  other_account = Party { ..party("b", 50), registration: "a" }
  together = offer(910, [other_account, party("c", 50)])
  expect verdicts([offer(900, [party("a")]), together, offer(920, [party("d")])])
    == [:excluded, :excluded, :won]
}

test "an excluded bid's picks don't count, but those of a bid that's out of range do" {
  bids = [
    offer(900, [party("a")], [5, 6]),
    offer(910, [party("a", 50), party("b", 50)], [5, 6]),
    offer(1, [party("c")], [7, 8]),
    offer(5_000, [party("d")], [9, 10]),
  ]

  expect outcome_of(bids).band.chosen_slots == [7, 8, 9, 10]
}
