// The outcome of a tender: who wins it, given its prices and its opened bids.
import json { Json }
import server/store
import ./target { Band, Picks, Prices }
import ./terms { Cents, Name, Percent, Terms }

// An account in a bid, with its record as it stood when the bid was opened or examined. One that
// bids alone has a share of 100.
pub data Party {
  firm: Text,  // the account's id
  name: Name,
  share: Percent,
  experience: Cents,
  capacity: Cents,  // its replacement's, if it's retired and has one

  // Results from before jobs used capacity have neither of these.
  committed: Size = 0,
  registration: Text = "",
}

pub Party is store.Row
pub Party is Json { skip registration }

// The capacity that it ties up while its bid holds the job.
pub fn Party.commitment(self, terms: Terms) -> Cents {
  claim 0 <= 100 * result - @share * terms.min_capacity < 100

  Cents((@share * terms.min_capacity).ceil_div(100))
}

pub data OpenedBid is Json {
  id: Text,
  amount: Cents,
  picks: Picks,
  sealed_at: Moment,
  parties: List<Party>,
}

pub type Verdict =
  | excluded  // one of its registrations is in another bid too
  | below_floor
  | above_ceiling
  | lacks_experience
  | lacks_capacity
  | won
  | not_examined  // a bid before it had already won

pub data JudgedBid { bid: OpenedBid, verdict: Verdict }

// The fields are readonly, so that only `decide` can make one.
pub type Outcome {
  pub readonly prices: Prices,
  pub readonly band: Band,
  pub readonly bids: List<JudgedBid>,  // from the cheapest up
}

pub Outcome is Equal, store.Row

pub fn Outcome.winner(self) -> OpenedBid? { @bids.first_where(row => row.verdict is :won)?.bid }

spec fn includes(bid: OpenedBid, registration: Str) -> Bool {
  any party in bid.parties { party.registration == registration }
}

spec fn shares_a_registration(bid: OpenedBid, bids: [OpenedBid]) -> Bool {
  any party in bid.parties { bids.count(each => includes(each, party.registration)) > 1 }
}

spec fn has_experience(parties: [Party], terms: Terms) -> Bool {
  every party in parties { 100 * party.experience >= party.share * terms.min_experience }
}

// What the job would tie up under this registration.
spec fn needed_from(parties: [Party], registration: Str, terms: Terms) -> Int {
  parties.sum(party => {
    if party.registration == registration {
      (party.share * terms.min_capacity + 99) / 100
    } else {
      0
    }
  })
}

spec fn has_capacity(parties: [Party], terms: Terms) -> Bool {
  every party in parties {
    party.committed + needed_from(parties, party.registration, terms) <= party.capacity
  }
}

spec fn qualifies(bid: OpenedBid, terms: Terms) -> Bool {
  has_experience(bid.parties, terms) and has_capacity(bid.parties, terms)
}

// Says that this is the verdict on a bid that's examined, at closing or after a forfeit.
pub spec fn is_fair(verdict: Verdict, parties: [Party], terms: Terms) -> Bool {
  match verdict {
    :lacks_experience => not has_experience(parties, terms)
    :lacks_capacity => has_experience(parties, terms) and not has_capacity(parties, terms)
    :won => has_experience(parties, terms) and has_capacity(parties, terms)
    :excluded | :below_floor | :above_ceiling | :not_examined => false
  }
}

spec fn could_win(bid: OpenedBid, bids: [OpenedBid], band: Band, terms: Terms) -> Bool {
  not shares_a_registration(bid, bids)
    and band.floor <= bid.amount <= band.target
    and qualifies(bid, terms)
}

// Equal amounts go by when they were sealed, and then by id.
spec fn is_in_order(first: OpenedBid, second: OpenedBid) -> Bool {
  if first.amount != second.amount { return first.amount < second.amount }
  if first.sealed_at != second.sealed_at { return first.sealed_at < second.sealed_at }
  first.id <= second.id
}

// What each verdict tells a contractor about its bid. `is_beaten` says that one before it has won.
spec fn is_right(
  row: JudgedBid,
  is_doubled: Bool,
  is_beaten: Bool,
  band: Band,
  terms: Terms,
) -> Bool {
  bid = row.bid
  is_inside = not is_doubled and band.floor <= bid.amount <= band.target
  is_examined = is_inside and not is_beaten
  match row.verdict {
    :excluded => is_doubled
    :below_floor => not is_doubled and bid.amount < band.floor
    :above_ceiling => not is_doubled and bid.amount > band.target
    :lacks_experience | :lacks_capacity | :won =>
      is_examined and is_fair(row.verdict, bid.parties, terms)
    :not_examined => is_inside and is_beaten
  }
}

spec fn has_winner_before(rows: [JudgedBid], at: Int) -> Bool {
  any earlier, row in rows { earlier < at and row.verdict == :won }
}

// Says that the band and every verdict follow from the terms and what the outcome itself shows.
pub spec fn Outcome.follows_from(self, terms: Terms) -> Bool {
  bids = @bids.map(row => row.bid)
  picks = @bids.filter(row => row.verdict != :excluded).map(row => row.bid.picks)
  @band.follows_from(@prices, picks, terms.floor_percent) and every at, row in @bids {
    (every earlier in 0..at { is_in_order(@bids[earlier].bid, row.bid) })
      and is_right(
        row,
        shares_a_registration(row.bid, bids),
        has_winner_before(@bids, at),
        @band,
        terms,
      )
  }
}

pub fn decide(terms: Terms, prices: Prices, bids: [OpenedBid]) -> Outcome {
  // The outcome has the prices, and every bid just as it was made.
  claim result.prices == prices
  claim is_permutation(result.bids.map(row => row.bid), bids)

  claim result.follows_from(terms)

  // The rest say what must never happen, and don't rest on `is_right`.
  claim every row in result.bids {
    (row.verdict == :excluded) == shares_a_registration(row.bid, bids)
  }

  // No registration has two bids that count.
  claim every registration: Text {
    result.bids.count(row => row.verdict != :excluded and includes(row.bid, registration)) <= 1
  }

  // There's one winner if any bid could win, and otherwise none.
  claim result.bids.count(row => row.verdict == :won)
    == if bids.any(bid => could_win(bid, bids, result.band, terms)) { 1 } else { 0 }

  claim every row in result.bids {
    if row.verdict == :won {
      could_win(row.bid, bids, result.band, terms) and every rival in bids {
        if could_win(rival, bids, result.band, terms) { is_in_order(row.bid, rival) }
      }
    }
  }

  // No firm is given more of the work than its own record supports, whoever its partners are.
  claim every row in result.bids {
    if row.verdict == :won {
      every party in row.bid.parties {
        party.experience >= (party.share * terms.min_experience).ceil_div(100)
          and party.capacity - party.committed >= (party.share * terms.min_capacity).ceil_div(100)
      }
    }
  }

  // Whatever the bidders pick, the winner is neither dearer than every price nor far below them
  // all.
  claim every row in result.bids {
    if row.verdict == :won {
      prices.any(price => row.bid.amount <= price)
        and prices.any(price => 100 * row.bid.amount >= terms.floor_percent * price)
    }
  }

  repeated = registrations_in_several_bids(bids)
  cheapest_first = bids.sorted_by(bid => (bid.amount, bid.sealed_at, bid.id[..]))
  counted = cheapest_first.filter(bid => not bid.has_any(repeated))
  band = target.band(prices, counted.map(bid => bid.picks), terms.floor_percent)
  judged = examine(cheapest_first, repeated, band, terms)

  prove every bid in bids { bid.has_any(repeated) == shares_a_registration(bid, bids) }
  prove every bid in bids {
    passes(bid, repeated, band, terms) == could_win(bid, bids, band, terms)
  }

  prove every row in judged {
    row.bid.has_any(repeated) == shares_a_registration(row.bid, judged.map(each => each.bid))
  }

  Outcome { prices, band, bids: judged }
}

fn OpenedBid.has_any(self, registrations: Set<Text>) -> Bool {
  @parties.any(party => registrations.has(party.registration))
}

fn registrations_in_several_bids(bids: [OpenedBid]) -> Set<Text> {
  claim every registration: Text {
    result.has(registration) == (bids.count(bid => includes(bid, registration)) > 1)
  }

  var seen = Set<Text>(), repeated = Set<Text>()
  for at, bid in bids {
    invariant every registration: Text {
      seen.has(registration) == (bids[..at].count(each => includes(each, registration)) > 0)
    }

    invariant every registration: Text {
      repeated.has(registration) == (bids[..at].count(each => includes(each, registration)) > 1)
    }

    registrations = Set.of(bid.parties.map(party => party.registration))
    repeated.add_all(registrations.intersection(seen))
    seen.add_all(registrations)
  }

  repeated
}

// Takes the bids in the order in which they're to be examined.
fn examine(bids: [OpenedBid], repeated: Set<Text>, band: Band, terms: Terms) -> List<JudgedBid> {
  claim result.map(row => row.bid) == bids
  claim every row in result { (row.verdict == :excluded) == row.bid.has_any(repeated) }
  claim result.filter(row => row.verdict != :excluded).map(row => row.bid.picks)
    == bids.filter(bid => not bid.has_any(repeated)).map(bid => bid.picks)
  claim every at, row in result {
    (row.verdict == :won)
      == (passes(bids[at], repeated, band, terms)
        and every earlier in 0..at { not passes(bids[earlier], repeated, band, terms) })
  }

  claim every at, row in result {
    is_right(row, row.bid.has_any(repeated), has_winner_before(result, at), band, terms)
  }

  claim result.count(row => row.verdict == :won)
    == if bids.any(bid => passes(bid, repeated, band, terms)) { 1 } else { 0 }

  var judged = List<JudgedBid>(), has_winner = false
  for done, bid in bids {
    invariant judged.filter(row => row.verdict != :excluded).map(row => row.bid.picks)
      == bids[..done].filter(each => not each.has_any(repeated)).map(each => each.picks)
    invariant has_winner == any at in 0..done { passes(bids[at], repeated, band, terms) }
    invariant judged.count(row => row.verdict == :won) == if has_winner { 1 } else { 0 }

    verdict = judge(bid, repeated, band, terms, has_winner)
    if verdict is :won { has_winner = true }
    judged.push(JudgedBid { bid, verdict })
  }

  judged
}

spec fn passes(bid: OpenedBid, repeated: Set<Text>, band: Band, terms: Terms) -> Bool {
  not bid.has_any(repeated) and band.floor <= bid.amount <= band.target and qualifies(bid, terms)
}

fn judge(
  bid: OpenedBid,
  repeated: Set<Text>,
  band: Band,
  terms: Terms,
  has_winner: Bool,
) -> Verdict {
  claim (result == :excluded) == bid.has_any(repeated)
  claim (result == :won) == (not has_winner and passes(bid, repeated, band, terms))

  if bid.has_any(repeated) { return :excluded }
  if bid.amount < band.floor { return :below_floor }
  if bid.amount > band.target { return :above_ceiling }
  if has_winner { return :not_examined }
  examine_parties(bid.parties, terms)
}

// Each party has to be fit for its own share of the work. A partner's surplus covers nobody else.
pub fn examine_parties(parties: [Party], terms: Terms) -> Verdict {
  claim is_fair(result, parties, terms)

  if parties.any(party => 100 * party.experience < party.share * terms.min_experience) {
    return :lacks_experience
  }

  if parties.any(party => party.capacity - party.committed < load_on(party, parties, terms)) {
    return :lacks_capacity
  }

  :won
}

// This is just the party's own commitment, unless a correction has left a partner with the same
// registration. That then needs room for both shares.
fn load_on(party: Party, parties: [Party], terms: Terms) -> i128 {
  claim result == needed_from(parties, party.registration, terms)

  parties.sum(each => {
    i128(if each.registration == party.registration { each.commitment(terms) } else { 0 })
  })
}
