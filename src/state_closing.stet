// The specification of closing: which tender is next, what closing relies on, and what its outcome
// has to follow from. closing.stet does the work, and it and the rules are proved against these.
part of state

// Says that no tender that's still open comes before this one, by closing time and then by id.
pub spec fn State.is_first_in_line(self, id: Str) -> Bool {
  opaque

  @tenders.row(id) is some(first) and not first.is_closed and every other: Text {
    if @tenders.row(other) is some(tender) and not tender.is_closed {
      first.terms.closes_at < tender.terms.closes_at
        or (first.terms.closes_at == tender.terms.closes_at and id <= other)
    }
  }
}

pub fn State.next_to_close(self) -> Text? {
  claim every id: Text { (result == some(id)) == @is_first_in_line(id) }

  @tenders.all_by(it => it.in_line).limit(1).keys().first()
}

// Says that the bid's firms are all in the register, and that there aren't too many.
pub spec fn State.can_open(self, bid: Bid) -> Bool {
  bid.stakes.size <= max_parties
    and every stake in bid.stakes { @firms.row(stake.firm) is not none }
}

// What closing relies on. Every change is proved to keep it true, but nothing tests it at run time.
pub spec fn State.is_valid(self) -> Bool {
  (every key: InTender {
    if @bids.row(key) is some(stored) { @can_open(contents(stored)) }
  })
    and every id: Text {
      (@outcomes.row(id) is none and @awards.row(id) is none) or @tenders.row(id)?.is_closed == true
    }
}

pub proof fn new_state_is_valid() { claim State {}.is_valid() }

// The bid that's stored under this id, if all of its firms have agreed to it.
pub spec fn State.agreed_bid(self, tender: Str, id: Str) -> Bid? {
  bid = try @bid(tender, id)
  if every stake in bid.stakes { stake.has_agreed } { bid } else { none }
}

// Says that `opened` is this bid just as it was sealed, and that its parties match the register.
pub spec fn State.is_true_copy(self, opened: OpenedBid, bid: Bid) -> Bool {
  (opened.amount, opened.picks, opened.sealed_at) == (bid.amount, bid.picks, bid.sealed_at)
    and opened.parties.size == bid.stakes.size
    and every at, party in opened.parties {
      (party.firm, party.share) == (bid.stakes[at].firm, bid.stakes[at].share)
        and @matches_register(party)
    }
}

// Says that these are true copies of the tender's agreed bids, with none left out, added or
// repeated.
pub spec fn State.are_bids_on(self, tender: Str, opened: [OpenedBid]) -> Bool {
  (every each in opened {
    @agreed_bid(tender, each.id) is some(bid) and @is_true_copy(each, bid)
  })
    and (every id: Text {
      @agreed_bid(tender, id) is none or any each in opened { each.id == id }
    })
    and opened.all_distinct(each => each.id)
}

// Says that the outcome was decided on this tender's own terms and bids.
pub spec fn State.leads_to(self, id: Str, outcome: Outcome) -> Bool {
  opaque

  @tenders.row(id) is some(tender)
    and target.are_within_spread(outcome.prices, tender.terms)
    and outcome.follows_from(tender.terms)
    and @are_bids_on(id, outcome.bids.map(row => row.bid))
}
