// The routes for sealing, reading, agreeing to and withdrawing a firm's own bids.
import error
import json { Json }
import server/http { Created, Reply, Request, Response, SignedIn }
import server/private_rows { Private }
import server/saved_state { Tx }
import server/verbs { Verbs }
import ./access
import ./bid { Amount, Bid, Partners, Stake, stakes_for }
import ./paging { WantedPage }
import ./state { database, new_id, State }
import ./target { Picks }
import ./tenders

pub fn add_routes(edit router: http.Router<Text>) {
  router.write("POST /tenders/:tender/bids", seal)
  router.read("GET /tenders/:tender/bids", list_own)
  router.write("PUT /tenders/:tender/bids/:id/agreement", agree)
  router.write("DELETE /tenders/:tender/bids/:id", withdraw)
}

data BidView is Json {
  id: Text,
  amount: Amount,
  picks: Picks,
  sealed_at: Moment,
  stakes: List<Stake>,
  is_agreed: Bool,
}

fn view(id: Str, bid: Bid) -> BidView {
  BidView {
    id,
    amount: bid.amount,
    picks: bid.picks,
    sealed_at: bid.sealed_at,
    stakes: bid.stakes,
    is_agreed: bid.is_agreed(),
  }
}

fn check_not_retired(state: State, account: Str) {
  if state.is_retired(account) {
    fail error.forbidden("your account is retired", code: "retired")
  }
}

data NewBid is Json { amount: Amount, picks: Picks, partners: Partners = [] }

// Says that the bid has the amount and the picks that were sent, and its lead and partners in
// order.
spec fn NewBid.became(self, bid: Bid, lead: Str) -> Bool {
  (bid.amount, bid.picks) == (@amount, @picks)
    and bid.stakes.size == @partners.size + 1
    and bid.stakes[0].firm == lead
    and every at, partner in @partners {
      (bid.stakes[at + 1].firm, bid.stakes[at + 1].share) == (partner.firm, partner.share)
    }
}

fn seal(caller: SignedIn<Text>, request: Request, tender: Str, new: NewBid) -> Response {
  database.write(request, caller, (state, tx) => {
    id = new_id()
    Created(view(id, add_bid(edit state, tx, tender, id, new))).respond()
  })
}

// No amount is refused for being too high or too low, since nobody knows yet what that would be.
// Nor is a partner that's in another bid, since the refusal would give that bid away.
fn add_bid(edit state: State, tx: Tx, tender: Str, id: Str, new: NewBid) -> Bid {
  claim if succeeds {
    new.became(result, tx.user_id) and state.bid(tender, id) == some(result)
  }

  claim if succeeds { state.bids.differs_only_at(old state.bids, (tender, id)) }

  _ = tenders.find_open(state, tender, tx.now)
  if not state.firms.has(tx.user_id) {
    fail error.forbidden("the administrator hasn't recorded your firm", code: "not_a_firm")
  }

  check_not_retired(state, tx.user_id)
  if new.partners.any(
    partner => not state.firms.has(partner.firm) or state.is_retired(partner.firm)
  ) {
    fail error.bad_request(
      "each partner must be a recorded firm that isn't retired",
      code: "unknown_partner",
    )
  }

  stakes = stakes_for(tx.user_id, new.partners) catch e {
    fail match e {
      :no_share_left =>
        error.bad_request("the partners' shares must leave you one", code: "no_share_left")
      :firm_repeated => error.bad_request("a firm can be in a bid only once", code: "firm_repeated")
    }
  }

  bid = Bid { amount: new.amount, picks: new.picks, sealed_at: tx.now, stakes }
  stored = Private(tx.user_id, bid)
  if state.bids.has_conflict((tender, id), stored) {
    fail error.conflict("withdraw your earlier bid first", code: "already_bid")
  }

  state.bids.insert((tender, id), stored)
  bid
}

data BidPage { bids: List<BidView>, next: Text? }
BidPage is Json { writes_null = true }

fn list_own(caller: SignedIn<Text>, request: Request, tender: Str, wanted: WantedPage) -> BidPage {
  database.read(request, state => {
    if not state.tenders.has(tender) { fail error.not_found() }
    viewer = access.viewer_for(caller)
    own = state.bids.all_with_key(it => it.named, (tender, caller.id))
    page = own.page(
      wanted.from,
      wanted.limit,
      ((_, id), stored) => view(id, try access.read_bid(viewer, stored)),
    )
    BidPage { bids: page.items, next: page.next }
  })
}

fn agree(caller: SignedIn<Text>, request: Request, tender: Str, id: Str) -> Response {
  database.write(request, caller, (state, tx) => {
    http.json_of(200, view(id, add_agreement(edit state, tx, tender, id)))
  })
}

spec fn may_change(state: State, tx: Tx, tender: Str, id: Str) -> Bool {
  state.tenders.row(tender) is some(open)
    and not open.is_closed
    and tx.now < open.terms.closes_at
    and state.bid(tender, id) is some(bid)
    and any stake in bid.stakes { stake.firm == tx.user_id }
}

pub fn add_agreement(edit state: State, tx: Tx, tender: Str, id: Str) -> Bid {
  claim succeeds
    == (may_change(old state, tx, tender, id)
      and (old state).firms.row(tx.user_id)?.is_retired != true)
  claim if succeeds {
    state.bid(tender, id) == some(result)
      and every stake in result.stakes { stake.has_agreed or stake.firm != tx.user_id }
  }

  claim if succeeds { state.bids.differs_only_at(old state.bids, (tender, id)) }

  agreed = access.own_bid(state, access.writer_for(tx), tender, id).agreed_by(tx.user_id)
  _ = tenders.find_open(state, tender, tx.now)
  check_not_retired(state, tx.user_id)
  _ = state.bids.update((tender, id), stored => { stored = Private(stored.owner, agreed) })
  agreed
}

// Any of a bid's firms may withdraw it, which is also how a partner declines.
fn withdraw(caller: SignedIn<Text>, request: Request, tender: Str, id: Str) -> Response {
  database.write(request, caller, (state, tx) => {
    remove_bid(edit state, tx, tender, id)
    http.empty(204)
  })
}

pub fn remove_bid(edit state: State, tx: Tx, tender: Str, id: Str) {
  claim succeeds == may_change(old state, tx, tender, id)
  claim if succeeds { state.bid(tender, id) is none }
  claim if succeeds { state.bids.differs_only_at(old state.bids, (tender, id)) }

  _ = access.own_bid(state, access.writer_for(tx), tender, id)
  _ = tenders.find_open(state, tender, tx.now)
  state.bids.remove((tender, id))
}
