// Who may look inside a sealed bid. No role gives that right.
import error
import server/http
import server/private_rows { Private }
import server/saved_state { Tx }
import ./bid { Bid }
import ./state { State }

// Who is asking. Only this module can make one, so a handler can't ask as someone else.
pub check Viewer { account: Text }

pub fn viewer_for(caller: http.SignedIn<Text>) -> Viewer {
  claim result.account == caller.id

  Viewer { account: caller.id }
}

// Who a change is for, which a handler can't set.
pub fn writer_for(tx: Tx) -> Viewer {
  claim result.account == tx.user_id

  Viewer { account: tx.user_id }
}

// Returns none unless the viewer is one of the bid's accounts.
pub fn read_bid(viewer: Viewer, stored: Private<Bid>) -> Bid? {
  claim if result is some(bid) {
    any stake in bid.stakes { stake.firm == viewer.account }
  }

  bid = try stored.read(private_rows.read_as(stored.owner))
  if bid.names(viewer.account) { bid } else { none }
}

// Someone else's bid gets 404, as if it didn't exist.
pub fn own_bid(state: State, viewer: Viewer, tender: Str, id: Str) -> Bid {
  error.found(read_bid(viewer, error.found(state.bids.get((tender, id)))))
}

// Opens a tender's bids for closing, and returns each with its id. A proposal that some partner
// hasn't agreed to stays sealed for good.
pub fn unseal_agreed_bids(state: State, tx: Tx, tender: Str) -> List<(Text, Bid)> {
  proved require state.tenders.row(tender) is some(due) and tx.now >= due.terms.closes_at
  claim every _, found in result {
    every stake in found.1.stakes { stake.has_agreed }
  }

  // It returns each agreed bid once, as it was sealed.
  claim every (id, bid) in result { state.agreed_bid(tender, id) == some(bid) }
  claim every id: Text {
    state.agreed_bid(tender, id) is none or any found in result { found.0 == id }
  }

  claim result.all_distinct(found => found.0)

  var agreed = List<(Text, Bid)>()
  for row in state.bids.all().under(tender) {
    invariant every (id, bid) in agreed {
      state.agreed_bid(tender, id) == some(bid) and not _rest.rows_left().has((tender, id))
    }

    invariant every id: Text {
      state.agreed_bid(tender, id) is none
        or _rest.rows_left().has((tender, id))
        or any found in agreed { found.0 == id }
    }

    invariant agreed.all_distinct(found => found.0)

    stored = row.value()
    bid = stored.read(private_rows.read_as(stored.owner)) else panic("it's read as its owner")
    if bid.is_agreed() { agreed.push((row.key().1, bid)) }
  }

  agreed
}
