// Closing one tender: drawing its prices, deciding it and giving out its job. schedule.stet says
// when, and results.stet publishes the outcome.
import error
import server/saved_state { Tx }
import ./access
import ./award { Award }
import ./bid { Bid }
import ./outcome { OpenedBid, Outcome, decide, is_fair }
import ./state { State, Tender }
import ./target
import ./terms { Terms }

// The prices are drawn here, in the change that ends the bidding and publishes them. So until then,
// they aren't in memory, on the disk or in a backup for anyone to read. It's `inline` for the proof
// of `schedule.due_tender_closes`.
pub inline fn close(edit state: State, edit tx: Tx, id: Str) {
  claim before target.draw_prices(terms) { (old tx).now >= terms.closes_at }

  // There's just one draw, and its prices are the ones that are saved.
  claim target.draw_prices.calls.size <= 1
  claim if succeeds {
    state.outcomes.row(id) is some(outcome)
      and (old state).leads_to(id, outcome)
      and any target.draw_prices(terms) returned prices {
        prices == outcome.prices and (old state).tenders.row(id)?.terms == terms
      }
  }

  claim if succeeds {
    state.outcomes.row(id) is some(outcome) and every row in outcome.bids {
      every party in row.bid.parties { (old state).is_current(party) }
    }
  }

  // The winner is given the job, and has room for it.
  claim if succeeds {
    state.awards.row(id) is some(given)
      and state.outcomes.row(id) is some(outcome)
      and state.tenders.row(id) is some(closed)
      and given.starts_from(outcome, closed.terms)
      and if given.standing is :held(job) { (old state).has_room_for(job) }
  }

  claim succeeds
    == ((old state).is_first_in_line(id)
      and (old state).tenders.row(id) is some(due)
      and tx.now >= due.terms.closes_at)

  // Only this tender's rows change. The proofs of `State.rules` go by this, and not by the code.
  claim identical(tx, old tx)
  claim if succeeds {
    (old state).next_to_close() == some(id)
      and (old state).tenders.row(id) is some(due)
      and state.tenders.row(id) == some(Tender { ..due, is_closed: true })
      and (old state).awards.row(id) is none
      and (old state).outcomes.row(id) is none
      and state.awards.differs_only_at(old state.awards, id)
      and state.outcomes.differs_only_at(old state.outcomes, id)
      and state.tenders.differs_only_at(old state.tenders, id)
      and identical(state, State {
        ..old state,
        awards: state.awards,
        outcomes: state.outcomes,
        tenders: state.tenders,
      })
  }

  tender = state.tenders.get(id) else panic("a tender that's due is there")
  if tender.is_closed or tx.now < tender.terms.closes_at {
    fail error.other("the tender isn't due")
  }

  // Each result depends on the jobs that earlier ones gave out.
  if state.next_to_close() != some(id) { fail error.other("an earlier tender has to close first") }

  agreed = access.unseal_agreed_bids(state, tx, id)
  prove if state.is_valid() {
    every (_, bid) in agreed { state.can_open(bid) }
  }

  bids = agreed.map(((bid_id, bid)) => opened(state, bid_id, bid))
  decided = decide(tender.terms, target.draw_prices(tender.terms), bids)

  // The outcome has the same bids in another order. Without these steps, the proof only just
  // passes.
  prove state.are_bids_on(id, bids)
  prove state.are_bids_on(id, decided.bids.map(row => row.bid))
  prove state.leads_to(id, decided)

  state.awards.insert(id, first_award(state, decided, tender.terms))
  state.outcomes.insert(id, decided)
  state.tenders.put(id, Tender { ..tender, is_closed: true })
}

// This is apart from `close`, whose proof is too large to follow the winner's shares as well.
fn first_award(state: State, outcome: Outcome, terms: Terms) -> Award {
  proved require every row in outcome.bids {
    if row.verdict == :won {
      is_fair(:won, row.bid.parties, terms)
        and every party in row.bid.parties { state.is_current(party) }
    }
  }

  claim result.starts_from(outcome, terms)
  claim if result.standing is :held(job) { state.has_room_for(job) }

  Award(outcome, terms)
}

// Copies the firms' records into the bid, so that a later edit to the register changes no result.
fn opened(state: State, id: Str, bid: Bid) -> OpenedBid {
  require bid.stakes.all(stake => state.firms.has(stake.firm))
  claim result.id == id and state.is_true_copy(result, bid)
  claim every party in result.parties { state.is_current(party) }

  parties = bid.stakes.map(stake => state.party(stake.firm, stake.share))
  OpenedBid { id, amount: bid.amount, picks: bid.picks, sealed_at: bid.sealed_at, parties }
}
