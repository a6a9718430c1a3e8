// Closing a tender when its time comes. No route can close one.
import error
import tasks
import server/http
import server/jobs
import server/rules
import server/saved_state { Tx }
import server/store
import ./access
import ./award { Award }
import ./bid { Bid }
import ./outcome { OpenedBid, Outcome, decide, is_fair }
import ./state { database, State, Tender }
import ./target
import ./terms { Terms }

pub fn add_routes(edit router: http.Router<Text>) {
  router.background(
    () => jobs.when_due(database, state => state.tenders.times(it => it.due), take_turn)
  )
  router.background(help_with_backlogs)
}

// `when_due` may come to a tender out of turn. Refusing it would make it wait for its next try,
// along with all those behind it. So each turn closes whichever is first in line, and if that was
// another, this one comes up again at once.
inline fn take_turn(edit state: State, edit tx: Tx, id: Str) {
  close_next(edit state, edit tx)
  tender = state.tenders.get(id) else panic("a tender that's due is there")
  if not tender.is_closed {
    state.tenders.put(id, Tender { ..tender, next_turn: tx.now + 1ms })
  }
}

// `when_due` makes only a few changes at a time, which is too slow if the disk is, or if hundreds
// of callers are writing. But this can't replace it, since only a job's changes are taken once
// memory is nearly full.
fn help_with_backlogs() {
  while tasks.sleep(1s) is :woke {
    waiting = database.state().tenders.all_by(it => it.in_line).through(Clock.now()).count()
    tasks.each_index(waiting, max_tasks: 100, _ => {
      database.change(rules.no_caller(), (state, tx) => close_next(edit state, edit tx))
    })
  }
}

// Closes the tender that's first in line, if it's due.
inline fn close_next(edit state: State, edit tx: Tx) {
  id = state.next_to_close() else return
  first = state.tenders.get(id) else panic("a tender that's in line is there")
  if tx.now >= first.terms.closes_at { close(edit state, edit tx, id) }
}

// The prices are drawn here, in the change that ends the bidding and publishes them. So until then,
// they aren't in memory, on the disk or in a backup for anyone to read. It's `inline` for the proof
// of `due_tender_closes`.
pub inline fn close(edit state: State, edit tx: Tx, id: Str) {
  claim before target.draw_prices(terms) { (old tx).now >= terms.closes_at }

  // There's just one draw, and its prices are the ones that are saved.
  claim target.draw_prices.calls.size <= 1
  claim if succeeds {
    state.outcomes.row(id) is some(outcome)
      and (old state).leads_to(id, outcome)
      and any target.draw_prices(terms) returned prices {
        prices == outcome.prices and (old state).tenders.row(id)?.terms == terms
      }
  }

  claim if succeeds {
    state.outcomes.row(id) is some(outcome) and every row in outcome.bids {
      every party in row.bid.parties { (old state).is_current(party) }
    }
  }

  // The winner is given the job, and has room for it.
  claim if succeeds {
    state.awards.row(id) is some(given)
      and state.outcomes.row(id) is some(outcome)
      and state.tenders.row(id) is some(closed)
      and given.starts_from(outcome, closed.terms)
      and if given.standing is :held(job) { (old state).has_room_for(job) }
  }

  claim succeeds
    == ((old state).is_first_in_line(id)
      and (old state).tenders.row(id) is some(due)
      and tx.now >= due.terms.closes_at)

  // Only this tender's rows change. The proofs of `State.rules` go by this, and not by the code.
  claim identical(tx, old tx)
  claim if succeeds {
    (old state).next_to_close() == some(id)
      and (old state).tenders.row(id) is some(due)
      and state.tenders.row(id) == some(Tender { ..due, is_closed: true })
      and (old state).awards.row(id) is none
      and (old state).outcomes.row(id) is none
      and state.awards.differs_only_at(old state.awards, id)
      and state.outcomes.differs_only_at(old state.outcomes, id)
      and state.tenders.differs_only_at(old state.tenders, id)
      and identical(state, State {
        ..old state,
        awards: state.awards,
        outcomes: state.outcomes,
        tenders: state.tenders,
      })
  }

  tender = state.tenders.get(id) else panic("a tender that's due is there")
  if tender.is_closed or tx.now < tender.terms.closes_at {
    fail error.other("the tender isn't due")
  }

  // Each result depends on the jobs that earlier ones gave out.
  if state.next_to_close() != some(id) { fail error.other("an earlier tender has to close first") }

  agreed = access.unseal_agreed_bids(state, tx, id)
  prove if state.is_valid() {
    every (_, bid) in agreed { state.can_open(bid) }
  }

  bids = agreed.map(((bid_id, bid)) => opened(state, bid_id, bid))
  decided = decide(tender.terms, target.draw_prices(tender.terms), bids)

  // The outcome has the same bids in another order. Without these steps, the proof only just
  // passes.
  prove state.are_bids_on(id, bids)
  prove state.are_bids_on(id, decided.bids.map(row => row.bid))
  prove state.leads_to(id, decided)

  state.awards.insert(id, first_award(state, decided, tender.terms))
  state.outcomes.insert(id, decided)
  state.tenders.put(id, Tender { ..tender, is_closed: true })
}

// This is only here to be proved. Whatever has been bid, and whichever tender comes up, its turn
// closes the one that's first in line, if that's due.
pub fn due_tender_closes(edit state: State, edit tx: Tx, id: Str, came_up: Str) {
  proved require state.tenders.row(came_up) is not none
  proved require state.is_valid() and state.is_first_in_line(id)
  proved require state.tenders.row(id) is some(due)
    and not due.is_closed
    and tx.now >= due.terms.closes_at

  // These are the store's checks on its own tables.
  claim never panics except [
    store.panic_too_many_rows,
    store.panic_missing_row,
    store.panic_key_has_wrong_type,
    store.panic_index_is_not_built,
    store.panic_row_is_left_out,
    store.RawIndexes.check_has_all_entries,
  ]
  claim succeeds and state.tenders.row(id)?.is_closed == true

  take_turn(edit state, edit tx, came_up)
}

// This is apart from `close`, whose proof is too large to follow the winner's shares as well.
fn first_award(state: State, outcome: Outcome, terms: Terms) -> Award {
  proved require every row in outcome.bids {
    if row.verdict == :won {
      is_fair(:won, row.bid.parties, terms)
        and every party in row.bid.parties { state.is_current(party) }
    }
  }

  claim result.starts_from(outcome, terms)
  claim if result.standing is :held(job) { state.has_room_for(job) }

  Award(outcome, terms)
}

// Copies the firms' records into the bid, so that a later edit to the register changes no result.
fn opened(state: State, id: Str, bid: Bid) -> OpenedBid {
  require bid.stakes.all(stake => state.firms.has(stake.firm))
  claim result.id == id and state.is_true_copy(result, bid)
  claim every party in result.parties { state.is_current(party) }

  parties = bid.stakes.map(stake => state.party(stake.firm, stake.share))
  OpenedBid { id, amount: bid.amount, picks: bid.picks, sealed_at: bid.sealed_at, parties }
}
