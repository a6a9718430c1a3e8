// The published result of a tender that has closed.
import error
import format
import json { Json }
import server/http { Anyone, Request }
import server/verbs { Verbs }
import ./outcome { JudgedBid, OpenedBid, Outcome, Verdict }
import ./state { database, State }
import ./target { Band, Price, Prices, Slot }
import ./terms { Terms }

pub fn add_routes(edit router: http.Router<Text>) {
  router.read("GET /tenders/:tender/result", show)
}

// Fails unless the tender has closed.
pub fn outcome_of(state: State, tender: Str) -> Outcome {
  state.outcomes.get(tender) else {
    if not state.tenders.has(tender) { fail error.not_found() }
    fail error.conflict("the tender hasn't closed yet", code: "not_closed")
  }
}

data BidResult is Json { bid: format.Flat<OpenedBid>, verdict: Verdict }

// This has all that's needed to work the result out again.
data TenderResult {
  terms: Terms,
  prices: Prices,
  chosen_slots: List<Slot>,
  target: Price,
  ceiling: Price,
  floor: Price,
  winner: Text?,  // the winning bid's id
  bids: List<BidResult>,
}

TenderResult is Json { writes_null = true }

fn show(_: Anyone, request: Request, tender: Str) -> TenderResult {
  database.read(request, state => published(state, tender))
}

fn published(state: State, tender: Str) -> TenderResult {
  claim succeeds
    == (state.tenders.row(tender) is not none and state.outcomes.row(tender) is not none)
  claim if succeeds {
    state.tenders.row(tender)?.terms == result.terms
      and state.outcomes.row(tender) is some(saved)
      and result.shows(saved)
  }

  terms = error.found(state.tenders.get(tender)).terms
  outcome = outcome_of(state, tender)
  TenderResult {
    terms,
    prices: outcome.prices,
    chosen_slots: outcome.band.chosen_slots,
    target: outcome.band.target,
    ceiling: outcome.band.target,
    floor: outcome.band.floor,
    winner: outcome.winner()?.id,
    bids: outcome.bids.map(row => BidResult { bid: format.Flat(row.bid), verdict: row.verdict }),
  }
}

// Says that the result has all of the outcome, unchanged, and names the bid that won.
spec fn TenderResult.shows(self, outcome: Outcome) -> Bool {
  names_winner = match @winner {
    some(id) => any row in @bids { row.verdict == :won and row.bid.value.id == id }
    none => every row in @bids { row.verdict != :won }
  }

  @prices == outcome.prices
    and Band { chosen_slots: @chosen_slots, target: @target, floor: @floor } == outcome.band
    and @ceiling == @target
    and @bids.map(row => JudgedBid { bid: row.bid.value, verdict: row.verdict }) == outcome.bids
    and names_winner
}
