// Proves that asking for someone else's bid by its id gives nothing away. Nothing calls this code.
import error
import server/saved_state { Tx }
import ./award { Award, Reason }
import ./awards
import ./bid { Bid }
import ./bids
import ./state { InTender, State }

// Each route that takes a bid's id. Add a case for each new one.
pub type Attempt = agree | withdraw | complete | forfeit(Reason)

type Answer = agreed(Bid) | withdrawn | ended(Award) | refused(error.Error)

fn make(edit state: State, tx: Tx, attempt: Attempt, tender: Str, id: Str) -> Answer {
  match attempt {
    :agree => :agreed(bids.add_agreement(edit state, tx, tender, id))
    :withdraw => {
      bids.remove_bid(edit state, tx, tender, id)
      :withdrawn
    }
    :complete => :ended(awards.complete_job(edit state, tx, tender, id))
    :forfeit(reason) => :ended(awards.forfeit_job(edit state, tx, tender, id, reason))
  }
}

fn answer_to(state: State, tx: Tx, attempt: Attempt, tender: Str, id: Str) -> Answer {
  var trial = copy state

  // allow(lost-edit): only the answer is wanted.
  make(edit trial, tx, attempt, tender, id) catch refusal { :refused(refusal) }
}

// A bid that doesn't name the caller makes no difference to the answer, whichever bid is asked for.
// `fails nothing` makes sure that refusals are compared too.
pub fn others_bid_changes_no_answer(
  edit state: State,
  tx: Tx,
  attempt: Attempt,
  tender: Str,
  id: Str,
  hidden: InTender,
) -> ProofOnly<Bool> fails nothing {
  claim result

  spec is_named = state.bid(hidden.0, hidden.1) is some(bid)
    and any stake in bid.stakes { stake.firm == tx.user_id }
  before = answer_to(state, tx, attempt, tender, id)
  state.bids.remove(hidden)
  after = answer_to(state, tx, attempt, tender, id)
  proof_only(is_named or identical(before, after))
}
