// The routes for following a job after its tender has closed.
import error
import json { Json }
import server/http { Anyone, Request, Response, Staff }
import server/saved_state { Tx }
import server/verbs { Verbs }
import ./award { OpenedBid, Party }
import ./job { Award, Entry, Reason }
import ./state { database, State }

pub fn add_routes(edit router: http.Router<Text>) {
  router.read("GET /tenders/:tender/award", show)
  router.write("POST /tenders/:tender/award/completion", complete)
  router.write("POST /tenders/:tender/award/forfeit", forfeit)
}

type Status = held | completed | unawarded

data EntryView is Json {
  at: Moment,
  bid: Text,
  event: Text,
  reason: Text? = none,
  parties: List<Party>? = none,
}

data AwardView { status: Status, bid: Text?, history: List<EntryView> }
AwardView is Json { writes_null = true }

fn entry_view(entry: Entry) -> EntryView {
  Entry { at, bid, event } = entry
  match event {
    :completed => EntryView { at, bid, event: "completed" }
    :forfeited(reason) => EntryView { at, bid, event: "forfeited", reason }
    :examined(verdict, parties) => EntryView { at, bid, event: verdict.name, parties }
  }
}

fn view(award: Award) -> AwardView {
  history = award.history.map(entry => entry_view(entry))
  match award.standing {
    :held(job) => AwardView { status: :held, bid: job.bid, history }
    :completed(bid) => AwardView { status: :completed, bid, history }
    :unawarded => AwardView { status: :unawarded, bid: none, history }
  }
}

fn show(_: Anyone, request: Request, tender: Str) -> AwardView {
  database.read(request, state => view(award_of(state, tender)))
}

fn award_of(state: State, tender: Str) -> Award {
  if state.awards.get(tender) is some(award) { return award }
  if not state.tenders.has(tender) { fail error.not_found() }
  outcome = state.outcomes.get(tender)
    else fail error.conflict("the tender hasn't closed yet", code: "not_closed")

  // It closed before awards were kept.
  Award { standing: if outcome.winner() is some(won) { :completed(won.id) } else { :unawarded } }
}

// A request names the holder, so that a repeat of it can't strike out the next one.
fn award_held_by(state: State, tender: Str, bid: Str) -> Award {
  award = award_of(state, tender)
  if award.job()?.bid != some(bid) {
    fail error.conflict("that bid doesn't hold the job", code: "not_held")
  }

  award
}

data Completion is Json { bid: Text }

fn complete(admin: Staff<Text>, request: Request, tender: Str, sent: Completion) -> Response {
  database.write(request, admin, (state, tx) => {
    http.json_of(200, view(complete_job(edit state, tx, tender, sent.bid)))
  })
}

pub fn complete_job(edit state: State, tx: Tx, tender: Str, bid: Str) -> Award {
  var award = award_held_by(state, tender, bid)
  award.standing = :completed(bid)
  award.history.push(Entry { at: tx.now, bid, event: :completed })
  state.awards.put(tender, award)
  award
}

data Forfeit is Json { bid: Text, reason: Reason }

fn forfeit(admin: Staff<Text>, request: Request, tender: Str, sent: Forfeit) -> Response {
  database.write(request, admin, (state, tx) => {
    http.json_of(200, view(forfeit_job(edit state, tx, tender, sent.bid, sent.reason)))
  })
}

pub fn forfeit_job(edit state: State, tx: Tx, tender: Str, bid: Str, reason: Reason) -> Award {
  var freed = award_held_by(state, tender, bid)
  freed.standing = :unawarded
  freed.history.push(Entry { at: tx.now, bid, event: :forfeited(reason) })

  // This comes first, since a correction can leave a waiting bid with the holder's registration.
  state.awards.put(tender, freed)
  award = passed_on(state, tender, freed, tx.now)
  state.awards.put(tender, award)
  award
}

// Examines the waiting bids on their firms' records and commitments as they are now.
fn passed_on(state: State, tender: Str, freed: Award, now: Moment) -> Award {
  terms = state.tenders.get(tender)?.terms else panic("an award has a tender")
  outcome = state.outcomes.get(tender) else panic("an award has a result")
  waiting = freed.waiting(outcome).map(bid => {
    OpenedBid { ..bid, parties: bid.parties.map(party => state.party(party.firm, party.share)) }
  })

  var award = freed
  award.pass_on(waiting, terms, now)
  award
}
