// The routes for following a job after its tender has closed.
import error
import json { Json }
import server/http { Anyone, Request, Response, Staff }
import server/saved_state { Tx }
import server/verbs { Verbs }
import ./award { Award, Entry, Reason, Standing }
import ./outcome { OpenedBid, Party }
import ./results
import ./state { database, State }

pub fn add_routes(edit router: http.Router<Text>) {
  router.read("GET /tenders/:tender/award", show)
  router.write("POST /tenders/:tender/award/completion", complete)
  router.write("POST /tenders/:tender/award/forfeit", forfeit)
}

type Status = held | completed | unawarded

data EntryView is Json {
  at: Moment,
  bid: Text,
  event: Text,
  reason: Text? = none,
  parties: List<Party>? = none,
}

data AwardView { status: Status, bid: Text?, history: List<EntryView> }
AwardView is Json { writes_null = true }

fn entry_view(entry: Entry) -> EntryView {
  Entry { at, bid, event } = entry
  match event {
    :completed => EntryView { at, bid, event: "completed" }
    :forfeited(reason) => EntryView { at, bid, event: "forfeited", reason }
    :examined(verdict, parties) => EntryView { at, bid, event: verdict.name, parties }
  }
}

fn view(award: Award) -> AwardView {
  history = award.history.map(entry => entry_view(entry))
  match award.standing {
    :held(job) => AwardView { status: :held, bid: job.bid, history }
    :completed(bid) => AwardView { status: :completed, bid, history }
    :unawarded => AwardView { status: :unawarded, bid: none, history }
  }
}

fn show(_: Anyone, request: Request, tender: Str) -> AwardView {
  database.read(request, state => view(award_of(state, tender)))
}

fn award_of(state: State, tender: Str) -> Award {
  claim if state.awards.row(tender) is some(saved) { succeeds and result == saved }
  claim if succeeds and state.awards.row(tender) is none {
    state.outcomes.row(tender) is some(outcome)
      and result.history.size == 0
      and match result.standing {
        :completed(bid) => any row in outcome.bids { row.verdict == :won and row.bid.id == bid }
        :unawarded => every row in outcome.bids { row.verdict != :won }
        :held(_) => false
      }
  }

  if state.awards.get(tender) is some(award) { return award }
  outcome = results.outcome_of(state, tender)

  // It closed before awards were kept.
  Award { standing: if outcome.winner() is some(won) { :completed(won.id) } else { :unawarded } }
}

spec fn is_holder(state: State, tender: Str, bid: Str) -> Bool {
  state.awards.row(tender) is some(award) and award.standing is :held(job) and job.bid == bid
}

// Says that the job's holder is gone, with one more entry to say so, and that nothing else changed.
spec fn is_ended(
  before: State,
  after: State,
  tender: Str,
  standing: Standing,
  entry: Entry,
) -> Bool {
  before.awards.row(tender) is some(was)
    and after.awards.row(tender) is some(award)
    and award.standing == standing
    and award.history == was.history + [entry]
    and changes_only_award(before, after, tender)
}

spec fn changes_only_award(before: State, after: State, tender: Str) -> Bool {
  after.awards.differs_only_at(before.awards, tender)
    and identical(after, State { ..before, awards: after.awards })
}

// A request names the holder, so that a repeat of it can't strike out the next one.
fn award_held_by(state: State, tender: Str, bid: Str) -> Award {
  award = award_of(state, tender)
  if award.job()?.bid != some(bid) {
    fail error.conflict("that bid doesn't hold the job", code: "not_held")
  }

  award
}

data Completion is Json { bid: Text }

fn complete(admin: Staff<Text>, request: Request, tender: Str, sent: Completion) -> Response {
  database.write(request, admin, (state, tx) => {
    http.json_of(200, view(complete_job(edit state, tx, tender, sent.bid)))
  })
}

pub fn complete_job(edit state: State, tx: Tx, tender: Str, bid: Str) -> Award {
  claim succeeds == is_holder(old state, tender, bid)
  claim if succeeds {
    is_ended(old state, state, tender, :completed(bid), Entry {
      at: tx.now,
      bid,
      event: :completed,
    }) and state.awards.row(tender) == some(result)
  }

  var award = award_held_by(state, tender, bid)
  award.standing = :completed(bid)
  award.history.push(Entry { at: tx.now, bid, event: :completed })
  state.awards.put(tender, award)
  award
}

data Forfeit is Json { bid: Text, reason: Reason }

fn forfeit(admin: Staff<Text>, request: Request, tender: Str, sent: Forfeit) -> Response {
  database.write(request, admin, (state, tx) => {
    http.json_of(200, view(forfeit_job(edit state, tx, tender, sent.bid, sent.reason)))
  })
}

pub fn forfeit_job(edit state: State, tx: Tx, tender: Str, bid: Str, reason: Reason) -> Award {
  claim succeeds == is_holder(old state, tender, bid)
  claim if succeeds {
    state.awards.row(tender) == some(result) and changes_only_award(old state, state, tender)
  }

  // What's saved is what `passed_on` makes of the state that's left once the holder is gone.
  claim if succeeds {
    any passed_on(between, id, freed, now) returned award {
      is_ended(old state, between, tender, :unawarded, Entry {
        at: tx.now,
        bid,
        event: :forfeited(reason),
      })
        and between.awards.row(tender) == some(freed)
        and id == tender
        and now == tx.now
        and award == result
    }
  }

  var freed = award_held_by(state, tender, bid)
  freed.standing = :unawarded
  freed.history.push(Entry { at: tx.now, bid, event: :forfeited(reason) })

  // This comes first, since a correction can leave a waiting bid with the holder's registration.
  state.awards.put(tender, freed)
  award = passed_on(state, tender, freed, tx.now)
  state.awards.put(tender, award)
  award
}

// Says that it's the same bid with the same accounts and shares, and their records as they are now.
spec fn is_up_to_date(state: State, bid: OpenedBid, opened: OpenedBid) -> Bool {
  bid.id == opened.id
    and bid.parties.size == opened.parties.size
    and every at, party in bid.parties {
      (party.firm, party.share) == (opened.parties[at].firm, opened.parties[at].share)
        and state.is_current(party)
    }
}

fn up_to_date(state: State, bid: OpenedBid) -> OpenedBid {
  claim is_up_to_date(state, result, bid)

  OpenedBid { ..bid, parties: bid.parties.map(party => state.party(party.firm, party.share)) }
}

// Examines the waiting bids on their firms' records and commitments as they are now.
fn passed_on(state: State, tender: Str, freed: Award, now: Moment) -> Award {
  proved require freed.standing is :unawarded
  claim state.tenders.row(tender) is some(closed)
    and state.outcomes.row(tender) is some(outcome)
    and result.is_passed_on(
      freed,
      outcome.bids.filter(row => freed.is_waiting(row)).map(row => up_to_date(state, row.bid)),
      closed.terms,
      now,
    )
  claim if result.standing is :held(job) { state.has_room_for(job) }

  terms = state.tenders.get(tender)?.terms else panic("an award has a tender")
  outcome = state.outcomes.get(tender) else panic("an award has a result")
  var award = freed
  award.pass_on(freed.waiting(outcome).map(bid => up_to_date(state, bid)), terms, now)
  award
}
