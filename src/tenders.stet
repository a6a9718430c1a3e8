// The routes for publishing, putting off and reading tenders.
import error
import format
import json { Json }
import server/http { Anyone, Created, Reply, Request, Response, Staff }
import server/verbs { Verbs }
import ./paging { WantedPage }
import ./state { database, new_id, State, Tender }
import ./terms { Deadline, Terms }

pub fn add_routes(edit router: http.Router<Text>) {
  router.write("POST /tenders", publish)
  router.write("PUT /tenders/:id/deadline", put_off)
  router.read("GET /tenders", list)
  router.read("GET /tenders/:id", show)
}

// A tender is `closing` for the moment between its deadline and its result.
type Status = open | closing | closed

data TenderView is Json {
  id: Text,
  status: Status,
  terms: format.Flat<Terms>,
  original_closes_at: Moment,
}

fn view(id: Str, tender: Tender, now: Moment) -> TenderView {
  status = if tender.is_closed {
    Status.closed
  } else if tender.takes_bids(now) {
    :open
  } else {
    :closing
  }

  TenderView {
    id,
    status,
    terms: format.Flat(tender.terms),
    original_closes_at: tender.original_closes_at(),
  }
}

// Fails unless the tender still takes bids.
pub fn find_open(state: State, id: Str, now: Moment) -> Tender {
  tender = error.found(state.tenders.get(id))
  if not tender.takes_bids(now) { fail error.conflict("bidding has ended", code: "closed") }
  tender
}

// A change's time is in whole milliseconds, so a finer deadline couldn't be kept exactly.
fn cut_to_ms(asked: Deadline) -> Deadline { Moment.from_ms(asked.ms()) }

// A deadline can't be brought forward, and no retired account can be replaced until it has passed.
fn check_not_too_far(closes_at: Deadline, now: Moment) {
  error.check(
    closes_at - now <= 24h * 366,
    "closes_at can be at most 366 days from now",
    code: "too_far",
  )
}

fn publish(admin: Staff<Text>, request: Request, asked: Terms) -> Response {
  terms = Terms { ..asked, closes_at: cut_to_ms(asked.closes_at) }
  database.write(request, admin, (state, tx) => {
    error.check(tx.now < terms.closes_at, "closes_at must be in the future", code: "in_the_past")
    check_not_too_far(terms.closes_at, tx.now)
    (id, tender) = (new_id(), Tender { terms, number: state.tenders.size() + 1 })
    state.tenders.insert(id, tender)
    Created(view(id, tender, tx.now)).respond()
  })
}

data NewDeadline is Json { closes_at: Deadline }

fn put_off(admin: Staff<Text>, request: Request, id: Str, asked: NewDeadline) -> Response {
  database.write(request, admin, (state, tx) => {
    tender = move_deadline(edit state, tx.now, id, cut_to_ms(asked.closes_at))
    http.json_of(200, view(id, tender, tx.now))
  })
}

fn move_deadline(edit state: State, now: Moment, id: Str, closes_at: Deadline) -> Tender {
  claim succeeds
    == ((old state).tenders.row(id) is some(was)
      and not was.is_closed
      and now < was.terms.closes_at <= closes_at
      and (closes_at == was.terms.closes_at or closes_at - now <= 24h * 366))
  claim if succeeds {
    state.tenders.row(id) == some(result)
      and (old state).tenders.row(id) is some(was)
      and result == Tender {
        ..was,
        terms: Terms { ..was.terms, closes_at },
        put_off_from: result.put_off_from,
      }
      and result.original_closes_at() == was.original_closes_at()
      and if closes_at == was.terms.closes_at { result == was }
  }

  // No bid, result or other tender changes.
  claim state.tenders.differs_only_at(old state.tenders, id)
  claim identical(state, State { ..old state, tenders: state.tenders })

  var tender = find_open(state, id, now)
  if closes_at < tender.terms.closes_at {
    fail error.bad_request("closes_at can only be moved later", code: "not_later")
  }

  if closes_at == tender.terms.closes_at { return tender }
  check_not_too_far(closes_at, now)

  tender.put_off_from = tender.original_closes_at()
  tender.terms.closes_at = closes_at
  state.tenders.put(id, tender)
  tender
}

data TenderPage { tenders: List<TenderView>, next: Text? }
TenderPage is Json { writes_null = true }

fn list(_: Anyone, request: Request, wanted: WantedPage) -> TenderPage {
  now = Clock.now()
  database.read(request, state => {
    latest_first = state.tenders.all_by(it => it.closes_at).reversed()
    page = latest_first.page(wanted.from, wanted.limit, (id, tender) => view(id, tender, now))
    TenderPage { tenders: page.items, next: page.next }
  })
}

fn show(_: Anyone, request: Request, id: Str) -> TenderView {
  now = Clock.now()
  database.read(request, state => view(id, error.found(state.tenders.get(id)), now))
}
