// The register of firms. Anyone can open an account, but it can't bid until the administrator has
// recorded which firm it is. Otherwise one firm could bid, and pick, under many names.
import error
import format
import json { Json }
import server/http { Anyone, Request, Response, Staff }
import server/verbs { Verbs }
import ./paging { WantedPage }
import ./state { admin_role, database, Firm, Registration, Reservation, State }
import ./terms { Cents, Name }

// This bounds the bids on a tender too, all of which are examined in one change. Retired firms
// count, since their bids stand.
const max_firms = 1_000

pub fn add_routes(edit router: http.Router<Text>) {
  router.write("PUT /firms/:id", record)
  router.write("PUT /firms/:id/retirement", retire)
  router.read("GET /firms", list)
  router.read("GET /firms/:id", show)
  router.read("GET /firms/:id/jobs", list_jobs)
}

// A firm's id is that of its account.
data FirmView is Json { id: Text, firm: format.Flat<Firm>, committed: Size }

fn view(state: State, id: Str, firm: Firm) -> FirmView {
  FirmView { id, firm: format.Flat(firm), committed: state.committed(firm.registration) }
}

data SentRecord is Json {
  name: Name,
  registration: Registration,
  experience: Cents,
  capacity: Cents,
}

fn record(admin: Staff<Text>, request: Request, id: Str, sent: SentRecord) -> Response {
  SentRecord { name, registration, experience, capacity } = sent
  firm = Firm { name, registration, experience, capacity }
  database.write(request, admin, (state, tx) => {
    account = error.found(tx.members.get(id))
    if account.role >= admin_role {
      fail error.conflict("an administrator can't be a firm", code: "is_administrator")
    }

    if state.is_retired(id) {
      fail error.conflict("a retired record can't be edited", code: "retired")
    }

    if state.firms.has_conflict(id, firm) {
      fail error.conflict("another account has that registration", code: "registration_taken")
    }

    if state.reservations.get(firm.registration) is some(reserved)
        and reserved.firm != id
        and is_in_force(state, reserved, tx.now) {
      fail error.conflict(
        "another account has had that registration during a tender that's still open",
        code: "registration_reserved",
      )
    }

    if not state.firms.has(id) and state.firms.size() >= max_firms {
      fail error.conflict("the register is full", code: "too_many_firms")
    }

    if state.firms.get(id) is some(was) and was.registration != firm.registration {
      reserve(edit state, id, was.registration)
      move_jobs(edit state, id, was.registration, firm.registration)
    }

    state.firms.put(id, firm)
    http.json_of(200, view(state, id, firm))
  })
}

fn retire(admin: Staff<Text>, request: Request, id: Str) -> Response {
  database.write(request, admin, (state, _) => {
    retired = retire_firm(edit state, id)
    http.json_of(200, view(state, id, retired))
  })
}

fn retire_firm(edit state: State, id: Str) -> Firm {
  claim succeeds == ((old state).firms.row(id) is not none)
  claim if succeeds {
    (old state).firms.row(id) is some(was)
      and result == Firm { ..was, is_retired: true }
      and state.firms.row(id) == some(result)
  }

  claim identical(state.bids, old state.bids)

  firm = error.found(state.firms.get(id))

  // A repeat mustn't reserve the registration again, for tenders that have opened since.
  if firm.is_retired { return firm }

  retired = Firm { ..firm, is_retired: true }
  reserve(edit state, id, firm.registration)
  state.firms.put(id, retired)
  retired
}

// Closing tells firms apart by their accounts. So a registration can't pass to another account
// until bidding has ended on each tender so far, or its firm could bid twice and not be excluded.
// This mustn't depend on whether the firm has bid, since the refusal would give that away.
fn reserve(edit state: State, id: Str, registration: Str) {
  last_to_close = state.tenders.all_by(it => it.closes_at).reversed().limit(1).values()
  if last_to_close.first() is some(tender) {
    state.reservations.put(registration, Reservation {
      firm: id,
      until: tender.terms.closes_at,
      last_tender: state.tenders.size(),
    })
  }
}

fn is_in_force(state: State, reserved: Reservation, now: Moment) -> Bool {
  // It lasts as long as any tender that it waits for takes bids, however often that's put off.
  claim result or every id: Text {
    if state.tenders.row(id) is some(tender) and reserved.waits_for(tender) {
      not tender.takes_bids(now)
    }
  }

  now < reserved.until
    or state.tenders
      .all_by(it => it.put_off_to)
      .after(now)
      .any(row => reserved.waits_for(row.value()))
}

// An account's jobs go with it, or correcting its registration would free its capacity.
fn move_jobs(edit state: State, id: Str, from: Str, to: Str) {
  for tender in state.awards.all_with_key(it => it.held, from).keys() {
    _ = state.awards.update(tender, award => award.correct_registration(id, to))
  }
}

data FirmPage { firms: List<FirmView>, next: Text? }
FirmPage is Json { writes_null = true }

fn list(_: Anyone, request: Request, wanted: WantedPage) -> FirmPage {
  database.read(request, state => {
    page = state.firms.all().page(wanted.from, wanted.limit, (id, firm) => view(state, id, firm))
    FirmPage { firms: page.items, next: page.next }
  })
}

fn show(_: Anyone, request: Request, id: Str) -> FirmView {
  database.read(request, state => view(state, id, error.found(state.firms.get(id))))
}

data JobView is Json { tender: Text, bid: Text, committed: Int }

data JobPage { jobs: List<JobView>, next: Text? }
JobPage is Json { writes_null = true }

fn list_jobs(_: Anyone, request: Request, id: Str, wanted: WantedPage) -> JobPage {
  database.read(request, state => {
    registration = error.found(state.firms.get(id)).registration
    held = state.awards.all_with_key(it => it.held, registration)
    page = held.page(wanted.from, wanted.limit, (tender, award) => {
      job = award.job() else panic("only a job that's held is in the index")
      JobView { tender, bid: job.bid, committed: job.committed_by(registration) }
    })

    JobPage { jobs: page.items, next: page.next }
  })
}
