// The register of firms. Anyone can open an account, but it can't bid until the administrator has
// recorded which firm it is. Otherwise one firm could bid, and pick, under many names.
import error
import format
import json { Json }
import server/http { Anyone, Request, Response, Staff }
import server/verbs { Verbs }
import ./corrections
import ./paging { WantedPage }
import ./reservations
import ./state { admin_role, database, Firm, Registration, State }
import ./terms { Cents, Name }

// This bounds the bids on a tender too, all of which are examined in one change. Retired firms
// count, since their bids stand.
const max_firms = 1_000

pub fn add_routes(edit router: http.Router<Text>) {
  router.write("PUT /firms/:id", record)
  router.write("PUT /firms/:id/retirement", retire)
  router.read("GET /firms", list)
  router.read("GET /firms/:id", show)
}

// A firm's id is that of its account.
data FirmView is Json { id: Text, firm: format.Flat<Firm>, committed: Size }

fn view(state: State, id: Str, firm: Firm) -> FirmView {
  FirmView { id, firm: format.Flat(firm), committed: state.committed(firm.registration) }
}

data SentRecord is Json {
  name: Name,
  registration: Registration,
  experience: Cents,
  capacity: Cents,
  all_accounts: Bool? = none,  // whether a correction is for every account with that registration
}

fn record(admin: Staff<Text>, request: Request, id: Str, sent: SentRecord) -> Response {
  database.write(request, admin, (state, tx) => {
    account = error.found(tx.members.get(id))
    if account.role >= admin_role {
      fail error.conflict("an administrator can't be a firm", code: "is_administrator")
    }

    firm = record_firm(edit state, tx.now, id, sent)
    http.json_of(200, view(state, id, firm))
  })
}

spec fn show_one_registration(state: State, first: Str, second: Str) -> Bool {
  state.firms.row(first) is some(firm)
    and state.firms.row(second)?.registration == some(firm.registration)
}

// Takes a new record, an edit that keeps the registration, or a correction that changes it.
fn record_firm(edit state: State, now: Moment, id: Str, sent: SentRecord) -> Firm {
  claim if succeeds {
    state.firms.row(id) == some(result)
      and result == Firm {
        name: sent.name,
        registration: sent.registration,
        experience: sent.experience,
        capacity: sent.capacity,
        is_retired: (old state).firms.row(id)?.is_retired == true,
      }
  }

  // Another account changes only if it's asked for, and then only in its registration.
  claim if succeeds {
    every other: Text {
      if other != id {
        state.firms.row(other) == match (old state).firms.row(other) {
          some(was) if sent.all_accounts == true and show_one_registration(old state, id, other) =>
            some(Firm { ..was, registration: sent.registration })
          was => was
        }
      }
    }
  }

  // Accounts that show one registration are separated only if the administrator says so.
  claim if succeeds and sent.all_accounts != false {
    every first: Text {
      every second: Text {
        if show_one_registration(old state, first, second) {
          show_one_registration(state, first, second)
        }
      }
    }
  }

  SentRecord { name, registration, experience, capacity, all_accounts } = sent
  firm = Firm { name, registration, experience, capacity, is_retired: state.is_retired(id) }
  match state.firms.get(id) {
    none => add_firm(edit state, now, id, firm)
    some(was) if was.is_retired and not differs_only_in_registration(was, firm) =>
      fail error.conflict("only a retired record's registration can be edited", code: "retired")
    some(was) if was.registration == registration => state.firms.put(id, firm)
    some(was) => corrections.correct(edit state, now, id, was, firm, all_accounts)
  }

  firm
}

fn differs_only_in_registration(was: Firm, firm: Firm) -> Bool {
  firm == Firm { ..was, registration: firm.registration }
}

fn add_firm(edit state: State, now: Moment, id: Str, firm: Firm) {
  reservations.check_available(state, now, id, firm.registration)
  if state.firms.size() >= max_firms {
    fail error.conflict("the register is full", code: "too_many_firms")
  }

  state.firms.put(id, firm)
}

fn retire(admin: Staff<Text>, request: Request, id: Str) -> Response {
  database.write(request, admin, (state, _) => {
    retired = retire_firm(edit state, id)
    http.json_of(200, view(state, id, retired))
  })
}

fn retire_firm(edit state: State, id: Str) -> Firm {
  claim succeeds == ((old state).firms.row(id) is not none)
  claim if succeeds {
    (old state).firms.row(id) is some(was)
      and result == Firm { ..was, is_retired: true }
      and state.firms.row(id) == some(result)
  }

  claim identical(state.bids, old state.bids)

  firm = error.found(state.firms.get(id))

  // A repeat mustn't reserve the registration again, for tenders that have opened since.
  if firm.is_retired { return firm }

  retired = Firm { ..firm, is_retired: true }
  reservations.reserve(edit state, id, firm.registration)
  state.firms.put(id, retired)
  retired
}

data FirmPage { firms: List<FirmView>, next: Text? }
FirmPage is Json { writes_null = true }

fn list(_: Anyone, request: Request, wanted: WantedPage) -> FirmPage {
  database.read(request, state => {
    page = state.firms.all().page(wanted.from, wanted.limit, (id, firm) => view(state, id, firm))
    FirmPage { firms: page.items, next: page.next }
  })
}

fn show(_: Anyone, request: Request, id: Str) -> FirmView {
  database.read(request, state => view(state, id, error.found(state.firms.get(id))))
}
