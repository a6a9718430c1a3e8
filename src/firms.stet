// The register of firms. Anyone can open an account, but it can't bid until the administrator has
// recorded which firm it is. Otherwise one firm could bid, and pick, under many names.
import error
import format
import json { Json }
import server/http { Anyone, Request, Response, Staff }
import server/verbs { Verbs }
import ./paging { WantedPage }
import ./reservations { check_available, reserve }
import ./state { admin_role, database, Firm, Registration, State }
import ./terms { Cents, Name }

// This bounds the bids on a tender too, all of which are examined in one change. Retired firms
// count, since their bids stand.
const max_firms = 1_000

pub fn add_routes(edit router: http.Router<Text>) {
  router.write("PUT /firms/:id", record)
  router.write("PUT /firms/:id/retirement", retire)
  router.read("GET /firms", list)
  router.read("GET /firms/:id", show)
}

// A firm's id is that of its account.
data FirmView is Json { id: Text, firm: format.Flat<Firm>, committed: Size }

fn view(state: State, id: Str, firm: Firm) -> FirmView {
  FirmView { id, firm: format.Flat(firm), committed: state.committed(firm.registration) }
}

data SentRecord is Json {
  name: Name,
  registration: Registration,
  experience: Cents,
  capacity: Cents,
  all_accounts: Bool? = none,  // whether a correction is for every account with that registration
}

fn record(admin: Staff<Text>, request: Request, id: Str, sent: SentRecord) -> Response {
  database.write(request, admin, (state, tx) => {
    account = error.found(tx.members.get(id))
    if account.role >= admin_role {
      fail error.conflict("an administrator can't be a firm", code: "is_administrator")
    }

    firm = record_firm(edit state, tx.now, id, sent)
    http.json_of(200, view(state, id, firm))
  })
}

spec fn show_one_registration(state: State, first: Str, second: Str) -> Bool {
  state.firms.row(first) is some(firm)
    and state.firms.row(second)?.registration == some(firm.registration)
}

fn record_firm(edit state: State, now: Moment, id: Str, sent: SentRecord) -> Firm {
  claim if succeeds {
    state.firms.row(id) == some(result)
      and result == Firm {
        name: sent.name,
        registration: sent.registration,
        experience: sent.experience,
        capacity: sent.capacity,
        is_retired: (old state).firms.row(id)?.is_retired == true,
      }
  }

  // Another account changes only if it's asked for, and then only in its registration.
  claim if succeeds {
    every other: Text {
      if other != id {
        state.firms.row(other) == match (old state).firms.row(other) {
          some(was) if sent.all_accounts == true and show_one_registration(old state, id, other) =>
            some(Firm { ..was, registration: sent.registration })
          was => was
        }
      }
    }
  }

  // Accounts that show one registration are separated only if the administrator says so.
  claim if succeeds and sent.all_accounts != false {
    every first: Text {
      every second: Text {
        if show_one_registration(old state, first, second) {
          show_one_registration(state, first, second)
        }
      }
    }
  }

  SentRecord { name, registration, experience, capacity, all_accounts } = sent
  firm = Firm { name, registration, experience, capacity, is_retired: state.is_retired(id) }
  if state.firms.get(id) is some(was) {
    corrected = Firm { ..was, registration }
    if was.is_retired and firm != corrected {
      fail error.conflict("only a retired record's registration can be edited", code: "retired")
    }

    if was.registration != registration {
      accounts = accounts_to_correct(state, id, was.registration, all_accounts)
      correct_all(edit state, now, accounts, registration)
      move_jobs(edit state, Set.of(accounts), was.registration, registration)
    }
  } else {
    check_available(state, now, id, registration)
    if state.firms.size() >= max_firms {
      fail error.conflict("the register is full", code: "too_many_firms")
    }
  }

  state.firms.put(id, firm)
  firm
}

// Only the administrator knows whether accounts that show the same registration are one firm.
fn accounts_to_correct(
  state: State,
  id: Str,
  registration: Str,
  all_accounts: Bool?,
) -> List<Text> {
  showing = state.firms.all_with_key(it => it.all_by_registration, registration).keys()
  if all_accounts is none and showing.size > 1 {
    fail error.conflict(
      "other accounts show that registration, so send all_accounts as true or false",
      code: "shared_registration",
    )
  }

  if all_accounts == false { [id] } else { showing }
}

spec fn is_corrected(before: State, after: State, ids: [Text], registration: Registration) -> Bool {
  identical(after, State { ..before, firms: after.firms, reservations: after.reservations })
    and every id: Text {
      after.firms.row(id) == match before.firms.row(id) {
        some(was) if ids.has(id) => some(Firm { ..was, registration })
        was => was
      }
    }
}

fn correct_all(edit state: State, now: Moment, ids: [Text], registration: Registration) {
  claim if succeeds { is_corrected(old state, state, ids, registration) }

  for done, id in ids {
    invariant is_corrected(old state, state, ids[..done], registration)

    // A retired account holds no registration, so it neither takes one nor gives one up.
    was = state.firms.get(id) else panic("only a recorded account is corrected")
    if not was.is_retired {
      check_available(state, now, id, registration)
      reserve(edit state, id, was.registration)
    }

    state.firms.put(id, Firm { ..was, registration })
  }
}

fn retire(admin: Staff<Text>, request: Request, id: Str) -> Response {
  database.write(request, admin, (state, _) => {
    retired = retire_firm(edit state, id)
    http.json_of(200, view(state, id, retired))
  })
}

fn retire_firm(edit state: State, id: Str) -> Firm {
  claim succeeds == ((old state).firms.row(id) is not none)
  claim if succeeds {
    (old state).firms.row(id) is some(was)
      and result == Firm { ..was, is_retired: true }
      and state.firms.row(id) == some(result)
  }

  claim identical(state.bids, old state.bids)

  firm = error.found(state.firms.get(id))

  // A repeat mustn't reserve the registration again, for tenders that have opened since.
  if firm.is_retired { return firm }

  retired = Firm { ..firm, is_retired: true }
  reserve(edit state, id, firm.registration)
  state.firms.put(id, retired)
  retired
}

// An account's jobs go with it, or correcting its registration would free its capacity.
fn move_jobs(edit state: State, accounts: Set<Text>, from: Str, to: Str) {
  for tender in state.awards.all_with_key(it => it.held, from).keys() {
    _ = state.awards.update(tender, award => award.correct_registration(accounts, to))
  }
}

data FirmPage { firms: List<FirmView>, next: Text? }
FirmPage is Json { writes_null = true }

fn list(_: Anyone, request: Request, wanted: WantedPage) -> FirmPage {
  database.read(request, state => {
    page = state.firms.all().page(wanted.from, wanted.limit, (id, firm) => view(state, id, firm))
    FirmPage { firms: page.items, next: page.next }
  })
}

fn show(_: Anyone, request: Request, id: Str) -> FirmView {
  database.read(request, state => view(state, id, error.found(state.firms.get(id))))
}
