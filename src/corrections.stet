// Correcting a registration, in one account or in all that show it.
import error
import ./reservations
import ./state { Firm, Registration, State }

// Replaces this account's record with one that has another registration.
pub fn correct(
  edit state: State,
  now: Moment,
  id: Str,
  was: Firm,
  firm: Firm,
  all_accounts: Bool?,
) {
  others = others_to_correct(state, id, was.registration, all_accounts)
  put_corrected(edit state, now, id, was, firm)
  correct_others(edit state, now, others, firm.registration)
  move_jobs(edit state, Set.of(others + [id]), was.registration, firm.registration)
}

// Only the administrator knows whether accounts that show the same registration are one business.
fn others_to_correct(state: State, id: Str, registration: Str, all_accounts: Bool?) -> List<Text> {
  showing = state.firms.all_with_key(it => it.all_by_registration, registration).keys()
  others = showing.filter(account => account != id)
  if all_accounts is none and not others.is_empty() {
    fail error.conflict(
      "other accounts show that registration, so send all_accounts as true or false",
      code: "shared_registration",
    )
  }

  if all_accounts == true { others } else { [] }
}

fn put_corrected(edit state: State, now: Moment, id: Str, was: Firm, corrected: Firm) {
  // A retired account holds no registration, so it neither takes one nor gives one up.
  if not was.is_retired {
    reservations.check_available(state, now, id, corrected.registration)
    reservations.reserve(edit state, id, was.registration)
  }

  state.firms.put(id, corrected)
}

spec fn is_corrected(before: State, after: State, ids: [Text], registration: Registration) -> Bool {
  identical(after, State { ..before, firms: after.firms, reservations: after.reservations })
    and every id: Text {
      after.firms.row(id) == match before.firms.row(id) {
        some(was) if ids.has(id) => some(Firm { ..was, registration })
        was => was
      }
    }
}

// Only the registration spreads to these accounts.
fn correct_others(edit state: State, now: Moment, ids: [Text], registration: Registration) {
  claim if succeeds { is_corrected(old state, state, ids, registration) }

  for done, id in ids {
    invariant is_corrected(old state, state, ids[..done], registration)

    was = state.firms.get(id) else panic("only a recorded account is corrected")
    put_corrected(edit state, now, id, was, Firm { ..was, registration })
  }
}

// An account's jobs go with it, or correcting its registration would free its capacity.
fn move_jobs(edit state: State, accounts: Set<Text>, from: Str, to: Str) {
  for tender in state.awards.all_with_key(it => it.held, from).keys() {
    _ = state.awards.update(tender, award => award.correct_registration(accounts, to))
  }
}
