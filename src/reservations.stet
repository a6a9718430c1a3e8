// The wait before a registration can pass to another account.
//
// An account gives its registration up when it's retired or corrected. No other can have it until
// bidding has ended on every tender published by then, or one business could bid from both. After a
// correction, closing wouldn't even notice. The wait mustn't depend on whether the account has bid,
// since the refusal would give that away.
//
// A reservation keeps both a time and a tender's number, and lasts while either says so:
// - `until` is the latest closing time when it was made. That covers every tender that it waits
//   for, as long as none is put off.
// - A tender that's put off can outlast `until`, and doesn't edit any reservation. So `is_in_force`
//   also looks at the open tenders that have been put off, and `last_tender` tells it which of
//   those had been published in time to count.
//
// Rows from before deadlines could move have 0 for both `last_tender` and the tender's `number`,
// which can't say which came first. There `until` decides too: a tender that was published to close
// after it must have come later.
import error
import ./state { State, Tender }

pub data Reservation {
  firm: Text,            // the account that gave the registration up, which may take it back
  until: Moment,         // the latest closing time at that point
  last_tender: Int = 0,  // the number of the last tender that had been published
}

// Says whether the tender had been published when the registration was given up.
fn Reservation.waits_for(self, tender: Tender) -> Bool {
  tender.number <= @last_tender and tender.original_closes_at() <= @until
}

// Starts the wait, as this account gives the registration up.
pub fn reserve(edit state: State, id: Str, registration: Str) {
  last_to_close = state.tenders.all_by(it => it.closes_at).reversed().limit(1).values()
  if last_to_close.first() is some(tender) {
    state.reservations.put(registration, Reservation {
      firm: id,
      until: tender.terms.closes_at,
      last_tender: state.tenders.size(),
    })
  }
}

fn is_in_force(state: State, reserved: Reservation, now: Moment) -> Bool {
  // It lasts as long as any tender that it waits for takes bids, however often that's put off.
  claim result or every id: Text {
    if state.tenders.row(id) is some(tender) and reserved.waits_for(tender) {
      not tender.takes_bids(now)
    }
  }

  now < reserved.until
    or state.tenders
      .all_by(it => it.put_off_to)
      .after(now)
      .any(row => reserved.waits_for(row.value()))
}

// Fails unless this account may take the registration, which it mustn't hold already.
pub fn check_available(state: State, now: Moment, id: Str, registration: Str) {
  if state.firms.find(it => it.unretired_by_registration, registration) is not none {
    fail error.conflict("another account has that registration", code: "registration_taken")
  }

  if state.reservations.get(registration) is some(reserved)
      and reserved.firm != id
      and is_in_force(state, reserved, now) {
    fail error.conflict(
      "another account has had that registration during a tender that's still open",
      code: "registration_reserved",
    )
  }
}
