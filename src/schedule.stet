// When tenders close. No route can close one.
//
// Two tasks start closings, and both do it by `close_next`, which closes whichever tender is first
// in line. So they can't upset the order, and either may find that the other has done its work.
// - The store's `when_due` gives each tender a turn at `Tender.comes_up_at`, and tries again if
//   that fails. Its changes are the only ones that are taken once memory is nearly full. But it
//   makes just a few at a time, which is too slow if the disk is, or if hundreds of callers are
//   writing.
// - `help_with_backlogs` looks for tenders that are overdue, and closes many at once.
import tasks
import server/http
import server/jobs
import server/rules
import server/saved_state { Tx }
import server/store
import ./closing
import ./state { database, State, Tender }

// `when_due` saves a turn only if it closes the tender or gives it another time. This is the least
// that does so, since a change's time is in whole milliseconds.
const next_turn_after = 1ms

// NOTES.md allows a backlog five seconds, and this leaves four of them for the work. Looking costs
// next to nothing while no tender is overdue.
const backlog_check_every = 1s

// Changes that are under way together share a write to the disk. So 1,000 tenders wait for about
// ten writes, and a caller's change waits behind no more than this many closings.
const max_closings_at_once = 100

pub fn add_tasks(edit router: http.Router<Text>) {
  router.background(
    () => jobs.when_due(database, state => state.tenders.times(it => it.due), take_turn)
  )
  router.background(help_with_backlogs)
}

// `when_due` may come to a tender out of turn. Refusing it would make it wait for its next try,
// along with all those behind it. So each turn closes whichever is first in line, and if that was
// another, this one comes up again at once.
inline fn take_turn(edit state: State, edit tx: Tx, id: Str) {
  close_next(edit state, edit tx)
  tender = state.tenders.get(id) else panic("a tender that's due is there")
  if not tender.is_closed {
    state.tenders.put(id, Tender { ..tender, next_turn: tx.now + next_turn_after })
  }
}

fn help_with_backlogs() {
  while tasks.sleep(backlog_check_every) is :woke {
    waiting = database.state().tenders.all_by(it => it.in_line).through(Clock.now()).count()
    tasks.each_index(waiting, max_tasks: max_closings_at_once, _ => {
      database.change(rules.no_caller(), (state, tx) => close_next(edit state, edit tx))
    })
  }
}

// Closes the tender that's first in line, if it's due.
inline fn close_next(edit state: State, edit tx: Tx) {
  id = state.next_to_close() else return
  first = state.tenders.get(id) else panic("a tender that's in line is there")
  if tx.now >= first.terms.closes_at { closing.close(edit state, edit tx, id) }
}

// This is only here to be proved. Whatever has been bid, and whichever tender comes up, its turn
// closes the one that's first in line, if that's due.
pub fn due_tender_closes(edit state: State, edit tx: Tx, id: Str, came_up: Str) {
  proved require state.tenders.row(came_up) is not none
  proved require state.is_valid() and state.is_first_in_line(id)
  proved require state.tenders.row(id) is some(due)
    and not due.is_closed
    and tx.now >= due.terms.closes_at

  // These are the store's checks on its own tables.
  claim never panics except [
    store.panic_too_many_rows,
    store.panic_missing_row,
    store.panic_key_has_wrong_type,
    store.panic_index_is_not_built,
    store.panic_row_is_left_out,
    store.RawIndexes.check_has_all_entries,
  ]
  claim succeeds and state.tenders.row(id)?.is_closed == true

  take_turn(edit state, edit tx, came_up)
}
